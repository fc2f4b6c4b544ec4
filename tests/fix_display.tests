// Compares how a fix's rows are drawn with a model that knows which characters each edit takes or
// gives. Unlike fix_model.tests, it varies the options and edits several sources.

import excerpt { Edit, Options, Role, Segment, Source, render }
import ./helpers { Color, Draft, fix_of, fixing, joined, odd_width, report_of }

table Character | text: Str {
  letter        | "a"
  greek         | "α"
  invisible     | "ω"
  space         | " "
  tab           | "\t"
  cr            | "\r"
  lf            | "\n"
}

type Run = List<Character> where it.size <= 4
data Step { kept: Run, taken: Run, given: Run }
type Steps = List<Step> where it.size <= 5
type Stories = List<Steps> where it.size <= 4
type TabStop = Size where 1 <= it <= 8
type Limit = Size where it <= 12
type Reach = Size where it <= 2

data Placed { character: Character, is_changed: Bool }
data Story { before: List<Placed>, after: List<Placed>, edits: List<Edit> = [] }

fn text_of(text: [Placed]) -> Text { text.map(each => copy each.character.text).join("") }

fn placed(run: [Character], is_changed: Bool) -> List<Placed> {
  run.map(character => Placed { character, is_changed })
}

fn story_of(steps: [Step], source: Int) -> Story {
  var before = List<Placed>(), after = List<Placed>(), draft = Draft { source }
  for step in steps {
    kept = placed(step.kept, false)
    draft.keep(text_of(kept))
    before.extend(kept)
    after.extend(kept)

    (taken, given) = (placed(step.taken, true), placed(step.given, true))
    if not draft.swap(text_of(taken), text_of(given)) { continue }
    before.extend(taken)
    after.extend(given)
  }

  Story { before, after, edits: draft.edits }
}

fn Story.wholly_changed(self) -> Story {
  Story {
    before: placed(@before.map(each => each.character), true),
    after: placed(@after.map(each => each.character), true),
  }
}

// A line as it's shown if it isn't shortened, the part of that which changed, the characters that
// no edit has, and how it ends.
data Whole { shown: Text = "", changed: Text = "", kept: Text = "", remark: Text = no_ending }

const ends_with_lf = "the line ends with LF"
const no_ending = "the line has no ending"

fn lines_of(text: [Placed], tab_width: Size) -> List<Whole> {
  var lines: List<Whole> = [Whole {}]
  for at, Placed { character, is_changed } in text {
    edit line = lines[lines.size - 1]
    if not is_changed { line.kept.add(character.text) }
    if character is :cr and text.get(at + 1)?.character is some(:lf) { continue }
    if character is :lf {
      is_crlf = text.get(at - 1)?.character is some(:cr)
      line.remark = if is_crlf { "the line ends with CR LF" } else { ends_with_lf }
      lines.push(Whole {})
      continue
    }

    shown: Text = match character {
      :tab => " ".repeat(tab_width - columns(line.shown) % tab_width)
      :cr => "<U+000D>"
      :invisible if is_changed => "<U+03C9>"
      else => character.text
    }

    line.shown.add(shown)
    if is_changed { line.changed.add(shown) }
  }

  lines
}

fn columns(shown: Str) -> Size { shown.char_list().sum(c => odd_width("{c}")) }

// A "-" or "+" row, with the marks and the remark below it. Rows in one run have the same `run`.
data Seen {
  source: Size,
  run: Size,
  side: Role,
  number: Size,
  segments: List<Segment<Color>>,
  marks: Text = "",
  remark: Text? = none,
}

fn read_rows(rows: [List<Segment<Color>>]) -> List<Seen> {
  var seen = List<Seen>(), source = 0, run = 0
  for row in rows {
    segments = row[min(2, row.size)..]
    text = joined(segments)
    match row[0].text.words().list() {
      ["-->"] => source = text.cut(':').0.to_int() else panic("each source is named by a number")
      ["|"] => if text.is_empty() { run += 1 } else { seen[seen.size - 1].marks = text }
      ["\\"] => {
        expect seen[seen.size - 1].remark is none
        seen[seen.size - 1].remark = text
      }
      [line, sign] => {
        number = line.to_int() else panic("a row of a fix has a number")
        side: Role = if sign == "-" { :removed } else { :added }
        seen.push(Seen { source, run, side, number, segments })
      }
      else => panic("a fix has no other rows")
    }
  }

  seen
}

fn Seen.line_in(self, story: Story, tab_width: Size) -> Whole {
  lines_of(if @side is :removed { story.before } else { story.after }, tab_width)[@number - 1]
}

// Whether the text is these parts, with more than three columns left out between each two.
fn is_shortened_to(text: Str, parts: [Text]) -> Bool {
  rest = text.strip_prefix(parts[0]) else return false
  if parts.size == 1 { return rest.is_empty() }
  List.filled_by(rest.size + 1, at => at).any(at => {
    rest.is_boundary(at) and columns(rest[..at]) > 3 and is_shortened_to(rest[at..], parts[1..])
  })
}

fn Seen.expect_to_show(self, whole: Whole, limit: Size?) {
  parts = @segments.split_where(segment => segment.role is :omitted).map(part => joined(part))
  expect is_shortened_to(whole.shown, parts)
  expect parts.size == 1 or (limit is some(most) and columns(whole.shown) > most)

  changed = @segments.filter(segment => segment.role == @side)
  expect joined(changed) == whole.changed

  mark = if @side is :removed { "-" } else { "+" }
  below = @segments
    .map(segment => (if segment.role == @side { mark } else { " " }).repeat(columns(segment.text)))
    .join("")

  // Whatever the model says, only marks can show a change to the spaces that end a row.
  if @segments.last() is some(last) and last.role == @side and last.text.ends_with(" ") {
    expect @marks.size == @segments.sum(segment => columns(segment.text))
  }

  is_bare = columns(whole.changed) == columns(whole.shown) and not whole.shown.ends_with(" ")
  expect @marks == if is_bare { "" } else { below.trim_end() }
}

test "a fix's rows, marks and remarks are as the model draws them" (
  all_steps: Stories,
  tab_width: TabStop,
  shorten_over: Limit?,
  context_columns: Reach,
) {
  stories = List.filled_by(all_steps.size, source => story_of(all_steps[source], source))
  sources = List.filled_by(stories.size, at => Source("{at}", text_of(stories[at].before)))
  fix = fix_of(stories.flat_map(story => story.edits).reversed())
  limit = shorten_over.map(most => Size(most))
  options = Options { tab_width, width: odd_width, shorten_over: limit, context_columns }
  page = render(sources, report_of(fixes: [fix]), options)
  seen = read_rows(page.rows[2..])

  expect seen.map(row => row.source).is_sorted()
  for source, story in stories {
    expect seen.any(row => row.source == source) == (text_of(story.before) != text_of(story.after))
  }

  for run in seen.chunks_by(row => row.run) {
    story = stories[run[0].source]
    wholes = run.map(row => row.line_in(story, tab_width))

    // If the two sides don't keep the same text, all of each line counts as changed.
    removed = run.count(row => row.side is :removed)
    kept = wholes.map(whole => whole.kept)
    is_balanced = kept[..removed].join("") == kept[removed..].join("")

    is_mixed = wholes.any(whole => whole.remark != wholes[0].remark)
    first = lines_of(story.before, tab_width)[0].remark
    usual: Text = if first == no_ending { ends_with_lf } else { first }
    for at, row in run {
      whole = wholes[at]
      row.expect_to_show(
        if is_balanced { whole } else { row.line_in(story.wholly_changed(), tab_width) },
        limit,
      )
      is_remarked =
        (is_mixed and whole.remark != ends_with_lf) or (removed == 0 and whole.remark != usual)
      expect row.remark == if is_remarked { whole.remark } else { none }
    }
  }
}

// The letters in some segments. Tabs and CRs are left out, since their looks depend on their place.
fn letters(rows: [Seen], side: Role, role: Role) -> List<Char> {
  rows
    .filter(row => row.side == side)
    .flat_map(row => row.segments.filter(segment => segment.role == role))
    .flat_map(segment => segment.text.char_list().filter(c => c is 'a' | 'α' | 'ω'))
}

// These are small enough that each part of a step fits in a Run.
type ShortLine = List<Character> where it.size <= 2
type Count = Size where it <= 3
data Cut { kept: Count, taken: Count, given: Count, then_given: Character? }
type Cuts = List<Cut> where it.size <= 3

// Edits to a text of one line over and over, which put in more of the same. In a random text, it's
// rare for a line to read the same after an edit to it.
fn steps_among_twins(line: ShortLine, cuts: [Cut]) -> List<Step> {
  unit = line + [Character.lf].list()
  var steps = List<Step>(), at = 0
  for cut in cuts {
    kept = cycled(unit, at, cut.kept)
    at += cut.kept
    var given = cycled(unit, at, cut.given)
    if cut.then_given is some(character) { given.push(character) }
    steps.push(Step { kept, taken: cycled(unit, at, cut.taken), given })
    at += cut.taken
  }

  steps.push(Step { kept: cycled(unit, at, unit.size - at % unit.size), taken: [], given: [] })
  steps
}

fn cycled(unit: [Character], from: Int, count: Size) -> List<Character> {
  List.filled_by(count, at => unit[(from + at) % unit.size])
}

// This doesn't ask which bytes the edits have, but whether a reader could miss a difference.
test "every difference between a run's - and + rows is marked, and is never left out" (
  steps: Steps,
  line: ShortLine,
  cuts: Cuts,
) {
  story = story_of(each(steps, steps_among_twins(line, cuts)), 0)
  sources = [Source("0", text_of(story.before))]
  report = fixing(story.edits)
  whole = read_rows(render(sources, report, Options { shorten_over: none }).rows[2..])
  for run in whole.chunks_by(row => row.run) {
    expect letters(run, :removed, :source) == letters(run, :added, :source)
  }

  shortest = Options { shorten_over: 0, context_columns: 0 }
  short = read_rows(render(sources, report, shortest).rows[2..])
  for side in [Role.removed, :added] {
    expect letters(short, side, side) == letters(whole, side, side)
  }
}
