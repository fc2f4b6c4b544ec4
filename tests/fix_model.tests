// Builds a text, its edits and the fixed text side by side, so that the right answer is known
// without applying anything. Then patches the text by hand, as a reader of the page would.

import excerpt { Edit, Options, Page, Source, render }
import random
import ./helpers { Color, change, fix_of, joined, report_of }

table Character | text: Str {
  a             | "a"
  b             | "b"
  wide          | "語"
  cr            | "\r"
  lf            | "\n"
}

type Run = List<Character> where it.size <= 4
type Step = keep(Run) | swap(Run, Run)

data Story { before: Text = "", after: Text = "", edits: List<Edit> = [] }

fn text_of(run: Run) -> Text { run.map(character => copy character.text).join("") }

fn story_of(steps: [Step]) -> Story {
  var story = Story {}
  for step in steps {
    (taken, given) = match step {
      :keep(run) => (text_of(run), text_of(run))
      :swap(from, to) => (text_of(from), text_of(to))
    }

    start = story.before.size
    if step is :swap(_, _) { story.edits.push(change(start, start + taken.size, given)) }
    story.before.add(taken)
    story.after.add(given)
  }

  story
}

// The edits of a story never overlap, but two of them may insert at one place.
fn Story.is_ambiguous(self) -> Bool {
  insertions = @edits.map(each => each.span).filter(span => span.start == span.end)
  insertions.any(span => insertions.count(other => other == span) > 1)
}

fn shown_lines(text: Str) -> List<Text> {
  text.replace("\r\n", "\n")
    .split_inclusive('\n')
    .map(line => { line.trim_suffix("\n").replace("\r", "<U+000D>") })
}

// Deletes the page's "-" rows from the lines, and then inserts its "+" rows, by their numbers.
fn patched(take lines: List<Text>, page: Page<Color>) -> List<Text> {
  var removed = List<(Int, Text)>(), added = List<(Int, Text)>()
  for row in page.rows {
    gutter = row[0].text.words().list()
    if gutter is [number, sign] and number.to_int() is some(line) {
      text = joined(row[min(2, row.size)..])
      if sign == "-" { removed.push((line - 1, text)) } else { added.push((line - 1, text)) }
    }
  }

  for (at, text) in reverse removed { expect lines.remove(at) == text }
  for (at, text) in added { lines.insert(at, text) }
  lines
}

test "a fix shows what applying it produces" (steps: List<Step>, seed: Int) {
  var story = story_of(steps), rng = random.new(seed)
  rng.shuffle(edit story.edits)
  sources = [Source("a", story.before)]
  fix = fix_of(story.edits)
  report = report_of(fixes: [fix])
  if story.is_ambiguous() {
    expect fix.apply(sources) fails :conflict(_, _)
    expect render(sources, report) fails :bad_fix(0, :conflict(_, _))
    return
  }

  expect (fix.apply(sources).first()?.text else story.before) == story.after
  page = render(sources, report, Options { shorten_over: none })
  expect patched(shown_lines(story.before), page) == shown_lines(story.after)
}
