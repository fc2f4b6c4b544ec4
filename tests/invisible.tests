// Edits a line of characters that take no room, or that join their neighbors in one symbol, so an
// edit often has only part of a symbol, or makes a new one. fix_display.tests has no such symbols.

import excerpt { Role, Segment, default_width }
import unicode
import ./helpers { Color, Draft, fixing, joined, page_of }

table Character | text: Str   | escape: Str {
  letter        | "a"         | ""
  emoji         | "👩"        | ""
  accent        | "\u{301}"   | "<U+0301>"
  joiner        | "\u{200d}"  | "<U+200D>"
  space         | "\u{200b}"  | "<U+200B>"
  order_mark    | "\u{feff}"  | "<U+FEFF>"
  selector      | "\u{e0100}" | "<U+E0100>"
}

const hidden = [Character.joiner, :selector]

type Run = List<Character> where it.size <= 2
data Step { kept: Run, taken: Run, given: Run }
type Steps = List<Step> where it.size <= 4

// A line on one side of the fix, and for each of its bytes, whether an edit has it. `stretches` is
// the same text, cut on both sides of each hidden character that's edited.
data Side {
  text: Text = "",
  is_edited: List<Bool> = [],
  edited: List<Character> = [],
  stretches: List<Text> = [""],
}

fn spelled(run: Run) -> Text { run.map(character => copy character.text).join("") }

fn Side.add(edit self, run: Run, is_edited: Bool) {
  @text.add(spelled(run))
  @is_edited.grow_to(@text.size, is_edited)
  if is_edited { @edited.extend(run) }
  for character in run {
    if is_edited and hidden.has(character) {
      @stretches.append([copy character.text, ""])
    } else {
      @stretches[@stretches.size - 1].add(character.text)
    }
  }
}

fn escapes(symbol: Str) -> Text {
  var text = copy symbol
  for character in Character.all { text = text.replace(character.text, character.escape) }
  text
}

fn Side.expect_to_be_in(self, rows: [List<Segment<Color>>], role: Role, mark: Str) {
  var shown = "", changed = "", marks = "", offset = 0
  for symbol in @stretches.flat_map(text => unicode.graphemes(text).map(each => copy each)) {
    is_changed = @is_edited[offset..offset + symbol.size].has(true)
    offset += symbol.size
    is_unseen = default_width(symbol) == 0 or hidden.any(character => character.text == symbol)
    drawn: Text = if is_changed and is_unseen { escapes(symbol) } else { symbol }
    shown.add(drawn)
    if is_changed { changed.add(drawn) }
    marks.add((if is_changed { mark } else { " " }).repeat(default_width(drawn)))
  }

  at = rows.find_where(row => row[0].role == role) else panic("each side has a row")
  segments = rows[at][min(2, rows[at].size)..]

  // Whatever the model says, nothing that's changed may be invisible.
  for segment in segments.filter(segment => segment.role == role) {
    expect unicode.graphemes(segment.text).all(symbol => default_width(symbol) > 0)
  }

  // Nor may it hide inside a symbol that's visible.
  for character in hidden {
    expect joined(segments).count(character.escape) >= @edited.count(each => each == character)
  }

  expect joined(segments) == shown
  expect joined(segments.filter(segment => segment.role == role)) == changed
  below = joined(rows[at + 1]).strip_prefix("  | ").map(text => copy text) else ""
  expect below == if marks.has(' ') { marks.trim_end() } else { "" }
}

fn expect_changes_to_show(steps: Steps) {
  var before = Side {}, after = Side {}, draft = Draft {}
  for step in steps {
    // A byte order mark counts as changed if it's kept, and text is inserted before it.
    is_moved = before.text.is_empty()
      and not after.text.is_empty()
      and step.kept.first() is some(:order_mark)
    for at, character in step.kept {
      before.add([character], is_moved and at == 0)
      after.add([character], is_moved and at == 0)
    }

    draft.keep(spelled(step.kept))
    if not draft.swap(spelled(step.taken), spelled(step.given)) { continue }
    before.add(step.taken, true)
    after.add(step.given, true)
  }

  if before.text == after.text { return }
  page = page_of(draft.text + "\n", fixing(draft.edits))
  before.expect_to_be_in(page.rows, :removed, "-")
  after.expect_to_be_in(page.rows, :added, "+")
}

test "every symbol that a fix removes or adds takes room, and has marks in just its columns" (
  steps: Steps,
) {
  expect_changes_to_show(steps)
}

test "so does a byte order mark that an accent is inserted before" {
  expect_changes_to_show([
    Step { kept: [], taken: [], given: [:accent] },
    Step { kept: [:order_mark], taken: [], given: [] },
  ])
}
