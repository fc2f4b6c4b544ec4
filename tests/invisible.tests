// Fixes that remove or add invisible symbols, which take no columns until they're spelled out.

import excerpt { Options, Role, Segment, Span, default_width }
import unicode
import ./helpers { Color, Draft, change, fixing, joined, listing, page_of, preview, primary }

test "an invisible symbol that a fix removes is spelled out and marked" {
  expect preview("pass\u{200b}word\n", [change(4, 7, "")]) == """
    1 - pass<U+200B>word
      |     --------
    1 + password
    """

  expect preview("a\u{200b}b c\n", [change(1, 4, ""), change(6, 7, "C")]) == """
    1 - a<U+200B>b c
      |  --------  -
    1 + ab C
      |    +
    """
}

test "a byte order mark is spelled out as any invisible symbol is" {
  expect preview("\u{feff}let x\n", [change(0, 3, "")]) == """
    1 - <U+FEFF>let x
      | --------
    1 + let x
    """
}

test "tab stops and shortening go by what's spelled out" {
  edits = [change(1, 1, "\u{200b}\u{2060}")]
  expect preview("abc\td\n", edits) == """
    1 - abc d
    1 + a<U+200B><U+2060>bc d
      |  ++++++++++++++++
    """

  options = Options { shorten_over: 20, context_columns: 0 }
  expect preview("abcdefgh\n", edits, options) == """
    1 - abcdefgh
    1 + a<U+200B><U+2060>b...
      |  ++++++++++++++++
    """
}

test "a wholly changed line spells out its invisible symbols, and has no marks" {
  expect preview("a\n\u{200b}\nb\n", [change(2, 5, "")]) == "2 - <U+200B>\n2 +"

  // No edit has the indent that the new line borrows.
  expect preview("\u{200b}a\n", [change(3, 3, "b\n\u{200b}")]) == "1 + <U+200B>b"
}

test "an invisible symbol isn't spelled out unless it's changed, nor is part of a visible one" {
  expect preview("a\u{200b}b c\n", [change(6, 7, "C")])
    == "1 - a\u{200b}b c\n  |    -\n1 + a\u{200b}b C\n  |    +"
  expect preview("ab\n", [change(1, 1, "\u{301}")]) == "1 - ab\n1 + a\u{301}b\n  | +"
  expect listing("pass\u{200b}word\n", [primary(Span { start: 4, end: 7 })])
    == "1 | pass\u{200b}word\n  |     \\"
}

// The model edits a line of characters that take no room, or that join their neighbors in one
// symbol, so an edit often has only part of a symbol, or makes a new one. fix_display.tests has
// none that join.
table Character | text: Str   | escape: Str {
  letter        | "a"         | ""
  emoji         | "👩"        | ""
  accent        | "\u{301}"   | "<U+0301>"
  joiner        | "\u{200d}"  | "<U+200D>"
  space         | "\u{200b}"  | "<U+200B>"
  order_mark    | "\u{feff}"  | "<U+FEFF>"
  selector      | "\u{e0100}" | "<U+E0100>"
}

const hidden = [Character.joiner, :selector]

type Run = List<Character> where it.size <= 2
data Step { kept: Run, taken: Run, given: Run }
type Steps = List<Step> where it.size <= 4

// A line on one side of the fix, and for each of its bytes, whether an edit has it. `stretches` is
// the same text, cut on both sides of each hidden character that's edited.
data Side {
  text: Text = "",
  is_edited: List<Bool> = [],
  edited: List<Character> = [],
  stretches: List<Text> = [""],
}

fn text_of(run: Run) -> Text { run.map(character => copy character.text).join("") }

fn Side.add(edit self, run: Run, is_edited: Bool) {
  @text.add(text_of(run))
  @is_edited.grow_to(@text.size, is_edited)
  if is_edited { @edited.extend(run) }
  for character in run {
    if is_edited and hidden.has(character) {
      @stretches.append([copy character.text, ""])
    } else {
      @stretches[@stretches.size - 1].add(character.text)
    }
  }
}

fn escapes(symbol: Str) -> Text {
  var text = copy symbol
  for character in Character.all { text = text.replace(character.text, character.escape) }
  text
}

fn Side.expect_to_be_in(self, rows: [List<Segment<Color>>], role: Role, mark: Str) {
  var shown = "", changed = "", marks = "", offset = 0
  for symbol in @stretches.flat_map(text => unicode.graphemes(text).map(each => copy each)) {
    is_changed = @is_edited[offset..offset + symbol.size].has(true)
    offset += symbol.size
    needs_spelling = default_width(symbol) == 0 or hidden.any(character => character.text == symbol)
    drawn: Text = if is_changed and needs_spelling { escapes(symbol) } else { symbol }
    shown.add(drawn)
    if is_changed { changed.add(drawn) }
    marks.add((if is_changed { mark } else { " " }).repeat(default_width(drawn)))
  }

  at = rows.find_where(row => row[0].role == role) else panic("each side has a row")
  segments = rows[at][min(2, rows[at].size)..]

  // Whatever the model says, nothing that's changed may be invisible.
  for segment in segments.filter(segment => segment.role == role) {
    expect unicode.graphemes(segment.text).all(symbol => default_width(symbol) > 0)
  }

  // Nor may it hide inside a symbol that's visible.
  for character in hidden {
    expect joined(segments).count(character.escape) >= @edited.count(each => each == character)
  }

  expect joined(segments) == shown
  expect joined(segments.filter(segment => segment.role == role)) == changed
  below = joined(rows[at + 1]).strip_prefix("  | ").map(text => copy text) else ""
  expect below == if marks.has(' ') { marks.trim_end() } else { "" }
}

fn expect_changes_to_show(steps: Steps) {
  var before = Side {}, after = Side {}, draft = Draft {}
  for step in steps {
    // A byte order mark counts as changed if it's kept, and text is inserted before it.
    is_moved = before.text.is_empty()
      and not after.text.is_empty()
      and step.kept.first() is some(:order_mark)
    for at, character in step.kept {
      before.add([character], is_moved and at == 0)
      after.add([character], is_moved and at == 0)
    }

    draft.keep(text_of(step.kept))
    if not draft.swap(text_of(step.taken), text_of(step.given)) { continue }
    before.add(step.taken, true)
    after.add(step.given, true)
  }

  if before.text == after.text { return }
  page = page_of(draft.text + "\n", fixing(draft.edits))
  before.expect_to_be_in(page.rows, :removed, "-")
  after.expect_to_be_in(page.rows, :added, "+")
}

test "every symbol that a fix removes or adds takes room, and has marks in just its columns" (
  steps: Steps,
) {
  expect_changes_to_show(steps)
}

test "so does a byte order mark that an accent is inserted before" {
  expect_changes_to_show([
    Step { kept: [], taken: [], given: [:accent] },
    Step { kept: [:order_mark], taken: [], given: [] },
  ])
}
