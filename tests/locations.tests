// The name, line and column that head an excerpt or a fix.

import excerpt { Fixed, Source, Span, render }
import ./helpers { Draft, change, fix_of, fixing, page_of, primary, report_of, texts_of }

// Returns the locations of a label on these bytes, and of a fix that replaces them.
fn locations(text: Str, start: Int, end: Int, replacement: Str = "y") -> Text {
  labels = [primary(Span { start, end })]
  fixes = [fix_of([change(start, end, replacement)])]
  texts_of(page_of(text, report_of(labels, fixes: fixes)), :location).join(" ")
}

test "a byte order mark at the start of a source isn't a column" {
  text = "\u{feff}let x\n"
  expect locations(text, 3, 6) == "a:1:1 a:1:1"
  expect locations(text, 7, 8) == "a:1:5 a:1:5"
  expect locations(text, 0, 3, "") == "a:1:1 a:1:1"
}

test "any other U+FEFF is a column" {
  expect locations("a\n\u{feff}b\n", 5, 6) == "a:2:2 a:2:2"
  expect locations("\u{feff}\u{feff}b\n", 6, 7) == "a:1:2 a:1:2"
}

table Character | text: Str {
  letter        | "a"
  wide          | "語"
  accent        | "\u{301}"
  invisible     | "\u{200b}"
  feff          | "\u{feff}"
  tab           | "\t"
  cr            | "\r"
  lf            | "\n"
}

type Typed = List<Character> where it.size <= 8

// Moves a cursor through what an editor would show of a file, which is all but its byte order mark.
test "every location is where an editor has that character" (typed: Typed) {
  mark = if typed.first() is some(:feff) { "\u{feff}" } else { each("", "\u{feff}") }
  text = mark + typed.map(character => copy character.text).join("")
  expect locations(text, 0, mark.size) == "a:1:1 a:1:1"

  var line = 1, column = 1, offset = mark.size
  for character in typed {
    offset += character.text.size
    if character is :lf {
      line += 1
      column = 1
    } else {
      column += 1
    }

    expect locations(text, offset, offset) == "a:{line}:{column} a:{line}:{column}"
  }

  expect locations(text, mark.size, text.size) == "a:1:1 a:1:1"
}

test "a fix is located on the line of its first row" {
  text = "a\nb\nc = 1\n"
  rewriting = page_of(text, fixing([change(0, 10, "a\nb\nc = 2\n")]))
  expect "{rewriting}".ends_with("a:3:1\n  |\n3 - c = 1\n3 + c = 2\n  |")

  editing = page_of(text, fixing([change(0, 1, "a"), change(8, 9, "2")]))
  expect "{editing}".ends_with("a:3:5\n  |\n3 - c = 1\n  |     -\n3 + c = 2\n  |     +\n  |")

  adding = page_of(each("a\nb\n", "a\n"), fixing([change(1, 1, "\nx")]))
  expect "{adding}".ends_with("a:2:1\n  |\n2 + x\n  |")
}

test "a fix's column is that of an edit on that line of the original" {
  page = "{page_of("a\n  b\n", fixing([change(1, 1, "\nq"), change(4, 5, "c")]))}"
  expect page.lines()[2..].join("\n") == """
     --> a:2:3
      |
    2 + q
      |
    2 -   b
      |   -
    3 +   c
      |   +
      |
    """
}

test "two sources with one name are told apart by position" {
  sources = [Source("a", "abc\n"), Source("a", "abc\n")]
  fix = fix_of([change(0, 2, "X", 0), change(1, 3, "Y", 1)])
  page = "{render(sources, report_of(fixes: [fix]))}"
  expect page.lines().filter(row => row.contains("-->")).join("") == " --> a:1:1 --> a:1:2"
  expect fix.apply(sources)
    == [Fixed { source: 0, text: "Xc\n" }, Fixed { source: 1, text: "aY\n" }]
}

// As a formatter's would, an edit may write what it takes again, before what it gives.
data Step { kept: Run, taken: Run, is_rewritten: Bool, given: Run }
type Run = List<Character> where it.size <= 3
type Steps = List<Step> where it.size <= 5

fn text_of(run: Run) -> Text { run.map(character => copy character.text).join("") }

test "any fix is located at its first row, and at the earliest edit on that line" (steps: Steps) {
  var draft = Draft {}, places = List<(Int, Int)>()
  for step in steps {
    draft.keep(text_of(step.kept))
    lines = draft.text.trim_prefix("\u{feff}").split('\n').list()
    place = (lines.size, lines[lines.size - 1].char_count() + 1)

    taken = text_of(step.taken)
    given = if step.is_rewritten { taken + text_of(step.given) } else { text_of(step.given) }
    if draft.swap(taken, given) { places.push(place) }
  }

  page = "{page_of(draft.text + each("", "\n"), fixing(draft.edits.reversed()))}"
  [_, _, location, _, first_row, ..] = page.lines() else return
  line = first_row.words().first()?.to_int() else panic("a fix's first row has a number")
  column = places.first_where(place => place.0 == line)?.1 else 1
  expect location.trim() == "--> a:{line}:{column}"
}
