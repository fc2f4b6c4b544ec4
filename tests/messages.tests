// The heading, the notes and a fix's message, on a page that has no width.

import excerpt { Diagnostic, Fix, Label, Options, Span, render }
import ./helpers { Color, Report, one_column, page_of }

test "a message with no labels is one row" {
  page = render([], Report { severity: :warning, message: "nothing to check" })
  expect "{page}" == "warning: nothing to check"
}

test "later lines of a message or a note line up with the first" {
  notes: List<Text> = ["expected Int\n   found Text", "one\n\ntwo"]
  page = render([], Report { severity: :error, message: "wrong type\nin a call", notes })
  expect "{page}" == """
    error: wrong type
           in a call
     = note: expected Int
                found Text
     = note: one

             two
    """
}

type Verdict = fatal

Verdict is Shown {
  fn text(self) -> Text { "错误" }
}

test "a severity is printed in the user's words, and measured" {
  page = render([], Diagnostic<Verdict, Color> { severity: :fatal, message: "a\nb" })
  expect "{page}" == "错误: a\n      b"
}

test "a severity is measured by the user's width function" {
  diagnostic = Diagnostic<Verdict, Color> { severity: :fatal, message: "a\nb" }
  expect "{render([], diagnostic, Options { width: one_column })}" == "错误: a\n    b"
}

type Count = Size where it <= 12

test "every note and fix is shown, in order" (note_count: Count, fix_count: Count) {
  notes = List.filled_by(note_count, at => "note {at}")
  fixes = List.filled_by(fix_count, at => Fix { message: "fix {at}\nmore", edits: [] })
  expect "{render([], Report { severity: :error, message: "bad", notes, fixes })}"
    == "error: bad"
      + notes.map(note => "\n = note: {note}").join("")
      + List.filled_by(fix_count, at => "\nhelp: fix {at}\n      more").join("")
}

test "a message that's only a byte order mark keeps its row" {
  text = "\u{feff}"
  labels = [Label<Color> { span: Span { start: 0, end: 1 }, message: text }]
  report = Report { severity: :error, message: text, labels, notes: [text] }
  expect "{page_of("x", report)}".replace(text, "BOM") == """
    error: BOM
     --> a:1:1
      |
    1 | x
      | ^ BOM
      |
      = note: BOM
    """
}

test "a message's rows end at LF or CR LF, and its last ending adds none" {
  page = render([], Report { severity: :error, message: "a\r\nb\r\r\n\nc\r\n" })
  expect "{page}" == "error: a\n       b<U+000D>\n\n       c"
}

test "each segment is painted by its role" {
  page = render([], Report { severity: :error, message: "bad", notes: ["why"] })
  painted = page.paint(segment => {
    if segment.role is :severity | :note { "[{segment.text}]" } else { segment.text }
  })

  expect painted == "[error:] bad\n = note: [why]"
}
