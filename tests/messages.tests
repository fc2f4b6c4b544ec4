import excerpt { Diagnostic, Fix, Label, Options, Source, Span, render }
import ./helpers { Color, Report, change, one_column, page_of }

test "a message with no labels is one row" {
  page = render([], Report { severity: :warning, message: "nothing to check" })
  expect "{page}" == "warning: nothing to check"
}

test "later lines of a message or a note line up with the first" {
  notes: List<Text> = ["expected Int\n   found Text", "one\n\ntwo"]
  page = render([], Report { severity: :error, message: "wrong type\nin a call", notes })
  expect "{page}" == """
    error: wrong type
           in a call
     = note: expected Int
                found Text
     = note: one

             two
    """
}

type Verdict = fatal

Verdict is Shown {
  fn text(self) -> Text { "错误" }
}

test "a severity is printed in the user's words, and measured" {
  page = render([], Diagnostic<Verdict, Color> { severity: :fatal, message: "a\nb" })
  expect "{page}" == "错误: a\n      b"
}

test "a severity is measured by the user's width function" {
  diagnostic = Diagnostic<Verdict, Color> { severity: :fatal, message: "a\nb" }
  expect "{render([], diagnostic, Options { width: one_column })}" == "错误: a\n    b"
}

type Count = Size where it <= 12

test "every note and fix is shown, in order" (note_count: Count, fix_count: Count) {
  notes = List.filled_by(note_count, at => "note {at}")
  fixes = List.filled_by(fix_count, at => Fix { message: "fix {at}\nmore", edits: [] })
  expect "{render([], Report { severity: :error, message: "bad", notes, fixes })}"
    == "error: bad"
      + notes.map(note => "\n = note: {note}").join("")
      + List.filled_by(fix_count, at => "\nhelp: fix {at}\n      more").join("")
}

test "a message can't send commands to the terminal" {
  page = render([], Report { severity: :error, message: "a\u{1b}[2J\tb\rc" })
  expect "{page}" == "error: a<U+001B>[2J b<U+000D>c"
}

test "a message that's only a byte order mark keeps its row" {
  text = "\u{feff}"
  labels = [Label<Color> { span: Span { start: 0, end: 1 }, message: text }]
  report = Report { severity: :error, message: text, labels, notes: [text] }
  expect "{page_of("x", report)}".replace(text, "BOM") == """
    error: BOM
     --> a:1:1
      |
    1 | x
      | ^ BOM
      |
      = note: BOM
    """
}

test "a message's rows end at LF or CR LF, and its last ending adds none" {
  page = render([], Report { severity: :error, message: "a\r\nb\r\r\n\nc\r\n" })
  expect "{page}" == "error: a\n       b<U+000D>\n\n       c"
}

test "each segment is painted by its role" {
  page = render([], Report { severity: :error, message: "bad", notes: ["why"] })
  painted = page.paint(segment => {
    if segment.role is :severity | :note { "[{segment.text}]" } else { segment.text }
  })

  expect painted == "[error:] bad\n = note: [why]"
}

test "the parts of a fix have their roles" {
  fixes = [Fix { message: "end it", edits: [change(1, 2, "c\n")] }]
  page = page_of("ab", Report { severity: :error, message: "bad", fixes })
  painted = page.paint(segment => {
    if segment.role is :padding { "" } else { "{segment.role}[{segment.text.trim()}]" }
  })

  expect painted == """
    severity[error:]message[bad]
    title[help:]fix[end it]
    frame[-->]location[a:1:2]
    frame[|]
    removed[1 -]source[a]removed[b]
    frame[|]removed[-]
    frame[\\]note[the line has no ending]
    added[1 +]source[a]added[c]
    frame[|]added[+]
    frame[|]
    """
}

test "no part of a page can control the terminal" (extra: Text) {
  text = "{extra}\u{1b}[2J\t\r\u{9b}\u{202e}\u{2028}\n{extra}"
  page = render([Source(text, text)], Diagnostic<Text, Color> {
    severity: text,
    message: text,
    labels: [Label { span: Span { start: 0, end: text.size }, message: text }],
    notes: [text],
    fixes: [Fix { message: text, edits: [change(0, 0, text)] }],
  })

  for row in page.rows {
    for segment in row {
      expect not segment.text.chars.any(c => c.is_unsafe_to_print())
    }
  }
}
