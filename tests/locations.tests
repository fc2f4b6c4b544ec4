import excerpt { Fix, Source, Span, render }
import ./helpers { Report, change, primary }

// Returns the locations of a label on these bytes, and of a fix that replaces them.
fn locations(text: Str, start: Int, end: Int, replacement: Str = "y") -> Text {
  labels = [primary(Span { start, end })]
  fixes = [Fix { message: "", edits: [change(start, end, replacement)] }]
  page = render([Source("a", text)], Report { severity: :error, message: "", labels, fixes })
  segments = page.rows.flat_map(row => row.filter(segment => segment.role is :location))
  segments.map(segment => segment.text).join(" ")
}

test "a byte order mark at the start of a source isn't a column" {
  text = "\u{feff}let x\n"
  expect locations(text, 3, 6) == "a:1:1 a:1:1"
  expect locations(text, 7, 8) == "a:1:5 a:1:5"
  expect locations(text, 0, 3, "") == "a:1:1 a:1:1"
}

test "any other U+FEFF is a column" {
  expect locations("a\n\u{feff}b\n", 5, 6) == "a:2:2 a:2:2"
  expect locations("\u{feff}\u{feff}b\n", 6, 7) == "a:1:2 a:1:2"
}
