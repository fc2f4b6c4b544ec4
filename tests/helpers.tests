// What the tests share. It only builds inputs and reads pages, so it has no expected answers.

import excerpt { Diagnostic, Edit, Fix, Label, Options, Page, Source, Span, render }

pub type Level = error | warning
pub type Color = red | blue
pub type Report = Diagnostic<Level, Color>

// The span of the first place where `part` is found.
pub fn span_of(text: Str, part: Str, source: Int = 0) -> Span {
  start = text.find_bytes(part) else panic("the test's text has no {part}")
  Span { source, start, end: start + part.size }
}

pub fn bytes(start: Int, end: Int) -> Span { Span { start, end } }

pub fn primary(span: Span, message: Str = "") -> Label<Color> { Label { span, message } }

pub fn secondary(span: Span, message: Str = "") -> Label<Color> {
  Label { span, message, is_primary: false }
}

pub fn change(start: Int, end: Int, replacement: Str, source: Int = 0) -> Edit {
  Edit { span: Span { source, start, end }, replacement }
}

pub fn fix_of(edits: [Edit]) -> Fix { Fix { message: "", edits } }

// An error with no message.
pub fn report_of(labels: [Label<Color>] = [], notes: [Text] = [], fixes: [Fix] = []) -> Report {
  Report { severity: :error, message: "", labels, notes, fixes }
}

// The same, with just one fix.
pub fn fixing(edits: [Edit]) -> Report { report_of(fixes: [fix_of(edits)]) }

// Renders a report about one text, which is named "a".
pub fn page_of(text: Str, report: Report, options: Options = Options {}) -> Page<Color> {
  render([Source("a", text)], report, options)
}

// Leaves out the spaces at the end of each row, such as the one that a piece is cut after.
pub fn trimmed(rows: Str) -> Text { rows.lines().map(row => row.trim_end()).join("\n") }

// Renders labels on one text, and returns the rows between the heading and the closing bar.
pub fn listing(text: Str, labels: [Label<Color>], options: Options = Options {}) -> Text {
  plain = "{page_of(text, report_of(labels), options)}"
  rows = plain.lines()
  rows[3..rows.size - 1].join("\n")
}

// The same, on a page of some width.
pub fn folded(text: Str, labels: [Label<Color>], page_width: Size) -> Text {
  trimmed(listing(text, labels, Options { page_width }))
}

// Renders one fix, and returns the rows between its location and the closing bar.
pub fn preview_page(text: Str, edits: [Edit], options: Options = Options {}) -> Page<Color> {
  rows = page_of(text, fixing(edits), options).rows
  Page { rows: rows[4..rows.size - 1] }
}

// The same, as plain text.
pub fn preview(text: Str, edits: [Edit], options: Options = Options {}) -> Text {
  "{preview_page(text, edits, options)}"
}

// A width function that gives a column even to what's invisible.
pub fn one_column(_symbol: Str) -> Size { 1 }
