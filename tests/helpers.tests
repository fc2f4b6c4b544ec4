// What the tests share. It only builds inputs and reads pages, so it has no expected answers.

import excerpt { Diagnostic, Edit, Fix, Label, Options, Page, Role, Segment, Source, Span, render }

pub type Level = error | warning
pub type Color = red | blue
pub type Report = Diagnostic<Level, Color>

// The span of the first place where `part` is found.
pub fn span_of(text: Str, part: Str, source: Int = 0) -> Span {
  start = text.find_bytes(part) else panic("the test's text has no {part}")
  Span { source, start, end: start + part.size }
}

pub fn bytes(start: Int, end: Int) -> Span { Span { start, end } }

// The span between two of the places where a character begins or ends. Any numbers choose two.
pub fn span_between(text: Str, from: u8, to: u8) -> Span {
  offsets = List.filled_by(text.size + 1, at => at).filter(at => text.is_boundary(at))
  (a, b) = (offsets[Int(from) % offsets.size], offsets[Int(to) % offsets.size])
  bytes(min(a, b), max(a, b))
}

pub fn primary(span: Span, message: Str = "") -> Label<Color> { Label { span, message } }

pub fn secondary(span: Span, message: Str = "") -> Label<Color> {
  Label { span, message, is_primary: false }
}

pub fn change(start: Int, end: Int, replacement: Str, source: Int = 0) -> Edit {
  Edit { span: Span { source, start, end }, replacement }
}

// A text and some edits to it, which are written together from left to right.
pub data Draft { source: Int = 0, text: Text = "", edits: List<Edit> = [] }

pub fn Draft.keep(edit self, kept: Str) { @text.add(kept) }

// Writes `taken`, and an edit that gives `given` in its place. A second insertion at one place
// would be refused, which fix_model.tests checks, so that's left out, and the result is false.
pub fn Draft.swap(edit self, taken: Str, given: Str) -> Bool {
  start = @text.size
  if taken.is_empty() and @edits.last()?.span.start == start { return false }
  @text.add(taken)
  @edits.push(change(start, @text.size, given, @source))
  true
}

pub fn fix_of(edits: [Edit]) -> Fix { Fix { message: "", edits } }

// An error with no message.
pub fn report_of(labels: [Label<Color>] = [], notes: [Text] = [], fixes: [Fix] = []) -> Report {
  Report { severity: :error, message: "", labels, notes, fixes }
}

// The same, with just one fix.
pub fn fixing(edits: [Edit]) -> Report { report_of(fixes: [fix_of(edits)]) }

// Renders a report about one text, which is named "a".
pub fn page_of(text: Str, report: Report, options: Options = Options {}) -> Page<Color> {
  render([Source("a", text)], report, options)
}

pub fn joined(segments: [Segment<Color>]) -> Text { segments.map(segment => segment.text).join("") }

// The text of each of the page's segments that has this role.
pub fn texts_of(page: Page<Color>, role: Role) -> List<Text> {
  page.rows.flat_map(row => row.filter(each => each.role == role).map(each => each.text))
}

// Leaves out the spaces at the end of each row, such as the one that a piece is cut after.
pub fn trimmed(rows: Str) -> Text { rows.lines().map(row => row.trim_end()).join("\n") }

// Renders labels on one text, and returns the rows between the heading and the closing bar.
pub fn listing(text: Str, labels: [Label<Color>], options: Options = Options {}) -> Text {
  plain = "{page_of(text, report_of(labels), options)}"
  rows = plain.lines()
  rows[3..rows.size - 1].join("\n")
}

// The same, on a page of some width.
pub fn folded(text: Str, labels: [Label<Color>], page_width: Size) -> Text {
  trimmed(listing(text, labels, Options { page_width }))
}

// Renders one fix, and returns the rows between its location and the closing bar.
pub fn preview_page(text: Str, edits: [Edit], options: Options = Options {}) -> Page<Color> {
  rows = page_of(text, fixing(edits), options).rows
  Page { rows: rows[4..rows.size - 1] }
}

// The same, as plain text.
pub fn preview(text: Str, edits: [Edit], options: Options = Options {}) -> Text {
  "{preview_page(text, edits, options)}"
}

// A width function that gives a column even to what's invisible.
pub fn one_column(_symbol: Str) -> Size { 1 }

pub fn wide_greek(symbol: Str) -> Size {
  if symbol == "α" { 2 } else { 1 }
}

// No usual display agrees with this, so a row that's measured in any other way is wrong.
pub fn odd_width(symbol: Str) -> Size {
  match symbol {
    "α" => 3
    "ω" => 0
    else => 1
  }
}
