// Draws labelled spans, notes and suggested fixes beneath excerpts of any text.

pub module

import unicode
import ./src/sheet { Piece, Sheet }
import ./src/source
import ./src/symbols { Line, Measure, escaped }

pub type TabWidth = symbols.TabWidth

pub type Source = source.Source
pub type Span = source.Span
pub type SpanFault = source.SpanFault
pub type Role = sheet.Role

// The severity is printed as it would be in a string, as in "error: the message".
pub data Diagnostic<Severity: Owned> { severity: Severity, message: Text, notes: List<Text> = [] }

pub data Options {
  // The distance between tab stops, which are counted from the start of each line.
  tab_width: TabWidth = 4,
  // The number of columns that the display gives to a symbol, such as a letter with its accents.
  width: fn(Str) -> Size = default_width,
}

// Gives 2 for East Asian wide characters and emoji, 0 for a mark that takes no room, and otherwise
// 1, as most terminals do.
pub fn default_width(symbol: Str) -> Size { unicode.display_width(symbol) }

// A run of text in one row.
pub data Segment { text: Text, role: Role }

// A diagnostic that's been laid out.
pub data Page { rows: List<List<Segment>> }

pub fn render<Severity: Owned + Shown>(
  diagnostic: Diagnostic<Severity>,
  options: Options = Options {},
) -> Page {
  measure = Measure { tab_width: options.tab_width, width: options.width }
  var drawn = Sheet()
  severity = Piece { text: escaped("{diagnostic.severity}:"), role: :severity }
  indent = Line(severity.text, measure).width()
  drawn.add_titled(none, severity, Piece { text: diagnostic.message, role: :message }, indent)

  for text in diagnostic.notes {
    title = Piece { text: "note:", role: :title }
    drawn.add_titled(:note, title, Piece { text, role: :note }, title.text.size)
  }

  rows = drawn.finish()
  Page { rows: rows.map(row => row.map(piece => Segment { text: piece.text, role: piece.role })) }
}

// Joins the rows with line endings, and puts none after the last. `decorate` may wrap each segment
// in colors or markup, but the columns only line up if it leaves the segment's width alone.
pub fn Page.paint(self, decorate: fn(Segment) -> Text) -> Text {
  var painted = ""
  for index, row in @rows {
    if index > 0 { painted.push('\n') }
    for segment in row { painted.add(decorate(segment)) }
  }

  painted
}

pub Page is Shown {
  fn text(self) -> Text { @paint(segment => segment.text) }
}
