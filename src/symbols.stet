// Works out how a line of text is shown, and which columns each part of it occupies.

import unicode
import ./sheet { Piece, Role, escaped }

pub data Measure { tab_width: TabWidth, width: fn(Str) -> Size }

pub type TabWidth = Size where it >= 1

// From `start` up to but not including `end`.
pub data Range { start: Size, end: Size } where start <= end

// Where a symbol begins: in the line's own bytes, in the bytes that are shown, and on the display.
data Edge { offset: Size, shown_at: Size, column: Size }

// A line that's ready to be shown. It has an edge for each symbol, and one more for its end.
pub type Line { shown: Text, edges: List<Edge> }

pub fn Line.new(text: Str, measure: Measure) -> Line {
  var shown = "", edges = List<Edge>(), offset = 0, column = 0
  for symbol in unicode.graphemes(text) {
    edges.push(Edge { offset, shown_at: shown.size, column })
    offset += symbol.size
    if symbol == "\t" {
      spaces = measure.tab_width - column % measure.tab_width
      shown.add(" ".repeat(spaces))
      column += spaces
    } else if symbol.chars.any(c => c.is_unsafe_to_print()) {
      escape = escaped(symbol)
      shown.add(escape)
      for part in unicode.graphemes(escape) { column += measure.width(part) }
    } else {
      shown.add(symbol)
      column += measure.width(symbol)
    }
  }

  edges.push(Edge { offset, shown_at: shown.size, column })
  Line { shown, edges }
}

// Returns what's shown, in which every symbol that has one of the `changes` bytes is given `role`.
pub fn Line.pieces(self, changes: [Range] = [], role: Role = :source) -> List<Piece> {
  var roles = List.filled(@edges.size - 1, Role.source)
  for change in changes {
    symbols = @symbols(change)
    for index in symbols.start..symbols.end { roles[index] = role }
  }

  var pieces = List<Piece>(), start = 0
  for run in roles.chunks_by(each => each) {
    text = @shown[@edges[start].shown_at..@edges[start + run.size].shown_at]
    pieces.push(Piece { text, role: run[0] })
    start += run.size
  }

  pieces
}

pub fn Line.width(self) -> Size { @edges[@edges.size - 1].column }

// Returns the columns of every symbol that has one of these bytes. Bytes past the line's end, such
// as its ending, have none. With no bytes, it's the empty range where their symbol begins.
pub fn Line.columns(self, bytes: Range) -> Range {
  symbols = @symbols(bytes)
  Range { start: @edges[symbols.start].column, end: @edges[symbols.end].column }
}

fn Line.symbols(self, bytes: Range) -> Range {
  start = @edges.partition_point(edge => edge.offset <= bytes.start) - 1
  if bytes.start == bytes.end { return Range { start, end: start } }
  end = @edges[..@edges.size - 1].partition_point(edge => edge.offset < bytes.end)
  Range { start, end }
}
