// Works out how a line of text is shown, and which columns each part of it occupies.

import unicode
import ./sheet { Piece, Role, escaped }

const ellipsis = "..."

// These are described with the package's Options.
pub data Measure {
  tab_width: TabWidth,
  width: fn(Str) -> Size,
  shorten_over: Size? = none,
  context_columns: Size = 0,
}

pub type TabWidth = Size where it >= 1

// From `start` up to but not including `end`.
pub data Range { start: Size, end: Size } where start <= end

// Where a symbol begins: in the line's own bytes, in the bytes that are shown, and on the display.
// A stretch that's left out counts as one symbol.
data Edge { offset: Size, shown_at: Size, column: Size, is_omitted: Bool = false }

// A line that's ready to be shown. It has an edge for each symbol, and one more for its end.
pub type Line { shown: Text, edges: List<Edge> }

pub fn Line.new(text: Str, measure: Measure) -> Line {
  var shown = "", edges = List<Edge>(), offset = 0, column = 0
  for symbol in unicode.graphemes(text) {
    edges.push(Edge { offset, shown_at: shown.size, column })
    offset += symbol.size
    if symbol == "\t" {
      spaces = measure.tab_width - column % measure.tab_width
      shown.add(" ".repeat(spaces))
      column += spaces
    } else if symbol.chars.any(c => c.is_unsafe_to_print()) {
      escape = escaped(symbol)
      shown.add(escape)
      for part in unicode.graphemes(escape) { column += measure.width(part) }
    } else {
      shown.add(symbol)
      column += measure.width(symbol)
    }
  }

  edges.push(Edge { offset, shown_at: shown.size, column })
  Line { shown, edges }
}

// Returns what's shown, in which every symbol that has one of the `changes` bytes is given `role`.
pub fn Line.pieces(self, changes: [Range] = [], role: Role = :source) -> List<Piece> {
  var roles =
    @edges[..@edges.size - 1].map(edge => if edge.is_omitted { Role.omitted } else { :source })
  for change in changes {
    symbols = @symbols(change)
    for index in symbols.start..symbols.end { roles[index] = role }
  }

  var pieces = List<Piece>(), start = 0
  for run in roles.chunks_by(each => each) {
    text = @shown[@edges[start].shown_at..@edges[start + run.size].shown_at]
    pieces.push(Piece { text, role: run[0] })
    start += run.size
  }

  pieces
}

pub fn Line.width(self) -> Size { @edges[@edges.size - 1].column }

// Returns the columns of every symbol that has one of these bytes. Bytes past the line's end, such
// as its ending, have none. With no bytes, it's the empty range where their symbol begins.
pub fn Line.columns(self, bytes: Range) -> Range {
  symbols = @symbols(bytes)
  Range { start: @edges[symbols.start].column, end: @edges[symbols.end].column }
}

fn Line.symbols(self, bytes: Range) -> Range {
  start = @edges.partition_point(edge => edge.offset <= bytes.start) - 1
  if bytes.start == bytes.end { return Range { start, end: start } }
  end = @edges[..@edges.size - 1].partition_point(edge => edge.offset < bytes.end)
  Range { start, end }
}

// If the line is long, puts an ellipsis in place of each stretch that's far from all of the
// `wanted` bytes. A line with none keeps its beginning. Tabs keep the widths that they had.
pub fn Line.shorten(edit self, wanted: [Range], measure: Measure) {
  limit = measure.shorten_over else return
  if @width() <= limit { return }

  var kept = wanted.map(bytes => @symbols_near(bytes, measure.context_columns))
  if kept.is_empty() {
    kept.push(@symbols_near(Range { start: 0, end: 0 }, measure.context_columns))
  }

  kept.sort_by(symbols => symbols.start)

  count = @edges.size - 1
  kept.push(Range { start: count, end: count })
  ellipsis_width = ellipsis.size * measure.width(".")
  var short = Line { shown: "", edges: [Edge { offset: 0, shown_at: 0, column: 0 }] }, done = 0
  for symbols in kept {
    if @edges[symbols.start].column - @edges[done].column > ellipsis_width {
      short.edges[short.edges.size - 1].is_omitted = true
      short.push(ellipsis, ellipsis_width, @edges[symbols.start].offset)
      done = symbols.start
    }

    while done < symbols.end {
      (edge, next) = (@edges[done], @edges[done + 1])
      short.push(@shown[edge.shown_at..next.shown_at], next.column - edge.column, next.offset)
      done += 1
    }
  }

  self = short
}

// Returns the symbols that come within `reach` columns of these bytes. Even with no reach that
// includes those on both sides, so the end of an underline is never in an ellipsis.
fn Line.symbols_near(self, bytes: Range, reach: Size) -> Range {
  columns = @columns(bytes)
  Range {
    start: @edges[1..].partition_point(edge => edge.column < columns.start - reach),
    end: @edges[..@edges.size - 1].partition_point(edge => edge.column <= columns.end + reach),
  }
}

fn Line.push(edit self, shown: Str, width: Size, end_offset: Size) {
  column = @width() + width
  @shown.add(shown)
  @edges.push(Edge { offset: end_offset, shown_at: @shown.size, column })
}
