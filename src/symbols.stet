// Works out how a line of text is shown, and which columns each part of it occupies.

part folding, indent, proofs/symbols

import unicode
import ./changes { Changes }
import ./ranges { Range, are_in_order, empty_range, overlapping }
import ./sheet { Role, Room, Segment, escaped, is_safe, part_is_safe, spelled_out }

const ellipsis = "..."

// Far more than could be printed, with room left in a Size for what's drawn after a line's end.
pub const max_columns = 1 << 55

// These are described with the package's Options.
pub data Measure {
  tab_width: TabWidth,
  width: fn(Str) -> Size,
  shorten_over: Size? = none,
  context_columns: Size = 0,
}

pub type TabWidth = Size where it >= 1

// Where a symbol begins: in the line's own bytes, in the bytes that are shown, and on the display.
// A stretch that's left out counts as one symbol.
data Edge { offset: Size, shown_at: Size, column: Size, is_omitted: Bool = false }

// A line that's ready to be shown. It has an edge for each symbol, and one more for its end. If
// some of its indent was dropped, no symbol has those bytes.
pub type Line { shown: Text, edges: List<Edge> }
  claim is_safe(@shown) and are_edges_of(@shown, @edges)

// For a row of a fix, `changes` says which symbols are set apart, and which are spelled out.
pub fn Line.new(text: Str, measure: Measure, changes: Changes = Changes()) -> Line {
  // The symbols make up the whole text, and each takes the columns that the display gives it.
  claim result.offset(0) == 0 and result.offset(result.count()) == text.size
  claim every i in 0..result.count() { result.is_measured(i, text, measure, changes) }
  claim result.sets_hidden_changes_apart(text, changes)

  var line = Line.empty_at(0), offset = 0
  while offset < text.size {
    invariant line.is_measured_up_to(offset, text, measure, changes)

    var symbols = unicode.graphemes(changes.stretch_at(text, offset))
    while not symbols.rest.is_empty() {
      invariant line.is_measured_up_to(offset, text, measure, changes)
      invariant text.slice(offset, offset + symbols.rest.size) == symbols.rest
        and changes.is_stretch(text, offset, offset + symbols.rest.size)

      symbol = symbols.next() else panic("text that isn't empty has a symbol")
      spec before = line
      line.push_symbol(symbol, text, offset, measure, changes)
      offset += symbol.size

      // The symbols before the new one are as they were.
      prove every i in 0..before.count() { line.is_measured(i, text, measure, changes) }
    }
  }

  line
}

// Adds the symbol that's at `start` in the text, as spaces, as an escape, spelled out or as it is.
// It runs for every symbol, so it's inline, and so is what it asks of `changes`.
inline fn Line.push_symbol(
  edit self,
  symbol: Str,
  text: Str,
  start: Size,
  measure: Measure,
  changes: Changes,
) {
  proved require symbol.size > 0 and text.slice(start, start + symbol.size) == symbol
  proved require @offset(@count()) == start
  claim @count() == (old self).count() + 1 and @offset(@count()) == start + symbol.size
  claim @edges[..@edges.size - 1] == old @edges
    and every i in 0..@count() - 1 { @shown_of(i) == (old self).shown_of(i) }
  claim @is_measured(@count() - 1, text, measure, changes)

  end = start + symbol.size
  if symbol == "\t" {
    width = measure.tab_width - @width() % measure.tab_width
    spaces = " ".repeat(width)
    @push(spaces, width, end)
  } else if symbol.chars.any(c => c.is_unsafe_to_print()) {
    escape = escaped(symbol)
    @push(escape, measure.width_of_all(escape), end)
  } else {
    width = measure.width(symbol)
    if changes.spells_out(text, start, end, width) {
      spelled = spelled_out(symbol)
      @push(spelled, measure.width_of_all(spelled), end)
    } else {
      @push(symbol, width, end)
    }
  }
}

fn Line.empty_at(offset: Size) -> Line {
  Line { shown: "", edges: [Edge { offset, shown_at: 0, column: 0 }] }
}

fn Measure.width_of_all(self, text: Str) -> Size {
  var total: Size = 0
  for symbol in unicode.graphemes(text) { total = column_after(total, @width(symbol)) }
  total
}

// Only a width function that returns an absurd width can make this panic.
fn column_after(column: Size, width: Size) -> Size {
  claim result == column + width and result <= max_columns

  if column + width > max_columns { panic("a line is at most 2^55 columns wide") }
  column + width
}

// Returns what's shown of these symbols. Each that has one of the `edited` bytes is given `role`.
pub fn Line.segments(
  self,
  symbols: Range,
  edited: [Range] = [],
  role: Role = :source,
) -> List<Segment> {
  proved require symbols.end <= @count() and are_in_order(edited)
  spec begin = @edges[symbols.start].shown_at
  claim result.flat_map(segment => segment.text.bytes)
    == @shown.bytes[begin..@edges[symbols.end].shown_at]

  first = symbols.start
  var roles =
    @edges[first..symbols.end].map(edge => if edge.is_omitted { Role.omitted } else { :source })
  bytes = Range { start: @edges[first].offset, end: @edges[symbols.end].offset }
  for range in overlapping(edited, bytes) {
    changed = @symbols(range)
    for index in max(changed.start, first)..min(changed.end, symbols.end) {
      roles[index - first] = role
    }
  }

  var segments = List<Segment>(), start = 0
  for index, each in roles {
    invariant start <= index and (index < roles.size or start == index)
    invariant segments.flat_map(segment => segment.text.bytes)
      == @shown.bytes[begin..@edges[first + start].shown_at]

    if roles.get(index + 1) == each { continue }
    (from, to) = (@edges[first + start].shown_at, @edges[first + index + 1].shown_at)
    proof part_is_safe(@shown, from, to)
    segments.push(Segment(@shown[from..to], each))
    start = index + 1
  }

  segments
}

pub fn Line.width(self) -> Size {
  claim result == @column(@count()) and result <= max_columns

  @edges[@edges.size - 1].column
}

// Returns the columns of every symbol that has one of these bytes. Bytes past the line's end, such
// as its ending, have none, and nor has indent that was dropped. With no bytes, it's the empty
// range where their symbol begins.
pub fn Line.columns(self, bytes: Range) -> Range {
  claim @are_columns_of(result, bytes.start, bytes.end)

  symbols = @symbols(bytes)
  Range { start: @edges[symbols.start].column, end: @edges[symbols.end].column }
}

// Returns the column of the symbol that has this byte, or none if it's past the line's end.
fn Line.column_at(self, offset: Size) -> Size? {
  symbol = @symbols(empty_range(offset)).start
  if symbol == @edges.size - 1 { none } else { @edges[symbol].column }
}

// Returns the column of the last symbol that begins before this byte, if any does.
fn Line.column_before(self, offset: Size) -> Size? {
  end = @symbols(Range { start: 0, end: offset }).end
  if end == 0 { none } else { @edges[end - 1].column }
}

fn Line.symbols(self, bytes: Range) -> Range {
  claim result.end <= @count()
  claim @offset(result.start) <= max(bytes.start, @offset(0))
    and (result.start == @count() or bytes.start < @offset(result.start + 1))
  claim every i in 0..@count() {
    (result.start <= i < result.end) == @has_byte(i, bytes.start, bytes.end)
  }

  start = @edges[1..].partition_point(edge => edge.offset <= bytes.start)
  if bytes.start == bytes.end { return empty_range(start) }
  end = @edges[..@edges.size - 1].partition_point(edge => edge.offset < bytes.end)
  Range { start, end }
}

// If the line is long, puts an ellipsis in place of each stretch that's far from all of the
// `wanted` bytes. A line with none keeps its beginning. Tabs keep the widths that they had.
pub fn Line.shorten(edit self, wanted: [Range], measure: Measure) {
  claim @offset(0) == (old self).offset(0)
  claim @offset(@count()) == (old self).offset((old self).count())
  claim if not (measure.shorten_over is some(limit) and (old self).width() > limit) {
    identical(self, old self)
  }

  claim @is_short_form_of(old self, wanted, 3 * measure.width("."))

  limit = measure.shorten_over else return
  if @width() <= limit { return }

  self = @shortened(wanted, measure.context_columns, ellipsis.size * measure.width("."))
}

// This takes no Measure, so that its guards can rely on claims. See the top of excerpt.stet.
fn Line.shortened(self, wanted: [Range], reach: Size, ellipsis_width: Int) -> Line {
  proved require ellipsis_width >= 0
  claim result.offset(0) == @offset(0) and result.offset(result.count()) == @offset(@count())
  claim result.is_short_form_of(self, wanted, ellipsis_width)

  kept = @symbols_to_keep(wanted, reach)
  var short = Line.empty_at(@edges[0].offset), done = 0
  for at, symbols in kept {
    invariant 0 <= done <= @count() and short.offset(short.count()) == @offset(done)
    invariant every earlier in kept[..at] { earlier.end <= done }

    if @edges[symbols.start].column - @edges[done].column > ellipsis_width {
      spec before = short
      short.edges[short.edges.size - 1].is_omitted = true
      short.push(ellipsis, ellipsis_width, @edges[symbols.start].offset)
      prove short.extends(before)
      done = symbols.start
    }

    while done < symbols.end {
      invariant short.is_short_form_of(self, wanted, ellipsis_width)

      spec before = short
      short.push_from(self, done)
      prove short.extends(before)
      done += 1
    }
  }

  short
}

// They're in order of their starts, and one of them is the line's end.
fn Line.symbols_to_keep(self, wanted: [Range], reach: Size) -> List<Range> {
  claim every j in 0..result.size {
    every i in 0..j { result[i].start <= result[j].start }
  }

  claim every symbols in result { symbols.end <= @count() }
  claim result.last() is some(last) and last.end == @count()
  claim every bytes in wanted {
    any symbols in result { @surrounds(symbols, bytes) }
  }

  var kept = wanted.map(bytes => @symbols_near(bytes, reach))
  if kept.is_empty() { kept.push(@symbols_near(empty_range(0), reach)) }
  kept.sort_by(symbols => symbols.start)

  count = @edges.size - 1
  kept.push(empty_range(count))
  kept
}

// Returns the symbols that come within `reach` columns of these bytes. Even with no reach that
// includes those on both sides, so the end of an underline is never in an ellipsis.
fn Line.symbols_near(self, bytes: Range, reach: Size) -> Range {
  claim result.end <= @count() and @surrounds(result, bytes)

  columns = @columns(bytes)
  Range {
    start: @edges[1..].partition_point(edge => edge.column < columns.start - reach),
    end: @edges[..@edges.size - 1].partition_point(edge => edge.column <= columns.end + reach),
  }
}

fn Line.push(edit self, shown: Str, width: Size, end_offset: Size) {
  proved require is_safe(shown) and @offset(@count()) < end_offset
  claim @shown_of(@count() - 1) == shown
  claim every i in 0..@count() - 1 { @shown_of(i) == (old self).shown_of(i) }
  claim @edges.size == old @edges.size + 1 and @edges[..@edges.size - 1] == old @edges
  claim @edges.last() is some(edge)
    and edge.offset == end_offset
    and edge.column == (old self).width() + width
    and not edge.is_omitted

  column = column_after(@width(), width)
  @shown.add(shown)
  @edges.push(Edge { offset: end_offset, shown_at: @shown.size, column })
}

fn Line.push_from(edit self, other: Line, symbol: Size) {
  proved require symbol < other.count() and @offset(@count()) == other.offset(symbol)

  (edge, next) = (other.edges[symbol], other.edges[symbol + 1])
  proof part_is_safe(other.shown, edge.shown_at, next.shown_at)
  @push(other.shown[edge.shown_at..next.shown_at], next.column - edge.column, next.offset)
}

// Symbols are numbered from 0, and the one after the last stands for the line's end.
pub spec fn Line.count(self) -> Int { @edges.size - 1 }

pub spec fn Line.offset(self, symbol: Int) -> Int { @edges.get(symbol)?.offset else 0 }

pub spec fn Line.column(self, symbol: Int) -> Int { @edges.get(symbol)?.column else 0 }

spec fn Line.has_byte(self, symbol: Int, start: Int, end: Int) -> Bool {
  max(@offset(symbol), start) < min(@offset(symbol + 1), end)
}

// Whether these are all of the columns of the symbols that have a byte from `start` to `end`, and
// no others. Even if there are none, they begin with the symbol at `start`, or else the first.
pub spec fn Line.are_columns_of(self, columns: Range, start: Int, end: Int) -> Bool {
  begin = max(start, @offset(0))
  columns.end <= @column(@count())
    and every i in 0..@count() {
      every column in @column(i)..@column(i + 1) {
        (columns.start <= column < columns.end) == @has_byte(i, start, end)
      }
    }
    and every i in 0..@count() + 1 {
      if @offset(i) <= begin and (i == @count() or begin < @offset(i + 1)) {
        columns.start == @column(i)
      }
    }
}

spec fn Line.shown_of(self, symbol: Int) -> [u8] {
  if 0 <= symbol < @count() {
    @shown.bytes[@edges[symbol].shown_at..@edges[symbol + 1].shown_at]
  } else {
    []
  }
}

spec fn Line.is_measured_up_to(
  self,
  end: Int,
  text: Str,
  measure: Measure,
  changes: Changes,
) -> Bool {
  @offset(0) == 0
    and @offset(@count()) == end
    and every i in 0..@count() { @is_measured(i, text, measure, changes) }
    and @sets_hidden_changes_apart(text, changes)
}

spec fn Line.sets_hidden_changes_apart(self, text: Str, changes: Changes) -> Bool {
  every i in 0..@count() { changes.is_stretch(text, @offset(i), @offset(i + 1)) }
}

spec fn Line.is_measured(self, i: Int, text: Str, measure: Measure, changes: Changes) -> Bool {
  is_shown_as(
    text,
    @offset(i),
    @offset(i + 1),
    @shown_of(i),
    @column(i),
    @column(i + 1),
    measure,
    changes,
  )
}

// Whether the symbol with the bytes from `start` to `end` should be shown like this, in the columns
// from `left` to `right`.
spec fn is_shown_as(
  text: Str,
  start: Int,
  end: Int,
  shown: [u8],
  left: Int,
  right: Int,
  measure: Measure,
  changes: Changes,
) -> Bool {
  opaque

  symbol = text.slice(start, end) else return false
  width = right - left
  if symbol == "\t" {
    0 < width <= measure.tab_width
      and right % measure.tab_width == 0
      and shown == repeated_byte(' ', width)
  } else if not is_safe(symbol) {
    shown == escaped(symbol) and width == measure.width_of_all(escaped(symbol))
  } else if changes.should_spell_out(text, start, end, measure.width(symbol)) {
    shown == spelled_out(symbol) and width == measure.width_of_all(spelled_out(symbol))
  } else {
    shown == symbol and width == measure.width(symbol)
  }
}

// Each symbol is either as it was, or an ellipsis that doesn't even touch the wanted bytes.
spec fn Line.is_short_form_of(self, whole: Line, wanted: [Range], ellipsis_width: Int) -> Bool {
  every i in 0..@count() {
    @is_kept_from(i, whole) or @is_ellipsis(i, wanted, ellipsis_width)
  }
}

spec fn Line.is_kept_from(self, i: Int, whole: Line) -> Bool {
  any j in 0..whole.count() { @has_same_symbol(i, whole, j) }
}

spec fn Line.has_same_symbol(self, i: Int, other: Line, j: Int) -> Bool {
  @offset(i) == other.offset(j)
    and @offset(i + 1) == other.offset(j + 1)
    and @shown_of(i) == other.shown_of(j)
    and @column(i + 1) - @column(i) == other.column(j + 1) - other.column(j)
}

spec fn Line.is_ellipsis(self, i: Int, wanted: [Range], width: Int) -> Bool {
  @shown_of(i) == "..."
    and @column(i + 1) - @column(i) == width
    and every bytes in wanted { bytes.end < @offset(i) or @offset(i + 1) < bytes.start }
}

spec fn are_edges_of(shown: [u8], edges: [Edge]) -> Bool {
  edges.size > 0
    and edges[0].shown_at == edges[0].column == 0
    and edges[edges.size - 1].shown_at == shown.size
    and every edge in edges {
      shown.is_boundary(edge.shown_at) and edge.column <= max_columns
    }
    and every j in 0..edges.size {
      every i in 0..j {
        edges[i].offset < edges[j].offset
          and edges[i].shown_at <= edges[j].shown_at
          and edges[i].column <= edges[j].column
      }
    }
}
