// The indent limit: how many columns an excerpt's lines lose, and how each line drops them.

part of symbols

import ./markers { LineMarkers }
import ./source { Source }

// Returns the columns by which the least indented of these lines is over the limit, or as many of
// them as the markers can spare. Blank lines have no indent to count, but their markers do count.
pub fn excess_indent(
  source: Source,
  numbers: [Size],
  markers_by_line: Map<Size, LineMarkers>,
  indent_limit: Size?,
  measure: Measure,
) -> Size {
  proved require every number in numbers { number < source.line_count() }
  proved require every number, on_line in markers_by_line { on_line.are_on(source, number) }
  claim if indent_limit is none { result == 0 }

  // Only spaces and tabs go, and no span loses either end.
  claim result == 0
    or every number in numbers { can_drop(result, source, number, markers_by_line, measure) }

  limit = indent_limit else return 0
  var least: Size? = none, spare: Size = max_columns
  for at, number in numbers {
    invariant every done in numbers[..at] {
      can_drop(min(least else spare, spare), source, done, markers_by_line, measure)
    }

    line = Line(source.line(number), measure)
    if line.indent() is some(indent) { least = min(indent, least else indent) }
    on_line = markers_by_line.get(number) else continue
    spare = min(spare, spare_columns(on_line, source, number, line))
  }

  if least is some(indent) and indent > limit { min(indent - limit, spare) } else { 0 }
}

// Returns the columns before the first that the markers need. Each needs all of its first line from
// its start on, and its last symbol.
fn spare_columns(on_line: LineMarkers, source: Source, number: Size, line: Line) -> Size {
  proved require number < source.line_count() and on_line.are_on(source, number)
  claim can_spare(on_line, result, source.line_start(number), line)

  line_start = source.line_start(number)
  needed = on_line.whole.filter_map(marker => line.column_at(marker.bytes.start - line_start))
    + on_line.opening.filter_map(railed => line.column_at(railed.marker.bytes.start - line_start))
    + on_line.closing.filter_map(railed => line.column_before(railed.marker.bytes.end - line_start))
  needed.min() else max_columns
}

// Returns the columns of the spaces and tabs that begin the line, or none if it has nothing else.
fn Line.indent(self) -> Size? {
  claim (result is none) == @are_spaces(0, @count())
  claim if result is some(columns) {
    @has_only_spaces_before(columns) and not @has_only_spaces_before(columns + 1)
  }

  end = @end_of_indent()
  if end == @edges.size - 1 { none } else { @edges[end].column }
}

// Moves the line left by that many columns. Its symbols keep their bytes' offsets, so spans still
// find them.
pub fn Line.drop_indent(edit self, columns: Size) {
  proved require @has_only_spaces_before(columns)
  claim if columns == 0 { identical(self, old self) }
  claim @is_moved_left(old self, columns)

  // Nothing that could be read is lost.
  claim (old self).are_spaces(0, (old self).count() - @count())

  if columns == 0 { return }

  first_whole = @edges[..@edges.size - 1].partition_point(edge => edge.column < columns)
  edge = @edges[first_whole]
  var rest = Line.empty_at(edge.offset)

  // A tab that the cut goes through keeps its columns after the cut.
  if edge.column > columns {
    rest = Line.empty_at(@edges[first_whole - 1].offset)
    rest.push(" ".repeat(edge.column - columns), edge.column - columns, edge.offset)
  }

  spec dropped = first_whole - rest.count()
  for symbol in first_whole..@edges.size - 1 {
    invariant rest.count() == symbol - dropped and rest.is_moved_part_of(self, dropped, columns)

    rest.push_from(self, symbol)
  }

  self = rest
}

fn Line.end_of_indent(self) -> Size {
  claim result <= @count() and @are_spaces(0, result)
  claim result == @count() or not @are_spaces(result, result + 1)

  var end = 0
  while end < @edges.size - 1 and @is_space(end) { end += 1 }
  end
}

// Whether a line's first `columns` are all indent, which its markers can spare.
spec fn can_drop(
  columns: Int,
  source: Source,
  number: Size,
  markers_by_line: Map<Size, LineMarkers>,
  measure: Measure,
) -> Bool {
  if number >= source.line_count() { return false }
  line = Line(source.line(number), measure)
  line.has_only_spaces_before(columns)
    and if markers_by_line.get(number) is some(on_line) {
      can_spare(on_line, columns, source.line_start(number), line)
    }
}

// Whether a line's first `columns` have nothing from the start on of a marker that begins there,
// and no part of the last symbol of one that ends there.
spec fn can_spare(on_line: LineMarkers, columns: Int, line_start: Int, line: Line) -> Bool {
  every i in 0..line.count() {
    if line.column(i) < columns {
      (start, end) = (line_start + line.offset(i), line_start + line.offset(i + 1))
      every marker in on_line.whole { end <= marker.bytes.start }
        and every railed in on_line.opening { end <= railed.marker.bytes.start }
        and every railed in on_line.closing {
          railed.marker.bytes.end <= start
            or (end < railed.marker.bytes.end and i + 1 < line.count())
        }
    }
  }
}

pub spec fn Line.has_only_spaces_before(self, column: Int) -> Bool {
  every i in 0..@count() {
    if @column(i) < column { @are_spaces(i, i + 1) }
  }
}

spec fn Line.is_moved_left(self, whole: Line, columns: Int) -> Bool {
  @is_moved_part_of(whole, whole.count() - @count(), columns)
}

// Whether these are the symbols of `whole` after the first `dropped`, each `columns` further left.
// Only one that would begin left of the line is shown differently, as the spaces that remain.
spec fn Line.is_moved_part_of(self, whole: Line, dropped: Int, columns: Int) -> Bool {
  dropped >= 0
    and every i in 0..@count() + 1 {
      @offset(i) == whole.offset(dropped + i)
        and @column(i) == max(whole.column(dropped + i) - columns, 0)
    }
    and every i in 0..@count() {
      if whole.column(dropped + i) < columns {
        @shown_of(i) == repeated_byte(' ', @column(i + 1))
      } else {
        @shown_of(i) == whole.shown_of(dropped + i)
      }
    }
}
