// Measures a line's indent, and drops columns from it.

part of symbols

// Returns the columns of the spaces and tabs that begin the line, or none if it has nothing else.
pub fn Line.indent(self) -> Size? {
  claim (result is none) == @are_spaces(0, @count())
  claim if result is some(columns) {
    @has_only_spaces_before(columns) and not @has_only_spaces_before(columns + 1)
  }

  end = @end_of_indent()
  if end == @edges.size - 1 { none } else { @edges[end].column }
}

// Returns the column of the symbol that has this byte, or none if it's past the line's end.
pub fn Line.column_at(self, offset: Size) -> Size? {
  symbol = @symbols(Range { start: offset, end: offset }).start
  if symbol == @edges.size - 1 { none } else { @edges[symbol].column }
}

// Returns the column of the last symbol that begins before this byte, if any does.
pub fn Line.column_before(self, offset: Size) -> Size? {
  end = @symbols(Range { start: 0, end: offset }).end
  if end == 0 { none } else { @edges[end - 1].column }
}

// Moves the line left by that many columns. Its symbols keep their bytes' offsets, so spans still
// find them.
pub fn Line.drop_indent(edit self, columns: Size) {
  proved require @has_only_spaces_before(columns)
  claim if columns == 0 { identical(self, old self) }
  claim @is_moved_left(old self, columns)

  // Nothing that could be read is lost.
  claim (old self).are_spaces(0, (old self).count() - @count())

  if columns == 0 { return }

  first_whole = @edges[..@edges.size - 1].partition_point(edge => edge.column < columns)
  edge = @edges[first_whole]
  var rest = Line.empty_at(edge.offset)

  // A tab that the cut goes through keeps its columns after the cut.
  if edge.column > columns {
    rest = Line.empty_at(@edges[first_whole - 1].offset)
    rest.push(" ".repeat(edge.column - columns), edge.column - columns, edge.offset)
  }

  spec dropped = first_whole - rest.count()
  for symbol in first_whole..@edges.size - 1 {
    invariant rest.count() == symbol - dropped and rest.is_moved_part_of(self, dropped, columns)

    rest.push_from(self, symbol)
  }

  self = rest
}

fn Line.end_of_indent(self) -> Size {
  claim result <= @count() and @are_spaces(0, result)
  claim result == @count() or not @are_spaces(result, result + 1)

  var end = 0
  while end < @edges.size - 1 and @is_space(end) { end += 1 }
  end
}

pub spec fn Line.has_only_spaces_before(self, column: Int) -> Bool {
  every i in 0..@count() {
    if @column(i) < column { @are_spaces(i, i + 1) }
  }
}

spec fn Line.is_moved_left(self, whole: Line, columns: Int) -> Bool {
  @is_moved_part_of(whole, whole.count() - @count(), columns)
}

// Whether these are the symbols of `whole` after the first `dropped`, each `columns` further left.
// Only one that would begin left of the line is shown differently, as the spaces that remain.
spec fn Line.is_moved_part_of(self, whole: Line, dropped: Int, columns: Int) -> Bool {
  dropped >= 0
    and every i in 0..@count() + 1 {
      @offset(i) == whole.offset(dropped + i)
        and @column(i) == max(whole.column(dropped + i) - columns, 0)
    }
    and every i in 0..@count() {
      if whole.column(dropped + i) < columns {
        @shown_of(i) == repeated_byte(' ', @column(i + 1))
      } else {
        @shown_of(i) == whole.shown_of(dropped + i)
      }
    }
}
