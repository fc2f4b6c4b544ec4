// Measures a line's indent, and drops columns from it.

part of symbols

// Returns the columns of the spaces and tabs that begin the line, or none if it has nothing else.
pub fn Line.indent(self) -> Size? {
  end = @end_of_indent()
  if end == @edges.size - 1 { none } else { @edges[end].column }
}

// Moves the line left by that many columns. Its symbols keep their bytes' offsets, so spans still
// find them.
pub fn Line.drop_indent(edit self, columns: Size) {
  cut = min(columns, @width())
  if cut == 0 { return }

  first_whole = @edges.partition_point(edge => edge.column < cut)
  edge = @edges[first_whole]
  var rest = Line.empty_at(edge.offset)

  // A tab that the cut goes through keeps its columns after the cut.
  if edge.column > cut {
    rest = Line.empty_at(@edges[first_whole - 1].offset)
    rest.push(" ".repeat(edge.column - cut), edge.column - cut, edge.offset)
  }

  for symbol in first_whole..@edges.size - 1 { rest.push_from(self, symbol) }
  self = rest
}

fn Line.end_of_indent(self) -> Size {
  var end = 0
  while end < @edges.size - 1 and @is_space(end) { end += 1 }
  end
}
