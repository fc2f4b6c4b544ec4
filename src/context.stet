// Chooses the lines that an excerpt shows.

import ./markers { Marker }
import ./source { Source }

// Returns the lines that are near either end of a marker, in order. A single line between two of
// those is shown too, since leaving it out would save no rows.
pub fn shown_lines(source: Source, markers: [Marker], context_lines: Size) -> List<Size> {
  proved require every marker in markers { marker.is_in(source) }
  claim every number in result { number < source.line_count() }

  var numbers = List<Size>()
  for line in markers.flat_map(marker => [marker.first_line, marker.last_line]).sorted() {
    invariant every number in numbers { number < source.line_count() }

    var start = max(line - context_lines, 0)
    if numbers.last() is some(last) and start <= last + 2 { start = last + 1 }
    for number in start..=last_line_near(source, line, context_lines) { numbers.push(number) }
  }

  numbers
}

// The last of the `shown_lines`, if there are any.
pub fn last_shown_line(source: Source, markers: [Marker], context_lines: Size) -> Size? {
  line = try markers.map(marker => marker.last_line).max()
  last_line_near(source, line, context_lines)
}

// The empty line after a final line ending is only shown if a marker is on it.
fn last_line_near(source: Source, line: Size, context_lines: Size) -> Size {
  claim result == line or result < source.line_count()

  max(min(line + context_lines, source.line_at(max(source.text.size - 1, 0))), line)
}
