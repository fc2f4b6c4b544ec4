// Draws the numbered excerpt of one source, with its labels.

import ./sheet { Piece, Sheet }
import ./source { Source, Span }
import ./symbols { Line, Measure, Range }
import ./underlines { Underline, underline_rows }

// A label whose span has been checked, and its position among the diagnostic's labels.
pub type Marker { label: Size, is_primary: Bool, message: Str, bytes: Range, lines: Range }

pub fn Marker.new(
  source: Source,
  span: Span,
  label: Size,
  is_primary: Bool,
  message: Str,
) -> Marker {
  // A span that ends with a line ending has nothing on the next line.
  last = source.line_at(max(span.start, span.end - 1))
  lines = Range { start: source.line_at(span.start), end: last + 1 }
  Marker { label, is_primary, message, bytes: Range { start: span.start, end: span.end }, lines }
}

// Returns the part of the marker that's on a line. Its label goes with the last part.
fn Marker.underline(self, source: Source, number: Size, line: Line) -> Underline {
  offset = source.line_start(number)
  columns = line.columns(Range { start: max(@bytes.start - offset, 0), end: @bytes.end - offset })
  message = if number == @lines.end - 1 { @message } else { "" }
  Underline { label: @label, is_primary: @is_primary, columns, message }
}

// The heading gives the location of the first marker.
pub fn add_listing(
  edit sheet: Sheet,
  source: Source,
  markers: [Marker],
  measure: Measure,
  context_lines: Size,
) {
  require not markers.is_empty()

  sheet.add_location(source.location(markers[0].bytes.start))
  for index, run in shown_lines(source, markers, context_lines) {
    if index > 0 { sheet.add(:gap) }
    for number in run.start..run.end {
      line = Line(source.line(number), measure)
      sheet.add(:bar, [Piece { text: line.text(), role: :source }], number)

      here = markers.filter(marker => marker.lines.start <= number < marker.lines.end)
      underlines = here.map(marker => marker.underline(source, number, line))
      for row in take underline_rows(underlines) { sheet.add(:bar, row) }
    }
  }
}

// Returns the runs of lines that are near either end of a marker, in order. A single line between
// two runs is shown too, since leaving it out would save no rows.
fn shown_lines(source: Source, markers: [Marker], context_lines: Size) -> List<Range> {
  // The empty line after a final line ending is only shown if a marker is on it.
  line_count = source.line_at(max(source.text.size - 1, 0)) + 1

  var runs = List<Range>()
  for line in markers.flat_map(marker => [marker.lines.start, marker.lines.end - 1]).sorted() {
    start = max(line - context_lines, 0)
    end = max(min(line + 1 + context_lines, line_count), line + 1)
    if edit runs.last() is some(run) and start <= run.end + 1 {
      run.end = end
    } else {
      runs.push(Range { start, end })
    }
  }

  runs
}
