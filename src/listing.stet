// Draws the numbered excerpt of one source, with its labels.

import ./lanes { assign_lanes, lane_count }
import ./rails { Rails }
import ./sheet { Piece, Sheet }
import ./source { Source, Span }
import ./symbols { Line, Measure, Range }
import ./underlines { Underline, leader_rows, underline_rows }

// A label whose span has been checked, and its position among the diagnostic's labels.
pub type Marker {
  label: Size,
  is_primary: Bool,
  message: Str,
  bytes: Range,
  first_line: Size,
  last_line: Size,
}

pub fn Marker.new(
  source: Source,
  span: Span,
  label: Size,
  is_primary: Bool,
  message: Str,
) -> Marker {
  bytes = Range { start: span.start, end: span.end }
  first_line = source.line_at(span.start)

  // A span that ends with a line ending has nothing on the next line.
  last_line = source.line_at(max(span.start, span.end - 1))
  Marker { label, is_primary, message, bytes, first_line, last_line }
}

// Returns the part of the marker that's on a line. Its label goes with the last part.
fn Marker.underline(self, source: Source, number: Size, line: Line) -> Underline {
  offset = source.line_start(number)
  columns = line.columns(Range { start: max(@bytes.start - offset, 0), end: @bytes.end - offset })
  message = if number == @last_line { @message } else { "" }
  Underline { label: @label, is_primary: @is_primary, columns, message }
}

// A marker of several lines, and the lane of its rail.
data Railed { marker: Marker, lane: Size }

// The markers that begin or end on one line.
data Marks { whole: List<Marker> = [], closing: List<Railed> = [], opening: List<Railed> = [] }

// Returns the places where the markers begin and end, counted from the start of their line.
fn Marks.ends(self, line_start: Size) -> List<Range> {
  offsets = @whole.flat_map(marker => [marker.bytes.start, marker.bytes.end])
    + @closing.map(railed => railed.marker.bytes.end)
    + @opening.map(railed => railed.marker.bytes.start)
  offsets.map(offset => Range { start: offset - line_start, end: offset - line_start })
}

// The heading gives the location of the first marker.
pub fn add_listing(
  edit sheet: Sheet,
  source: Source,
  markers: [Marker],
  measure: Measure,
  context_lines: Size,
) {
  require not markers.is_empty()

  (marks_by_line, lanes) = place(markers)
  var rails = Rails(lanes), open = List<Marker>()
  sheet.add_location(source.location(markers[0].bytes.start))
  for index, run in shown_lines(source, markers, context_lines) {
    if index > 0 { sheet.add(:gap, rails.margin()) }
    for number in run.start..run.end {
      marks = marks_by_line.get(number) else Marks {}
      var line = Line(source.line(number), measure)
      line.shorten(marks.ends(source.line_start(number)), measure)
      sheet.add(:bar, rails.margin() + line.pieces(), number)

      // Spans that cover the whole line would all have the same underline, so they share one.
      open.retain(marker => marker.last_line > number)
      var underlines = marks.whole.map(marker => marker.underline(source, number, line))
      if line.width() > 0 and open.min_by(marker => not marker.is_primary) is some(marker) {
        underlines.insert(0, marker.underline(source, number, line))
      }

      for row in take underline_rows(underlines) { sheet.add(:bar, rails.margin() + row) }
      for Railed { marker, lane } in reverse marks.closing {
        turn = rails.close(lane, marker.label)
        add_turn(edit sheet, rails, turn, marker.underline(source, number, line))
      }

      for Railed { marker, lane } in marks.opening {
        turn = rails.open(lane, marker.label)
        add_turn(edit sheet, rails, turn, marker.underline(source, number, line))
        open.push(marker)
      }
    }
  }
}

fn add_turn(edit sheet: Sheet, rails: Rails, turn: [Piece], underline: Underline) {
  rows = leader_rows(underline)
  sheet.add(:bar, turn + rows[0])
  for row in rows[1..] { sheet.add(:bar, rails.margin() + row) }
}

// Files the markers by line, and returns the number of lanes that their rails need. Outer spans
// choose first, so that the rails of nested ones don't cross.
fn place(markers: [Marker]) -> (Map<Size, Marks>, Size) {
  var by_line = Map<Size, Marks>(), long = List<Marker>()
  for marker in markers {
    if marker.first_line == marker.last_line {
      by_line.get_or_insert(marker.first_line, Marks {}).whole.push(marker)
    } else {
      long.push(marker)
    }
  }

  long.sort_by(marker => (marker.bytes.start, -marker.bytes.end))
  lanes =
    assign_lanes(long.map(marker => Range { start: marker.first_line, end: marker.last_line }))
  for index, marker in long {
    railed = Railed { marker, lane: lanes[index] }
    by_line.get_or_insert(marker.first_line, Marks {}).opening.push(railed)
    by_line.get_or_insert(marker.last_line, Marks {}).closing.push(railed)
  }

  (by_line, lane_count(lanes))
}

// Returns the runs of lines that are near either end of a marker, in order. A single line between
// two runs is shown too, since leaving it out would save no rows.
fn shown_lines(source: Source, markers: [Marker], context_lines: Size) -> List<Range> {
  // The empty line after a final line ending is only shown if a marker is on it.
  line_count = source.line_at(max(source.text.size - 1, 0)) + 1

  var runs = List<Range>()
  for line in markers.flat_map(marker => [marker.first_line, marker.last_line]).sorted() {
    start = max(line - context_lines, 0)
    end = max(min(line + 1 + context_lines, line_count), line + 1)
    if edit runs.last() is some(run) and start <= run.end + 1 {
      run.end = end
    } else {
      runs.push(Range { start, end })
    }
  }

  runs
}
