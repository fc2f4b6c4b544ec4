// Draws the numbered excerpt of one source, with its labels.

import ./below { Below, Turn, fold_with_markers, shared_underline }
import ./context { shown_lines }
import ./markers { LineMarkers, Marker, place }
import ./rails { Rails }
import ./sheet { Room, Segment, Sheet }
import ./source { Source }
import ./symbols { Line, Measure, excess_indent }
import ./underlines { Underline, leader_rows, underline_rows }

pub fn add_listing(
  edit sheet: Sheet,
  source: Source,
  markers: [Marker],
  measure: Measure,
  context_lines: Size,
  indent_limit: Size?,
) {
  proved require markers.size > 0 and every marker in markers { marker.is_in(source) }

  (markers_by_line, lanes) = place(markers)
  var rails = Rails(lanes), open = List<Marker>()
  room = sheet.room(:bar, rails.width())
  sheet.add_location(first_location(source, markers))
  numbers = shown_lines(source, markers, context_lines)
  excess = excess_indent(source, numbers, markers_by_line, indent_limit, measure)
  for index, number in numbers {
    if index > 0 and numbers[index - 1] + 1 < number { sheet.add(:gap, rails.margin()) }
    on_line = markers_by_line.get(number) else LineMarkers {}
    var line = Line(source.line(number), measure)
    line.drop_indent(excess)
    line.shorten(on_line.ends(source, number), measure)
    for at, (piece, below) in take fold_with_markers(on_line, source, number, line, room) {
      sheet.add(:bar, rails.margin() + line.segments(piece.symbols), number, is_continued: at > 0)
      for turn in below.closing { open.retain(marker => marker.label != turn.marker.label) }
      shared = shared_underline(open, source, number, line, piece)
      for turn in below.opening { open.push(turn.marker) }
      add_below(edit sheet, edit rails, below, shared, room, measure)
    }
  }
}

fn add_below(
  edit sheet: Sheet,
  edit rails: Rails,
  take below: Below,
  shared: Underline?,
  room: Room?,
  measure: Measure,
) {
  var underlines = take below.underlines
  if shared is some(underline) { underlines.insert(0, underline) }
  for row in take underline_rows(underlines, room, measure) {
    sheet.add(:bar, rails.margin() + row)
  }

  for Turn { underline, lane, .. } in reverse below.closing {
    turn = rails.close(lane, underline.label)
    add_turn(edit sheet, rails, turn, leader_rows(underline, room, measure))
  }

  for Turn { underline, lane, .. } in below.opening {
    turn = rails.open(lane, underline.label)
    add_turn(edit sheet, rails, turn, leader_rows(underline, room, measure))
  }
}

// This takes no Measure, so that its guards can rely on claims. See the top of excerpt.stet.
fn first_location(source: Source, markers: [Marker]) -> Text {
  proved require markers.size > 0 and markers[0].is_in(source)

  source.location(markers[0].bytes.start)
}

fn add_turn(edit sheet: Sheet, rails: Rails, turn: [Segment], rows: [List<Segment>]) {
  proved require rows.size > 0

  sheet.add(:bar, turn + rows[0])
  for row in rows[1..] { sheet.add(:bar, rails.margin() + row) }
}
