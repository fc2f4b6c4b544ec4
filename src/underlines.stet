// Lays out the underlines and labels that go below one line.
//
//     total = price * count
//             ^^^^^   ----- the last label on a row goes beside its underline
//             |
//             the others hang below, from right to left

import ./lanes { assign_lanes, lane_count }
import ./pen { Pen }
import ./sheet { Piece, message_lines }
import ./symbols { Range }

// The part of a label that's on one line.
pub data Underline { label: Size, is_primary: Bool, columns: Range, message: Str }

// What takes no columns still needs one for its mark.
fn Underline.extent(self) -> Range {
  Range { start: @columns.start, end: max(@columns.end, @columns.start + 1) }
}

// The top of a backslash points at its column's left edge, which is where an empty span is.
fn Underline.draw(self, edit pen: Pen) {
  mark = if @columns.start == @columns.end { `\` } else if @is_primary { "^" } else { "-" }
  extent = @extent()
  pen.draw(extent.start, extent.end, mark, :underline(@label))
}

// Underlines that overlap or touch go on separate rows, each of which is followed by its labels.
pub fn underline_rows(underlines: [Underline]) -> List<List<Piece>> {
  ordered = underlines.sorted_by(underline => (underline.columns.start, underline.columns.end))
  lanes = assign_lanes(ordered.map(underline => underline.extent()))
  var tiers = List.filled(lane_count(lanes), List<Underline>())
  for index, underline in ordered { tiers[lanes[index]].push(underline) }
  tiers.flat_map(tier => tier_rows(tier))
}

// Draws an end of a span of several lines, with a leader from its rail at the left.
pub fn leader_rows(underline: Underline) -> List<List<Piece>> {
  var pen = Pen()
  pen.draw(0, underline.columns.start, "_", :connector(underline.label))
  underline.draw(edit pen)
  message_rows(pen, underline, pen.column + 1, [])
}

// A label is always the last thing on its row, and only the stems of labels to its left pass it.
fn tier_rows(tier: [Underline]) -> List<List<Piece>> {
  var pen = Pen()
  for underline in tier { underline.draw(edit pen) }

  last = tier[tier.size - 1]
  hanging = tier[..tier.size - 1].filter(underline => not underline.message.is_empty())
  var rows = message_rows(pen, last, last.extent().end + 1, hanging)
  if rows.size == 1 and not hanging.is_empty() { rows.push(stems(hanging).finish()) }

  for index, underline in reverse hanging {
    passing = hanging[..index]
    rows.append(message_rows(stems(passing), underline, underline.columns.start, passing))
  }

  rows
}

// Ends the pen's row with a label, and gives each of the label's later lines a row of its own.
fn message_rows(
  take pen: Pen,
  underline: Underline,
  column: Size,
  passing: [Underline],
) -> List<List<Piece>> {
  lines = message_lines(underline.message)
  var rows: List<List<Piece>> = [pen.finish_with(column, lines[0], :label(underline.label))]
  for line in lines[1..] {
    rows.push(stems(passing).finish_with(column, line, :label(underline.label)))
  }

  rows
}

fn stems(underlines: [Underline]) -> Pen {
  var pen = Pen()
  for underline in underlines {
    start = underline.columns.start
    pen.draw(start, start + 1, "|", :connector(underline.label))
  }

  pen
}
