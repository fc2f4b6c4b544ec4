// Lays out the underlines and labels that go below one line, or one strip of a folded line.
//
//     total = price * count
//             ^^^^^   ----- the last label on a row goes beside its underline
//             |
//             the others hang below, from right to left

import ./lanes { assign_lanes, lane_count }
import ./messages { unwrapped }
import ./pen { Pen, has_mark }
import ./sheet { Piece }
import ./symbols { Range, Strip, max_columns, strip_at }

// The part of a label that's on one line, or on one strip of it.
pub data Underline { label: Size, is_primary: Bool, columns: Range, message: Str }
  where columns.end <= max_columns

// What takes no columns still needs one for its mark.
fn Underline.extent(self) -> Range {
  Range { start: @columns.start, end: max(@columns.end, @columns.start + 1) }
}

// Returns the positions of the strips that have its first mark and its last.
pub fn Underline.end_strips(self, strips: [Strip]) -> (Size, Size) {
  proved require strips.size > 0
  claim result.0 < strips.size and result.1 < strips.size

  (strip_at(strips, @columns.start), strip_at(strips, @extent().end - 1))
}

// Returns the part that's on a strip. The label goes with the last part.
pub fn Underline.on(self, strip: Strip) -> Underline {
  message = if @columns.end <= strip.columns.end { @message } else { "" }
  Underline { ..self, columns: strip.part_of(@columns), message }
}

// The top of a backslash points at its column's left edge, which is where an empty span is.
fn Underline.draw(self, edit pen: Pen) {
  require pen.column <= @columns.start
  claim pen.column == @extent().end and (old pen.pieces).is_prefix_of(pen.pieces)
  claim @is_drawn_in(pen.pieces)

  mark = if @columns.start == @columns.end { `\` } else if @is_primary { "^" } else { "-" }
  extent = @extent()
  pen.draw(extent.start, extent.end, mark, :underline(@label))
}

// Underlines that overlap or touch go on separate rows, each of which is followed by its labels.
pub fn underline_rows(underlines: [Underline]) -> List<List<Piece>> {
  claim every underline in underlines {
    any row in result { underline.is_drawn_in(row) }
  }

  tiers = tiers_of(underlines)
  var rows = List<List<Piece>>()
  for at, tier in tiers {
    invariant every done in tiers[..at] {
      every underline in done {
        any row in rows { underline.is_drawn_in(row) }
      }
    }

    if not tier.is_empty() { rows.append(tier_rows(tier)) }
  }

  rows
}

fn tiers_of(underlines: [Underline]) -> List<List<Underline>> {
  claim every tier in result { are_apart(tier) }
  claim every underline in underlines {
    any tier in result { tier.has(underline) }
  }

  ordered = underlines.sorted_by(underline => (underline.columns.start, underline.columns.end))
  lanes = assign_lanes(ordered.map(underline => underline.extent()))
  var tiers = List.filled(lane_count(lanes), List<Underline>())
  for index, underline in ordered {
    invariant every i in 0..index { tiers[lanes[i]].has(ordered[i]) }
    invariant every i in index..ordered.size {
      every placed in tiers[lanes[i]] { placed.extent().end < ordered[i].columns.start }
    }

    tiers[lanes[index]].push(underline)
  }

  prove every underline in underlines { ordered.has(underline) }
  tiers
}

// Draws an end of a span of several lines, with a leader from its rail at the left.
pub fn leader_rows(underline: Underline) -> List<List<Piece>> {
  claim result.size > 0 and underline.is_drawn_in(result[0])

  var pen = Pen()
  pen.draw(0, underline.columns.start, "_", :connector(underline.label))
  underline.draw(edit pen)
  message_rows(pen, underline, pen.column + 1, [])
}

// A label is always the last thing on its row, and only the stems of labels to its left pass it.
fn tier_rows(tier: [Underline]) -> List<List<Piece>> {
  proved require tier.size > 0 and are_apart(tier)
  claim result.size > 0 and every underline in tier { underline.is_drawn_in(result[0]) }

  var pen = Pen()
  for at, underline in tier {
    invariant every i in 0..at { tier[i].is_drawn_in(pen.pieces) }

    underline.draw(edit pen)
  }

  last = tier[tier.size - 1]
  hanging = tier[..tier.size - 1].filter(underline => not underline.message.is_empty())
  var rows = message_rows(pen, last, last.extent().end + 1, hanging)
  if rows.size == 1 and not hanging.is_empty() { rows.push(stems(hanging).finish()) }

  for index, underline in reverse hanging {
    passing = hanging[..index]
    rows.append(message_rows(stems(passing), underline, underline.columns.start, passing))
  }

  rows
}

// Ends the pen's row with a label, and gives each of the label's later lines a row of its own.
fn message_rows(
  take pen: Pen,
  underline: Underline,
  column: Size,
  passing: [Underline],
) -> List<List<Piece>> {
  require pen.column <= column
  proved require are_apart(passing) and every other in passing { other.columns.start < column }
  claim result.size > 0 and (old pen.pieces).is_prefix_of(result[0])

  lines = unwrapped(underline.message)
  var rows: List<List<Piece>> = [pen.finish_with(column, lines[0], :label(underline.label))]
  for line in lines[1..] {
    rows.push(stems(passing).finish_with(column, line, :label(underline.label)))
  }

  rows
}

fn stems(underlines: [Underline]) -> Pen {
  proved require are_apart(underlines)
  claim result.column == if underlines.last() is some(last) { last.columns.start + 1 } else { 0 }

  var pen = Pen()
  for underline in underlines {
    start = underline.columns.start
    pen.draw(start, start + 1, "|", :connector(underline.label))
  }

  pen
}

// Whether the row has the underline's mark in exactly its columns, or a backslash if it has none.
pub spec fn Underline.is_drawn_in(self, row: [Piece]) -> Bool {
  (start, end) = (@columns.start, @columns.end)
  if start == end {
    return has_mark(row, start, start + 1, '\\', :underline(@label))
  }

  has_mark(row, start, end, if @is_primary { '^' } else { '-' }, :underline(@label))
}

spec fn are_apart(underlines: [Underline]) -> Bool {
  every j in 0..underlines.size {
    every i in 0..j { underlines[i].extent().end < underlines[j].columns.start }
  }
}
