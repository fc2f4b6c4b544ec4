// Lays out the underlines and labels that go below one line, or one piece of a folded line.
//
//     total = price * count
//             ^^^^^   ----- the last label on a row goes beside its underline
//             |
//             the others hang below, from right to left

import ./lanes { assign_lanes, lane_count }
import ./messages { fits, wrapped }
import ./pen { Pen, has_stroke }
import ./ranges { Range }
import ./sheet { Room, Segment, is_safe, min_room }
import ./symbols { Measure, Piece, max_columns, piece_at }

// The part of a label that's on one line, or on one piece of it.
pub data Underline { label: Size, is_primary: Bool, columns: Range, message: Str }
  where columns.end <= max_columns

// What takes no columns still needs one for its backslash.
fn Underline.extent(self) -> Range {
  Range { start: @columns.start, end: max(@columns.end, @columns.start + 1) }
}

// Returns the positions of the pieces that have its first column and its last.
pub fn Underline.end_pieces(self, pieces: [Piece]) -> (Size, Size) {
  proved require pieces.size > 0
  claim result.0 < pieces.size and result.1 < pieces.size

  (piece_at(pieces, @columns.start), piece_at(pieces, @extent().end - 1))
}

// Returns the part that's on a piece. The label goes with the last part.
pub fn Underline.on(self, piece: Piece) -> Underline {
  message = if @columns.end <= piece.columns.end { @message } else { "" }
  Underline { ..self, columns: piece.part_of(@columns), message }
}

// The top of a backslash points at its column's left edge, which is where an empty span is.
fn Underline.draw(self, edit pen: Pen) {
  proved require pen.column <= @columns.start
  claim pen.column == @extent().end and (old pen.segments).is_prefix_of(pen.segments)
  claim @is_drawn_in(pen.segments)

  fill = if @columns.start == @columns.end { `\` } else if @is_primary { "^" } else { "-" }
  extent = @extent()
  pen.draw(extent.start, extent.end, fill, :underline(@label))
}

// Whether there's too little room beside the underline for its label, which then goes below it.
fn Underline.is_cramped(self, room: Room, measure: Measure) -> Bool {
  left = room - @extent().end - 1
  left < min_room and not fits(@message, left, measure)
}

// Underlines that overlap or touch go on separate rows, each of which is followed by its labels.
// Those with cramped labels come last, and have a row each.
pub fn underline_rows(
  underlines: [Underline],
  room: Room?,
  measure: Measure,
) -> List<List<Segment>> {
  claim every underline in underlines {
    any row in result { underline.is_drawn_in(row) }
  }

  var roomy = List<Underline>(), cramped = List<Underline>()
  for at, underline in underlines {
    invariant every done in underlines[..at] { roomy.has(done) or cramped.has(done) }

    if room is some(columns) and underline.is_cramped(columns, measure) {
      cramped.push(underline)
    } else {
      roomy.push(underline)
    }
  }

  tiers = tiers_of(roomy) + from_left_to_right(cramped).map(underline => [underline].list())
  var rows = List<List<Segment>>()
  for at, tier in tiers {
    invariant every done in tiers[..at] {
      every underline in done {
        any row in rows { underline.is_drawn_in(row) }
      }
    }

    if not tier.is_empty() { rows.append(tier_rows(tier, room, measure)) }
  }

  rows
}

fn tiers_of(underlines: [Underline]) -> List<List<Underline>> {
  claim every tier in result { are_apart(tier) }
  claim every underline in underlines {
    any tier in result { tier.has(underline) }
  }

  ordered = from_left_to_right(underlines)
  lanes = assign_lanes(ordered.map(underline => underline.extent()))
  var tiers = List.filled(lane_count(lanes), List<Underline>())
  for index, underline in ordered {
    invariant every i in 0..index { tiers[lanes[i]].has(ordered[i]) }
    invariant every i in index..ordered.size {
      every placed in tiers[lanes[i]] { placed.extent().end < ordered[i].columns.start }
    }

    tiers[lanes[index]].push(underline)
  }

  tiers
}

fn from_left_to_right(underlines: [Underline]) -> List<Underline> {
  underlines.sorted_by(underline => (underline.columns.start, underline.columns.end))
}

// Draws an end of a span of several lines, with a leader from its rail at the left.
pub fn leader_rows(underline: Underline, room: Room?, measure: Measure) -> List<List<Segment>> {
  claim result.size > 0 and underline.is_drawn_in(result[0])

  var pen = Pen()
  pen.draw(0, underline.columns.start, "_", :connector(underline.label))
  underline.draw(edit pen)
  last_label_rows(pen, underline, [], room, measure)
}

// A label is always the last thing on its row, and only the stems of labels to its left pass it.
fn tier_rows(tier: [Underline], room: Room?, measure: Measure) -> List<List<Segment>> {
  proved require tier.size > 0 and are_apart(tier)
  claim result.size > 0 and every underline in tier { underline.is_drawn_in(result[0]) }

  var pen = Pen()
  for at, underline in tier {
    invariant every i in 0..at { tier[i].is_drawn_in(pen.segments) }

    underline.draw(edit pen)
  }

  (hanging, last) = hanging_and_last(tier)
  var rows = last_label_rows(pen, last, hanging, room, measure)
  if rows.size == 1 and not hanging.is_empty() { rows.push(stems(hanging).finish()) }

  for index, underline in reverse hanging {
    passing = hanging[..index]
    rows.append(
      label_rows(stems(passing), underline, underline.columns.start, passing, room, measure)
    )
  }

  rows
}

// This takes no Measure, so that its guards can rely on claims. See the top of excerpt.stet.
fn hanging_and_last(tier: [Underline]) -> (List<Underline>, Underline) {
  proved require tier.size > 0

  (tier[..tier.size - 1].filter(underline => not underline.message.is_empty()), tier[tier.size - 1])
}

// Puts a label beside the underline that the pen has just drawn, or below it if it's cramped. A
// cramped one is alone on its row, so no stems pass it.
fn last_label_rows(
  take pen: Pen,
  underline: Underline,
  passing: [Underline],
  room: Room?,
  measure: Measure,
) -> List<List<Segment>> {
  proved require pen.column == underline.extent().end
  proved require are_apart(passing) and every other in passing { other.columns.start < pen.column }
  claim result.size > 0 and (old pen.segments).is_prefix_of(result[0])

  if room is some(columns) and underline.is_cramped(columns, measure) {
    column = min(underline.columns.start, columns - min_room)
    return [pen.finish()].list() + label_rows(Pen(), underline, column, [], room, measure)
  }

  label_rows(pen, underline, underline.extent().end + 1, passing, room, measure)
}

// Wraps a label from `column` to the end of the room, and ends the pen's row with it.
fn label_rows(
  take pen: Pen,
  underline: Underline,
  column: Size,
  passing: [Underline],
  room: Room?,
  measure: Measure,
) -> List<List<Segment>> {
  proved require pen.column <= column
  proved require are_apart(passing) and every other in passing { other.columns.start < column }
  claim result.size > 0 and (old pen.segments).is_prefix_of(result[0])

  lines = wrapped(underline.message, room.map(columns => columns - column), measure)
  message_rows(pen, underline.label, lines, column, passing)
}

// Ends the pen's row with the first of a label's lines, and gives each later one a row of its own.
fn message_rows(
  take pen: Pen,
  label: Size,
  lines: [Text],
  column: Size,
  passing: [Underline],
) -> List<List<Segment>> {
  proved require pen.column <= column and lines.size > 0 and every line in lines { is_safe(line) }
  proved require are_apart(passing) and every other in passing { other.columns.start < column }
  claim result.size > 0 and (old pen.segments).is_prefix_of(result[0])

  var rows: List<List<Segment>> = [pen.finish_with(column, lines[0], :label(label))]
  for line in lines[1..] {
    rows.push(stems(passing).finish_with(column, line, :label(label)))
  }

  rows
}

fn stems(underlines: [Underline]) -> Pen {
  proved require are_apart(underlines)
  claim result.column == if underlines.last() is some(last) { last.columns.start + 1 } else { 0 }

  var pen = Pen()
  for underline in underlines {
    start = underline.columns.start
    pen.draw(start, start + 1, "|", :connector(underline.label))
  }

  pen
}

// Whether the row has the underline in exactly its columns, or a backslash if it has none.
pub spec fn Underline.is_drawn_in(self, row: [Segment]) -> Bool {
  (start, end) = (@columns.start, @columns.end)
  if start == end {
    return has_stroke(row, start, start + 1, '\\', :underline(@label))
  }

  has_stroke(row, start, end, if @is_primary { '^' } else { '-' }, :underline(@label))
}

spec fn are_apart(underlines: [Underline]) -> Bool {
  every j in 0..underlines.size {
    every i in 0..j { underlines[i].extent().end < underlines[j].columns.start }
  }
}
