// Folds a line of an excerpt, and works out which underlines go below each of its pieces.

import ./markers { LineMarkers, Marker, Railed }
import ./ranges { Range }
import ./sheet { Room }
import ./source { Source }
import ./symbols { Line, Piece }
import ./underlines { Underline }

// An end of a span of several lines, where its rail turns toward its underline.
pub data Turn { marker: Marker, underline: Underline, lane: Size }

// What's drawn below one piece of a line.
pub data Below {
  underlines: List<Underline> = [],
  closing: List<Turn> = [],
  opening: List<Turn> = [],
}

// Folds the line, and gives each piece its part of the markers.
pub fn fold_with_markers(
  on_line: LineMarkers,
  source: Source,
  number: Size,
  line: Line,
  room: Room?,
) -> List<(Piece, Below)> {
  from on_line
  proved require number < source.line_count() and on_line.are_on(source, number)
  claim every (piece, _) in result { line.has_piece(piece) }

  whole = on_line.whole.map(marker => underline_of(marker, source, number, line))
  closing = on_line.closing.map(railed => turn_of(railed, source, number, line))
  opening = on_line.opening.map(railed => turn_of(railed, source, number, line))
  has_end_backslash = whole.any(underline => underline.columns.start == line.width())
    or closing.any(turn => turn.underline.columns.start == line.width())
    or opening.any(turn => turn.underline.columns.start == line.width())
  pieces = line.fold(room, has_end_backslash)

  var folded = pieces.map(piece => (piece, Below {}))
  for underline in whole {
    (first, last) = underline.end_pieces(pieces)
    for at in first..=last {
      // A piece of only invisible symbols has nothing to underline.
      if first < at < last and pieces[at].width() == 0 { continue }
      folded[at].1.underlines.push(underline.on(pieces[at]))
    }
  }

  for Turn { marker, underline, lane } in closing {
    (_, at) = underline.end_pieces(pieces)
    folded[at].1.closing.push(Turn { marker, underline: underline.on(pieces[at]), lane })
  }

  for Turn { marker, underline, lane } in opening {
    (at, _) = underline.end_pieces(pieces)
    folded[at].1.opening.push(Turn { marker, underline: underline.on(pieces[at]), lane })
  }

  folded
}

// Returns the part of the marker that's on a line. Its label goes with the last part.
fn underline_of(marker: Marker, source: Source, number: Size, line: Line) -> Underline {
  from marker
  proved require number < source.line_count()
  spec line_start = source.line_start(number)
  claim line.are_columns_of(
    result.columns,
    marker.bytes.start - line_start,
    marker.bytes.end - line_start,
  )
  claim result.label == marker.label and result.is_primary == marker.is_primary

  offset = source.line_start(number)
  columns = line.columns(Range {
    start: max(marker.bytes.start - offset, 0),
    end: max(marker.bytes.end - offset, 0),
  })

  message = if number == marker.last_line { marker.message } else { "" }
  Underline { label: marker.label, is_primary: marker.is_primary, columns, message }
}

fn turn_of(railed: Railed, source: Source, number: Size, line: Line) -> Turn {
  from railed
  proved require railed.marker.is_in(source) and number <= railed.marker.last_line

  Turn {
    marker: railed.marker,
    underline: underline_of(railed.marker, source, number, line),
    lane: railed.lane,
  }
}

// The `open` spans pass the whole piece and would all have the same underline, so they share one.
pub fn shared_underline(
  open: [Marker],
  source: Source,
  number: Size,
  line: Line,
  piece: Piece,
) -> Underline? {
  proved require number < source.line_count() and line.has_piece(piece)
  claim (result is none) == (open.is_empty() or piece.width() == 0)
  claim if result is some(underline) {
    any marker in open {
      is_underline_of(marker, underline, source.line_start(number), line, piece)
    }
  }

  if piece.width() == 0 { return none }
  marker = try open.min_by(each => not each.is_primary)
  Underline { ..underline_of(marker, source, number, line).on(piece), message: "" }
}

// Whether the underline is the marker's, in exactly the columns that its span has on the piece.
spec fn is_underline_of(
  marker: Marker,
  underline: Underline,
  line_start: Int,
  line: Line,
  piece: Piece,
) -> Bool {
  (start, end) = (marker.bytes.start - line_start, marker.bytes.end - line_start)
  underline.label == marker.label
    and underline.is_primary == marker.is_primary
    and line.are_columns_on(piece, underline.columns, start, end)
}
