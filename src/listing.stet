// Draws the numbered excerpt of one source, with its labels.

import ./lanes { assign_lanes, lane_count }
import ./rails { Rails }
import ./ranges { Range }
import ./sheet { Room, Segment, Sheet }
import ./source { Source, Span, later_is_no_higher, line_of, lines_are_in_order }
import ./symbols { Line, Measure, Piece, max_columns }
import ./underlines { Underline, leader_rows, underline_rows }

// A label whose span has been checked, and its position among the diagnostic's labels.
pub type Marker {
  label: Size,
  is_primary: Bool,
  message: Str,
  bytes: Range,
  first_line: Size,
  last_line: Size,
} where first_line <= last_line

pub fn Marker.new(
  source: Source,
  span: Span,
  label: Size,
  is_primary: Bool,
  message: Str,
) -> Marker {
  proved require source.text.slice(span.start, span.end) is not none
  claim result.is_in(source) and result.bytes.start == span.start and result.bytes.end == span.end

  bytes = Range { start: span.start, end: span.end }
  first_line = source.line_at(span.start)

  // A span that ends with a line ending has nothing on the next line.
  last_line = source.line_at(max(span.start, span.end - 1))
  Marker { label, is_primary, message, bytes, first_line, last_line }
}

// Returns the part of the marker that's on a line. Its label goes with the last part.
fn Marker.underline(self, source: Source, number: Size, line: Line) -> Underline {
  from self
  proved require number < source.line_count()
  spec line_start = source.line_start(number)
  claim line.are_columns_of(result.columns, @bytes.start - line_start, @bytes.end - line_start)
  claim result.label == @label and result.is_primary == @is_primary

  offset = source.line_start(number)
  columns =
    line.columns(Range { start: max(@bytes.start - offset, 0), end: max(@bytes.end - offset, 0) })
  message = if number == @last_line { @message } else { "" }
  Underline { label: @label, is_primary: @is_primary, columns, message }
}

// A marker of several lines, and the lane of its rail.
data Railed { marker: Marker, lane: Size }

// The markers that begin or end on one line.
data LineMarkers {
  whole: List<Marker> = [],
  closing: List<Railed> = [],
  opening: List<Railed> = [],
}

// Returns the places where the markers begin and end, counted from the start of their line.
fn LineMarkers.ends(self, source: Source, number: Size) -> List<Range> {
  proved require number < source.line_count() and @are_on(source, number)

  line_start = source.line_start(number)
  offsets = @whole.flat_map(marker => [marker.bytes.start, marker.bytes.end])
    + @closing.map(railed => railed.marker.bytes.end)
    + @opening.map(railed => railed.marker.bytes.start)
  offsets.map(offset => Range { start: offset - line_start, end: offset - line_start })
}

// Returns the first column that the markers need to keep, if they need any. Each needs all of its
// first line from its start on, and its last symbol.
fn LineMarkers.first_needed_column(self, source: Source, number: Size, line: Line) -> Size? {
  proved require number < source.line_count() and @are_on(source, number)
  claim every columns in 0..(result else max_columns) + 1 {
    @can_spare(columns, source.line_start(number), line)
  }

  line_start = source.line_start(number)
  needed = @whole.filter_map(marker => line.column_at(marker.bytes.start - line_start))
    + @opening.filter_map(railed => line.column_at(railed.marker.bytes.start - line_start))
    + @closing.filter_map(railed => line.column_before(railed.marker.bytes.end - line_start))
  needed.min()
}

// An end of a span of several lines, where its rail turns toward its underline.
data Turn { marker: Marker, underline: Underline, lane: Size }

// What's drawn below one piece of a line.
data Below { underlines: List<Underline> = [], closing: List<Turn> = [], opening: List<Turn> = [] }

// Folds the line, and gives each piece its part of the markers.
fn LineMarkers.fold(
  self,
  source: Source,
  number: Size,
  line: Line,
  room: Room?,
) -> List<(Piece, Below)> {
  from self
  proved require number < source.line_count() and @are_on(source, number)
  claim every (piece, _) in result { line.has_piece(piece) }

  whole = @whole.map(marker => marker.underline(source, number, line))
  closing = @closing.map(railed => railed.turn(source, number, line))
  opening = @opening.map(railed => railed.turn(source, number, line))
  has_end_backslash = whole.any(underline => underline.columns.start == line.width())
    or (closing + opening).any(turn => turn.underline.columns.start == line.width())
  pieces = line.fold(room, has_end_backslash)

  var folded = pieces.map(piece => (piece, Below {}))
  for underline in whole {
    (first, last) = underline.end_pieces(pieces)
    for at in first..=last {
      // A piece of only invisible symbols has nothing to underline.
      if first < at < last and pieces[at].width() == 0 { continue }
      folded[at].1.underlines.push(underline.on(pieces[at]))
    }
  }

  for Turn { marker, underline, lane } in closing {
    (_, at) = underline.end_pieces(pieces)
    folded[at].1.closing.push(Turn { marker, underline: underline.on(pieces[at]), lane })
  }

  for Turn { marker, underline, lane } in opening {
    (at, _) = underline.end_pieces(pieces)
    folded[at].1.opening.push(Turn { marker, underline: underline.on(pieces[at]), lane })
  }

  folded
}

fn Railed.turn(self, source: Source, number: Size, line: Line) -> Turn {
  from self
  proved require @marker.is_in(source) and number <= @marker.last_line

  Turn { marker: @marker, underline: @marker.underline(source, number, line), lane: @lane }
}

pub fn add_listing(
  edit sheet: Sheet,
  source: Source,
  markers: [Marker],
  measure: Measure,
  context_lines: Size,
  indent_limit: Size?,
) {
  proved require markers.size > 0 and every marker in markers { marker.is_in(source) }

  (markers_by_line, lanes) = place(markers)
  var rails = Rails(lanes), open = List<Marker>()
  room = sheet.room(:bar, rails.width())
  sheet.add_location(first_location(source, markers))
  runs = shown_lines(source, markers, context_lines)
  excess = excess_indent(source, runs, markers_by_line, indent_limit, measure)
  for index, run in runs {
    if index > 0 { sheet.add(:gap, rails.margin()) }
    for number in run.start..run.end {
      on_line = markers_by_line.get(number) else LineMarkers {}
      var line = Line(source.line(number), measure)
      line.drop_indent(excess)
      line.shorten(on_line.ends(source, number), measure)
      for at, (piece, below) in take on_line.fold(source, number, line, room) {
        sheet.add(:bar, rails.margin() + line.segments(piece.symbols), number, is_continued: at > 0)
        for turn in below.closing { open.retain(marker => marker.label != turn.marker.label) }
        shared = shared_underline(open, source, number, line, piece)
        for turn in below.opening { open.push(turn.marker) }
        add_below(edit sheet, edit rails, below, shared, room, measure)
      }
    }
  }
}

// Returns the columns by which the least indented of these lines is over the limit, or as many of
// them as the markers can spare. Blank lines have no indent to count, but their markers do count.
fn excess_indent(
  source: Source,
  runs: [Range],
  markers_by_line: Map<Size, LineMarkers>,
  indent_limit: Size?,
  measure: Measure,
) -> Size {
  proved require every run in runs { run.end <= source.line_count() }
  proved require every number, on_line in markers_by_line { on_line.are_on(source, number) }
  claim if indent_limit is none { result == 0 }
  claim every run in runs {
    every number in run.start..run.end {
      result == 0 or Line(source.line(number), measure).has_only_spaces_before(result)
    }
  }

  // No span loses either end.
  claim result == 0 or every run in runs {
    can_all_spare(source, run.start, run.end, markers_by_line, result, measure)
  }

  limit = indent_limit else return 0
  var least: Size? = none, needed: Size? = none
  for at, run in runs {
    invariant (least else 0) <= max_columns and (needed else 0) <= max_columns
    invariant every done in runs[..at] {
      are_indented(source, done.start, done.end, least, measure)
        and can_all_spare(source, done.start, done.end, markers_by_line, needed, measure)
    }

    for number in run.start..run.end {
      invariant (least else 0) <= max_columns and (needed else 0) <= max_columns
      invariant every done in runs[..at] {
        are_indented(source, done.start, done.end, least, measure)
          and can_all_spare(source, done.start, done.end, markers_by_line, needed, measure)
      }

      invariant are_indented(source, run.start, number, least, measure)
      invariant can_all_spare(source, run.start, number, markers_by_line, needed, measure)

      line = Line(source.line(number), measure)
      if line.indent() is some(indent) { least = min(indent, least else indent) }
      on_line = markers_by_line.get(number) else continue
      if on_line.first_needed_column(source, number, line) is some(column) {
        needed = min(column, needed else column)
      }

      prove can_all_spare(source, run.start, number, markers_by_line, needed, measure)
      prove every columns in 0..(needed else max_columns) + 1 {
        on_line.can_spare(columns, source.line_start(number), line)
      }

      prove can_all_spare(source, number, number + 1, markers_by_line, needed, measure)
    }
  }

  excess = if least is some(indent) and indent > limit { indent - limit } else { 0 }
  min(excess, needed else excess)
}

// The `open` spans pass the whole piece and would all have the same underline, so they share one.
fn shared_underline(
  open: [Marker],
  source: Source,
  number: Size,
  line: Line,
  piece: Piece,
) -> Underline? {
  proved require number < source.line_count() and line.has_piece(piece)
  claim (result is none) == (open.is_empty() or piece.width() == 0)
  claim if result is some(underline) {
    any marker in open {
      marker.has_underline(underline, source.line_start(number), line, piece)
    }
  }

  if piece.width() == 0 { return none }
  marker = try open.min_by(each => not each.is_primary)
  Underline { ..marker.underline(source, number, line).on(piece), message: "" }
}

fn add_below(
  edit sheet: Sheet,
  edit rails: Rails,
  take below: Below,
  shared: Underline?,
  room: Room?,
  measure: Measure,
) {
  var underlines = take below.underlines
  if shared is some(underline) { underlines.insert(0, underline) }
  for row in take underline_rows(underlines, room, measure) {
    sheet.add(:bar, rails.margin() + row)
  }

  for Turn { underline, lane, .. } in reverse below.closing {
    turn = rails.close(lane, underline.label)
    add_turn(edit sheet, rails, turn, leader_rows(underline, room, measure))
  }

  for Turn { underline, lane, .. } in below.opening {
    turn = rails.open(lane, underline.label)
    add_turn(edit sheet, rails, turn, leader_rows(underline, room, measure))
  }
}

// The highest line that `add_listing` shows, if it shows any.
pub fn last_listed_line(source: Source, markers: [Marker], context_lines: Size) -> Size? {
  proved require every marker in markers { marker.is_in(source) }

  run = try shown_lines(source, markers, context_lines).last()
  run.end - 1
}

fn first_location(source: Source, markers: [Marker]) -> Text {
  proved require markers.size > 0 and markers[0].is_in(source)

  source.location(markers[0].bytes.start)
}

fn add_turn(edit sheet: Sheet, rails: Rails, turn: [Segment], rows: [List<Segment>]) {
  proved require rows.size > 0

  sheet.add(:bar, turn + rows[0])
  for row in rows[1..] { sheet.add(:bar, rails.margin() + row) }
}

// Files the markers by line, and returns the number of lanes that their rails need. Outer spans
// choose first, so that the rails of nested ones don't cross.
fn place(markers: [Marker]) -> (Map<Size, LineMarkers>, Size) {
  claim every number, on_line in result.0 { on_line.are_from(markers, number) }

  var by_line = Map<Size, LineMarkers>(), long = List<Marker>()
  for marker in markers {
    invariant every number, on_line in by_line { on_line.are_from(markers, number) }
    invariant every each in long { markers.has(each) }

    if marker.first_line == marker.last_line {
      by_line.get_or_insert(marker.first_line, LineMarkers {}).whole.push(marker)
    } else {
      long.push(marker)
    }
  }

  long.sort_by(marker => (marker.bytes.start, -marker.bytes.end))
  lanes =
    assign_lanes(long.map(marker => Range { start: marker.first_line, end: marker.last_line }))
  for index, marker in long {
    invariant every number, on_line in by_line { on_line.are_from(markers, number) }

    railed = Railed { marker, lane: lanes[index] }
    by_line.get_or_insert(marker.first_line, LineMarkers {}).opening.push(railed)
    by_line.get_or_insert(marker.last_line, LineMarkers {}).closing.push(railed)
  }

  (by_line, lane_count(lanes))
}

// Returns the runs of lines that are near either end of a marker, in order. A single line between
// two runs is shown too, since leaving it out would save no rows.
fn shown_lines(source: Source, markers: [Marker], context_lines: Size) -> List<Range> {
  proved require every marker in markers { marker.is_in(source) }
  claim every run in result { run.end <= source.line_count() }

  // The empty line after a final line ending is only shown if a marker is on it.
  line_count = source.line_at(max(source.text.size - 1, 0)) + 1

  var runs = List<Range>()
  ends = markers.flat_map(marker => [marker.first_line, marker.last_line]).sorted()
  for at, line in ends {
    // The ends are in order, so no run that's extended can end before it starts.
    invariant every run in runs {
      run.end <= source.line_count() and at > 0 and run.start <= ends[at - 1]
    }

    start = max(line - context_lines, 0)
    end = max(min(line + 1 + context_lines, line_count), line + 1)
    if edit runs.last() is some(run) and start <= run.end + 1 {
      run.end = end
    } else {
      runs.push(Range { start, end })
    }
  }

  runs
}

// Whether the marker's bytes are in the source, on the lines that it says.
pub spec fn Marker.is_in(self, source: Source) -> Bool {
  source.text.slice(@bytes.start, @bytes.end) is not none
    and @last_line < source.line_count()
    and @first_line == line_of(source.text, @bytes.start)
    and @last_line == line_of(source.text, max(@bytes.start, @bytes.end - 1))
    and source.line_start(@first_line) <= @bytes.start
    and source.line_start(@last_line) <= @bytes.end
}

// Whether the underline is the marker's, in exactly the columns that its span has on the piece.
spec fn Marker.has_underline(
  self,
  underline: Underline,
  line_start: Int,
  line: Line,
  piece: Piece,
) -> Bool {
  (start, end) = (@bytes.start - line_start, @bytes.end - line_start)
  underline.label == @label
    and underline.is_primary == @is_primary
    and line.are_columns_on(piece, underline.columns, start, end)
}

// Whether each of these lines is blank, or has at least that indent. With none, they're all blank.
spec fn are_indented(
  source: Source,
  start: Size,
  end: Size,
  least: Size?,
  measure: Measure,
) -> Bool {
  every number in start..min(end, source.line_count()) {
    Line(source.line(number), measure).has_only_spaces_before(least else max_columns)
  }
}

// Whether the markers on these lines can spare up to `most` columns, or with none, any number.
spec fn can_all_spare(
  source: Source,
  start: Size,
  end: Size,
  markers_by_line: Map<Size, LineMarkers>,
  most: Size?,
  measure: Measure,
) -> Bool {
  every number in start..min(end, source.line_count()) {
    if markers_by_line.get(number) is some(on_line) {
      line = Line(source.line(number), measure)
      every columns in 0..(most else max_columns) + 1 {
        on_line.can_spare(columns, source.line_start(number), line)
      }
    }
  }
}

// Whether a line's first `columns` have nothing from the start on of a marker that begins there,
// and no part of the last symbol of one that ends there.
spec fn LineMarkers.can_spare(self, columns: Int, line_start: Int, line: Line) -> Bool {
  opaque

  every i in 0..line.count() {
    if line.column(i) < columns {
      (start, end) = (line_start + line.offset(i), line_start + line.offset(i + 1))
      every marker in @whole { end <= marker.bytes.start }
        and every railed in @opening { end <= railed.marker.bytes.start }
        and every railed in @closing {
          railed.marker.bytes.end <= start
            or (end < railed.marker.bytes.end and i + 1 < line.count())
        }
    }
  }
}

spec fn LineMarkers.are_on(self, source: Source, number: Int) -> Bool {
  every marker in @whole { marker.is_in(source) and marker.first_line == number }
    and every railed in @closing {
      railed.marker.is_in(source) and railed.marker.last_line == number
    }
    and every railed in @opening {
      railed.marker.is_in(source) and railed.marker.first_line == number
    }
}

spec fn LineMarkers.are_from(self, markers: [Marker], number: Int) -> Bool {
  every marker in @whole {
    markers.has(marker) and marker.first_line == number == marker.last_line
  }
    and every railed in @closing {
      markers.has(railed.marker) and railed.marker.last_line == number
    }
    and every railed in @opening {
      markers.has(railed.marker) and railed.marker.first_line == number
    }
}
