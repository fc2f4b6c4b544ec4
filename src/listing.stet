// Draws the numbered excerpt of one source, with its labels.

import ./below { Below, Turn, fold_with_markers, shared_underline }
import ./markers { LineMarkers, Marker, place }
import ./rails { Rails }
import ./ranges { Range }
import ./sheet { Room, Segment, Sheet }
import ./source { Source, later_is_no_higher, lines_are_in_order }
import ./symbols { Line, Measure, max_columns }
import ./underlines { Underline, leader_rows, underline_rows }

// Returns the first column that the markers need to keep, if they need any. Each needs all of its
// first line from its start on, and its last symbol.
fn first_needed_column(on_line: LineMarkers, source: Source, number: Size, line: Line) -> Size? {
  proved require number < source.line_count() and on_line.are_on(source, number)
  claim every columns in 0..(result else max_columns) + 1 {
    can_spare(on_line, columns, source.line_start(number), line)
  }

  line_start = source.line_start(number)
  needed = on_line.whole.filter_map(marker => line.column_at(marker.bytes.start - line_start))
    + on_line.opening.filter_map(railed => line.column_at(railed.marker.bytes.start - line_start))
    + on_line.closing.filter_map(railed => line.column_before(railed.marker.bytes.end - line_start))
  needed.min()
}

pub fn add_listing(
  edit sheet: Sheet,
  source: Source,
  markers: [Marker],
  measure: Measure,
  context_lines: Size,
  indent_limit: Size?,
) {
  proved require markers.size > 0 and every marker in markers { marker.is_in(source) }

  (markers_by_line, lanes) = place(markers)
  var rails = Rails(lanes), open = List<Marker>()
  room = sheet.room(:bar, rails.width())
  sheet.add_location(first_location(source, markers))
  runs = shown_lines(source, markers, context_lines)
  excess = excess_indent(source, runs, markers_by_line, indent_limit, measure)
  for index, run in runs {
    if index > 0 { sheet.add(:gap, rails.margin()) }
    for number in run.start..run.end {
      on_line = markers_by_line.get(number) else LineMarkers {}
      var line = Line(source.line(number), measure)
      line.drop_indent(excess)
      line.shorten(on_line.ends(source, number), measure)
      for at, (piece, below) in take fold_with_markers(on_line, source, number, line, room) {
        sheet.add(:bar, rails.margin() + line.segments(piece.symbols), number, is_continued: at > 0)
        for turn in below.closing { open.retain(marker => marker.label != turn.marker.label) }
        shared = shared_underline(open, source, number, line, piece)
        for turn in below.opening { open.push(turn.marker) }
        add_below(edit sheet, edit rails, below, shared, room, measure)
      }
    }
  }
}

// Returns the columns by which the least indented of these lines is over the limit, or as many of
// them as the markers can spare. Blank lines have no indent to count, but their markers do count.
fn excess_indent(
  source: Source,
  runs: [Range],
  markers_by_line: Map<Size, LineMarkers>,
  indent_limit: Size?,
  measure: Measure,
) -> Size {
  proved require every run in runs { run.end <= source.line_count() }
  proved require every number, on_line in markers_by_line { on_line.are_on(source, number) }
  claim if indent_limit is none { result == 0 }
  claim every run in runs {
    every number in run.start..run.end {
      result == 0 or Line(source.line(number), measure).has_only_spaces_before(result)
    }
  }

  // No span loses either end.
  claim result == 0 or every run in runs {
    can_all_spare(source, run.start, run.end, markers_by_line, result, measure)
  }

  limit = indent_limit else return 0
  var least: Size? = none, needed: Size? = none
  for at, run in runs {
    invariant (least else 0) <= max_columns and (needed else 0) <= max_columns
    invariant every done in runs[..at] {
      are_indented(source, done.start, done.end, least, measure)
        and can_all_spare(source, done.start, done.end, markers_by_line, needed, measure)
    }

    for number in run.start..run.end {
      invariant (least else 0) <= max_columns and (needed else 0) <= max_columns
      invariant every done in runs[..at] {
        are_indented(source, done.start, done.end, least, measure)
          and can_all_spare(source, done.start, done.end, markers_by_line, needed, measure)
      }

      invariant are_indented(source, run.start, number, least, measure)
      invariant can_all_spare(source, run.start, number, markers_by_line, needed, measure)

      line = Line(source.line(number), measure)
      if line.indent() is some(indent) { least = min(indent, least else indent) }
      on_line = markers_by_line.get(number) else continue
      if first_needed_column(on_line, source, number, line) is some(column) {
        needed = min(column, needed else column)
      }

      prove can_all_spare(source, run.start, number, markers_by_line, needed, measure)
      prove every columns in 0..(needed else max_columns) + 1 {
        can_spare(on_line, columns, source.line_start(number), line)
      }

      prove can_all_spare(source, number, number + 1, markers_by_line, needed, measure)
    }
  }

  excess = if least is some(indent) and indent > limit { indent - limit } else { 0 }
  min(excess, needed else excess)
}

fn add_below(
  edit sheet: Sheet,
  edit rails: Rails,
  take below: Below,
  shared: Underline?,
  room: Room?,
  measure: Measure,
) {
  var underlines = take below.underlines
  if shared is some(underline) { underlines.insert(0, underline) }
  for row in take underline_rows(underlines, room, measure) {
    sheet.add(:bar, rails.margin() + row)
  }

  for Turn { underline, lane, .. } in reverse below.closing {
    turn = rails.close(lane, underline.label)
    add_turn(edit sheet, rails, turn, leader_rows(underline, room, measure))
  }

  for Turn { underline, lane, .. } in below.opening {
    turn = rails.open(lane, underline.label)
    add_turn(edit sheet, rails, turn, leader_rows(underline, room, measure))
  }
}

// The highest line that `add_listing` shows, if it shows any.
pub fn last_listed_line(source: Source, markers: [Marker], context_lines: Size) -> Size? {
  proved require every marker in markers { marker.is_in(source) }

  run = try shown_lines(source, markers, context_lines).last()
  run.end - 1
}

fn first_location(source: Source, markers: [Marker]) -> Text {
  proved require markers.size > 0 and markers[0].is_in(source)

  source.location(markers[0].bytes.start)
}

fn add_turn(edit sheet: Sheet, rails: Rails, turn: [Segment], rows: [List<Segment>]) {
  proved require rows.size > 0

  sheet.add(:bar, turn + rows[0])
  for row in rows[1..] { sheet.add(:bar, rails.margin() + row) }
}

// Returns the runs of lines that are near either end of a marker, in order. A single line between
// two runs is shown too, since leaving it out would save no rows.
fn shown_lines(source: Source, markers: [Marker], context_lines: Size) -> List<Range> {
  proved require every marker in markers { marker.is_in(source) }
  claim every run in result { run.end <= source.line_count() }

  // The empty line after a final line ending is only shown if a marker is on it.
  line_count = source.line_at(max(source.text.size - 1, 0)) + 1

  var runs = List<Range>()
  ends = markers.flat_map(marker => [marker.first_line, marker.last_line]).sorted()
  for at, line in ends {
    // The ends are in order, so no run that's extended can end before it starts.
    invariant every run in runs {
      run.end <= source.line_count() and at > 0 and run.start <= ends[at - 1]
    }

    start = max(line - context_lines, 0)
    end = max(min(line + 1 + context_lines, line_count), line + 1)
    if edit runs.last() is some(run) and start <= run.end + 1 {
      run.end = end
    } else {
      runs.push(Range { start, end })
    }
  }

  runs
}

// Whether each of these lines is blank, or has at least that indent. With none, they're all blank.
spec fn are_indented(
  source: Source,
  start: Size,
  end: Size,
  least: Size?,
  measure: Measure,
) -> Bool {
  every number in start..min(end, source.line_count()) {
    Line(source.line(number), measure).has_only_spaces_before(least else max_columns)
  }
}

// Whether the markers on these lines can spare up to `most` columns, or with none, any number.
spec fn can_all_spare(
  source: Source,
  start: Size,
  end: Size,
  markers_by_line: Map<Size, LineMarkers>,
  most: Size?,
  measure: Measure,
) -> Bool {
  every number in start..min(end, source.line_count()) {
    if markers_by_line.get(number) is some(on_line) {
      line = Line(source.line(number), measure)
      every columns in 0..(most else max_columns) + 1 {
        can_spare(on_line, columns, source.line_start(number), line)
      }
    }
  }
}

// Whether a line's first `columns` have nothing from the start on of a marker that begins there,
// and no part of the last symbol of one that ends there.
spec fn can_spare(on_line: LineMarkers, columns: Int, line_start: Int, line: Line) -> Bool {
  opaque

  every i in 0..line.count() {
    if line.column(i) < columns {
      (start, end) = (line_start + line.offset(i), line_start + line.offset(i + 1))
      every marker in on_line.whole { end <= marker.bytes.start }
        and every railed in on_line.opening { end <= railed.marker.bytes.start }
        and every railed in on_line.closing {
          railed.marker.bytes.end <= start
            or (end < railed.marker.bytes.end and i + 1 < line.count())
        }
    }
  }
}
