// Draws a fix as the lines that it removes, each run followed by the lines that take their place.

import ./edits { Edit, fit_between }
import ./hunks { ChangedLine, Hunk, find_hunks }
import ./messages { wrapped }
import ./pen { Pen }
import ./ranges { Range, are_in_order, overlapping }
import ./sheet { Gutter, Role, Segment, Sheet }
import ./source { Source, without_ending }
import ./symbols { Line, Measure, Piece }

table Side | gutter: Gutter | role: Role | mark: Str {
  before   | :removed       | :removed   | "-"
  after    | :added         | :added     | "+"
}

table Ending | remark: Str {
  lf         | "the line ends with LF"
  crlf       | "the line ends with CR LF"
  missing    | "the line has no ending"
}

pub fn add_preview(edit sheet: Sheet, source: Source, edits: [Edit], measure: Measure) {
  proved require fit_between(source.text, 0, source.text.size, edits)

  hunks = find_hunks(source, edits)
  first_line = line_numbers(hunks.first_items(1)).first() else return

  sheet.add_location(location_on(source, first_line, edits))
  for index, hunk in hunks {
    if index > 0 { sheet.add(:bar) }

    remarked = endings_to_remark_on(hunk, usual_ending(source))
    for line in hunk.removed { add_line(edit sheet, line, :before, remarked, measure) }
    for line in hunk.added { add_line(edit sheet, line, :after, remarked, measure) }
  }

  sheet.add(:bar)
}

// The highest line that `add_preview` shows, if it shows any.
pub fn last_previewed_line(source: Source, edits: [Edit]) -> Size? {
  proved require fit_between(source.text, 0, source.text.size, edits)

  line_numbers(find_hunks(source, edits)).max()
}

fn line_numbers(hunks: [Hunk]) -> List<Size> {
  hunks.flat_map(
    hunk => hunk.removed.map(line => line.number) + hunk.added.map(line => line.number)
  )
}

// Returns the location of the earliest edit that begins on the line, or else of the line's start.
fn location_on(source: Source, line: Size, edits: [Edit]) -> Text {
  proved require fit_between(source.text, 0, source.text.size, edits)

  for change in edits {
    if source.line_at(change.span.start) == line { return source.location(change.span.start) }
  }

  source.location_after(line, 0)
}

fn add_line(
  edit sheet: Sheet,
  changed: ChangedLine,
  side: Side,
  remarked: [Ending],
  measure: Measure,
) {
  content = without_ending(changed.text)
  var line = Line(content, measure, changed.changes)
  line.shorten(changed.changes.ranges, measure)
  ends_with_space = content.ends_with(" ") or content.ends_with("\t")
  marks = marked_columns(line, changed.changes.ranges, ends_with_space)
  for at, piece in line.fold(sheet.room(side.gutter)) {
    segments = line.segments(piece.symbols, changed.changes.ranges, side.role)
    sheet.add(side.gutter, segments, changed.number, is_continued: at > 0)
    add_marks(edit sheet, marks, piece, side)
  }

  own_ending = ending(changed.text)
  if not remarked.has(own_ending) { return }
  for index, text in wrapped(own_ending.remark, sheet.room(:remark), measure) {
    sheet.add(if index == 0 { :remark } else { :continued }, [Segment(text, :note)])
  }
}

fn marked_columns(line: Line, changes: [Range], ends_with_space: Bool) -> List<Range> {
  claim are_in_order(result)

  var marks = List<Range>(), marked = 0
  for change in changes {
    invariant 0 <= marked <= (marks.last()?.end else 0)

    // Two edits may be in one symbol, which is only marked once.
    columns = line.columns(change)
    start = max(columns.start, marks.last()?.end else 0)
    if start < columns.end {
      marks.push(Range { start, end: columns.end })
      marked += columns.end - start
    }
  }

  // Where the whole line changes, the sign in its gutter says enough, unless its end can't be seen.
  if marked < line.width() or ends_with_space { marks } else { [] }
}

fn add_marks(edit sheet: Sheet, marks: [Range], piece: Piece, side: Side) {
  proved require are_in_order(marks)

  var pen = Pen()
  for mark in overlapping(marks, piece.columns) {
    columns = piece.part_of(mark)
    pen.draw(columns.start, columns.end, side.mark, side.role)
  }

  if pen.column > 0 { sheet.add(:bar, pen.finish()) }
}

// A line's ending can't be seen, so it's remarked on where the fix may have changed it, and where
// a line that replaces no other differs from the rest of its source.
fn endings_to_remark_on(hunk: Hunk, usual: Ending) -> List<Ending> {
  is_mixed = has_mixed_endings(hunk)
  Ending.all.filter(
    each => (is_mixed and each != :lf) or (hunk.removed.is_empty() and each != usual)
  )
}

fn usual_ending(source: Source) -> Ending {
  first = ending(source.text[..source.line_start(1)])
  if first is :missing { :lf } else { first }
}

fn has_mixed_endings(hunk: Hunk) -> Bool {
  endings = hunk.removed.map(line => ending(line.text)) + hunk.added.map(line => ending(line.text))
  endings.any(each => each != endings[0])
}

fn ending(line: Str) -> Ending {
  if line.ends_with("\r\n") { :crlf } else if line.ends_with("\n") { :lf } else { :missing }
}
