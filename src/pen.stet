// Draws one row from left to right. It can't go back, so nothing that it draws is overwritten.

import ./sheet { Role, Segment, is_printable, is_safe, padding, printable_is_safe }

pub type Pen { pub readonly segments: List<Segment>, pub readonly column: Size }
  claim is_ascii_of_width(@segments, @column)

pub fn Pen.new() -> Pen { Pen { segments: [], column: 0 } }

// Draws a stroke, which is one ASCII character repeated in some columns.
pub fn Pen.draw(edit self, start: Size, end: Size, fill: Str, role: Role) {
  require @column <= start <= end
  proved require fill.size == 1 and is_printable(fill)
  claim @column == end and (old @segments).is_prefix_of(@segments)
  claim has_stroke(@segments, start, end, fill[0], role)

  @segments.push(padding(start - @column))
  stroke = fill.repeat(end - start)

  // It's printable ASCII, so it needs no escaping.
  proof printable_is_safe(stroke)
  @segments.push(Segment(stroke, role))
  @column = end
}

// Ends the row with text of any width. Since nothing follows it, it never has to be measured.
pub fn Pen.finish_with(take self, start: Size, text: Str, role: Role) -> List<Segment> {
  require @column <= start
  proved require is_safe(text)
  claim (old @segments).is_prefix_of(result)

  if text.is_empty() { return @segments }
  @segments + [padding(start - @column), Segment(text, role)]
}

pub fn Pen.finish(take self) -> List<Segment> { @segments }

// Whether one of the row's segments is this stroke, in exactly the columns from `start` to `end`.
pub spec fn has_stroke(row: [Segment], start: Int, end: Int, fill: u8, role: Role) -> Bool {
  any i in 0..row.size { is_stroke(row, i, start, end, fill, role) }
}

spec fn is_stroke(row: [Segment], i: Int, start: Int, end: Int, fill: u8, role: Role) -> Bool {
  0 <= i < row.size
    and is_ascii_of_width(row[..i], start)
    and row[i].role == role
    and row[i].text.size == end - start
    and every byte in row[i].text.bytes { byte == fill }
}

// The display draws ASCII one column wide, so the width of such segments is their size.
spec fn is_ascii_of_width(segments: [Segment], width: Int) -> Bool {
  segments.sum(segment => segment.text.size) == width and every segment in segments {
    every byte in segment.text.bytes { byte < 128 }
  }
}
