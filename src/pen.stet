// Draws one row from left to right. It can't go back, so nothing that it draws is overwritten.

import ./sheet { Piece, Role, is_printable, is_safe, padding, printable_is_safe }

pub type Pen { pub readonly pieces: List<Piece>, pub readonly column: Size }
  claim is_ascii_of_width(@pieces, @column)

pub fn Pen.new() -> Pen { Pen { pieces: [], column: 0 } }

// Fills some columns with a mark, which is one ASCII character.
pub fn Pen.draw(edit self, start: Size, end: Size, mark: Str, role: Role) {
  require @column <= start <= end
  proved require mark.size == 1 and is_printable(mark)
  claim @column == end and (old @pieces).is_prefix_of(@pieces)
  claim has_mark(@pieces, start, end, mark[0], role)

  @pieces.push(padding(start - @column))
  marks = mark.repeat(end - start)

  // Marks are printable ASCII, so they need no escaping.
  proof printable_is_safe(marks)
  @pieces.push(Piece(marks, role))
  @column = end
}

// Ends the row with text of any width. Since nothing follows it, it never has to be measured.
pub fn Pen.finish_with(take self, start: Size, text: Str, role: Role) -> List<Piece> {
  require @column <= start
  proved require is_safe(text)
  claim (old @pieces).is_prefix_of(result)

  if text.is_empty() { return @pieces }
  @pieces + [padding(start - @column), Piece(text, role)]
}

pub fn Pen.finish(take self) -> List<Piece> { @pieces }

// Whether one of the row's pieces is this mark, in exactly the columns from `start` to `end`.
pub spec fn has_mark(row: [Piece], start: Int, end: Int, mark: u8, role: Role) -> Bool {
  any i in 0..row.size { is_mark(row, i, start, end, mark, role) }
}

spec fn is_mark(row: [Piece], i: Int, start: Int, end: Int, mark: u8, role: Role) -> Bool {
  0 <= i < row.size
    and is_ascii_of_width(row[..i], start)
    and row[i].role == role
    and row[i].text.size == end - start
    and every byte in row[i].text.bytes { byte == mark }
}

// The display draws ASCII one column wide, so the width of such pieces is their size.
spec fn is_ascii_of_width(pieces: [Piece], width: Int) -> Bool {
  pieces.sum(piece => piece.text.size) == width and every piece in pieces {
    every byte in piece.text.bytes { byte < 128 }
  }
}
