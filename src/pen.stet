// Draws one row from left to right. It can't go back, so nothing that it draws is overwritten.

import ./sheet { Piece, Role, padding }

pub type Pen { pieces: List<Piece>, pub readonly column: Size }

pub fn Pen.new() -> Pen { Pen { pieces: [], column: 0 } }

// Fills some columns with a mark, which has to be one column wide.
pub fn Pen.draw(edit self, start: Size, end: Size, mark: Str, role: Role) {
  require @column <= start <= end

  @pieces.push(padding(start - @column))
  @pieces.push(Piece { text: mark.repeat(end - start), role })
  @column = end
}

// Ends the row with text of any width. Since nothing follows it, it never has to be measured.
pub fn Pen.finish_with(take self, start: Size, text: Str, role: Role) -> List<Piece> {
  require @column <= start

  if text.is_empty() { return @pieces }
  @pieces + [padding(start - @column), Piece { text, role }]
}

pub fn Pen.finish(take self) -> List<Piece> { @pieces }
