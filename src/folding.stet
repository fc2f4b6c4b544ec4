// Breaks a line into rows that fit in a number of columns.

part of symbols

// The part of a line that's on one row. Its columns are counted from the start of the whole line.
pub data Piece { symbols: Range, columns: Range }

pub fn Piece.width(self) -> Size { @columns.end - @columns.start }

// Splits a line of a source into pieces. With no room, it's all one. If there's a backslash past
// the line's end, it counts as one more symbol, so the last piece may be empty.
pub fn Line.fold(self, room: Room?, has_end_backslash: Bool = false) -> List<Piece> {
  claim result.size > 0 and @are_pieces_up_to(result, @count())
  claim if room is some(most) {
    every piece in result { @fits(piece.symbols, most) }
      and (not has_end_backslash or result[result.size - 1].width() < most)
  } else {
    result.size == 1
  }

  count = @edges.size - 1
  most = room else return [@piece(0, count)]
  var pieces = List<Piece>(), start = 0
  loop {
    // Everything before `start` is on a piece that fits.
    invariant 0 <= start <= count and @are_pieces_up_to(pieces, start)
    invariant every piece in pieces { @fits(piece.symbols, most) }

    end = @end_of_fit(start, most)
    if end == count and (not has_end_backslash or @width() - @edges[start].column < most) { break }

    cut = @cut_back(start, end)
    pieces.push(@piece(start, cut))
    start = cut
  }

  pieces.push(@piece(start, count))
  pieces
}

fn Line.piece(self, start: Size, end: Size) -> Piece {
  proved require start <= end <= @count()

  Piece {
    symbols: Range { start, end },
    columns: Range { start: @edges[start].column, end: @edges[end].column },
  }
}

// Returns the place just after the last space, unless that would leave only spaces.
fn Line.cut_back(self, start: Size, end: Size) -> Size {
  proved require start < end <= @count()
  claim start < result <= end

  space = @last_space(start, end) else return end
  if @start_of_spaces(start, space) == start { end } else { space + 1 }
}

// Returns the position of the piece that has a column. The last has those past the line's end.
pub fn piece_at(pieces: [Piece], column: Size) -> Size {
  proved require pieces.size > 0
  claim result < pieces.size

  pieces[1..].partition_point(piece => piece.columns.start <= column)
}

// Returns the part of some of the line's columns that's on the piece, counted from its start.
pub fn Piece.part_of(self, columns: Range) -> Range {
  claim result.end <= @width()
  claim every column in @columns.start..@columns.end {
    (result.start <= column - @columns.start < result.end)
      == (columns.start <= column < columns.end)
  }

  Range { start: left, end: right } = @columns
  Range {
    start: columns.start.clamp(left, right) - left,
    end: columns.end.clamp(left, right) - left,
  }
}

// Returns the text of each row, for a line of a message.
pub fn Line.wrap(self, room: Int) -> List<Text> {
  claim result.size > 0 and every row in result { is_safe(row) }

  @wrapped_symbols(room).map(symbols => {
    (from, to) = (@edges[symbols.start].shown_at, @edges[symbols.end].shown_at)
    proof part_is_safe(@shown, from, to)
    copy @shown[from..to]
  })
}

// A row takes as many whole words as fit, and the spaces at a break are in neither row.
fn Line.wrapped_symbols(self, room: Int) -> List<Range> {
  claim result.size > 0 and @are_rows_up_to(result, @count())
  claim every row in result { @fits(row, max(room, 0)) }

  count = @edges.size - 1
  var rows = List<Range>(), start = 0
  loop {
    // Everything before `start` is on a row that fits, or is a space at a break.
    invariant every row in rows { @fits(row, max(room, 0)) }
    invariant 0 <= start <= count and @are_rows_up_to(rows, start)

    var end = @end_of_fit(start, room)
    var next = end

    // The symbol after those that fit may be the space that ends the last word.
    if end < count and @last_space(start, end + 1) is some(space) {
      end = @start_of_spaces(start, space)
      next = space
      while next < count and @is_space(next) {
        invariant space <= next <= count and @are_spaces(end, next)

        next += 1
      }
    }

    rows.push(Range { start, end })
    if next == count { return rows }
    start = next
  }
}

// Returns the end of as many symbols from `start` as fit, and of at least one if there are any.
fn Line.end_of_fit(self, start: Size, room: Int) -> Size {
  proved require start <= @count()
  claim min(start + 1, @count()) <= result <= @count()
  claim result <= start + 1 or @column(result) - @column(start) <= room

  left = @edges[start].column
  end = @edges.partition_point(edge => edge.column - left <= room) - 1
  max(end, min(start + 1, @edges.size - 1))
}

fn Line.last_space(self, start: Size, end: Size) -> Size? {
  proved require end <= @count()
  claim if result is some(space) { start <= space < end }

  for symbol in reverse start..end {
    if @is_space(symbol) { return symbol }
  }

  none
}

// Goes back from `end` for as long as there are spaces, but no further than `start`.
fn Line.start_of_spaces(self, start: Size, end: Size) -> Size {
  proved require start <= end <= @count()
  claim start <= result <= end and @are_spaces(result, end)

  var first = end
  while first > start and @is_space(first - 1) { first -= 1 }
  first
}

// A tab counts too, since it's shown as spaces.
fn Line.is_space(self, symbol: Size) -> Bool {
  proved require symbol < @count()
  claim result == @are_spaces(symbol, symbol + 1)

  @shown.bytes[@edges[symbol].shown_at..@edges[symbol + 1].shown_at].all(byte => byte == ' ')
}

// Whether the pieces have each symbol before `end` just once, in order, and say its columns.
pub spec fn Line.are_pieces_up_to(self, pieces: [Piece], end: Int) -> Bool {
  (pieces.last()?.symbols.end else 0) == end and every i, piece in pieces {
    piece.symbols.start == (if i == 0 { 0 } else { pieces[i - 1].symbols.end })
      and @has_piece(piece)
  }
}

pub spec fn Line.has_piece(self, piece: Piece) -> Bool {
  piece.symbols.end <= @count()
    and piece.columns.start == @column(piece.symbols.start)
    and piece.columns.end == @column(piece.symbols.end)
}

// Whether these, counted from the piece's start, are all of the columns of its symbols that have a
// byte from `start` to `end`, and no others.
pub spec fn Line.are_columns_on(self, piece: Piece, columns: Range, start: Int, end: Int) -> Bool {
  columns.end <= piece.width() and every i in piece.symbols.start..piece.symbols.end {
    every column in @column(i)..@column(i + 1) {
      (columns.start <= column - piece.columns.start < columns.end) == @has_byte(i, start, end)
    }
  }
}

// Whether the rows have each symbol before `end` just once, in order, apart from spaces that follow
// a row.
spec fn Line.are_rows_up_to(self, rows: [Range], end: Int) -> Bool {
  (rows.first()?.start else end) == 0 and every i, row in rows {
    next = if i + 1 < rows.size { rows[i + 1].start } else { end }
    row.end <= next <= @count() and @are_spaces(row.end, next)
  }
}

spec fn Line.fits(self, symbols: Range, room: Int) -> Bool {
  @column(symbols.end) - @column(symbols.start) <= room or symbols.end == symbols.start + 1
}

spec fn Line.are_spaces(self, start: Int, end: Int) -> Bool {
  every symbol in start..end {
    every byte in @shown_of(symbol) { byte == ' ' }
  }
}
