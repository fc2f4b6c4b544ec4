// Breaks a line into rows that fit in a number of columns.

part of symbols

// Returns the text of each row, for a line of a message.
pub fn Line.wrap(self, room: Int) -> List<Text> {
  claim result.size > 0 and every row in result { is_safe(row) }

  @wrapped_symbols(room).map(symbols => {
    (from, to) = (@edges[symbols.start].shown_at, @edges[symbols.end].shown_at)
    proof part_is_safe(@shown, from, to)
    copy @shown[from..to]
  })
}

// A row takes as many whole words as fit, and the spaces at a break are in neither row.
fn Line.wrapped_symbols(self, room: Int) -> List<Range> {
  claim result.size > 0 and every row in result { row.end <= @count() }

  count = @edges.size - 1
  var rows = List<Range>(), start = 0
  loop {
    var end = @end_of_fit(start, room)
    var next = end

    // The symbol after those that fit may be the space that ends the last word.
    if end < count and @last_space(start, end + 1) is some(space) {
      end = space
      next = space
      while end > start and @is_space(end - 1) { end -= 1 }
      while next < count and @is_space(next) { next += 1 }
    }

    rows.push(Range { start, end })
    if next == count { return rows }
    start = next
  }
}

// Returns the end of as many symbols from `start` as fit, and of at least one if there are any.
fn Line.end_of_fit(self, start: Size, room: Int) -> Size {
  proved require start <= @count()

  left = @edges[start].column
  end = @edges.partition_point(edge => edge.column - left <= room) - 1
  max(end, min(start + 1, @edges.size - 1))
}

fn Line.last_space(self, start: Size, end: Size) -> Size? {
  proved require end <= @count()

  for symbol in reverse start..end {
    if @is_space(symbol) { return symbol }
  }

  none
}

// A tab counts too, since it's shown as spaces.
fn Line.is_space(self, symbol: Size) -> Bool {
  proved require symbol < @count()

  @shown.bytes[@edges[symbol].shown_at..@edges[symbol + 1].shown_at].all(byte => byte == ' ')
}
