// What the proof of shortening a line needs.

part of symbols

// Whether the symbols include those on both sides of the bytes, where the line has any.
spec fn Line.surrounds(self, symbols: Range, bytes: Range) -> Bool {
  (symbols.start == 0 or @offset(symbols.start) < bytes.start)
    and (symbols.end == @count() or bytes.end < @offset(symbols.end))
}

spec fn Line.extends(self, shorter: Line) -> Bool {
  shorter.count() <= @count() and every i in 0..shorter.count() { @has_same_symbol(i, shorter, i) }
}
