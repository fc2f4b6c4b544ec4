// What the proof of shortening a line needs.

part of symbols

// Whether the symbols include those on both sides of the bytes, where the line has any.
spec fn Line.surrounds(self, symbols: Range, bytes: Range) -> Bool {
  (symbols.start == 0 or @offset(symbols.start) < bytes.start)
    and (symbols.end == @count() or bytes.end < @offset(symbols.end))
}

spec fn Line.extends(self, shorter: Line) -> Bool {
  shorter.count() <= @count() and every i in 0..shorter.count() { @has_same_symbol(i, shorter, i) }
}

proof fn keeps_symbols(before: Line, after: Line, whole: Line, wanted: [Range], width: Int) {
  require after.extends(before), before.is_short_form_of(whole, wanted, width)
  claim every i in 0..before.count() {
    after.is_kept_from(i, whole) or after.is_ellipsis(i, wanted, width)
  }
}
