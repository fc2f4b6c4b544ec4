// How one line is shown, and the columns that its bytes have.

import ../excerpt { default_width }

const usual = Measure { tab_width: 4, width: default_width }

fn Line.text(self) -> Text {
  @segments(@fold(none)[0].symbols).map(segment => segment.text).join("")
}

fn shown(text: Str) -> Text { Line(text, usual).text() }

test shown {
  "\ta"          => "    a"
  "abc\td"       => "abc d"
  "abcd\te"      => "abcd    e"
  "日\ta"        => "日  a"
  "\u{1b}[2J"    => "<U+001B>[2J"
  "a\rb"         => "a<U+000D>b"
  "a\u{202e}\tb" => "a<U+202E>   b"
}

fn columns(text: Str, start: Size, end: Size) -> (Size, Size) {
  require start <= end

  range = Line(text, usual).columns(Range { start, end })
  (range.start, range.end)
}

test "tabs, wide symbols and escapes take their columns" {
  expect columns("a\tb", 1, 2) == (1, 4)
  expect columns("a\tb", 2, 3) == (4, 5)
  expect columns("日本語", 3, 6) == (2, 4)
  expect columns("a\u{7}b", 1, 2) == (1, 9)
}

test "part of a symbol stands for all of it" {
  expect columns("e\u{301}x", 0, 1) == (0, 1)
  expect columns("e\u{301}x", 1, 3) == (0, 1)
  expect columns("e\u{301}x", 3, 4) == (1, 2)
  expect columns("a👩\u{200d}🔬b", 8, 12) == (1, 3)
}

test "empty ranges, invisible symbols and line endings take no columns" {
  expect columns("", 0, 0) == (0, 0)
  expect columns("ab", 1, 1) == (1, 1)
  expect columns("e\u{301}", 1, 1) == (0, 0)
  expect columns("a\u{200b}b", 1, 4) == (1, 1)
  expect columns("ab", 2, 4) == (2, 2)
  expect columns("ab", 3, 4) == (2, 2)
  expect columns("ab", 1, 4) == (1, 2)
}

fn byte_width(symbol: Str) -> Size { symbol.size }

test "the user's width function and tab width decide" {
  line = Line("é\tx", Measure { tab_width: 3, width: byte_width })
  expect line.text() == "é x"
  expect line.columns(Range { start: 3, end: 4 }) == Range { start: 3, end: 4 }
}

fn double_width(_symbol: Str) -> Size { 2 }

test "escapes and ellipses are measured by the user's width function too" {
  measure = Measure { tab_width: 4, width: double_width, shorten_over: 0 }
  expect Line("\u{1b}", measure).width() == 16

  var line = Line("abcdefgh", measure)
  line.shorten([], measure)
  expect line.text() == "a..." and line.width() == 8
}

test "escaped text is safe to print" (chars: List<Char>) {
  var text = ""
  for c in chars { text.push_char(c) }
  expect not escaped(text).chars.any(c => c.is_unsafe_to_print())
  expect not shown(text).chars.any(c => c.is_unsafe_to_print())
}
