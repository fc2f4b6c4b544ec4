// A source's lines and locations, and the reasons for refusing a span.

test "lines end at LF or CR LF, and not at a lone CR" {
  source = Source("a", "one\r\ntwo\rtwo\n\nlast")
  expect source.line_count() == 4
  expect [0, 1, 2, 3].map(line => copy source.line(line)) == ["one", "two\rtwo", "", "last"]
}

test "the end of a text is on its last line" {
  expect Source("a", "").location(0) == "a:1:1"
  expect Source("a", "x").location(1) == "a:1:2"
  expect Source("a", "x\n").location(2) == "a:2:1"
}

test "a location counts characters, and not bytes or columns" {
  expect Source("a", "x\n\t日本語").location(9) == "a:2:4"
}

test "an offset's line is the number of line endings before it" (is_ending: List<Bool>) {
  source = Source("a", is_ending.map(ends => if ends { "\n" } else { "x" }).join(""))
  for offset in 0..=is_ending.size {
    expect source.line_at(offset) == is_ending[..offset].count(ends => ends)
  }
}

fn reason(source: Int, start: Int, end: Int) -> Text {
  fault = Span { source, start, end }.fault([Source("a", "né!")]) else return "accepted"
  "{fault}"
}

test reason {
  0, 0, 4  => "accepted"
  0, 4, 4  => "accepted"
  1, 0, 0  => "there is no source 1"
  -1, 0, 0 => "there is no source -1"
  0, 3, 1  => "it starts at 3, after its end at 1"
  0, -1, 1 => "offset -1 is outside the text, which has 4 bytes"
  0, 0, 5  => "offset 5 is outside the text, which has 4 bytes"
  0, 2, 3  => "offset 2 is in the middle of a character"
}
