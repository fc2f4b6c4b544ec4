// Fixes that remove or add characters which hide inside a visible symbol.

import excerpt { Options }
import ./helpers { bytes, change, listing, one_column, preview, primary }

test "hidden characters that a fix adds or removes are spelled out" {
  expect preview("ok\n", [change(1, 1, "\u{e0072}\u{e006d}")]) == """
    1 - ok
    1 + o<U+E0072><U+E006D>k
      |  ++++++++++++++++++
    """
  expect preview("pass\u{200d}word\n", [change(4, 7, "")]) == """
    1 - pass<U+200D>word
      |     --------
    1 + password
    """
}

test "a changed joiner is spelled out even inside an emoji" {
  expect preview("a x\n", [change(2, 3, "👩\u{200d}🔬")]) == """
    1 - a x
      |   -
    1 + a 👩<U+200D>🔬
      |   ++++++++++++
    """
}

test "a symbol is measured without its changed selector, and isn't marked" {
  expect preview("x ❤\u{fe0f}\n", [change(5, 8, "")]) == """
    1 - x ❤<U+FE0F>
      |    --------
    1 + x ❤
    """
}

test "a joiner that isn't changed stays in its emoji, and so does one that's labelled" {
  text = "👩\u{200d}🔬 x\n"
  expect preview(text, [change(12, 13, "y")])
    == "1 - 👩\u{200d}🔬 x\n  |    -\n1 + 👩\u{200d}🔬 y\n  |    +"
  expect preview(text, [change(0, 4, "👨")])
    == "1 - 👩\u{200d}🔬 x\n  | --\n1 + 👨\u{200d}🔬 x\n  | ++"
  expect listing(text, [primary(bytes(4, 7))]) == "1 | 👩\u{200d}🔬 x\n  | ^^"
}

test "the text on either side of a hidden character is folded by itself" {
  letters = "a".repeat(18)
  expect preview("{letters}👩🔬\n", [change(22, 22, "\u{200d}")], Options { page_width: 24 }) == """
    1 - {letters}👩
    . - 🔬
    1 + {letters}👩
    . + <U+200D>🔬
      | ++++++++
    """
}

fn is_spelled_out(code: u32) -> Bool {
  c = Char.of(code) else panic("each of these codes is a character")
  preview("ab\n", [change(1, 1, "{c}")], Options { width: one_column }).contains("<U+")
}

test "just the listed characters are hidden, whatever the width function says" {
  (first, last) = each(
    (0x34f, 0x34f),
    (0x17b4, 0x17b5),
    (0x180b, 0x180f),
    (0x200c, 0x200d),
    (0xfe00, 0xfe0f),
    (0xe0000, 0xe0fff),
  )

  for code in first..=last { expect is_spelled_out(u32(code)) }
  expect not is_spelled_out(u32(first - 1))

  // U+200E changes the direction of text, so it's always escaped.
  expect is_spelled_out(u32(last + 1)) == (last + 1 == 0x200e)
}
