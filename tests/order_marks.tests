// Fixes that move the byte order mark that begins a source.

import excerpt { Options }
import ./helpers { change, one_column, preview }

const mark = "\u{feff}"

test "a mark that a fix inserts text before is shown on both sides" {
  options = each(Options {}, Options { width: one_column })
  expect preview("{mark}abc\n", [change(0, 0, "// c\n")], options) == """
    1 - <U+FEFF>abc
      | --------
    1 + // c
    2 + <U+FEFF>abc
      | ++++++++
    """
  expect preview("{mark}abc\n", [change(0, 0, "x"), change(3, 4, "")], options) == """
    1 - <U+FEFF>abc
      | ---------
    1 + x<U+FEFF>bc
      | +++++++++
    """
}

test "the mark's line is shown even if it has a twin" {
  expect preview("{mark}\n", [change(0, 0, "{mark}\n")])
    == "1 - <U+FEFF>\n1 + <U+FEFF>\n2 + <U+FEFF>"
  expect preview("{mark}\n{mark}\n", [change(0, 0, "x\n"), change(3, 7, "")])
    == "1 - <U+FEFF>\n2 - <U+FEFF>\n1 + x\n2 + <U+FEFF>"
}

test "a replacement that only puts text before the mark moves it too" {
  text = "{mark}a\nb\n"
  expect preview(text, [change(0, text.size, "// c\n{text}")])
    == "1 - <U+FEFF>a\n1 + // c\n2 + <U+FEFF>a"
}

test "a mark that isn't moved, or doesn't begin its source, isn't shown" {
  expect preview("{mark}abc\n", [change(3, 3, "// c\n")])
    == "1 - {mark}abc\n1 + {mark}// c\n2 + abc"
  expect preview("{mark}a\nb\n", [change(0, 0, ""), change(5, 6, "c")]) == "2 - b\n2 + c"
  expect preview("a\n{mark}b\n", [change(2, 2, "x\n")]) == "2 + x"
}
