// The rows of underlines and labels below one line.

import ../excerpt { default_width }

// Each case is the start and end of an underline, and its label. The first is primary.
fn drawn(cases: [(Size, Size, Str)]) -> Text {
  var underlines = List<Underline>()
  for label, (start, end, message) in cases {
    columns = Range { start, end }
    underlines.push(Underline { label, is_primary: label == 0, columns, message })
  }

  underline_rows(underlines, none, Measure { tab_width: 4, width: default_width })
    .map(row => row.map(segment => segment.text).join(""))
    .join("\n")
}

test "the last label is beside its underline, and the others hang below" {
  expect drawn([(4, 7, "middle"), (0, 3, "first"), (8, 9, "last")]) == """
    --- ^^^ - last
    |   |
    |   middle
    first
    """
}

test "underlines that overlap or touch get rows of their own" {
  expect drawn([(0, 6, "outer"), (2, 4, "inner"), (2, 4, "same"), (6, 8, "next")]) == """
    ^^^^^^ outer
      --  -- next
      |
      inner
      -- same
    """
}

test "an underline with no label has no stem" { expect drawn([(0, 2, ""), (3, 5, "")]) == "^^ --" }

test "stems pass the later lines of a label" {
  expect drawn([(0, 1, "a\nb"), (2, 3, "c\nd"), (4, 5, "e\n\nf")]) == """
    ^ - - e
    | |
    | |   f
    | c
    | d
    a
    b
    """
}

test "an empty span has a backslash of its own, which is kept clear too" {
  expect drawn([(2, 2, "here"), (2, 3, "this")]) == "  \\ here\n  - this"
}
