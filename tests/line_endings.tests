// The remarks that say how a fix's lines end.

import ./helpers { change, fixing, page_of, preview }

test "a change to a line ending has a remark" {
  expect preview("a", [change(1, 1, "\n")]) == "1 - a\n  \\ the line has no ending\n1 + a"
  expect preview("a\r\n", [change(1, 2, "")]) == "1 - a\n  \\ the line ends with CR LF\n1 + a"
  expect preview("a\r\n", [change(0, 1, "b")]) == "1 - a\n1 + b"
}

test "any row of a run can be the one that ends differently" {
  expect preview("a\n", [change(0, 1, "b\nc\r")])
    == "1 - a\n1 + b\n2 + c\n  \\ the line ends with CR LF"
  expect preview("a\nb", [change(0, 3, "c\n")])
    == "1 - a\n2 - b\n  \\ the line has no ending\n1 + c"
}

test "an added line says so if it doesn't end as the source's first line does" {
  windows = "a\r\nb\r\n"
  expect preview(windows, [change(3, 3, "x\n")]) == "2 + x\n  \\ the line ends with LF"
  expect preview(windows, [change(3, 3, "x\r\n")]) == "2 + x"
  expect preview(windows, [change(3, 3, "x\ny\r\n")]) == """
    2 + x
      \\ the line ends with LF
    3 + y
      \\ the line ends with CR LF
    """

  unix = "a\nb\n"
  expect preview(unix, [change(4, 4, "x\n")]) == "3 + x"
  expect preview(unix, [change(4, 4, "x\r\n")]) == "3 + x\n  \\ the line ends with CR LF"
  expect preview(unix, [change(4, 4, "x")]) == "3 + x\n  \\ the line has no ending"
}

test "the usual ending is LF if the source has none" {
  text = each("", "a", "a\r")
  expect preview(text, [change(0, 0, "x\n")]) == "1 + x"
  expect preview(text, [change(0, 0, "x\r\n")]) == "1 + x\n  \\ the line ends with CR LF"
}

test "a run with a - row isn't compared with the usual ending" {
  expect preview("a\r\nb\n", [change(3, 5, "")]) == "2 - b"
  expect preview("a\r\nb\n", [change(3, 4, "c\nd")]) == "2 - b\n2 + c\n3 + d"
}

table Line | text: Str {
  a        | "a"
  b        | "b"
  blank    | ""
}

table Ending | text: Str | remark: Str {
  lf         | "\n"      | "the line ends with LF"
  crlf       | "\r\n"    | "the line ends with CR LF"
  missing    | ""        | "the line has no ending"
}

data Ended { line: Line, is_crlf: Bool }
type Mixed = List<Ended> where it.size <= 3

fn with_endings(lines: Mixed) -> Text {
  lines.map(each => each.line.text + if each.is_crlf { "\r\n" } else { "\n" }).join("")
}

// This doesn't ask which remarks are given, but whether they'd lead a reader to the right bytes.
test "an added line ends as its remark says, or else as the source's first line does" (
  above: Mixed,
  block: Mixed,
  below: Mixed,
) {
  last = if below.is_empty() { each("", "a") } else { "" }
  added = with_endings(block) + last
  start = with_endings(above).size
  original = with_endings(above) + with_endings(below)
  page = "{page_of(original, fixing([change(start, start, added)]))}"

  usual = if (above + below).first()?.is_crlf == true { Ending.crlf } else { :lf }
  rows = page.lines()
  var read_back = ""
  for at, row in rows {
    text = row.cut('+').1 else continue
    ending = Ending.all.first_where(each => rows[at + 1].ends_with(each.remark)) else usual
    read_back.add(text.trim() + ending.text)
  }

  expect read_back == added
}
