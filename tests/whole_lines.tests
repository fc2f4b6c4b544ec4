// Fixes that add or remove whole lines.

import ./helpers { change, preview }

test "whole lines have no marks" {
  expect preview("a\nb\n", [change(2, 2, "one\n\n")]) == "2 + one\n3 +"
}

test "an edit that begins at a line's end is shown below that line, even if it has a twin" {
  expect preview("use a\nuse a\n", [change(5, 11, "")]) == "2 - use a"
  expect preview("if a\nend\n", [change(8, 8, "\nif b\nend")]) == "3 + if b\n4 + end"
  expect preview("a\na", [change(1, 3, "")]) == """
    1 - a
    2 - a
      \\ the line has no ending
    1 + a
      \\ the line has no ending
    """
}

table Line | text: Str {
  a        | "a"
  b        | "b"
  blank    | ""
}

type Lines = List<Line> where it.size <= 3
type Block = List<Line> where 1 <= it.size <= 3

fn text_of(lines: [Line], ending: Str) -> Text { lines.map(line => line.text + ending).join("") }

// The rows that the page should have for a block of lines are known. Most lines have twins, and a
// diff that showed those would lead to the same text.
test "a fix shows the very lines that it adds or removes" (
  above: Lines,
  block: Block,
  below: Lines,
) {
  ending = each("\n", "\r\n")
  is_removal = each(false, true)
  var start = text_of(above, ending).size, edited = text_of(block, ending)

  // An edit may have the ending before each of its lines, in place of the one after. If that's from
  // one blank line to another, it's the very same edit as for the block one line higher.
  if each(false, true) and above.last() is some(previous) {
    if previous is :blank and block.last() is some(:blank) { return }
    start -= ending.size
    edited = ending + edited.trim_suffix(ending)
  }

  text = text_of(if is_removal { above + block + below } else { above + below }, ending)
  only = if is_removal {
    change(start, start + edited.size, "")
  } else {
    change(start, start, edited)
  }

  sign = if is_removal { "-" } else { "+" }
  wanted = List.filled_by(block.size, at => "{above.size + at + 1} {sign} {block[at].text}")

  // An empty source's usual ending is LF.
  remark = if text.is_empty() and ending == "\r\n" { "\n  \\ the line ends with CR LF" } else { "" }
  expect preview(text, [only]) == wanted.map(row => row.trim_end() + remark).join("\n")
}
