// The lines that edits remove and add, and the bytes that change in them.

import ./edits { edits_fault }
import ./source { Span }

// Each edit is a start, an end and a replacement.
fn diff(text: Str, cases: [(Int, Int, Str)]) -> Text {
  edits = cases.map(((start, end, replacement)) => Edit { span: Span { start, end }, replacement })
  source = Source("a", text)

  // As in `render`, this comes first. A thorough run damages the text, and its edits may not fit.
  if edits_fault([source], edits) is some(fault) { fail fault }

  var listed = ""
  for hunk in find_hunks(source, edits) {
    for line in hunk.removed { listed.add("-{line.number}:{line.text}") }
    for line in hunk.added { listed.add("+{line.number}:{line.text}") }
  }

  listed
}

test "a whole line is added or removed without its neighbors" {
  expect diff("a\nb\n", [(2, 2, "new\n")]) == "+1:new\n"
  expect diff("a\nb\n", [(1, 1, "\nnew")]) == "+1:new\n"
  expect diff("a\nb\n", [(4, 4, "new\n")]) == "+2:new\n"
  expect diff("a\nb\n", [(0, 2, "")]) == "-0:a\n"
  expect diff("", [(0, 0, "new")]) == "+0:new"
  expect diff("a", [(0, 1, "")]) == "-0:a"
}

test "removing a line ending joins two lines, and renumbers those after them" {
  expect diff("a\nb\nc\n", [(1, 2, " "), (4, 5, "C")]) == "-0:a\n-1:b\n+0:a b\n-2:c\n+1:C\n"
}

test "edits that change nothing have no hunk" {
  expect diff("ab\n", [(0, 1, "a"), (2, 2, "")]) == ""
  expect diff("a\na\na\n", [(0, 2, ""), (6, 6, "a\n")]) == ""
}

test "edits that only keep the text's size still have their hunks" {
  expect diff("a\nb\na\n", [(0, 2, ""), (6, 6, "a\n")]) == "-0:a\n+2:a\n"
}

test "each line knows which of its bytes changed" {
  edits = [
    Edit { span: Span { start: 0, end: 1 }, replacement: "" },
    Edit { span: Span { start: 2, end: 3 }, replacement: "X\nYY" },
  ]

  [hunk] = find_hunks(Source("a", "abcd"), edits) else panic("there should be one hunk")
  changes = (hunk.removed + hunk.added).map(line => line.changes.ranges.map(c => (c.start, c.end)))
  expect "{changes}" == "[[(0, 1), (2, 3)], [(0, 0), (1, 3)], [(0, 2)]]"
}
