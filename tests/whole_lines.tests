// Adds or removes a block of whole lines, so the rows that the page should have are known. Most
// lines have twins, and a diff that showed those would lead to the same text.

import ./helpers { change, fixing, page_of, preview }

table Line | text: Str {
  a        | "a"
  b        | "b"
  blank    | ""
}

type Lines = List<Line> where it.size <= 3
type Block = List<Line> where 1 <= it.size <= 3

fn spelled(lines: [Line], ending: Str) -> Text { lines.map(line => line.text + ending).join("") }

test "a fix shows the very lines that it adds or removes" (
  above: Lines,
  block: Block,
  below: Lines,
) {
  ending = each("\n", "\r\n")
  is_removal = each(false, true)
  var start = spelled(above, ending).size, edited = spelled(block, ending)

  // An edit may have the ending before each of its lines, in place of the one after. If that's from
  // one blank line to another, it's the very same edit as for the block one line higher.
  if each(false, true) and above.last() is some(previous) {
    if previous is :blank and block.last() is some(:blank) { return }
    start -= ending.size
    edited = ending + edited.trim_suffix(ending)
  }

  text = spelled(if is_removal { above + block + below } else { above + below }, ending)
  only = if is_removal {
    change(start, start + edited.size, "")
  } else {
    change(start, start, edited)
  }

  sign = if is_removal { "-" } else { "+" }
  wanted = List.filled_by(block.size, at => "{above.size + at + 1} {sign} {block[at].text}")

  // An empty source's usual ending is LF.
  remark = if text.is_empty() and ending == "\r\n" { "\n  \\ the line ends with CR LF" } else { "" }
  expect preview(text, [only]) == wanted.map(row => row.trim_end() + remark).join("\n")
}

table Ending | text: Str | remark: Str {
  lf         | "\n"      | "the line ends with LF"
  crlf       | "\r\n"    | "the line ends with CR LF"
  missing    | ""        | "the line has no ending"
}

data Ended { line: Line, is_crlf: Bool }
type Mixed = List<Ended> where it.size <= 3

fn with_endings(lines: Mixed) -> Text {
  lines.map(each => each.line.text + if each.is_crlf { "\r\n" } else { "\n" }).join("")
}

// This doesn't ask which remarks are given, but whether they'd lead a reader to the right bytes.
test "an added line ends as its remark says, or else as the source's first line does" (
  above: Mixed,
  block: Mixed,
  below: Mixed,
) {
  last = if below.is_empty() { each("", "a") } else { "" }
  added = with_endings(block) + last
  start = with_endings(above).size
  original = with_endings(above) + with_endings(below)
  page = "{page_of(original, fixing([change(start, start, added)]))}"

  usual = if (above + below).first()?.is_crlf == true { Ending.crlf } else { :lf }
  rows = page.lines()
  var read_back = ""
  for at, row in rows {
    text = row.cut('+').1 else continue
    ending = Ending.all.first_where(each => rows[at + 1].ends_with(each.remark)) else usual
    read_back.add(text.trim() + ending.text)
  }

  expect read_back == added
}
