// A fix's rows: their order, their marks and their roles.

import excerpt { Fix, Options, Source, render }
import ./helpers { Report, change, fixing, page_of, preview, wide_greek }

test "fixes follow the notes, and show each source that they change" {
  sources = [Source("a.x", "fn sum()\n"), Source("b.x", "sum()\n\nprint(sum())\n")]
  edits = [change(13, 16, "total", 1), change(3, 6, "total"), change(0, 3, "total", 1)]
  fixes = [Fix { message: "rename it", edits }, Fix { message: "or leave it", edits: [] }]
  report = Report { severity: :warning, message: "vague name", notes: ["it's public"], fixes }
  expect "{render(sources, report)}" == """
    warning: vague name
      = note: it's public
    help: rename it
     --> a.x:1:4
      |
    1 - fn sum()
      |    ---
    1 + fn total()
      |    +++++
      |
     --> b.x:1:1
      |
    1 - sum()
      | ---
    1 + total()
      | +++++
      |
    3 - print(sum())
      |       ---
    3 + print(total())
      |       +++++
      |
    help: or leave it
    """
}

test "a fix shows every source that it changes" {
  sources = ["a", "b", "c", "d"].map(name => Source(name, "old")).list()
  edits = [3, 0, 2].map(source => change(0, 3, "new", source))
  report = fixing(edits)
  shown = "{render(sources, report)}"
  expect shown.lines().filter(row => row.contains("-->")).join("")
    == " --> a:1:1 --> c:1:1 --> d:1:1"
  expect shown.count("1 - old\n1 + new") == 3
}

test "a fix's rows use the user's width function and tab width" {
  options = Options { tab_width: 8, width: wide_greek }
  expect preview("α\tx", [change(3, 4, "αα")], options) == """
    1 - α      x
      |         -
    1 + α      αα
      |         ++++
    """
}

test "marks are aligned in the edited line, where tabs may have new widths" {
  expect preview("a\tb", [change(0, 0, "語"), change(3, 3, ";")]) == """
    1 - a   b
    1 + 語a b;
      | ++   +
    """
}

test "a line in the middle of an edit is shown, even if it ends up the same" {
  expect preview("a\nb\nc\n", [change(0, 6, "A\nb\nC\n")]) == """
    1 - a
    2 - b
    3 - c
    1 + A
    2 + b
    3 + C
    """
}

test "two edits in one symbol mark it once" {
  expect preview("e\u{301}x", [change(0, 1, "a"), change(1, 3, "")])
    == "1 - e\u{301}x\n  | -\n1 + ax\n  | +"
}

test "a wholly changed line has marks if it ends with a space or a tab" {
  expect preview("a\n    \nb\n", [change(2, 6, "")]) == "2 -     \n  | ----\n2 +"
  expect preview("a  \n", [change(0, 3, "a")]) == "1 - a  \n  | ---\n1 + a"
  expect preview("a\r\n", [change(3, 3, "b\t\r\n c\r\n")]) == "2 + b   \n  | ++++\n3 +  c"
}

test "a space that doesn't break, or that carries an accent, isn't such a space" {
  replacement = each("b\u{a0}", "b \u{301}")
  expect preview("a\n", [change(0, 1, replacement)]) == "1 - a\n1 + {replacement}"
  expect preview("a\n", [change(0, 1, "b ")]) == "1 - a\n1 + b \n  | ++"
}

test "the parts of a fix have their roles" {
  fixes = [Fix { message: "end it", edits: [change(1, 2, "c\n")] }]
  page = page_of("ab", Report { severity: :error, message: "bad", fixes })
  painted = page.paint(segment => {
    if segment.role is :padding { "" } else { "{segment.role}[{segment.text.trim()}]" }
  })

  expect painted == """
    severity[error:]message[bad]
    title[help:]fix[end it]
    frame[-->]location[a:1:2]
    frame[|]
    removed[1 -]source[a]removed[b]
    frame[|]removed[-]
    frame[\\]note[the line has no ending]
    added[1 +]source[a]added[c]
    frame[|]added[+]
    frame[|]
    """
}
