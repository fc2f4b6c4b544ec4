import excerpt { Fix, Options, Source, Span, render }
import ./helpers {
  Report, change, fix_of, fixing, listing, page_of, preview, primary, report_of, wide_greek,
}

test "fixes follow the notes, and show each source that they change" {
  sources = [Source("a.x", "fn sum()\n"), Source("b.x", "sum()\n\nprint(sum())\n")]
  edits = [change(13, 16, "total", 1), change(3, 6, "total"), change(0, 3, "total", 1)]
  fixes = [Fix { message: "rename it", edits }, Fix { message: "or leave it", edits: [] }]
  report = Report { severity: :warning, message: "vague name", notes: ["it's public"], fixes }
  expect "{render(sources, report)}" == """
    warning: vague name
      = note: it's public
    help: rename it
     --> a.x:1:4
      |
    1 - fn sum()
      |    ---
    1 + fn total()
      |    +++++
      |
     --> b.x:1:1
      |
    1 - sum()
      | ---
    1 + total()
      | +++++
      |
    3 - print(sum())
      |       ---
    3 + print(total())
      |       +++++
      |
    help: or leave it
    """
}

test "a fix shows every source that it changes" {
  sources = ["a", "b", "c", "d"].map(name => Source(name, "old")).list()
  edits = [3, 0, 2].map(source => change(0, 3, "new", source))
  report = fixing(edits)
  shown = "{render(sources, report)}"
  expect shown.lines().filter(row => row.contains("-->")).join("")
    == " --> a:1:1 --> c:1:1 --> d:1:1"
  expect shown.count("1 - old\n1 + new") == 3
}

test "a fix's rows use the user's width function and tab width" {
  options = Options { tab_width: 8, width: wide_greek }
  expect preview("α\tx", [change(3, 4, "αα")], options) == """
    1 - α      x
      |         -
    1 + α      αα
      |         ++++
    """
}

test "a long line keeps what's near each of its edits" {
  edits = [change(0, 1, "A"), change(12, 13, ""), change(25, 25, "NEW")]
  options = Options { shorten_over: 20, context_columns: 1 }
  expect preview("abcdefghijklmnopqrstuvwxyz", edits, options) == """
    1 - abc...klmno...xyz
      | -       -
    1 + Abc...klno...xyNEWz
      | +              +++
    """
}

test "marks are aligned in the edited line, where tabs may have new widths" {
  expect preview("a\tb", [change(0, 0, "語"), change(3, 3, ";")]) == """
    1 - a   b
    1 + 語a b;
      | ++   +
    """
}

test "whole lines have no marks" {
  expect preview("a\nb\n", [change(2, 2, "one\n\n")]) == "2 + one\n3 +"
}

test "a line in the middle of an edit is shown, even if it ends up the same" {
  expect preview("a\nb\nc\n", [change(0, 6, "A\nb\nC\n")]) == """
    1 - a
    2 - b
    3 - c
    1 + A
    2 + b
    3 + C
    """
}

test "an edit that begins at a line's end is shown below that line, even if it has a twin" {
  expect preview("use a\nuse a\n", [change(5, 11, "")]) == "2 - use a"
  expect preview("if a\nend\n", [change(8, 8, "\nif b\nend")]) == "3 + if b\n4 + end"
  expect preview("a\na", [change(1, 3, "")]) == """
    1 - a
    2 - a
      \\ the line has no ending
    1 + a
      \\ the line has no ending
    """
}

test "two edits in one symbol mark it once" {
  expect preview("e\u{301}x", [change(0, 1, "a"), change(1, 3, "")])
    == "1 - e\u{301}x\n  | -\n1 + ax\n  | +"
}

test "a change to a line ending is spelled out" {
  expect preview("a", [change(1, 1, "\n")]) == "1 - a\n  \\ the line has no ending\n1 + a"
  expect preview("a\r\n", [change(1, 2, "")]) == "1 - a\n  \\ the line ends with CR LF\n1 + a"
  expect preview("a\r\n", [change(0, 1, "b")]) == "1 - a\n1 + b"
}

test "any row of a run can be the one that ends differently" {
  expect preview("a\n", [change(0, 1, "b\nc\r")])
    == "1 - a\n1 + b\n2 + c\n  \\ the line ends with CR LF"
  expect preview("a\nb", [change(0, 3, "c\n")])
    == "1 - a\n2 - b\n  \\ the line has no ending\n1 + c"
}

test "a bad fix is refused, and the reason says which one it is" {
  clashing = fix_of([change(0, 2, ""), change(1, 3, "")])
  report = report_of(fixes: [fix_of([]), clashing])
  reason = "{page_of("abc", report)}" catch refusal { "{refusal}" }
  expect reason == "fix 1 can't be applied: edits 0 and 1 overlap, or insert at the same place"
  expect preview("abc", [change(-1, 0, "")]) fails :bad_fix(0, :bad_span(0, :outside(-1, 3)))
}

test "an invisible symbol that a fix removes is spelled out and marked" {
  expect preview("pass\u{200b}word\n", [change(4, 7, "")]) == """
    1 - pass<U+200B>word
      |     --------
    1 + password
    """

  expect preview("a\u{200b}b c\n", [change(1, 4, ""), change(6, 7, "C")]) == """
    1 - a<U+200B>b c
      |  --------  -
    1 + ab C
      |    +
    """
}

test "a byte order mark is spelled out as any invisible symbol is" {
  expect preview("\u{feff}let x\n", [change(0, 3, "")]) == """
    1 - <U+FEFF>let x
      | --------
    1 + let x
    """
}

test "tab stops and shortening go by what's spelled out" {
  edits = [change(1, 1, "\u{200b}\u{2060}")]
  expect preview("abc\td\n", edits) == """
    1 - abc d
    1 + a<U+200B><U+2060>bc d
      |  ++++++++++++++++
    """

  options = Options { shorten_over: 20, context_columns: 0 }
  expect preview("abcdefgh\n", edits, options) == """
    1 - abcdefgh
    1 + a<U+200B><U+2060>b...
      |  ++++++++++++++++
    """
}

test "a wholly changed line spells out its invisible symbols, and has no marks" {
  expect preview("a\n\u{200b}\nb\n", [change(2, 5, "")]) == "2 - <U+200B>\n2 +"

  // No edit has the indent that the new line borrows.
  expect preview("\u{200b}a\n", [change(3, 3, "b\n\u{200b}")]) == "1 + <U+200B>b"
}

test "an invisible symbol isn't spelled out unless it's changed, nor is part of a visible one" {
  expect preview("a\u{200b}b c\n", [change(6, 7, "C")])
    == "1 - a\u{200b}b c\n  |    -\n1 + a\u{200b}b C\n  |    +"
  expect preview("ab\n", [change(1, 1, "\u{301}")]) == "1 - ab\n1 + a\u{301}b\n  | +"
  expect listing("pass\u{200b}word\n", [primary(Span { start: 4, end: 7 })])
    == "1 | pass\u{200b}word\n  |     \\"
}

test "an added line says so if it doesn't end as the source's first line does" {
  windows = "a\r\nb\r\n"
  expect preview(windows, [change(3, 3, "x\n")]) == "2 + x\n  \\ the line ends with LF"
  expect preview(windows, [change(3, 3, "x\r\n")]) == "2 + x"
  expect preview(windows, [change(3, 3, "x\ny\r\n")]) == """
    2 + x
      \\ the line ends with LF
    3 + y
      \\ the line ends with CR LF
    """

  unix = "a\nb\n"
  expect preview(unix, [change(4, 4, "x\n")]) == "3 + x"
  expect preview(unix, [change(4, 4, "x\r\n")]) == "3 + x\n  \\ the line ends with CR LF"
  expect preview(unix, [change(4, 4, "x")]) == "3 + x\n  \\ the line has no ending"
}

test "the usual ending is LF if the source has none" {
  text = each("", "a", "a\r")
  expect preview(text, [change(0, 0, "x\n")]) == "1 + x"
  expect preview(text, [change(0, 0, "x\r\n")]) == "1 + x\n  \\ the line ends with CR LF"
}

test "a run with a - row isn't compared with the usual ending" {
  expect preview("a\r\nb\n", [change(3, 5, "")]) == "2 - b"
  expect preview("a\r\nb\n", [change(3, 4, "c\nd")]) == "2 - b\n2 + c\n3 + d"
}

test "a wholly changed line has marks if it ends with a space or a tab" {
  expect preview("a\n    \nb\n", [change(2, 6, "")]) == "2 -     \n  | ----\n2 +"
  expect preview("a  \n", [change(0, 3, "a")]) == "1 - a  \n  | ---\n1 + a"
  expect preview("a\r\n", [change(3, 3, "b\t\r\n c\r\n")]) == "2 + b   \n  | ++++\n3 +  c"
}

test "a space that doesn't break, or that carries an accent, isn't such a space" {
  replacement = each("b\u{a0}", "b \u{301}")
  expect preview("a\n", [change(0, 1, replacement)]) == "1 - a\n1 + {replacement}"
  expect preview("a\n", [change(0, 1, "b ")]) == "1 - a\n1 + b \n  | ++"
}
