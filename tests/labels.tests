// Labels within one line: their underlines, their styles, and the lines that are shown around them.

import excerpt { Label, Options, Source, Span, render }
import ./helpers { Report, listing, page_of, primary, report_of, secondary, span_of, wide_greek }

test "labels in two files, with the primary one first" {
  library = "// Prices.\nfn tax(cents: Int)\n"
  program = "\n".repeat(8) + "start()\ntax(\"12\")\n"
  labels = [
    secondary(span_of(library, "Int"), "declared here"),
    primary(span_of(program, `"12"`, 1), "this is text"),
  ]

  report = Report { severity: :error, message: "wrong type", labels, notes: ["see the manual"] }
  expect "{render([Source("tax.x", library), Source("main.x", program)], report)}" == """
    error: wrong type
      --> main.x:10:5
       |
     9 | start()
    10 | tax("12")
       |     ^^^^ this is text
       |
      --> tax.x:2:15
       |
     1 | // Prices.
     2 | fn tax(cents: Int)
       |               --- declared here
       |
       = note: see the manual
    """
}

test "underlines stay aligned through tabs, wide symbols and accents" {
  text = "\t名前\t= cafe\u{301} + 1"
  labels = [primary(span_of(text, "名前")), secondary(span_of(text, "cafe"))]
  expect listing(text, labels) == "1 |     名前    = cafe\u{301} + 1\n  |     ^^^^      ----"
}

test "the user's width function and tab width are used" {
  options = Options { tab_width: 8, width: wide_greek }
  labels = [primary(Span { start: 0, end: 2 }), primary(Span { start: 3, end: 4 })]
  expect listing("α\tx", labels, options) == "1 | α      x\n  | ^^      ^"
}

test "a span that takes no columns is pointed at" {
  expect listing("", [primary(Span { start: 0, end: 0 }, "empty")]) == "1 |\n  | \\ empty"
  expect listing("ab\r\n", [primary(Span { start: 2, end: 4 })]) == "1 | ab\n  |   \\"
  expect listing("ab\r\n", [primary(Span { start: 3, end: 3 })]) == "1 | ab\n  |   \\"
  expect listing("ab\n", [primary(Span { start: 3, end: 3 })]) == "1 | ab\n2 |\n  | \\"
}

test "a span that ends with a line ending stays on its line" {
  expect listing("ab\ncd", [primary(Span { start: 0, end: 3 })]) == "1 | ab\n  | ^^\n2 | cd"
}

test "lines far from any label are left out, unless that saves no rows" {
  text = "a\nb\nc\nd\ne\nf\n"
  labels = ["a", "c", "f"].map(part => primary(span_of(text, part)))
  expect listing(text, labels, Options { context_lines: 0 }) == """
    1 | a
      | ^
    2 | b
    3 | c
      | ^
      :
    6 | f
      | ^
    """

  everything = Options { context_lines: 1 << 56 }
  expect listing("a\nb\nc\n", labels[..1], everything) == "1 | a\n  | ^\n2 | b\n3 | c"
}

test "a label's style comes back on its underline, its stem and its words" {
  labels = [
    Label { ..primary(Span { start: 0, end: 1 }, "one"), style: :red },
    Label { ..primary(Span { start: 2, end: 3 }, "two"), style: :blue },
  ]

  page = page_of("x y", report_of(labels))
  styled = page.paint(segment => {
    if segment.style is some(color) { "{color}({segment.text})" } else { "" }
  })

  expect styled.trim() == "red(^)blue(^)blue(two)\nred(|)\nred(one)"
}

test "each of several stems belongs to its own label" {
  labels = [0, 2, 4].map(start => primary(Span { start, end: start + 1 }, "it")).list()
  page = page_of("x y z", report_of(labels))
  owners = page.paint(segment => if segment.role is :connector(label) { "{label}" } else { "" })
  expect owners.trim() == "01\n0"
}

test "a label may have any number of lines" {
  message = List.filled_by(30, at => "line {at}").join("\n")
  shown = listing("x", [primary(Span { start: 0, end: 1 }, message)])
  expect shown == "1 | x\n  | ^ " + message.replace("\n", "\n  |   ")
}
