// Spans of several lines, and the rails that join their ends.

import excerpt { Options, Span }
import ./helpers { listing, primary, secondary, span_of }

test "a rail joins the ends of a span, and each of its lines is underlined" {
  text = "x = if a \{\n\tone\n\n} + 2"
  labels = [primary(span_of(text, "if a \{\n\tone\n\n}"), "this branch\nis Text")]
  expect listing(text, labels) == """
    1 |   x = if a \{
      |  _____^^^^^^
    2 | |     one
      | | ^^^^^^^
    3 | |
    4 | | } + 2
      | |_^ this branch
      |     is Text
    """
}

test "nested spans share the underline of a line that both cover" {
  text = "f(g(\n  a,\n))"
  labels = [
    secondary(span_of(text, "g(\n  a,\n)"), "inner"),
    primary(span_of(text, text), "outer"),
    secondary(span_of(text, "a"), "argument"),
  ]

  expect listing(text, labels) == """
    1 |     f(g(
      |  ___^^^^
      | |  ___--
    2 | | |   a,
      | | | ^^^^
      | | |   - argument
    3 | | | ))
      | | |_- inner
      | |___^^ outer
    """
}

test "of two spans that begin together, the longer has the outer rail" {
  labels = [secondary(Span { start: 0, end: 3 }), primary(Span { start: 0, end: 5 })]
  expect listing("a\nb\nc", labels) == """
    1 |     a
      |  ___^
      | |  _-
    2 | | | b
      | | | ^
      | | |_-
    3 | |   c
      | |___^
    """
}

test "a shared underline is a primary label's, even if that span begins later" {
  text = "f(g(\n  a,\n))"
  labels = [secondary(span_of(text, text)), primary(span_of(text, "g(\n  a,\n)"))]
  expect listing(text, labels) == """
    1 |     f(g(
      |  ___----
      | |  ___^^
    2 | | |   a,
      | | | ^^^^
    3 | | | ))
      | | |_^
      | |___--
    """
}

test "rails that cross are not broken, and a lane is used again" {
  text = "ab\ncd\nef\ngh\nij"
  labels = [
    primary(span_of(text, "b\ncd"), "one"),
    secondary(span_of(text, "d\nef\ng"), "two"),
    primary(span_of(text, "f\ngh\ni"), "three"),
  ]

  expect listing(text, labels) == """
    1 |     ab
      |  ____^
    2 | |   cd
      | |___^^ one
      |    __-
    3 |   | ef
      |   | --
      |  _|__^
    4 | | | gh
      | | | ^^
      | | |_- two
    5 | |   ij
      | |___^ three
    """
}

test "the middle of a long span is left out" {
  text = "line\n".repeat(100)
  labels = [primary(Span { start: 4, end: text.size }, "all")]
  expect listing(text, labels, Options { context_lines: 0 }) == """
      1 |   line
        |  _____\\
        : |
    100 | | line
        | |_^^^^ all
    """
}
