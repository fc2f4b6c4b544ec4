// Excerpts whose indent is over a limit. The last test draws them, and compares each with the same
// text with no indent.

import excerpt { Fix, Options, Source, Span, render }
import ./helpers {
  bytes, change, listing, odd_width, primary, report_of, secondary, span_of, trimmed,
}
import ./mixed_text { Count, PageWidth, Picks, Reach, Runs, TabStop, text_of }

const flush = Options { indent_limit: 0 }

fn spaces(count: Size) -> Text { " ".repeat(count) }

test "the excess is dropped from an excerpt, but not from a location or a fix" {
  sources = [Source("a", "{spaces(12)}if ready \{\n{spaces(16)}go(fast)\n{spaces(12)}}\n")]
  fixes = [Fix { message: "rename", edits: [change(42, 46, "quick")] }]
  report = report_of([primary(bytes(42, 46), "unknown")], fixes: fixes)
  expect "{render(sources, report, Options { indent_limit: 2 })}" == """
    error:
     --> a:2:20
      |
    1 |   if ready \{
    2 |       go(fast)
      |          ^^^^ unknown
    3 |   }
      |
    help: rename
     --> a:2:20
      |
    2 -                 go(fast)
      |                    ----
    2 +                 go(quick)
      |                    +++++
      |
    """
  expect render(sources, report, Options { indent_limit: each(12, 13, 1 << 56) })
    == render(sources, report)
}

test "tabs keep their widths, and one that's cut keeps its columns after the cut" {
  text = "\t\tx =\t語\n{spaces(10)}y\n"
  expect listing(text, [primary(bytes(6, 9), "wide")], Options { indent_limit: 1 }) == """
    1 |  x = 語
      |      ^^ wide
    2 |    y
    """
}

test "a blank line doesn't count, but a line of context does" {
  text = "top\n{spaces(8)}a\n{spaces(3)}\n{spaces(8)}b\n"
  labels = [secondary(bytes(12, 13), "first"), primary(bytes(26, 27), "second")]
  expect listing(text, labels, Options { ..flush, context_lines: 0 }) == """
    2 | a
      | - first
    3 |
    4 | b
      | ^ second
    """
  expect listing(text, labels, flush) == listing(text, labels)
}

test "each source's excerpt goes by itself" {
  sources = [Source("a", "{spaces(8)}f(1)\n"), Source("b", "{spaces(4)}fn f()\n")]
  labels = [
    primary(bytes(8, 9), "called"),
    secondary(Span { source: 1, start: 7, end: 8 }, "defined"),
  ]
  expect "{render(sources, report_of(labels), flush)}" == """
    error:
     --> a:1:9
      |
    1 | f(1)
      | ^ called
      |
     --> b:1:8
      |
    1 | fn f()
      |    - defined
      |
    """
}

test "a rail's ends move with their lines" {
  text = "{spaces(8)}v = f(a,\n{spaces(10)}b) + 1\n"
  expect listing(text, [primary(bytes(13, 29), "too many")], flush) == """
    1 |   v = f(a,
      |  ______^^^
    2 | |   b) + 1
      | |_^^^^ too many
    """
}

test "folding and shortening go by what's left" {
  text = "{spaces(24)}total = price * count\n"
  narrow = Options { ..flush, page_width: 30 }
  short = Options { ..flush, shorten_over: 21, context_columns: 2 }
  for options in [narrow, short] {
    expect listing(text, [primary(bytes(32, 37), "a float")], options) == """
      1 | total = price * count
        |         ^^^^^ a float
      """
  }
}

test "a long line of context may be shortened to just its indent" {
  text = "if a \{\n{spaces(48)}{"x".repeat(90)}\n"
  expect listing(text, [primary(bytes(0, 2))], flush) == "1 | if a \{\n  | ^^\n2 | {spaces(41)}..."
}

test "lines on both sides of a gap move together, and those in it don't count" {
  text = "      a\nx\nx\n    b\n"
  labels = [primary(span_of(text, "a")), primary(span_of(text, "b"))]
  expect listing(text, labels, Options { ..flush, context_lines: 0 }) == """
    1 |   a
      |   ^
      :
    4 | b
      | ^
    """
}

test "nothing is dropped if every line is blank" {
  text = "    \r\n\t\t\n"
  expect listing(text, [primary(bytes(1, 3))], flush) == listing(text, [primary(bytes(1, 3))])
}

test "an accented space, another kind of space or an invisible symbol ends the indent" {
  symbol = each(" \u{301}", "\u{a0}", "\u{3000}", "\u{200b}", "\u{feff}")
  text = "  {symbol}  \n      x\n"
  expect listing(text, [primary(span_of(text, "x"))], flush)
    == "1 | {symbol}  \n2 |     x\n  |     ^"
}

test "only the indent before a span is dropped" {
  options = Options { indent_limit: 2 }
  expect listing("\t\tx", [primary(bytes(1, 2), "tab")], options) == "1 |     x\n  | ^^^^ tab"

  labels = [primary(bytes(0, each(0, 1, 2)), "tab")]
  expect listing("\t\tx", labels, options) == listing("\t\tx", labels)
}

test "a blank line inside a span is underlined in the columns that it has left" {
  text = "    a\n  \n      \n    b"
  expect listing(text, [primary(bytes(4, text.size))], flush)
    == "1 |   a\n  |  _^\n2 | |\n3 | |   \n  | | ^^\n4 | | b\n  | |_^"
}

test "dropped indent takes no piece of its own before a symbol that's wider than the room" {
  options = Options { indent_limit: 22, tab_width: 24, page_width: 24 }
  expect trimmed(listing("\n\t\tx", [primary(bytes(0, 4))], options)) == """
    1 |
      |  _\\
    2 | |
      | | {"^".repeat(22)}
    . | | x
      | |_^
    """
}

fn spaces_take(symbol: Str, columns: Size) -> Size {
  if symbol == " " { columns } else { 1 }
}

test "the user's width function measures the indent" {
  label = [primary(bytes(3, 4))]
  expect listing("   x", label, Options { indent_limit: 1, width: spaces_take(_, 2) })
    == "1 |  x\n  |  ^"
  expect listing("\t\t\tx\n\t \n", label, Options { ..flush, width: spaces_take(_, 0) })
    == "1 | x\n  | ^\n2 |"
}

test "a label in the indent keeps what it points at, even if it's empty" {
  text = "{spaces(8)}a = 1\n{spaces(4)}\tb = 2\n{spaces(8)}c\n"
  (end, underline) = each((19, "^^^^"), (18, `\`))
  expect listing(text, [primary(bytes(18, end), "a tab")], flush) == """
    1 |     a = 1
    2 |     b = 2
      | {underline} a tab
    3 |     c
    """
}

test "nothing is dropped if a label has all of an indent, or of a blank line" {
  options = Options { indent_limit: 2 }
  expect listing("{spaces(8)}a = 1\n{spaces(9)}b = 2\n", [primary(bytes(14, 23))], options) == """
    1 |         a = 1
    2 |          b = 2
      | ^^^^^^^^^
    """
  expect listing("{spaces(8)}a\n{spaces(4)}\n{spaces(8)}b\n", [primary(bytes(10, 14))], options)
    == "1 |         a\n2 |     \n  | ^^^^\n3 |         b"
}

test "a label at the end of a blank line has nothing to lose" {
  blank = each(0, 4)
  text = "{spaces(8)}a\n{spaces(blank)}\n{spaces(8)}b\n"
  labels = [primary(bytes(10 + blank, each(10, 11) + blank))]
  expect listing(text, labels, Options { indent_limit: 2 }) == "1 |   a\n2 |\n  | \\\n3 |   b"
}

test "a longer span keeps its last symbol, but not the indent that it passes through" {
  text = "{spaces(8)}f(a,\n{spaces(8)}b)\n"
  expect listing(text, [primary(bytes(9, 19), "to here")], flush) == """
    1 |      f(a,
      |  _____^^^
    2 | |    b)
      | |_^ to here
    """
  expect listing(text, [primary(bytes(9, 23), "to here")], flush) == """
    1 |   f(a,
      |  __^^^
    2 | | b)
      | |_^^ to here
    """
}

test "a span that ends with a blank line keeps its last tab whole, with or without the ending" {
  expect listing("\t\t\ta\n\t\t\r\n", [primary(bytes(3, each(7, 8, 9)))], flush)
    == "1 |           a\n  |  _________^\n2 | |     \n  | |_^^^^"
}

test "an excerpt whose indent is dropped is as if it had never been indented" (
  runs: Runs,
  picks: Picks,
  depth: Count,
  page_width: PageWidth?,
  tab_width: TabStop,
  reach: Reach?,
) {
  // The indent is a whole number of tab stops, so that later tabs are as wide in both texts.
  indent = "{" ".repeat(depth)}\t"
  text = "a{text_of(runs)}a"
  nested = indent + text.replace("\n", "\n{indent}")
  var labels = [primary(bytes(0, 1))].list()
    + picks.map(pick => primary(pick.span_in(text), text_of(pick.text)))

  // If a span ends with an empty line, its last symbol would be in the indent, which then stays.
  // fitting_model.tests and indent_spans.tests have those.
  labels.retain(label => {
    not ["\n\n", "\n\r", "\n\r\n"].any(end => text[label.span.start..label.span.end].ends_with(end))
  })

  moved = labels.map(label => {
    ends = [label.span.start, label.span.end].map(
      offset => offset + indent.size * (text[..offset].count("\n") + 1)
    )

    // A span that ends with a line ending mustn't reach the next line's indent.
    has_ending = text[label.span.start..label.span.end].ends_with("\n")
    primary(bytes(ends[0], ends[1] - if has_ending { indent.size } else { 0 }), label.message)
  })

  options = Options {
    tab_width,
    page_width,
    width: odd_width,
    shorten_over: reach.map(_ => Size(25)),
    context_columns: reach else 0,
  }

  expect listing(nested, moved, Options { ..options, indent_limit: 0 })
    == listing(text, labels, options)
}
