// The lines of an excerpt, on a page that has a width.

import excerpt { Options, Source, render }
import ./helpers {
  bytes, change, fix_of, folded, listing, primary, report_of, secondary, span_of, trimmed,
}

test "a span that crosses a fold is underlined on each piece, and an empty one on the later" {
  labels = [primary(bytes(19, 27), "these"), secondary(bytes(24, 24), "gap")]
  expect folded("one two three four five six seven\n", labels, 30) == """
    1 | one two three four five
      |                    ^^^^^
    . | six seven
      | \\ gap
      | ^^^ these
    """
}

test "wide symbols, escapes and tabs aren't split, and keep their widths" {
  text = "{"a".repeat(19)}語b{"c".repeat(12)}\u{1b}\td\n"
  expect folded(text, [primary(bytes(19, 22), "wide"), primary(bytes(35, 37), "odd")], 24) == """
    1 | aaaaaaaaaaaaaaaaaaa
    . | 語bcccccccccccc
      | ^^ wide
    . | <U+001B>  d
      | ^^^^^^^^^^ odd
    """
}

test "a backslash past the end of a line is folded as one more symbol" {
  text = "aaaa bbbb cccc ddddd\n"
  page_width = each(24, 0)
  expect folded(text, [primary(bytes(0, 4))], page_width) == "1 | aaaa bbbb cccc ddddd\n  | ^^^^"
  expect folded(text, [primary(bytes(20, each(20, 21)), "no stop")], page_width) == """
    1 | aaaa bbbb cccc
    . | ddddd
      |      \\ no stop
    """
}

test "such a backslash may have a piece to itself, even if it opens a rail" {
  line = "a".repeat(20)
  expect folded(line, [primary(bytes(20, 20), "end")], 24) == "1 | {line}\n. |\n  | \\ end"
  expect folded("{line}\nb", [primary(bytes(20, 22))], 26) == """
    1 |   {line}
    . |
      |  _\\
    2 | | b
      | |_^
    """
}

test "the backslash of an invisible symbol at the end of a full piece goes on the next" {
  line = "{"a".repeat(20)}\u{200b}"
  labels = [primary(bytes(20, 23), "invisible")]
  expect folded("{line}b", labels, 24) == "1 | {line}\n. | b\n  | \\ invisible"
  expect folded(line, labels, 24) == "1 | {line}\n. |\n  | \\ invisible"
}

test "a piece that has no columns has no underline" {
  options = Options { page_width: 24, tab_width: 21 }
  expect trimmed(listing("\t\u{200b}\t", [primary(bytes(0, 5))], options)) == """
    1 |
      | {"^".repeat(21)}
    . | \u{200b}
    . |
      | {"^".repeat(21)}
    """
}

test "a rail takes room, and the pieces between its ends are underlined" {
  text = "let v = call(first, second, third,\n  fourth, fifth, sixth, seventh) + 1\n"
  expect folded(text, [primary(bytes(12, 67), "too many")], 30) == """
    1 |   let v = call(first,
      |  _____________^^^^^^^^
    . | | second, third,
      | | ^^^^^^^^^^^^^^
    2 | |   fourth, fifth, sixth,
      | | ^^^^^^^^^^^^^^^^^^^^^^^^
    . | | seventh) + 1
      | |_^^^^^^^^ too many
    """
}

test "rails open and close at their own pieces, and share the underline of those between" {
  text = "a\nbbbb cccc dddd eeee ffff gggg hhhh iiii jjjj kkkk llll mmmm nnnn\no"
  labels = [
    secondary(bytes(0, span_of(text, "jjjj").end), "first"),
    primary(bytes(span_of(text, "eeee").start, text.size), "second"),
  ]

  expect folded(text, labels, 28) == """
    1 |     a
      |  ___-
    2 | |   bbbb cccc dddd eeee
      | |   --------------------
      | |  ________________^^^^^
    . | | | ffff gggg hhhh iiii
      | | | ^^^^^^^^^^^^^^^^^^^^
    . | | | jjjj kkkk llll mmmm
      | | | ^^^^^^^^^^^^^^^^^^^^
      | |_|_---- first
    . |   | nnnn
      |   | ^^^^
    3 |   | o
      |   |_^ second
    """
}

test "a fix that widens the margin can fold a line of an excerpt" {
  sources = [Source("a", "{"\n".repeat(8)}aaaa bbbb cccc dddd eeeeee\nx\n")]
  options = Options { page_width: 30, context_lines: 0 }
  var report = report_of([primary(bytes(8, 12))])
  expect "{render(sources, report, options)}".contains("\n9 | aaaa bbbb cccc dddd eeeeee\n")

  report.fixes = [fix_of([change(35, 36, "y")])]
  report.notes = ["see https://example.org/rules/repeated-word for more"]
  expect trimmed("{render(sources, report, options)}").lines()[3..11].join("\n") == """
     9 | aaaa bbbb cccc dddd
       | ^^^^
     . | eeeeee
       |
       = note: see
               https://example.org/
               rules/repeated-word
               for more
    """
}
