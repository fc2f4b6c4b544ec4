// Labels on a page that has a width.

import excerpt { Fix, Label, Options }
import ./helpers {
  Color, Report, bytes, change, folded, page_of, primary, report_of, secondary, trimmed,
}

test "a whole page fits in 40 columns" {
  text = "It went on to say that the the committee had met on Tuesday.\n"
  report = Report {
    severity: :error,
    message: "the same word is written twice in a row here",
    labels: [
      secondary(bytes(23, 26), "first"),
      primary(bytes(27, 30), "this word repeats the one before it"),
    ],
    notes: ["a repeated word is usually a slip of the pen"],
    fixes: [
      Fix {
        message: "remove the second of the two, and the space before it",
        edits: [change(26, 30, "")],
      },
    ],
  }

  expect trimmed("{page_of(text, report, Options { page_width: 40 })}") == """
    error: the same word is written twice in
           a row here
     --> a:1:28
      |
    1 | It went on to say that the the
      |                        --- first
      |                            ^^^
      |                 this word repeats
      |                 the one before it
    . | committee had met on Tuesday.
      |
      = note: a repeated word is usually a
              slip of the pen
    help: remove the second of the two, and
          the space before it
     --> a:1:27
      |
    1 - It went on to say that the the
      |                           ----
    . - committee had met on Tuesday.
    1 + It went on to say that the
    . + committee had met on Tuesday.
      |
    """
}

test "a label that hangs below wraps from where it begins" {
  labels = [
    secondary(bytes(4, 9), "this has the type of a whole number"),
    secondary(bytes(12, 17), "a float"),
  ]

  expect folded("let total = price * count;\n", labels, 40) == """
    1 | let total = price * count;
      |     -----   ----- a float
      |     |
      |     this has the type of a whole
      |     number
    """
}

test "a label with 20 columns beside it wraps there, and one with 19 is cramped" {
  labels = [secondary(bytes(0, 1), "x"), primary(bytes(2, 5), "aaaa bbbb cccc dddd eeee")]
  expect folded("a bcd", labels, 30) == """
    1 | a bcd
      | - ^^^ aaaa bbbb cccc dddd
      | |     eeee
      | x
    """

  expect folded("a bcd", labels, 29) == """
    1 | a bcd
      | - x
      |   ^^^
      |   aaaa bbbb cccc dddd
      |   eeee
    """
}

test "a label isn't cramped if its widest line just fits" {
  line = "a".repeat(16)
  expect folded(line, [primary(bytes(15, 16), "a\n語b")], 24).lines()[1..].join("\n") == """
      |                ^ a
      |                  語b
    """

  expect folded(line, [primary(bytes(15, 16), "a\n語語")], 24).lines()[1..].join("\n") == """
      |                ^
      | a
      | 語語
    """
}

test "at the very end of the room, any label with text is cramped" {
  line = "a".repeat(20)
  expect folded(line, [secondary(bytes(0, 1)), primary(bytes(19, 20))], 24)
    == "1 | {line}\n  | -{" ".repeat(18)}^"
  expect folded(line, [primary(bytes(0, 20), "\u{200b}")], 24)
    == "1 | {line}\n  | {"^".repeat(20)}\n  | \u{200b}"
}

test "cramped labels go from left to right, above the end of a rail, which keeps its row" {
  labels = [
    primary(bytes(0, 20), "the end of the rail"),
    primary(bytes(18, 20), "on the right"),
    secondary(bytes(14, 16), "further to the left"),
    secondary(bytes(3, 4), "roomy"),
    secondary(bytes(21, 25)),
  ]

  expect folded("a\nbbbbbbbbbbbbbbbbbbbbb\nc", labels, 30) == """
    1 |     a
      |  ___^
    2 | |   bbbbbbbbbbbbbbbbbbbbb
      | |    - roomy
      | |               --
      | |     further to the left
      | |                   ^^
      | |     on the right
      | |___^^^^^^^^^^^^^^^^^^
      |     the end of the rail
      |    ____________________--
    3 |   | c
      |   |_-
    """
}

test "every piece and row keeps its role and its style" {
  text = "aaaa bbbb cccc dddd eeee"
  labels = [Label<Color> { span: bytes(15, 24), message: "one two three four five", style: :red }]
  report = report_of(labels, notes: [text])
  painted = page_of(text, report, Options { page_width: 24 }).paint(segment => {
    style = segment.style.map(color => " {color}") else ""
    if segment.role is :padding { "" } else { "{segment.role}{style}[{segment.text}]" }
  })

  expect painted.lines()[3..].join("\n") == """
    frame[1 |]source[aaaa bbbb cccc dddd ]
    frame[  |]underline(0) red[^^^^^]
    frame[. |]source[eeee]
    frame[  |]underline(0) red[^^^^]
    frame[  |]label(0) red[one two three four]
    frame[  |]label(0) red[five]
    frame[  |]
    frame[  =]title[note:]note[aaaa bbbb cccc dddd]
    note[eeee]
    """
}
