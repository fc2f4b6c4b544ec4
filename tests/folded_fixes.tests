// The lines of a fix, on a page that has a width.

import excerpt { Edit, Options }
import ./helpers { change, preview, preview_page, trimmed }

const narrow = Options { page_width: 24 }

fn rows(text: Str, edits: [Edit], options: Options = narrow) -> Text {
  trimmed(preview(text, edits, options))
}

// The pieces of a line that's removed, in a room of 20.
fn pieces(line: Str) -> Text {
  preview(line, [change(0, line.size, "")], narrow).lines().map(row => row[4..]).join("|")
}

test pieces {
  "aaaa bbbb cccc ddddd"      => "aaaa bbbb cccc ddddd"
  "aaaa bbbb cccc ddddd e"    => "aaaa bbbb cccc |ddddd e"
  "aaaa bbbb cccc dddd   e"   => "aaaa bbbb cccc dddd |  e"
  "aaaaaaaaaaaaaaaaaaaaa"     => "aaaaaaaaaaaaaaaaaaaa|a"
  "aaaaaaaaaaaaaaaaaaa語"     => "aaaaaaaaaaaaaaaaaaa|語"
  "aaaaaaaaaaaaaaaaa\u{1b}"   => "aaaaaaaaaaaaaaaaa|<U+001B>"
  " \taaaaaaaaaaaaaaaaa"      => "    aaaaaaaaaaaaaaaa|a"
  "a\tbbbbbbbbbbbbbbbbb"      => "a   |bbbbbbbbbbbbbbbbb"
  "aaaa bbbb cccc ddddddd\te" => "aaaa bbbb cccc |ddddddd  e"
}

test "each piece has its own marks, even if all of it changes" {
  expect rows("alpha beta gamma delta\r\n", [change(11, 22, "GAMMA DELTA")]) == """
    1 - alpha beta gamma
      |            ------
    . - delta
      | -----
    1 + alpha beta GAMMA
      |            ++++++
    . + DELTA
      | +++++
    """
}

test "a wholly changed line has no marks, and a remark follows its last piece" {
  expect rows("alpha beta gamma delta\r\n", [change(24, 24, "one two three four five six\n")])
    == """
      2 + one two three four
      . + five six
        \\ the line ends with
          LF
      """
}

test "a piece with no change has no row of marks, and its dot is aligned right" {
  text = "{"\n".repeat(9)}aaaa bbbb cccc dddd eeee\n"
  expect rows(text, [change(29, 30, "")], Options { page_width: 25 }) == """
    10 - aaaa bbbb cccc dddd
     . - eeee
       | -
    10 + aaaa bbbb cccc dddd
     . + eee
    """
}

test "a line is shortened first, and an ellipsis isn't split" {
  options = Options { ..narrow, shorten_over: 30, context_columns: 16 }
  expect rows("{"a".repeat(50)}\n", [change(0, 1, "bb")], options) == """
    1 - aaaaaaaaaaaaaaaaaa
      | -
    . - ...
    1 + bbaaaaaaaaaaaaaaaaa
      | ++
    . + ...
    """
}

test "a symbol that's wider than the room has a piece to itself" {
  expect rows("a\tb\n", [change(1, 2, "")], Options { ..narrow, tab_width: 22 }) == """
    1 - a
    . -
      | ---------------------
    . - b
    1 + ab
    """
}

test "the pieces of a fix keep their roles" {
  page = preview_page("aaaa bbbb cccc dddd eeee\n", [change(17, 22, "\u{200b}")], narrow)
  painted = page.paint(segment => {
    if segment.role is :padding { "" } else { "{segment.role}[{segment.text}]" }
  })

  expect painted == """
    removed[1 -]source[aaaa bbbb cccc dd]removed[dd ]
    frame[  |]removed[---]
    removed[. -]removed[ee]source[ee]
    frame[  |]removed[--]
    added[1 +]source[aaaa bbbb cccc ]
    added[. +]source[dd]added[<U+200B>]source[ee]
    frame[  |]added[++++++++]
    """
}

test "every piece of a wholly changed line has marks if the line ends with a space" {
  expect rows("a\n", [change(2, 2, "one two three four five \n")]) == """
    2 + one two three four
      | +++++++++++++++++++
    . + five
      | +++++
    """
}
