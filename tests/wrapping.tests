// Messages on a page that has a width.

import excerpt { Diagnostic, Edit, Fix, Options, Source, Span, render }
import ./helpers { Color, Report, change, fix_of, joined, page_of, primary, report_of }

// The rows of a heading's message, if it has a room of 20.
fn heading(message: Str) -> Text {
  page = render([], Report { severity: :error, message }, Options { page_width: 27 })
  page.rows.map(row => joined(row.filter(each => each.role is :message))).join("|")
}

test heading {
  ""                                 => ""
  "aaaa bbbb cccc ddddd"             => "aaaa bbbb cccc ddddd"
  "aaaa bbbb cccc ddddd e"           => "aaaa bbbb cccc ddddd|e"
  "aaaa bbbb cccc dddddd"            => "aaaa bbbb cccc|dddddd"
  "aaaa  bbbb\tcccc \t    dddddd"    => "aaaa  bbbb cccc|dddddd"
  "aaaa bbbb cccc dddddd\ne\n\n  f " => "aaaa bbbb cccc|dddddd|e||  f "
  "aaaa bbbb cccc\u{a0}dddddd"       => "aaaa bbbb|cccc\u{a0}dddddd"
  "aaaa bbbb cccc \u{301}dddddd"     => "aaaa bbbb|cccc \u{301}dddddd"
}

test "a word that's wider than the room begins a row, and is cut between symbols" {
  expect heading("a {"b".repeat(42)} c") == "a|{"b".repeat(20)}|{"b".repeat(20)}|bb c"
  expect heading("a{"語".repeat(10)}") == "a{"語".repeat(9)}|語"
  expect heading("e\u{301}".repeat(21)) == "{"e\u{301}".repeat(20)}|e\u{301}"
  expect heading("\u{1b}".repeat(3)) == "<U+001B><U+001B>|<U+001B>"
}

test "spaces that don't fit at either end of a line are a break" {
  expect heading("a{" ".repeat(30)}") == "a"
  expect heading(" ".repeat(30)) == ""
  expect heading("  {"a".repeat(19)}") == "|{"a".repeat(19)}"
}

fn huge_stars(symbol: Str) -> Size {
  if symbol == "★" { 25 } else { 1 }
}

test "the user's width function measures the severity and the words" {
  diagnostic = Diagnostic<Text, Color> {
    severity: "★",
    message: "語語語語語語語語語語 語語語語語語語語語 a★★ b",
  }

  expect "{render([], diagnostic, Options { width: huge_stars, page_width: 48 })}".split_text(
    "\n{" ".repeat(27)}"
  ).list() == ["★: 語語語語語語語語語語 語語語語語語語語語", "a", "★", "★", "b"]
}

fn unmeasurable(symbol: Str) -> Size {
  if symbol == "★" { panic("it was measured") } else { 1 }
}

test "with no page width, a message is neither wrapped nor measured" {
  message = "★ ".repeat(200)
  page = render([], Report { severity: :error, message }, Options { width: unmeasurable })
  expect "{page}" == "error: {message}"
}

test "a note, a fix's message and a remark wrap where they begin, and a location never does" {
  name = "a name that is far wider than the page"
  fixes = [Fix { message: "aaaa bbbb cccc ddddd e", edits: [change(3, 3, "b\n")] }]
  report = report_of(notes: ["aaaa bbbb cccc ddddd e"], fixes: fixes)
  expect "{render([Source(name, "a\r\n")], report, Options { page_width: 24 })}" == """
    error:
      = note: aaaa bbbb cccc ddddd
              e
    help: aaaa bbbb cccc ddddd
          e
     --> {name}:2:1
      |
    2 + b
      \\ the line ends with
        LF
      |
    """
}

// How many letters the first row of a long note has, on a page of 40 columns.
fn note_room(text: Str, spans: [Span], edits: [Edit]) -> Size {
  report = report_of(spans.map(span => primary(span)), ["z".repeat(50)], [fix_of(edits)])
  page = "{page_of(text, report, Options { page_width: 40 })}"
  row = page.lines().first_where(each => each.contains("note:")) else panic("there's a note")
  expect row.size == 40
  row.count("z")
}

test "a note's room depends on the widest line number anywhere on the page" {
  text = "a\n".repeat(10)
  expect note_room(text, [], []) == 31
  expect note_room(text, [Span { start: 14, end: 15 }], []) == 30

  // Line 10 is shown as context, as a removed line, and as a line of the fixed text.
  expect note_room(text, [Span { start: 16, end: 17 }], []) == 29
  expect note_room(text, [], [change(0, 2, ""), change(18, 19, "b")]) == 29
  expect note_room(text, [], [change(0, 1, "b\n".repeat(10))]) == 29

  // An edit that changes nothing shows no line.
  expect note_room(text, [], [change(0, 1, "b"), change(18, 19, "a")]) == 30
}
