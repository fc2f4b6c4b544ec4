// Nothing on a page can move the cursor or send a command to the terminal.

import excerpt { Diagnostic, Fix, Label, Source, Span, render }
import ./helpers { Color, Report, change }

test "a message can't send commands to the terminal" {
  page = render([], Report { severity: :error, message: "a\u{1b}[2J\tb\rc" })
  expect "{page}" == "error: a<U+001B>[2J b<U+000D>c"
}

test "no part of a page can control the terminal" (extra: Text) {
  text = "{extra}\u{1b}[2J\t\r\u{9b}\u{202e}\u{2028}\n{extra}"
  page = render([Source(text, text)], Diagnostic<Text, Color> {
    severity: text,
    message: text,
    labels: [Label { span: Span { start: 0, end: text.size }, message: text }],
    notes: [text],
    fixes: [Fix { message: text, edits: [change(0, 0, text)] }],
  })

  for row in page.rows {
    for segment in row {
      expect not segment.text.chars.any(c => c.is_unsafe_to_print())
    }
  }
}
