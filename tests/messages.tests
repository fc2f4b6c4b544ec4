import excerpt { Diagnostic, render }
import ./helpers { Color, Level, Report }

test "a message with no labels is one row" {
  page = render([], Report { severity: :warning, message: "nothing to check" })
  expect "{page}" == "warning: nothing to check"
}

test "later lines of a message or a note line up with the first" {
  notes: List<Text> = ["expected Int\n   found Text", "one\n\ntwo"]
  page = render([], Report { severity: :error, message: "wrong type\nin a call", notes })
  expect "{page}" == """
    error: wrong type
           in a call
     = note: expected Int
                found Text
     = note: one

             two
    """
}

type Verdict = fatal

Verdict is Shown {
  fn text(self) -> Text { "错误" }
}

test "a severity is printed in the user's words, and measured" {
  page = render([], Diagnostic<Verdict, Color> { severity: :fatal, message: "a\nb" })
  expect "{page}" == "错误: a\n      b"
}

test "a message can't send commands to the terminal" {
  page = render([], Report { severity: :error, message: "a\u{1b}[2J\tb\rc" })
  expect "{page}" == "error: a<U+001B>[2J b<U+000D>c"
}

test "each segment is painted by its role" {
  page = render([], Report { severity: :error, message: "bad", notes: ["why"] })
  painted = page.paint(segment => {
    if segment.role is :severity | :note { "[{segment.text}]" } else { segment.text }
  })

  expect painted == "[error:] bad\n = note: [why]"
}
