// A prose checker that flags repeated words, and a type error as a compiler might report it. Pass
// --color to see them in color.

import excerpt { Diagnostic, Edit, Fix, Label, Segment, Source, Span, render }

// The severities and styles are this program's own.
type Level = error | warning

table Color | code: Int {
  red       | 31
  green     | 32
  yellow    | 33
  blue      | 34
}

type Report = Diagnostic<Level, Color>

const letter = "Dear 美咲,\n\n\tThe the café opens at nine. Come to\nto the side door.\n"
const library = "fn price(cents: Int) -> Text\n"
const program = "label = price(if is_free \{\n\t\"無料\"\n} else \{ name })\n"

fn main() {
  is_colored = Env.args().any(arg => arg == "--color")
  prose = [Source("letter.txt", letter)]
  for report in repeated_words(letter) { print(prose, report, is_colored) }
  print([Source("shop.x", program), Source("prices.x", library)], type_error(), is_colored)
}

fn print(sources: [Source], report: Report, is_colored: Bool) {
  page = render(sources, report)
  Console.print(if is_colored { page.paint(s => colored(s, report.severity)) } else { "{page}" })
  Console.print("")
}

fn colored(segment: Segment<Color>, level: Level) -> Text {
  color: Color? = match segment.role {
    :severity => if level is :error { :red } else { :yellow }
    :frame | :omitted => :blue
    :removed => :red
    :added => :green
    else => segment.style
  }

  code = color?.code else return segment.text
  "\u{1b}[{code}m{segment.text}\u{1b}[0m"
}

fn repeated_words(text: Str) -> List<Report> {
  var reports = List<Report>()
  words = word_spans(text)
  for index in 1..words.size {
    (first, again) = (words[index - 1], words[index])
    word = text[again.start..again.end]
    if not word.equals_no_case_ascii(text[first.start..first.end]) { continue }

    // Deleting the space after the word, and not the one before it, keeps the line breaks.
    end = words.get(index + 1)?.start else again.end
    removal = Edit { span: Span { start: again.start, end }, replacement: "" }
    reports.push(Report {
      severity: :warning,
      message: "\"{word}\" is repeated",
      labels: [
        Label { span: again, message: "and again here", style: :yellow },
        Label { span: first, message: "first here", is_primary: false, style: :blue },
      ],
      fixes: [Fix { message: "remove one", edits: [removal] }],
    })
  }

  reports
}

fn word_spans(text: Str) -> List<Span> {
  var spans = List<Span>(), start = 0
  for word in text.split_in(ascii_set(" \t\n")) {
    if not word.is_empty() { spans.push(Span { start, end: start + word.size }) }
    start += word.size + 1
  }

  spans
}

fn type_error() -> Report {
  argument = Span { start: 14, end: program.size - 2 }
  branch = Span { start: 28, end: 36 }
  parameter = Span { source: 1, start: 16, end: 19 }
  Report {
    severity: :error,
    message: "price needs a number",
    labels: [
      Label { span: argument, message: "this is Text", style: :red },
      Label { span: branch, message: "because this is", is_primary: false, style: :blue },
      Label { span: parameter, message: "declared here", is_primary: false, style: :blue },
    ],
    notes: ["expected Int\n   found Text"],
  }
}
