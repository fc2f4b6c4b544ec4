// Renders inputs far larger than a person would read, to catch work that grows too fast.

import excerpt { Diagnostic, Edit, Fix, Label, Options, Source, Span, default_width, render }

type Level = error
type Report = Diagnostic<Level, Level>
data Wrong { case: Text }

const line = "\tlet 名前 = value;\n"

fn check(
  case: Str,
  source: Source,
  report: Report,
  part: Str,
  times: Int,
  options: Options = Options {},
) {
  started = Clock.monotonic()
  page = "{render([source], report, options)}"
  Console.print("{case}: {page.size} bytes in {Clock.monotonic() - started}")
  if page.count(part) != times { fail Wrong { case } }
  if options.page_width is some(most) and page.split('\n').any(row => default_width(row) > most) {
    fail Wrong { case }
  }
}

// Makes `count` spans of `size` bytes, which start `step` bytes apart.
fn spans(count: Size, step: Size, size: Size) -> List<Span> {
  List.filled_by(count, index => Span { start: index * step, end: index * step + size })
}

fn labelled(spans: [Span]) -> Report {
  labels = spans.map(span => Label<Level> { span, message: "HERE" })
  Report { severity: :error, message: "", labels }
}

fn fixing(spans: [Span]) -> Report {
  edits = spans.map(span => Edit { span, replacement: "NEW" })
  Report { severity: :error, message: "", fixes: [Fix { message: "", edits }] }
}

fn main() {
  tall = Source("tall", line.repeat(1_000_000))
  check("a span of a million lines", tall, labelled(spans(1, 0, tall.text.size)), "HERE", 1)
  check("50,000 labels", tall, labelled(spans(50_000, line.size * 20, 4)), "HERE", 50_000)
  check("50,000 edits", tall, fixing(spans(50_000, line.size * 20, 4)), "NEW", 50_000)
  check("200 crossing spans", tall, labelled(spans(200, line.size, line.size * 300)), "HERE", 200)

  wide = Source("wide", "word ".repeat(1_000_000))
  check("a line of 5 MB", wide, labelled(spans(2, 4_000_000, 4)), "HERE", 2)
  check("1,000 labels on a line", wide, labelled(spans(1000, 5, 4)), "HERE", 1000)
  check("5,000 labels on a word", wide, labelled(spans(5000, 0, 4)), "HERE", 5000)
  check("50,000 edits on a line", wide, fixing(spans(50_000, 100, 4)), "NEW", 50_000)

  invisible = Source("invisible", "\u{200b}".repeat(1_000_000))
  check("50,000 invisible edits", invisible, fixing(spans(50_000, 60, 3)), "<U+200B>", 50_000)

  joined = Source("joined", "語" + "\u{200d}".repeat(1_000_000))
  check("50,000 edits in one symbol", joined, fixing(spans(50_000, 60, 3)), "<U+200D>", 49_999)
  check("a million joiners", joined, fixing(spans(1, 0, joined.text.size)), "<U+200D>", 1_000_000)

  check_folding(wide, invisible)
  check_indents(tall, wide)
}

fn check_folding(wide: Source, invisible: Source) {
  narrow = Options { page_width: 80, shorten_over: none }
  whole = spans(1, 0, wide.text.size)
  check("folding 5 MB", wide, labelled(whole), "word", 1_000_000, narrow)
  check("folding 50,000 labels", wide, labelled(spans(50_000, 100, 4)), "HERE", 50_000, narrow)
  check("folding 50,000 edits", wide, fixing(spans(50_000, 100, 4)), "NEW", 50_000, narrow)
  check(
    "folding invisible edits",
    invisible,
    fixing(spans(50_000, 60, 3)),
    "<U+200B>",
    50_000,
    narrow,
  )

  for name, unit in Map.of_pairs([("words", "word "), ("letters", "aaaaa"), ("spaces", "     ")]) {
    text = "{unit.repeat(1_000_000)} END"
    check("folding 5 MB of {name}", Source("a", text), labelled(spans(1, 0, 1)), "END", 1, narrow)

    labels = [Label<Level> { span: Span { start: 70, end: 74 }, message: text }]
    report = Report { severity: :error, message: "", labels, notes: [text] }
    check("wrapping 5 MB of {name}", Source("a", "a".repeat(74)), report, "END", 2, narrow)
  }
}

fn check_indents(tall: Source, wide: Source) {
  flush = Options { indent_limit: 0 }
  many =
    labelled(spans(50_000, line.size * 20, 4).map(span => Span { ..span, start: span.start + 1 }))
  check("dropping the indent of 150,000 lines", tall, many, "| let", 149_999, flush)

  word = labelled([Span { start: 1, end: 5 }])
  check("dropping a tab before 5 MB", Source("a", "\t{wide.text}"), word, "| word", 1, flush)

  tabs = Source("tabs", "{"\t".repeat(5_000_000)}END")
  end = labelled([Span { start: 5_000_000, end: 5_000_003 }])
  check("dropping 5 MB of tabs", tabs, end, "| END", 1, flush)

  last_tab = labelled([Span { start: 4_999_999, end: 5_000_000 }])
  check("keeping the last of those tabs", tabs, last_tab, "|     END", 1, flush)
}
