# excerpt

Draws labelled spans, notes and suggested fixes beneath excerpts of any text. Underlines stay
aligned through tabs, wide symbols and accents, and labels stay clear of each other. Spans may
overlap, cover several lines or come from different files. It reads and writes nothing itself.

Add it to a project with `stet add PATH/TO/THIS/FOLDER local/excerpt`, and then:

```stet
import local/excerpt { Diagnostic, Edit, Fix, Label, Source, Span, render }

type Level = error | warning  // Your own severities,
type Color = red | blue  // and your own styles.

fn main() {
  sources = [Source("note.txt", "Feed the the cat.\n")]
  page = render(sources, Diagnostic<Level, Color> {
    severity: :warning,
    message: "repeated word",
    labels: [
      Label { span: Span { start: 5, end: 8 }, message: "first here", is_primary: false },
      Label { span: Span { start: 9, end: 12 }, message: "and again", style: :red },
    ],
    notes: ["this is usually a slip"],
    fixes: [Fix {
      message: "remove one",
      edits: [Edit { span: Span { start: 8, end: 12 }, replacement: "" }],
    }],
  })

  Console.print("{page}")
}
```

```text
warning: repeated word
 --> note.txt:1:10
  |
1 | Feed the the cat.
  |      --- ^^^ and again
  |      |
  |      first here
  |
  = note: this is usually a slip
help: remove one
 --> note.txt:1:9
  |
1 - Feed the the cat.
  |         ----
1 + Feed the cat.
  |
```

[demo/main.stet](demo/main.stet) is a longer example, with colors and two files. Build it with
`stet build demo/main.stet -o tmp/demo`, and run `tmp/demo --color`.

## The calls

| Call | What it does |
|-|-|
| `Source(name, text)` | Finds a text's lines. Keep it for all of the diagnostics about that text. |
| `render(sources, diagnostic, options)` | Returns a `Page`, or fails with a `Refusal` that says which label or fix is wrong, and why. |
| `"{page}"` | The page as plain text, with no line ending after its last row. |
| `page.paint(segment => …)` | The same, with each segment wrapped in your colors or markup. A segment has its `text`, its `role`, and its label's `style`. For HTML, escape the text. `page.rows` has the segments themselves. |
| `fix.apply(sources)` | Returns the new text of each source that the fix edits, or fails with an `EditFault`. |
| `span.fault(sources)` | Says why a span would be refused, if it would. |

A `Span` is in **bytes**, from `start` up to but not including `end`. Its `source` is a position in
`sources`, and is 0 if you leave it out. A severity may be of any type that prints in a string.

| Option | Default | What it sets |
|-|-|-|
| `width` | `default_width` | A named function from a symbol, such as a letter with its accents, to its columns. The default gives 2 to East Asian wide characters and emoji. |
| `tab_width` | 4 | The distance between tab stops. Tabs are shown as spaces. |
| `context_lines` | 1 | The lines shown above and below each end of a span. A `:` stands for the others. |
| `shorten_over` | 120 | A wider line has `...` in place of what's far from its spans and edits. `none` shows every line whole. |
| `context_columns` | 40 | The columns that such a line keeps around each end of a span, and around each edit. |

## Reading a page

```text
1 |   label = price(if is_free {
  |  _______________^^^^^^^^^^^^
2 | |     name
  | | ^^^^^^^^
  | |     ---- background is marked with dashes
3 | | } else { 0 }
  | |             \ an empty span is at the left edge of this mark
  | |_^^^^^^^^^^^^ a rail joins the ends of a span of several lines
```

The columns line up if the display agrees with the width function, draws ASCII one column wide, and
doesn't wrap or reorder the row, as some do for right-to-left scripts.

## What's proved, and what's tested

Proved, for every call that returns:
- `render` refuses a diagnostic exactly when one of its spans isn't a run of whole characters in a
  source, or two edits of one fix conflict. `apply` refuses a fix by the same rule.
- The check of a fix only reports a conflict between two edits that do conflict.
- The function that gives underlines their rows, and rails their columns, never puts two that
  overlap or touch in the same one. Drawing them there is only tested.
- The function that spells out control characters leaves none in its result, and doesn't change text
  that has none. That all text goes through it is only tested.

Checked on every call: a row of underlines and labels is drawn from left to right, and never goes
back over a column.

Only tested, with examples and generated inputs:
- Each underline covers exactly its span's columns, and each label appears once, at its underline.
  Pages are compared with a separate model of the display.
- `apply` gives the right text, and patching the original by a fix's `-` and `+` rows gives the same
  lines. How a fix's long lines are shortened has one example.
- `render` doesn't panic. test/large.stet gives it a million lines, a line of 5 MB, 50,000 labels
  and 50,000 edits.
