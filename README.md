# excerpt

This package shows people where a problem is in their text. You give it the text and a diagnostic,
which is a message with labelled spans, notes and suggested fixes. It returns a page with a numbered
excerpt, an underline below each span, the notes, and each fix as edited lines. A compiler could use
it to explain a type error, and a prose checker to flag a repeated word.

Underlines stay aligned through tabs, wide symbols and accents, and labels stay clear of each other.
Spans may overlap, cover several lines or come from different files. The package reads and writes
nothing itself.

## Rendering a diagnostic

Add the package to your project with `stet add PATH/TO/THIS/FOLDER local/excerpt`. Then save this
program as src/main.stet, and run it with `stet run src/main.stet`.

```stet
import local/excerpt { Diagnostic, Edit, Fix, Label, Source, Span, render }

type Level = error | warning  // Your own severities,
type Color = red | blue  // and your own styles.

fn main() {
  sources = [Source("note.txt", "Feed the the cat.\n")]
  page = render(sources, Diagnostic<Level, Color> {
    severity: :warning,
    message: "repeated word",
    labels: [
      Label { span: Span { start: 5, end: 8 }, message: "first here", is_primary: false },
      Label { span: Span { start: 9, end: 12 }, message: "and again", style: :red },
    ],
    notes: ["this is usually a slip"],
    fixes: [Fix {
      message: "remove one",
      edits: [Edit { span: Span { start: 8, end: 12 }, replacement: "" }],
    }],
  })

  Console.print("{page}")
}
```

It prints this:

```text
warning: repeated word
 --> note.txt:1:10
  |
1 | Feed the the cat.
  |      --- ^^^ and again
  |      |
  |      first here
  |
  = note: this is usually a slip
help: remove one
 --> note.txt:1:9
  |
1 - Feed the the cat.
  |         ----
1 + Feed the cat.
  |
```

[demo/main.stet](demo/main.stet) is a longer example, with colors and two files. Build it with
`stet build demo/main.stet -o tmp/demo`, and run `tmp/demo --color`.

## The calls

| Call | What it does |
|-|-|
| `Source(name, text)` | Finds a text's lines. Keep it for all of the diagnostics about that text. |
| `render(sources, diagnostic, options)` | Returns a `Page`, or fails with a `Refusal` that says which label or fix is wrong, and why. |
| `"{page}"` | The page as plain text, with no line ending after its last row. |
| `page.paint(segment => …)` | The same, with each segment wrapped in your colors or markup. A segment has its `text`, its `role`, and its label's `style`. For HTML, escape the text. `page.rows` has the segments themselves. |
| `fix.apply(sources)` | Returns the new text of each source that the fix edits, or fails with an `EditFault`. |
| `span.fault(sources)` | Says why a span would be refused, if it would. |

A `Span` is in **bytes**, from `start` up to but not including `end`. Those are bytes of the whole
text, with any byte order mark, though a location's column leaves that out. Its `source` is a
position in `sources`, and is 0 if you leave it out. A severity may be of any type that prints in a
string.

| Option | Default | What it sets |
|-|-|-|
| `width` | `default_width` | A named function from a symbol to its columns. A symbol is a grapheme cluster, such as a letter with its accents or a joined emoji. The function has to give printable ASCII one column. The default gives 2 to East Asian wide characters and emoji. |
| `tab_width` | 4 | The distance between tab stops, which has no upper limit. Tabs are shown as spaces. |
| `context_lines` | 1 | The lines shown above and below each end of a span. A `:` stands for the others. |
| `shorten_over` | 120 | A wider line has `...` in place of what's far from its spans and edits. `none` shows every line whole. |
| `context_columns` | 40 | The columns that such a line keeps around each end of a span, and around each edit. |
| `page_width` | `none` | The columns that the page has to fit in, as `width` counts them. Lines are folded, and messages and labels are wrapped. |
| `indent_limit` | `none` | The most columns of indent, from 0 up, that all of an excerpt's lines may share. Any more are dropped from each line, as far as the labels allow. |

## Reading a page

A primary label is underlined with `^`, and any other with `-`.

```text
1 |   label = price(if is_free {
  |  _______________^^^^^^^^^^^^
2 | |     name
  | | ^^^^^^^^
  | |     ---- background is underlined with dashes
3 | | } else { 0 }
  | |             \ an empty span is at the left edge of this backslash
  | |_^^^^^^^^^^^^ a rail joins the ends of a span of several lines
```

A fix has a `-` row for each line that it removes, and a `+` row for each that it adds. Its location
is on the line of its first row. Marks below a row show which part changes. A wholly changed line
has none, unless it ends with a space or a tab.

A fix's rows spell out a change that couldn't otherwise be seen, as in `pass<U+200B>word`. They do
that for an invisible symbol, which takes no columns, for a hidden character, such as a joiner, a
variation selector or a tag, and for a byte order mark that the fix moves. They also remark on a
line ending that's changed or unusual. [NOTES.md](NOTES.md) has the exact rules.

## Fitting a terminal

A terminal that wraps a long row puts its underlines under the wrong words. So pass your terminal's
width, as in `render(sources, diagnostic, Options { page_width: 40 })`:

```text
error: the same word is written twice in
       a row here
 --> a:1:28
  |
1 | It went on to say that the the
  |                        --- first
  |                            ^^^
  |                 this word repeats
  |                 the one before it
. | committee had met on Tuesday.
  |
  = note: a repeated word is usually a
          slip of the pen
help: remove the second of the two, and
      the space before it
 --> a:1:27
  |
1 - It went on to say that the the
  |                           ----
. - committee had met on Tuesday.
1 + It went on to say that the
. + committee had met on Tuesday.
  |
```

A line is folded into pieces, after a space if it can be, and each later piece has a `.`. A label
that's cramped beside its underline goes below it. Long lines are still shortened first, so set
`shorten_over: none` to see all of one.

A row is only wider than the page if it's a location, if one symbol is wider than its room, or if
the page leaves fewer than 20 columns for a line or a message, which then takes 20 anyway.
[NOTES.md](NOTES.md) has the exact rules.

## Dropping indent

Deeply nested code can spend most of a row on indent. With `Options { indent_limit: 2 }`, lines that
are indented by 12 and 16 columns are shown like this:

```text
 --> a:2:20
  |
1 |   if ready {
2 |       go(fast)
  |          ^^^^ unknown
3 |   }
```

All of an excerpt's lines move left together, until the least indented is at the limit. Lines of
context count, and blank ones don't. Each source's excerpt goes by itself, and shortening, folding
and the room for labels go by what's left. Locations don't change, and nor do a fix's rows.

No span loses either end. If one begins or ends in the indent, the whole excerpt stops short of that
symbol, so a label on a stray tab still points at it.

## Limits

- The columns only line up if the width function gives printable ASCII one column, and the display
  agrees with it and doesn't wrap or reorder the row, as some do for right-to-left scripts.
- `default_width` gives no column to a few signs that are visible, such as the Arabic end of a
  verse, U+06DD. If the display gives one a column, later underlines on its row are too far left.
- A long line of context keeps only its beginning, so it may be shortened to just its indent and
  `...`. An indent limit doesn't help if another line of the excerpt has no indent.
- A fix's rows show tabs as spaces, and may be shortened, so they aren't always safe to copy. Use
  `fix.apply` for the exact text.
- A fix may show lines that end up the same.
- Sources are told apart by position, never by name, so pass each file once.

## What it costs

- Each line that's shown is measured whole, even if it's then shortened, by every `render` and again
  for each fix. That takes about 10 ms for each MB, so limit your diagnostics for a minified file.
- With a `page_width`, messages and labels are measured too, and each fix's lines are found twice.
  Folding or wrapping 5 MB takes under a second, or a few seconds if it's all control characters.
- With an `indent_limit`, each line of an excerpt is measured twice, and copied if it moves.
- A page grows with the square of the labels on one line, or of the long spans that overlap. 1,000
  labels on a line take about 100 MB to lay out, and 4,000 take 1.7 GB.
- A tab is held as spaces, so check a `tab_width` that comes from someone else's settings. A billion
  takes 6 GB for one tab.

## How it's checked

[SPEC.md](SPEC.md) makes four promises. The two sections after this table have the details.

| The promise | What's proved | What's only tested |
|-|-|-|
| Each underline covers exactly its characters' columns. | Three steps are proved: symbols are given their widths, an underline is given its span's columns, and it's drawn in just those. | The finished page is compared with a model (tests/label_model.tests). |
| Every label appears once, and none overwrites another. | Every underline of a line is drawn whole, and nothing is drawn over it. | Each label's text appears once, at its underline (tests/label_model.tests). |
| A displayed fix matches what applying it produces. | The lines that are found for a fix agree with the text that `apply` returns. | Patching a text by the finished page's rows gives the fixed text, apart from its line endings (tests/fix_model.tests). |
| Bad spans and conflicting edits are refused with a reason. | `render` and `apply` refuse exactly those, and the fault that they give is true. | The reasons are worded as expected (tests/refusals.tests). |

### What's proved

These hold for every call of `render` or `apply` that returns:
- **Refusals.** A call is refused exactly when a span isn't a run of whole characters in a source,
  or two edits of one fix conflict. `render` names the first bad label, or else the first bad fix.
- **Applying a fix.** `apply` returns one text for each source that's edited, in order. It has every
  byte that no edit takes, and each replacement where its span was.
- **The terminal.** No segment of a page has a character that std calls unsafe to print, such as a
  control character. Escaping doesn't change text that has none.

Each of these holds for one step in laying out a page:
- **The lines of a fix.** Each `-` line is the original's line of that number, and each `+` line is
  that line of the text that `apply` returns. All other lines are the same in both.
- **Columns.** A tab reaches the next stop, and a printable symbol takes the columns that the width
  function gives it, unless it's spelled out. An underline is given all the columns of the symbols
  that have a byte of its span, and no others. So is one that several long spans share.
- **Spelling out.** A printable symbol is spelled out exactly when it counts as changed and is
  invisible, hidden or a moved byte order mark. A changed hidden character is a symbol by itself.
- **Underlines.** Each is drawn whole, in the columns that it's given, with nothing over it. Those
  that overlap or touch are given different rows, and such rails are given different columns.
- **Indent.** A line moves left by exactly the columns that were chosen, or is emptied if it's blank
  and shorter. Only spaces and tabs that begin it go, and the rest is unchanged, apart from a tab
  that's cut. With no limit, no columns are chosen. Those that are have nothing from a span's start
  on, on the line where it begins, and no part of its last symbol.
- **Long lines.** Shortening changes no symbol that it keeps, and no `...` covers or touches the
  bytes that it's asked to keep.
- **Folding.** A line's pieces have each of its symbols once, in order. Each fits its room, or is
  one symbol, and the last leaves a column for a `\` if it's asked to. A piece's part of an
  underline or a mark is just the columns that they share.
- **Wrapping.** A message's line keeps each of its symbols once, in order, apart from spaces at the
  end of a row. Each row fits its room, or is one symbol.

No index, sum or contract in the package can fail, apart from a count that passes 64 bits. That
leaves six calls of `panic`, whose conditions are checked on every call:

| It panics if | Which takes |
|-|-|
| A line is over 2^55 columns wide | An absurd width function. Such a `tab_width` runs out of memory first |
| A fixed text has over 2^56 lines | More edits than fit in memory |
| A rail opens in a lane that's taken, or closes in the wrong one (two calls) | A bug here |
| A segment belongs to a label that doesn't exist | A bug here |
| Text that isn't empty has no symbol | A bug in the package `unicode` |

The proofs assume the claims of std and `unicode`. They don't cover running out of memory, as a huge
`tab_width` would, or a panic in your own width function or `Shown`, or that a call ends. Your
program's first `stet prove` or release proves part of this again for your types, which takes about
half a minute.

### What's only tested

Joining the proved steps is only tested: that each is run on the right text, with your options and
spans, and that its answer reaches the page and `paint` unchanged. So is each job below. Most are
checked by comparing generated pages with a separate model, in the files of tests/ that are named.

| The job | Its tests |
|-|-|
| Splitting a line into symbols, writing and measuring an escape, placing labels, and keeping the margin even | label_model |
| Ordering the sources, choosing the lines, drawing rails, and finding which spans share an underline | listing_model |
| Asking to keep each span's ends and each edit on a long line, and how much is left out | listing_model, long_lines, fix_display |
| Giving a location the line and column that an editor would | locations |
| Showing just the lines that a fix edits, even among twins, and remarking on their endings | fix_model, whole_lines, line_endings |
| Finding which bytes a fix changes, and marking every difference between its rows | fix_display, invisible |
| Knowing which characters are hidden, and finding and showing a byte order mark that moves | hidden, order_marks |
| Working out the room, choosing folds and breaks, and giving each piece its underlines, marks and rails | fitting, fitting_model |
| Asking about every span's ends before dropping indent, moving all of an excerpt's lines as far as they may go, and leaving locations and fixes alone | indents, indent_spans, fitting_model |

test/large.stet renders a million lines, a line of 5 MB, 50,000 labels and 50,000 edits, and
spells out 50,000 of a million invisible symbols, and a million joiners. It also folds lines of
5 MB, wraps notes and labels of that size, and drops that much indent.

slow/as_user.sh adds the package to a new program, and releases that. It can take two minutes, so
the gate leaves it out. Run it from this folder after you change the code or a claim.
