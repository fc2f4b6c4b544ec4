# excerpt

Draws labelled spans, notes and suggested fixes beneath excerpts of any text. Underlines stay
aligned through tabs, wide symbols and accents, and labels stay clear of each other. Spans may
overlap, cover several lines or come from different files. It reads and writes nothing itself.

Add it to a project with `stet add PATH/TO/THIS/FOLDER local/excerpt`, and then:

```stet
import local/excerpt { Diagnostic, Edit, Fix, Label, Source, Span, render }

type Level = error | warning  // Your own severities,
type Color = red | blue  // and your own styles.

fn main() {
  sources = [Source("note.txt", "Feed the the cat.\n")]
  page = render(sources, Diagnostic<Level, Color> {
    severity: :warning,
    message: "repeated word",
    labels: [
      Label { span: Span { start: 5, end: 8 }, message: "first here", is_primary: false },
      Label { span: Span { start: 9, end: 12 }, message: "and again", style: :red },
    ],
    notes: ["this is usually a slip"],
    fixes: [Fix {
      message: "remove one",
      edits: [Edit { span: Span { start: 8, end: 12 }, replacement: "" }],
    }],
  })

  Console.print("{page}")
}
```

```text
warning: repeated word
 --> note.txt:1:10
  |
1 | Feed the the cat.
  |      --- ^^^ and again
  |      |
  |      first here
  |
  = note: this is usually a slip
help: remove one
 --> note.txt:1:9
  |
1 - Feed the the cat.
  |         ----
1 + Feed the cat.
  |
```

[demo/main.stet](demo/main.stet) is a longer example, with colors and two files. Build it with
`stet build demo/main.stet -o tmp/demo`, and run `tmp/demo --color`.

## The calls

| Call | What it does |
|-|-|
| `Source(name, text)` | Finds a text's lines. Keep it for all of the diagnostics about that text. |
| `render(sources, diagnostic, options)` | Returns a `Page`, or fails with a `Refusal` that says which label or fix is wrong, and why. |
| `"{page}"` | The page as plain text, with no line ending after its last row. |
| `page.paint(segment => …)` | The same, with each segment wrapped in your colors or markup. A segment has its `text`, its `role`, and its label's `style`. For HTML, escape the text. `page.rows` has the segments themselves. |
| `fix.apply(sources)` | Returns the new text of each source that the fix edits, or fails with an `EditFault`. |
| `span.fault(sources)` | Says why a span would be refused, if it would. |

A `Span` is in **bytes**, from `start` up to but not including `end`. Those are bytes of the whole
text, with any byte order mark, though a location's column leaves the mark out. Its `source` is a
position in `sources`, and is 0 if you leave it out. A severity may be of any type that prints in a
string.

Sources are told apart by position, never by name, so pass each file once.

| Option | Default | What it sets |
|-|-|-|
| `width` | `default_width` | A named function from a symbol to its columns. A symbol is a grapheme cluster, such as a letter with its accents or a joined emoji. The function has to give printable ASCII one column. The default gives 2 to East Asian wide characters and emoji. |
| `tab_width` | 4 | The distance between tab stops, which has no upper limit. Tabs are shown as spaces. |
| `context_lines` | 1 | The lines shown above and below each end of a span. A `:` stands for the others. |
| `shorten_over` | 120 | A wider line has `...` in place of what's far from its spans and edits. `none` shows every line whole. |
| `context_columns` | 40 | The columns that such a line keeps around each end of a span, and around each edit. |
| `page_width` | `none` | The columns that the page has to fit in, as `width` counts them. Lines are folded, and messages and labels are wrapped. |
| `indent_limit` | `none` | The most columns of indent, from 0 up, that all of an excerpt's lines may share. Any more are dropped from each line, as far as the labels allow. |

## Reading a page

```text
1 |   label = price(if is_free {
  |  _______________^^^^^^^^^^^^
2 | |     name
  | | ^^^^^^^^
  | |     ---- background is underlined with dashes
3 | | } else { 0 }
  | |             \ an empty span is at the left edge of this backslash
  | |_^^^^^^^^^^^^ a rail joins the ends of a span of several lines
```

The columns line up if the width function gives printable ASCII one column, and the display agrees
with it and doesn't wrap or reorder the row, as some do for right-to-left scripts.

If a fix removes or adds a symbol that takes no columns, its rows spell that out, as in
`pass<U+200B>word`. They do the same for a hidden character, such as a joiner, a variation selector
or a tag, even inside an emoji. [NOTES.md](NOTES.md) lists those. A byte order mark counts as
changed if a fix inserts text before it, so its line is shown, with the mark spelled out.

A fix's location is on the line of its first row. A wholly changed line has no marks, unless it ends
with a space or a tab.

The rows mention line endings where those of one run of rows differ, and where a run only adds lines
and one doesn't have the source's usual ending, which is its first line's, or else LF.

A fix's rows show tabs as spaces, and may be shortened, so they aren't always safe to copy. Use
`fix.apply` for the exact text. A fix may also show lines that end up the same.

## Fitting a terminal

A terminal that wraps a long row puts its underlines under the wrong words. So pass your terminal's
width, as in `render(sources, diagnostic, Options { page_width: 40 })`:

```text
error: the same word is written twice in
       a row here
 --> a:1:28
  |
1 | It went on to say that the the
  |                        --- first
  |                            ^^^
  |                 this word repeats
  |                 the one before it
. | committee had met on Tuesday.
  |
  = note: a repeated word is usually a
          slip of the pen
help: remove the second of the two, and
      the space before it
 --> a:1:27
  |
1 - It went on to say that the the
  |                           ----
. - committee had met on Tuesday.
1 + It went on to say that the
. + committee had met on Tuesday.
  |
```

A line is folded into pieces, after a space if it can be, and each later piece has a `.`. A label
that's cramped beside its underline goes below it. Long lines are still shortened first, so set
`shorten_over: none` to see all of one.

A row is only wider than the page if it's a location, if one symbol is wider than its room, or if
the page leaves fewer than 20 columns for a line or a message, which then takes 20 anyway.
[NOTES.md](NOTES.md) has the exact rules.

## Dropping indent

Deeply nested code can spend most of a row on indent. With `Options { indent_limit: 2 }`, lines that
are indented by 12 and 16 columns are shown like this:

```text
 --> a:2:20
  |
1 |   if ready {
2 |       go(fast)
  |          ^^^^ unknown
3 |   }
```

All of an excerpt's lines move left together, until the least indented is at the limit. Lines of
context count, and blank ones don't. Each source's excerpt goes by itself, and shortening, folding
and the room for labels go by what's left. Locations don't change, and nor do a fix's rows.

No span loses either end. If one begins or ends in the indent, the whole excerpt stops short of that
symbol, so a label on a stray tab still points at it.

## What it costs

- Each line that's shown is measured whole, even if it's then shortened, by every `render` and again
  for each fix. That takes about 10 ms for each MB, so limit your diagnostics for a minified file.
- With a `page_width`, messages and labels are measured too, and each fix's lines are found twice.
  Folding or wrapping 5 MB takes under a second, or a few seconds if it's all control characters.
- With an `indent_limit`, each line of an excerpt is measured twice, and copied if it moves.
- A page grows with the square of the labels on one line, or of the long spans that overlap. 1,000
  labels on a line take about 100 MB to lay out, and 4,000 take 1.7 GB.
- A tab is held as spaces, so check a `tab_width` that comes from someone else's settings. A billion
  takes 6 GB for one tab.

## What's proved, and what's tested

Proved of `render` and `apply`, for every call that returns:
- **Refusals.** `render` refuses a diagnostic exactly when one of its spans isn't a run of whole
  characters in a source, or two edits of one fix conflict. It names the first bad label, or else
  the first bad fix, and the fault that it gives is true of it. `apply` refuses by the same rule,
  with a true fault too. The wording of a reason is only tested.
- **Applying a fix.** `apply` returns one text for each source that's edited, in order. It has every
  byte that no edit takes, and each replacement where its span was.
- **The terminal.** No segment of a page has a character that std calls unsafe to print, such as a
  control character or one that changes the direction of text. Escaping doesn't change text that
  has none. Joining the segments, as `paint` does, is only tested.

The rules below are each proved of one step in laying out a page. Joining those steps is only
tested: that each is run on the right line's text, with your options and spans, and that its answer
reaches the page unchanged.
- **The lines of a fix.** Each `-` line is the original's line of that number, and each `+` line is
  that line of the text that `apply` returns. All other lines are the same in both. Showing just the
  edited lines, and not extra or identical ones, and marking what differs in them are only tested.
- **Columns.** A tab reaches the next stop, and a printable symbol takes the columns that the width
  function gives it. One that takes none is spelled out exactly when a fix changes it. An underline
  is given all the columns of the symbols that have a byte of its span, and no others. So is the
  shared underline between a rail's ends, even on a folded line. Splitting a line into symbols,
  spelling and measuring an escape, and finding which spans share an underline are only tested.
- **Hidden characters.** Each one in a line's changed bytes is a symbol by itself, and is spelled
  out whatever the width function says. Which characters are hidden, which bytes count as changed,
  and showing a byte order mark that moves are only tested.
- **Underlines.** Each underline is drawn whole, in exactly the columns that it's given, and nothing
  is drawn over it. Choosing the lines and their underlines, keeping the margin as wide on every
  row, and placing the labels are only tested.
- **Lanes.** Underlines that overlap or touch are given different rows, and such rails are given
  different columns, or lanes. Drawing the rails there is only tested.
- **Indent.** Dropping indent moves a line left by exactly the columns that were chosen for its
  excerpt, or empties a blank line that's shorter. Only spaces and tabs that begin the line go, and
  the rest is unchanged, apart from a tab that the cut goes through. With no limit, no columns are
  chosen. Those that are chosen have nothing from a span's start on, on the line where it begins,
  and no part of its last symbol. That each line is asked about all of its spans, that all of an
  excerpt's lines move together and as far as they may, and that locations and fixes are left alone
  are only tested.
- **Long lines.** Shortening a line changes no symbol that it keeps, and no `...` covers or touches
  the bytes that it's asked to keep. That it's asked to keep each span's ends and each edit, and how
  much it leaves out, are only tested.
- **Folding.** A line's pieces have each of its symbols once, in order. Each fits the room that it's
  given, or is one symbol, and the last leaves a column for a `\` past the end if it's asked to. A
  piece's part of an underline or a mark is just the columns that they share. Where the folds go,
  working out the room, and handing each piece its underlines, marks and rails are only tested.
- **Wrapping.** Wrapping a line of a message keeps each of its symbols once, in order, apart from
  spaces at the end of a row. Each row fits the room that it's given, or is one symbol. Keeping
  words whole and working out the room are only tested.

It's also proved that no index, sum or contract in the package can fail, apart from a count that
passes 64 bits. That leaves six calls of `panic`, which are checked on every call:

| It panics if | Which takes |
|-|-|
| A line is over 2^55 columns wide | An absurd width function. Such a `tab_width` runs out of memory first |
| A fixed text has over 2^56 lines | More edits than fit in memory |
| A rail opens in a lane that's taken, or closes in the wrong one (two calls) | A bug here |
| A segment belongs to a label that doesn't exist | A bug here |
| Text that isn't empty has no symbol | A bug in the package `unicode` |

The proofs assume the claims of std and `unicode`. They don't cover running out of memory, as a huge
`tab_width` would, or a panic in your own width function or `Shown`, or that a call ends. Your
program's first `stet prove` or release proves part of this again for your types, which takes about
half a minute.

Only tested, by comparing generated pages with separate models:
- Each label appears once, at its underline, and each underline is under its span on the finished
  page (tests/label_model.tests).
- The order of the sources, the lines that are shown, the rails, shared underlines, and the ends of
  spans on shortened lines (tests/listing_model.tests).
- A location has the line and column that an editor gives, with or without a byte order mark, and a
  fix's is on the line of its first row (tests/locations.tests).
- Patching a text by a page's `-` and `+` rows gives the fixed text, apart from its line endings
  (tests/fix_model.tests). Lines that are added or removed whole have their own numbers, even among
  twins, and the page tells how each such added line ends (tests/whole_lines.tests).
- A fix's rows, marks and remarks follow the options in every source, and no difference between its
  rows is inside a `...` (tests/fix_display.tests).
- Every symbol that a fix removes or adds takes room, and has marks in just its columns, even among
  accents and joiners (tests/invisible.tests). A byte order mark that an insertion moves is spelled
  out on both sides (tests/order_marks.tests).
- With a page width, no row is too wide, and the lines, marks and messages are those of the page
  with none (tests/fitting.tests). Folds, breaks and cramped labels are where the rules put them
  (tests/fitting_model.tests).
- With an indent limit, just the excess that the labels can spare is dropped
  (tests/fitting_model.tests), and what's left is shortened, folded and labelled as if it had never
  been indented (tests/fitting.tests). A span within one line has as wide an underline as with no
  limit, and a longer one keeps both ends (tests/indent_spans.tests).

test/large.stet renders a million lines, a line of 5 MB, 50,000 labels and 50,000 edits, and
spells out 50,000 of a million invisible symbols, and a million joiners. It also folds lines of
5 MB, wraps notes and labels of that size, and drops that much indent.
slow/as_user.sh adds the package to a new program, and releases that. It can take two minutes, so
the gate leaves it out. Run it from this folder after you change the code or a claim.
