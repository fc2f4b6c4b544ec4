# Notes

## Open questions
- Should a long line with no span's end keep `context_columns` columns, or one more? It keeps each
  symbol that begins within that many columns of its start, so by default a line of 48 spaces and 90
  letters is shown as 41 spaces and `...`. The tidying ticket's case 7 says 40, but that ticket also
  keeps every answer as it was, so for now it's 41.

## Rules that must always hold
1. An underline is under exactly the columns that my span's characters occupy, whatever tabs, wide
   symbols or accents are on the line.
2. Each of my labels appears once, and nothing is drawn over it or over its underline.
3. The lines that a fix shows are the lines that I get by applying it.
4. A span outside my text is refused with a reason, and a span inside it never is.
5. A fix whose edits conflict is refused with a reason, and any other fix is accepted.
6. Nothing in my text or my messages can move the cursor or send a command to the terminal.
7. Every symbol that a fix's rows remove or add takes room on the page, and its marks are under
   exactly its columns. Every hidden character that they remove or add is spelled out.
8. If I give a page width, no row is wider, except a location, or where a room was raised to 20, or
   one symbol is wider than its room.
9. Fitting the page loses nothing. A line's pieces join to give the line as it's shown with no page
   width, and a message loses only the spaces at its breaks.
10. Indent is only dropped if I give a limit, and only spaces and tabs that begin a line go. All of
    an excerpt's lines move left by the same number of columns, so its nesting looks the same.
11. No span loses either end to the indent limit. One within a line has as wide an underline as with
    no limit, unless the line is shortened.

## Texts and refusals
- A line ends at LF or CR LF. A lone CR is a control character.
- Control characters, and those that change the direction of text, are escaped, as in `<U+001B>`,
  and an underline covers all of that. In a message, a tab is a space and a line ending starts a new
  row.
- A span that's backwards, or that begins or ends inside a character's bytes, is refused.
- Two edits conflict if they replace the same byte, even with the same text, or if one inserts in
  the middle of what the other replaces. So do two insertions at one place, even if they're equal or
  one is empty. An insertion at either end of a replacement is accepted. Different fixes are
  alternatives, and never conflict.
- One bad label or fix refuses the whole diagnostic.

## Excerpts
- The sources of primary labels come first.
- A span over part of a symbol, such as just its accent, underlines the whole symbol.
- A span that takes no columns, such as a line ending or an invisible symbol, gets a `\`, as an
  empty one does.
- A span that ends with a line ending doesn't reach the next line.
- A line that's wholly inside several longer spans has one underline for all of them, which is a
  primary label's if any of them is primary.
- A single line is never left out between two that are shown.
- An underline that crosses a `...` covers it. Neither end of a span, and nothing that an edit
  removes or adds, is ever inside one. A long line with no span's end keeps its beginning.
- A tab keeps the width that it had when its line is moved left, shortened or folded.

## Locations
- An excerpt's location is that of its first primary label, or else of its first label.
- The column of a fix's location is that of the earliest edit that begins on the location's line in
  the original, even one that changes nothing, or else 1.
- A column counts characters from 1. A byte order mark is one U+FEFF at the very start of a source,
  and both it and the character after it are at 1:1. Any other U+FEFF counts.

## Fixes
- A fix's `-` rows are numbered as in the original text, and its `+` rows as in the fixed text.
- Where lines repeat, a fix that adds or removes whole lines shows those, and not their twins.
- A fix that changes nothing shows only its message.
- **What's marked.** What the edits remove and add counts as changed, and has marks below it. What's
  unmarked in a run of rows is the same on both sides, so where that wouldn't hold, as with a new
  line that borrows the next one's indent, the run's lines count as wholly changed. A line has no
  marks if all of its columns are changed, even if it keeps an invisible symbol. But if its last
  character is a space or a tab, it has marks under all of its columns.
- **What's spelled out.** A fix's rows show three kinds of changed symbol as one `<U+200B>` for each
  character. Later tab stops, and whether the line is shortened, go by what's shown. No other symbol
  is spelled out, even if an edit has only its accent.
  - An invisible symbol, which is one that the width function gives no columns.
  - A hidden character, whatever the width function says. Those are U+034F, U+17B4, U+17B5, U+180B
    to U+180F, U+200C, U+200D, U+FE00 to U+FE0F, and U+E0000 to U+E0FFF. A changed one is a symbol
    by itself, even inside an emoji, so the text on either side is measured, marked and folded
    separately.
  - A byte order mark that the fix moves, whatever the width function says. It counts as changed on
    both sides, and its line is shown on both, even among twins. A fix moves it by keeping it and
    inserting any text before it. So does an edit that replaces it only to write the same lines
    again below a header of whole lines, as a formatter's would, unless the fixed text begins with
    a byte order mark too.
- **Line endings.** Where a run's rows don't all end alike, the lines with CR LF or with no ending
  have a remark that says so. In a run that has only `+` rows, so does any line without the source's
  usual ending. That's the ending of its first line before the fix, or LF if there's none. No line
  has two remarks.

## With an indent limit
- A line's indent is the columns of the spaces and tabs that begin it. A space that carries an
  accent isn't one. Any other symbol ends the indent, even an invisible one or a byte order mark.
- A line is blank if it has nothing but indent. If all of an excerpt's lines are, nothing is
  dropped.
- Nothing shows where indent was dropped. A blank line that's shorter than that becomes empty, and a
  tab that the cut goes through keeps its columns after the cut.
- **What the limit spares.** On the line where a span begins, nothing at or after its start is
  dropped, even if it's empty. One that begins at a line's end has nothing there to lose. On the
  line where it ends, its last symbol isn't dropped or cut. If it ends with the line ending of a
  blank line, that symbol is the line's last space or tab. Other indent that a longer span passes
  through may go, and it's underlined in the columns that are left. The whole excerpt drops as much
  of its excess as all that allows.

## With a page width
- A line's room is the page width less its margin, which has the page's widest line number, the bar
  and its excerpt's rails. A message's room is what's left from the column where it begins.
- A piece takes as many symbols as fit, and at least one. If more follow, it's cut back to just
  after its last space or tab, unless that would leave only spaces and tabs.
- A tab, an escape, a spelled-out symbol or a `...` is never split.
- A later piece's `.` is aligned right, and it has the same bar or sign as the first.
- Each piece is followed by its own underlines and labels, or its own marks. Whether there are
  marks goes by the whole line, even for a wholly changed piece. A remark follows the last piece.
- A span within one line is underlined on each piece where it has columns, with no rail. Its label
  goes with the last.
- A rail opens at the piece with its span's first column, and closes at the one with its last. The
  pieces between are underlined as lines inside a span are.
- A `\` at a fold goes on the later piece, even if it points at an invisible symbol on the earlier
  one. One past the line's last column is folded as one more symbol, so the last piece may have no
  text.
- Each line of the heading's message, a note, a fix's message, a remark or a label wraps by itself.
  A row takes as many whole words as fit, and later rows begin in the same column as the first.
- If a line of a message is indented, and its first word doesn't fit after the indent, its first row
  is empty.
- A word that's wider than the room begins a row, and is cut between symbols, never inside an
  escape. More words may follow its last part.
- Only U+0020 and a tab count as spaces, and not if they carry an accent. Spaces at the end of a
  message's line are dropped if they don't all fit, and add no row.
- A label wraps between the column where it begins and the end of the line's room. It's cramped if
  the columns left beside its underline, after one space, are fewer than 20 and also fewer than its
  widest line needs. A label with no text never is.
- A cramped label's underline has a row of its own, below the piece's other underlines and labels,
  which are laid out as if it weren't there, and above any rail's end. Several go from left to
  right. A rail's end keeps its row.
- A cramped label is directly below that row, with no stem. It begins under the start of its
  underline, or 20 columns before the end of the room, whichever is further left.
