# Notes

## Open questions
- If a span ends with the line ending of a line of spaces, which is its last symbol? For now it's
  the last space, so the indent limit keeps that, and the rail still ends at an underline.
- Does a fix "keep" a byte order mark if an edit replaces it, but only to write the same lines again
  below a header of whole lines, as a formatter's would? For now it does, so the mark is shown,
  unless the fixed text begins with one too.

## Rules that must always hold
1. An underline is under exactly the columns that my span's characters occupy, whatever tabs, wide
   symbols or accents are on the line.
2. Each of my labels appears once, and nothing is drawn over it or over its underline.
3. The lines that a fix shows are the lines that I get by applying it.
4. A span outside my text is refused with a reason, and a span inside it never is.
5. A fix whose edits conflict is refused with a reason, and any other fix is accepted.
6. Nothing in my text or my messages can move the cursor or send a command to the terminal.
7. Every symbol that a fix's rows remove or add takes room on the page, and its marks are under
   exactly its columns.
8. If I give a page width, no row is wider, except a location, or where a room was raised to 20, or
   one symbol is wider than its room.
9. Fitting the page loses nothing. A line's pieces join to give the line as it's shown with no page
   width, and a message loses only the spaces at its breaks.
10. If I give no indent limit, no indent is dropped.
11. All of an excerpt's lines move left by the same number of columns, so its nesting looks the
    same.
12. The indent limit only ever drops spaces and tabs that begin a line.
13. A span within one line has an underline as wide with an indent limit as without, unless the line
    is shortened, and no span loses either end.
14. Every hidden character that a fix's rows remove or add is spelled out.

## Other rules
- A line ends at LF or CR LF. A lone CR is a control character.
- Control characters and marks that change the direction of text are shown as `<U+001B>`, and an
  underline covers all of that. In a message, a tab is a space and a line ending starts a new row.
- A span that's backwards, or that begins or ends inside a character's bytes, is refused too.
- A span over part of a symbol, such as just its accent, underlines the whole symbol.
- A span that takes no columns, such as a line ending or an invisible symbol, is marked as an empty
  one is.
- A span that ends with a line ending doesn't reach the next line.
- A line that's wholly inside several longer spans has one underline for all of them, which is a
  primary label's if any of them is primary.
- The sources of primary labels come first. Each source's location is that of its first primary
  label, or else of its first label, with a column that counts characters from 1.
- One U+FEFF at the very start of a source isn't counted in the column of a label's or a fix's
  location, so both it and the character after it are at 1:1. Any other U+FEFF counts.
- A single line is never left out between two that are shown.
- An underline that crosses a `...` covers it. Neither end of a span, and nothing that an edit
  removes or adds, is ever inside one. A long line with no span's end keeps its beginning.
- Two edits conflict if they replace the same byte, even with the same text, or if one inserts in
  the middle of what the other replaces. Different fixes are alternatives, and never conflict.
- Two insertions at one place conflict, even if they're equal or one is empty. An insertion at
  either end of a replacement is accepted.
- A fix's `-` rows are numbered as in the original text, and its `+` rows as in the fixed text.
- Where lines repeat, a fix that adds or removes whole lines shows those, and not their twins.
- A fix marks what its edits remove and add. What's unmarked in a run of rows is the same on both
  sides, so where that wouldn't hold, as with a new line that borrows the next one's indent, the
  run's lines count as wholly changed.
- A line has no row of marks if all of its columns are changed, even if it keeps an invisible
  symbol. But if its last character is a space or a tab, it has marks under all of its columns.
- In a fix's rows, a changed symbol that the width function gives no columns is spelled out, with
  one `<U+200B>` for each of its characters. Later tab stops, and whether the line is shortened, go
  by what's shown. A symbol that takes columns isn't, even if an edit has only its accent.
- The hidden characters are U+034F, U+17B4, U+17B5, U+180B to U+180F, U+200C, U+200D, U+FE00 to
  U+FE0F, and U+E0000 to U+E0FFF. In a fix's rows, each that counts as changed is spelled out, even
  inside an emoji, and whatever the width function says. It's a symbol by itself, so the text on
  either side is measured, marked and folded separately.
- If a fix inserts any text before the U+FEFF that begins a source, and keeps that mark, the mark
  counts as changed on both sides. Its line is shown on both, even among twins, with the mark
  spelled out whatever the width function says.
- Where a run of a fix's rows doesn't all end alike, those with CR LF or with no ending say so.
- In a run that has only `+` rows, a line also says how it ends if that isn't the source's usual
  ending. That's the ending of its first line before the fix, or LF if there's none. No line has
  two remarks.
- A fix's location in a source is on the line of its first row there. Its column is that of the
  earliest edit that begins on that line of the original, even one that changes nothing, or else 1.
- A fix that changes nothing shows only its message.
- One bad label or fix refuses the whole diagnostic.
- The costs that README.md gives are accepted as limits, even that of a huge `tab_width`.
- The package has no license file, and none is wanted for now.

## With an indent limit
- A line's indent is the columns of the spaces and tabs that begin it. A space that carries an
  accent isn't one. Any other symbol ends the indent, even an invisible one or a byte order mark.
- An excerpt's indent is the smallest among the lines that it shows, context included. Lines that
  are empty, or have only spaces and tabs, don't count. If no line counts, nothing is dropped.
- What's over the limit is dropped from the left of each of the excerpt's lines, with no mark. A
  blank line that's shorter becomes empty. Each source's excerpt goes by itself.
- On the line where a span begins, nothing at or after its start is dropped, even if it's empty. On
  the line where it ends, its last symbol isn't dropped or cut. The whole excerpt drops as much of
  its excess as that allows. A span that begins at a line's end has nothing there to lose.
- Tabs keep the widths that they had. One that the cut goes through keeps its columns after the cut.
- This comes first. Shortening, folding and the room for labels go by what's left.
- Other indent that a longer span passes through may go. It's underlined in the columns that are
  left.
- Locations still count the whole indent, and a fix's rows still show it.

## With a page width
- A line's room is the page width less its margin, which has the page's widest line number, the bar
  and its excerpt's rails. A message's room is what's left from the column where it begins. Either
  counts as 20 if it's less.
- A line is shortened first, and then folded. A piece takes as many symbols as fit, and at least
  one. If more follow, it's cut back to just after its last space or tab, unless that would leave
  only spaces and tabs.
- Tabs keep the widths that they had. A tab, an escape, a spelled-out symbol or a `...` is never
  split.
- Later pieces have a `.` in place of the line number, aligned right, and the same bar or sign.
- Each piece is followed by its own underlines and labels, or its own marks. Whether there are
  marks goes by the whole line, even for a wholly changed piece. A remark follows the last piece.
- A span within one line is underlined on each piece where it has columns, with no rail. Its label
  goes with the last.
- A rail opens at the piece with its span's first column, and closes at the one with its last. The
  pieces between are underlined as lines inside a span are.
- A `\` at a fold goes on the later piece, even if it marks an invisible symbol on the earlier one.
  One past the line's last column is folded as one more symbol, so the last piece may have no text.
- Each line of the heading's message, a note, a fix's message, a remark or a label wraps by itself.
  A row takes as many whole words as fit, and later rows begin in the same column as the first.
- If a line of a message is indented, and its first word doesn't fit after the indent, its first row
  is empty.
- A word that's wider than the room begins a row, and is cut between symbols, never inside an
  escape. More words may follow its last part.
- Only U+0020 and a tab count as spaces, and not if they carry an accent. Spaces at the end of a
  message's line are dropped if they don't all fit, and add no row.
- A label wraps between the column where it begins and the end of the line's room. It's cramped if
  the columns left beside its underline, after one space, are fewer than 20 and also fewer than its
  widest line needs. A label with no text never is.
- A cramped label's underline has a row of its own, below the piece's other underlines and labels,
  which are laid out as if it weren't there, and above any rail's end. Several go from left to
  right. A rail's end keeps its row.
- A cramped label is directly below that row, with no stem. It begins under the start of its
  underline, or 20 columns before the end of the room, whichever is further left.
