# Reviews

## 2027-01-06, at edc3878

No bug was found.

### What was tried
All of it went through a caller that isn't committed.
- The six cases of the indent limit's ticket.
- 60,000 random diagnostics, against a new model of the rules in NOTES.md. They mixed tabs, accents,
  emoji, control characters, byte order marks, CR LF, two sources, overlapping spans and edits, and
  every option, with a second width function. The model checked refusals, locations, dropped indent,
  folds, underlines, labels, fixed texts and a fix's rows. Where shortening was on, it only checked
  refusals, that each label appears once, and that the indent limit leaves a fix's rows alone.
  68 pages differed, in fix rows with emoji that an edit had broken up, such as half a flag. The
  model's table of widths measures those differently from `default_width`.
- An empty text, spans at a text's end and inside a CR LF, offsets at the ends of 64 bits, and options
  of 0 and 2^56 - 1.
- Lines of 3 MB of flags, accents, joiners, tabs or control characters, a million lines shown,
  200,000 edits, 100,000 long spans and 50,000 sources. The slowest took 4 s.

### For the owner to decide
Each of these follows the written rules, but could mislead a reader. {8} stands for 8 spaces.
1. **The indent limit can drop what a label points at.** This is the open question in NOTES.md. With
   a limit of 0, "{2}\t{4}x = 1\n" with a label on the tab, 2..3, shows `x = 1` with a `\` under the
   `x`. It happens to trailing spaces on a blank line too, as in "{8}a\n{4}\n{8}b\n" with a label on
   10..14 and a limit of 2. A span that's partly dropped has no sign of that: with a limit of 4,
   "{8}a\n" with "8 spaces, expected 4" on 0..8 shows four spaces and four carets.
2. **A long line of context can be shortened to nothing but its indent.** In "if a {\n", then a line
   of 48 spaces and 90 letters, with a label on 0..2, line 2 is 40 spaces and `...`. An indent limit
   doesn't help, since line 1 has no indent.
3. **A fix's rows aren't always safe to copy,** though the ticket says that people copy from them.
   In the Makefile "all:\n{4}cc a.c\n", a fix that replaces 5..9 by a tab has `-` and `+` rows with
   the same four spaces. And a fix's row of over 120 columns has a `...`, even where the excerpt
   shows all of that line's code because its indent was dropped. `fix.apply` has the exact text.
4. **A fix can show lines that it doesn't change.** In "a\na\nb\nc\n", a fix that deletes 0..2,
   inserts "a\n" at 4 and replaces 6..7 by "C" shows `1 - a` and `2 + a`, though only line 4 differs.
   One edit that replaces all of "a\nb\nc\nd\n" by "A\nb\nc\nD\n", as a formatter might give, shows
   all four lines on both sides, and marks none.

## 2027-01-06, second review, at 8a17bb0

No bug was found.

### What was tried
This looked where the first review didn't, through callers that aren't committed.
- 20,000 random pages, about 15,800 of them with a shortened line, also folded and with indent
  dropped. Each letter was unique, so the page could be read back. That checked line numbers, the
  underlines below each letter, the columns kept around a span's ends, labels, unbroken rails, each
  segment's style, a fix's marks and roles, and that no edited letter is hidden. None failed.
- Every fix of one or two edits, from six replacements, on every text of up to four of `a`, LF and
  CR. In all 233,178, the rows agree with the text that `apply` returns.
- Every character of Unicode 14 but tab, LF and private use, in a text, a message and a name, with
  its width compared with the C library's. 146 widths differ. Item 4 has those that got no column.
- Twenty kinds of large input, each at two sizes, such as 10,000 diagnostics on one source of 24 MB,
  80,000 fixes, and 80,000 labels on one span. No `render` took over about 2 s.
- README.md's example, the demo, slow/as_user.sh, and a release with five types of severity and a
  style that owns memory.

Right-to-left text wasn't tried on a real display.

### For the owner to decide
Each of these follows the written rules, but could mislead a reader. The first review's four are
still open.
1. **A fix can add hidden text that its rows don't spell out.** In "ok\n", inserting the tag
   characters U+E0072 U+E006D at 1 shows two rows that both read `ok`, with a `+` under the `o`.
   They join the letter before them, so they count as part of a visible symbol. Likewise, deleting
   4..7 from "pass\u{200d}word\n" shows `password` twice, with a `-` under an `s` that stays.
2. **A fix to a line of only spaces can't be seen.** In "a\n{4}\nb\n", deleting 2..6, as a linter
   would, shows `2 -` and `2 +` with nothing visible after either. A wholly changed line has no
   marks. Replacing 2..6 by a tab looks the same.
3. **A fix can move a byte order mark with no sign.** In "\u{feff}abc\n", inserting the header
   "// c\n" at 0 shows only `1 + // c`. The fixed text has the mark at the start of line 2, where
   it's no longer a byte order mark.
4. **`default_width` gives no column to 13 signs that are visible,** such as the Arabic number sign,
   U+0600, and the end of a verse, U+06DD. The C library gives each one. On a display that does too,
   a label on the `z` of "a\u{6dd} z" is one column too far left.
5. **One file that's passed twice counts as two.** If sources 0 and 1 are both "a" with "abc\n", a
   fix that replaces 0..2 of one by "X" and 1..3 of the other by "Y" is accepted. `apply` returns
   "Xc\n" and "aY\n", so a caller that saves each by its name loses the first edit.
