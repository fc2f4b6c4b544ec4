# Reviews

## 2027-01-06, at edc3878

No bug was found.

### What was tried
All of it went through a caller that isn't committed.
- The six cases of the indent limit's ticket.
- 60,000 random diagnostics, against a new model of the rules in NOTES.md. They mixed tabs, accents,
  emoji, control characters, byte order marks, CR LF, two sources, overlapping spans and edits, and
  every option, with a second width function. The model checked refusals, locations, dropped indent,
  folds, underlines, labels, fixed texts and a fix's rows. Where shortening was on, it only checked
  refusals, that each label appears once, and that the indent limit leaves a fix's rows alone.
  68 pages differed, in fix rows with emoji that an edit had broken up, such as half a flag. The
  model's table of widths measures those differently from `default_width`.
- An empty text, spans at a text's end and inside a CR LF, offsets at the ends of 64 bits, and options
  of 0 and 2^56 - 1.
- Lines of 3 MB of flags, accents, joiners, tabs or control characters, a million lines shown,
  200,000 edits, 100,000 long spans and 50,000 sources. The slowest took 4 s.

### For the owner to decide
Each of these follows the written rules, but could mislead a reader. {8} stands for 8 spaces.
1. **The indent limit can drop what a label points at.** This is the open question in NOTES.md. With
   a limit of 0, "{2}\t{4}x = 1\n" with a label on the tab, 2..3, shows `x = 1` with a `\` under the
   `x`. It happens to trailing spaces on a blank line too, as in "{8}a\n{4}\n{8}b\n" with a label on
   10..14 and a limit of 2. A span that's partly dropped has no sign of that: with a limit of 4,
   "{8}a\n" with "8 spaces, expected 4" on 0..8 shows four spaces and four carets.
2. **A long line of context can be shortened to nothing but its indent.** In "if a {\n", then a line
   of 48 spaces and 90 letters, with a label on 0..2, line 2 is 40 spaces and `...`. An indent limit
   doesn't help, since line 1 has no indent.
3. **A fix's rows aren't always safe to copy,** though the ticket says that people copy from them.
   In the Makefile "all:\n{4}cc a.c\n", a fix that replaces 5..9 by a tab has `-` and `+` rows with
   the same four spaces. And a fix's row of over 120 columns has a `...`, even where the excerpt
   shows all of that line's code because its indent was dropped. `fix.apply` has the exact text.
4. **A fix can show lines that it doesn't change.** In "a\na\nb\nc\n", a fix that deletes 0..2,
   inserts "a\n" at 4 and replaces 6..7 by "C" shows `1 - a` and `2 + a`, though only line 4 differs.
   One edit that replaces all of "a\nb\nc\nd\n" by "A\nb\nc\nD\n", as a formatter might give, shows
   all four lines on both sides, and marks none.
