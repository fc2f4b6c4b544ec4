# Notes

## Open questions
- **Do two insertions at the same place conflict?** SPEC.md doesn't define a conflict. They're
  refused, since only their order in the list could say which text comes first. An insertion at
  either end of a replacement has one meaning, and is accepted.
- **What is a symbol?** It's taken to be what a reader sees as one character (a grapheme cluster),
  so the width function is given a letter with its accents, or a whole joined emoji.

## Rules that must always hold
1. An underline is under exactly the columns that my span's characters occupy, whatever tabs, wide
   symbols or accents are on the line.
2. Each of my labels appears once, and nothing is drawn over it or over its underline.
3. The lines that a fix shows are the lines that I get by applying it.
4. A span outside my text is refused with a reason, and a span inside it never is.
5. A fix whose edits conflict is refused with a reason, and any other fix is accepted.
6. Nothing in my text or my messages can move the cursor or send a command to the terminal.
