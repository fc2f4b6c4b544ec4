// Finds out whether a fix moves the byte order mark that begins a source. Anywhere else it's a
// stray character, so its line has changed, even if it has the same bytes as before.

import ./edits { Edit }
import ./ranges { Range }

const mark = "\u{feff}"

// The mark's bytes in the original text, and in the fixed text.
pub data Move { before: Range, after: Range }

// `text` is the first lines of a source, and `fixed` is what the edits, in order, make of them.
pub fn find_move(text: Str, edits: [Edit], fixed: Str) -> Move? {
  if not text.starts_with(mark) { return none }

  offset = try new_offset(text, edits, fixed)
  if offset == 0 { return none }
  Move {
    before: Range { start: 0, end: mark.size },
    after: Range { start: offset, end: offset + mark.size },
  }
}

fn new_offset(text: Str, edits: [Edit], fixed: Str) -> Size? {
  is_kept = edits.all(change => change.span.end == 0 or change.span.start >= mark.size)
  if is_kept {
    return edits.first_where(change => change.span.end == 0)?.replacement.size
  }

  // An edit may take the mark only to write its lines again below a header, as a formatter's would.
  // They'd pass for unchanged. With a header on the mark's own line, that line is shown anyway.
  header = try fixed.strip_suffix(text)
  if header.ends_with("\n") and not header.starts_with(mark) { header.size } else { none }
}
