// Finds the hidden characters that a fix changes. They'd join the symbol before them and never be
// seen, so each is made a symbol by itself.

part of symbols

fn is_hidden(c: Char) -> Bool {
  Int(c) is 0x34f | 0x17b4..=0x17b5 | 0x180b..=0x180f | 0x200c..=0x200d | 0xfe00..=0xfe0f
    | 0xe0000..=0xe0fff
}

// If a hidden character that's changed begins at this byte, returns its size.
fn hidden_change_at(text: Str, at: Size, changes: [Range]) -> Size? {
  proved require are_in_order(changes)

  (c, size) = try text.bytes.decode_char(at)
  if is_hidden(c) and has_change(changes, at, at + size) { size } else { none }
}

// Returns such a character if one is at `start`, or else all of the text up to the next.
fn stretch_at(text: Str, start: Size, changes: [Range]) -> Str {
  from text
  proved require are_in_order(changes) and start < text.size and text.is_boundary(start)
  claim 0 < result.size <= text.size - start and text.slice(start, start + result.size) == result
  claim is_stretch(text, start, start + result.size, changes)

  proof utf8_rest(text[start..])
  if changes.is_empty() { return text[start..] }
  if hidden_change_at(text, start, changes) is some(size) { return text[start..start + size] }
  for at in start + 1..text.size {
    if hidden_change_at(text, at, changes) is not none { return text[start..at] }
  }

  text[start..]
}

spec fn is_hidden_change(text: Str, at: Int, changes: [Range]) -> Bool {
  (c, size) = text.bytes.decode_char(at) else return false
  is_hidden(c) and has_changed_byte(changes, at, at + size)
}

// Whether these bytes are just one hidden character that's changed, or have none.
spec fn is_stretch(text: Str, start: Int, end: Int, changes: [Range]) -> Bool {
  every at in start + 1..end {
    not is_hidden_change(text, at, changes)
      and not (is_hidden_change(text, start, changes) and text.is_boundary(at))
  }
}

spec fn Line.sets_hidden_changes_apart(self, text: Str, changes: [Range]) -> Bool {
  every i in 0..@count() { is_stretch(text, @offset(i), @offset(i + 1), changes) }
}
