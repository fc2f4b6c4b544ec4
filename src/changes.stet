// What a fix changes in some text, and which of its symbols the fix's rows spell out.
//
// A changed symbol is spelled out if it's invisible. Two kinds of character always are, whatever
// the width function says. One is a hidden character, which would join the symbol before it and
// never be seen. The other is a byte order mark that the fix moves from the start of its source.
// Anywhere else that's a stray character, so it counts as changed, even though no edit may have it.

import ./edits { Edit, fit_between, splice_in_two, spliced }
import ./ranges { Range, are_in_order }

const order_mark = "\u{feff}"

// `ranges` has the bytes that each edit took from the text or put in it, and an empty range where
// an edit only touched it. `moved_mark` is where the text has a byte order mark that the fix moves.
pub type Changes { pub readonly ranges: List<Range>, moved_mark: Size? }
  claim are_in_order(@ranges)

pub fn Changes.new() -> Changes { Changes { ranges: [], moved_mark: none } }

// Returns the changes to the bytes from `start` to `end`, and to `fixed`, which is what the edits
// make of those.
pub fn find_changes(
  text: Str,
  start: Size,
  end: Size,
  edits: [Edit],
  fixed: Str,
) -> (Changes, Changes) {
  proved require fit_between(text, start, end, edits) and fixed == spliced(text, start, end, edits)

  (taken, given) = edited_bytes(text, start, end, edits)
  if start == 0 and order_mark_offset(text[..end], edits, fixed) is some(offset) and offset > 0 {
    return (with_moved_mark(taken, 0), with_moved_mark(given, offset))
  }

  (Changes { ranges: taken, moved_mark: none }, Changes { ranges: given, moved_mark: none })
}

// Returns the bytes that each edit takes, counted from `start`, and those that it gives.
fn edited_bytes(text: Str, start: Size, end: Size, edits: [Edit]) -> (List<Range>, List<Range>) {
  proved require fit_between(text, start, end, edits)
  proved require spliced(text, start, end, edits).size <= Size.max_items()
  claim are_in_order(result.0) and are_in_order(result.1)

  var taken = List<Range>(), given = List<Range>(), done: Int = start, written = 0
  for at, change in edits {
    invariant done == if at == 0 { start } else { edits[at - 1].span.end }
    invariant written == spliced(text, start, done, edits[..at]).size
    invariant are_in_order(taken) and every range in taken { range.end <= done - start }
    invariant are_in_order(given) and every range in given { range.end <= written }

    // What's written so far is the start of the fixed text, so its size is in range.
    proof splice_in_two(text, start, change.span.end, end, edits, at + 1)
    prove edits[..at + 1][..at] == edits[..at]
    prove spliced(text, start, change.span.start, edits[..at]).size
      == written + change.span.start - done
    prove spliced(text, start, change.span.end, edits[..at + 1]).size
      == written + change.span.start - done + change.replacement.size

    taken.push(Range { start: change.span.start - start, end: change.span.end - start })
    written += change.span.start - done
    given.push(Range { start: written, end: written + change.replacement.size })
    written += change.replacement.size
    done = change.span.end
  }

  (taken, given)
}

// If a source's first lines begin with a byte order mark, returns where it ends up in `fixed`.
fn order_mark_offset(text: Str, edits: [Edit], fixed: Str) -> Size? {
  if not text.starts_with(order_mark) { return none }

  is_kept = edits.all(change => change.span.end == 0 or change.span.start >= order_mark.size)
  if is_kept {
    return edits.first_where(change => change.span.end == 0)?.replacement.size
  }

  // An edit may take it only to write its lines again below a header, as a formatter's would.
  // They'd pass for unchanged. With a header on its own line, that line is shown anyway.
  header = try fixed.strip_suffix(text)
  if header.ends_with("\n") and not header.starts_with(order_mark) { header.size } else { none }
}

// Adds the byte order mark at `offset` to the ranges, unless an edit already has it.
fn with_moved_mark(take ranges: List<Range>, offset: Size) -> Changes {
  proved require are_in_order(ranges) and offset <= Size.max_items()

  bytes = Range { start: offset, end: offset + order_mark.size }
  at = ranges.partition_point(range => range.end <= bytes.start)
  if at == ranges.size or bytes.end <= ranges[at].start { ranges.insert(at, bytes) }
  Changes { ranges, moved_mark: offset }
}

// Returns the changes that are on a line, counted from the line's start.
pub fn Changes.on_line(self, start: Size, end: Size) -> Changes {
  proved require start <= end
  claim every range in result.ranges { range.end <= end - start }

  first = @ranges.partition_point(range => range.end < start)
  last = @ranges.partition_point(range => range.start <= end)
  Changes {
    ranges: @ranges[first..last].map(range => {
      Range { start: max(range.start, start) - start, end: min(range.end, end) - start }
    }),
    moved_mark: if @moved_mark is some(at) and start <= at < end { at - start } else { none },
  }
}

// Counts all of a text of this size as changed.
pub fn Changes.widened_to(self, size: Size) -> Changes {
  Changes { ranges: [Range { start: 0, end: size }], moved_mark: @moved_mark }
}

// Whether the text has changed even if it has the same bytes as before.
pub fn Changes.has_moved_mark(self) -> Bool { @moved_mark is not none }

// Returns the text from `start` that can be split into symbols as usual. A hidden character that's
// changed is a symbol by itself, so that's either one of those, or all of the text up to the next.
pub fn Changes.stretch_at(self, text: Str, start: Size) -> Str {
  from text
  proved require start < text.size and text.is_boundary(start)
  claim 0 < result.size <= text.size - start and text.slice(start, start + result.size) == result
  claim @is_stretch(text, start, start + result.size)

  proof utf8_rest(text[start..])
  if @ranges.is_empty() { return text[start..] }
  if @hidden_change_at(text, start) is some(size) { return text[start..start + size] }
  for at in start + 1..text.size {
    if @hidden_change_at(text, at) is not none { return text[start..at] }
  }

  text[start..]
}

// Whether to spell out the symbol from `start` to `end`, to which the width function gives `width`.
pub inline fn Changes.spells_out(self, text: Str, start: Size, end: Size, width: Size) -> Bool {
  proved require start < end
  claim result == @should_spell_out(text, start, end, width)

  if @ranges.is_empty() { return false }
  (width == 0 or @moved_mark == start or @hidden_change_at(text, start) is not none)
    and @has_change(start, end)
}

// If a hidden character that's changed begins at this byte, returns its size.
inline fn Changes.hidden_change_at(self, text: Str, at: Size) -> Size? {
  (c, size) = try text.bytes.decode_char(at)
  if is_hidden(c) and @has_change(at, at + size) { size } else { none }
}

fn is_hidden(c: Char) -> Bool {
  Int(c) is 0x34f | 0x17b4..=0x17b5 | 0x180b..=0x180f | 0x200c..=0x200d | 0xfe00..=0xfe0f
    | 0xe0000..=0xe0fff
}

// A line may have many changes and many invisible symbols, so this only looks at those nearby.
fn Changes.has_change(self, start: Size, end: Size) -> Bool {
  proved require start < end
  claim result == @has_changed_byte(start, end)

  first = @ranges.partition_point(range => range.end <= start)
  last = @ranges.partition_point(range => range.start < end)
  @ranges[first..last].any(range => range.start < range.end)
}

pub spec fn Changes.should_spell_out(self, text: Str, start: Int, end: Int, width: Int) -> Bool {
  @has_changed_byte(start, end)
    and (width == 0 or @is_hidden_change(text, start) or @moved_mark == start)
}

// Whether these bytes are just one hidden character that's changed, or have none.
pub spec fn Changes.is_stretch(self, text: Str, start: Int, end: Int) -> Bool {
  every at in start + 1..end {
    not @is_hidden_change(text, at)
      and not (@is_hidden_change(text, start) and text.is_boundary(at))
  }
}

spec fn Changes.is_hidden_change(self, text: Str, at: Int) -> Bool {
  (c, size) = text.bytes.decode_char(at) else return false
  is_hidden(c) and @has_changed_byte(at, at + size)
}

spec fn Changes.has_changed_byte(self, start: Int, end: Int) -> Bool {
  any range in @ranges { max(start, range.start) < min(end, range.end) }
}
