// Works out which lines a fix removes, and which it adds in their place.

part proofs/hunks

import ./changes { Changes, find_changes }
import ./edits {
  Edit, can_apply, edited, fit_between, group_splices, is_group_of, splice, splice_in_two, spliced,
}
import ./source { Source, later_is_no_higher, line_of, starts_line, without_ending }

// A line with its ending. What's outside its changes is the same on both sides of a hunk.
pub type ChangedLine {
  pub readonly number: Size,
  pub readonly text: Text,
  pub readonly changes: Changes,
}
  claim every range in @changes.ranges { range.end <= @text.size }

// Removed lines are numbered as in the original text, and added ones as in the fixed text.
pub data Hunk { removed: List<ChangedLine>, added: List<ChangedLine> }

pub fn find_hunks(source: Source, edits: [Edit]) -> List<Hunk> {
  spec text = source.text

  proved require fit_between(text, 0, text.size, edits)
  claim is_diff(lines_of(text), lines_of(spliced(text, 0, text.size, edits)), result)

  if cancel_out(source.text, edits) { return [] }

  var hunks = List<Hunk>(), lines_gained = 0, first = 0
  spec var done = 0
  while first < edits.size {
    invariant is_shown_up_to(text, edits, first, done, hunks, lines_gained)

    next = group_end(source, edits, first)
    group = edits[first..next]
    first_line = source.line_at(group[0].span.start)
    start = source.line_start(first_line)
    end = source.line_start(source.line_at(group[group.size - 1].span.end) + 1)
    proof group_has_its_lines(source, edits, first, next)
    proof skip_to(text, edits, first, done, start, hunks, lines_gained)

    first_added = line_number(first_line + lines_gained)
    hunk = hunk_of(source.text, start, end, group, first_line, first_added)
    proof add_hunk(text, edits, first, next, start, end, hunks, lines_gained, hunk)
    lines_gained += hunk.added.size - hunk.removed.size
    if not (hunk.removed.is_empty() and hunk.added.is_empty()) { hunks.push(hunk) }
    first = next
    spec done = end
  }

  proof skip_to(text, edits, first, done, text.size, hunks, lines_gained)
  hunks
}

// Edits on different lines can undo each other, as when they move a line past its twin. That takes
// one that grows and one that shrinks, so for most fixes the text between them isn't read.
fn cancel_out(text: Str, edits: [Edit]) -> Bool {
  proved require fit_between(text, 0, text.size, edits)
  claim if result { spliced(text, 0, text.size, edits) == text }

  if edits.all(change => growth(change) == 0) { return false }
  var total: i128 = 0
  for change in edits { total += growth(change) }
  if total != 0 { return false }

  (start, end) = (edits[0].span.start, edits[edits.size - 1].span.end)
  proof splice_in_two(text, 0, start, text.size, edits, 0)
  splice(text, start, end, edits) == text[start..end]
}

inline fn growth(change: Edit) -> Int {
  change.replacement.size - (change.span.end - change.span.start)
}

// Edits that touch the same line belong together. One that removes a line ending touches the next
// line too, since it joins that line to its own.
fn group_end(source: Source, edits: [Edit], first: Size) -> Size {
  proved require fit_between(source.text, 0, source.text.size, edits) and first < edits.size
  claim first < result <= edits.size and ends_group(source.text, edits, result)

  for next in first + 1..edits.size {
    if source.line_at(edits[next - 1].span.end) < source.line_at(edits[next].span.start) {
      return next
    }
  }

  edits.size
}

// The fixed text is never built whole, so nothing else limits its lines.
fn line_number(number: Int) -> Size {
  require number >= 0
  claim result == number

  Size.of(number) else panic("a fixed text has fewer than 2^56 lines")
}

// Compares the lines from `start` to `end` with what the edits make of them.
fn hunk_of(
  text: Str,
  start: Size,
  end: Size,
  edits: [Edit],
  first_removed: Size,
  first_added: Size,
) -> Hunk {
  proved require fit_between(text, start, end, edits)
  claim is_hunk_of(
    lines_of(text[start..end]),
    lines_of(spliced(text, start, end, edits)),
    first_removed,
    first_added,
    result,
  )

  fixed = splice(text, start, end, edits)
  (taken, given) = find_changes(text, start, end, edits, fixed)
  before = split_lines(text[start..end], first_removed, taken)
  after = split_lines(fixed, first_added, given)
  hunk = without_unchanged_ends(before, after)
  proof trimmed_is_hunk(
    lines_of(text[start..end]),
    lines_of(fixed),
    first_removed,
    first_added,
    before,
    after,
    hunk,
  )

  with_every_difference(hunk)
}

// An edit may reach into a line that was dropped. Then a row can have text that no edit wrote, but
// that the other side lacks, and which would look as if it had been there all along.
fn with_every_difference(take hunk: Hunk) -> Hunk {
  if unchanged_bytes(hunk.removed) == unchanged_bytes(hunk.added) { return hunk }
  Hunk { removed: wholly_changed(hunk.removed), added: wholly_changed(hunk.added) }
}

fn unchanged_bytes(lines: [ChangedLine]) -> List<u8> {
  var bytes = List<u8>()
  for line in lines {
    var done = 0
    for range in line.changes.ranges {
      bytes.extend(line.text.bytes[done..range.start])
      done = range.end
    }

    bytes.extend(line.text.bytes[done..])
  }

  bytes
}

fn wholly_changed(lines: [ChangedLine]) -> List<ChangedLine> {
  claim result.size == lines.size and every i, line in result {
    line.number == lines[i].number and line.text == lines[i].text
  }

  lines.map(line => ChangedLine { ..line, changes: line.changes.widened_to(line.text.size) })
}

fn split_lines(text: Str, first_number: Size, changes: Changes) -> List<ChangedLine> {
  claim result.size == lines_of(text).size and are_run_of(result, lines_of(text), first_number, 0)

  var lines = List<ChangedLine>(), start = 0
  while start < text.size {
    invariant lines.size <= lines_of(text).size
      and lines_of(text)[lines.size..] == lines_of(text[start..])

    end = if text[start..].find('\n') is some(at) { start + at + 1 } else { text.size }
    number = line_number(first_number + lines.size)
    lines.push(ChangedLine { number, text: text[start..end], changes: changes.on_line(start, end) })
    start = end
  }

  lines
}

// Adding or removing whole lines touches a neighbor, but leaves it as it was.
fn without_unchanged_ends(before: [ChangedLine], after: [ChangedLine]) -> Hunk {
  claim any kept in 0..min(before.size, after.size) + 1 { is_trimmed(before, after, kept, result) }

  shared = min(before.size, after.size)

  // Where lines repeat, either end could be dropped. If the edits begin after the first line's
  // text, that line is the neighbor, and mustn't be shown in place of its twin at the back.
  most = if shared > 0 and before[0].is_changed_only_at_end() { shared - 1 } else { shared }
  var front = 0, back = 0
  while back < most and are_same(before[before.size - 1 - back], after[after.size - 1 - back]) {
    // The last `back` lines are the same on both sides.
    invariant every i in before.size - back..before.size {
      before[i].text == after[i - before.size + after.size].text
    }

    back += 1
  }

  while front + back < shared and are_same(before[front], after[front]) { front += 1 }
  Hunk { removed: before[front..before.size - back], added: after[front..after.size - back] }
}

fn are_same(before: ChangedLine, after: ChangedLine) -> Bool {
  before.text == after.text
    and not before.changes.has_moved_mark()
    and not after.changes.has_moved_mark()
}

// A blank line's end is also its start, where an edit is taken to be about the line itself.
fn ChangedLine.is_changed_only_at_end(self) -> Bool {
  @changes.ranges.first() is some(range) and 0 < without_ending(@text).size <= range.start
}

// The hunks for a source's edits lead to the lines of `edited`, which is what `Fix.apply` returns.
pub proof fn hunks_match_the_fix(sources: [Source], edits: [Edit], group: [Edit]) {
  require can_apply(sources, edits), is_group_of(edits, group)

  spec position = group[0].span.source
  spec text = sources[position].text
  claim if find_hunks(sources[position], group) returns hunks {
    is_diff(lines_of(text), lines_of(edited(text, position, edits)), hunks)
  }

  group_splices(sources, edits, group)
}

// A text's lines, each with its ending.
pub spec fn lines_of(text: [u8]) -> List<List<u8>> {
  decreases text.size

  if text.size == 0 { return [] }
  [text[..first_line_size(text)]] + lines_of(text[first_line_size(text)..])
}

spec fn first_line_size(text: [u8]) -> Int {
  if text.find('\n') is some(at) { at + 1 } else { text.size }
}

// Each removed row is the old line with its number, each added row is the new line with its number,
// and the lines that no row shows are the same in both texts.
pub spec fn is_diff(before: [List<u8>], after: [List<u8>], hunks: [Hunk]) -> Bool {
  removed = hunks.flat_map(hunk => hunk.removed)
  added = hunks.flat_map(hunk => hunk.added)
  are_rows_of(removed, before)
    and are_rows_of(added, after)
    and without(before, removed) == without(after, added)
}

spec fn are_rows_of(rows: [ChangedLine], lines: [List<u8>]) -> Bool {
  every row in rows { row.number < lines.size and row.text == lines[row.number] }
    and every j in 0..rows.size {
      every i in 0..j { rows[i].number < rows[j].number }
    }
}

spec fn without(lines: [List<u8>], rows: [ChangedLine]) -> List<List<u8>> {
  decreases rows.size

  last = rows.last() else return lines
  if last.number >= lines.size { return lines }
  without(lines[..last.number], rows[..rows.size - 1]) + lines[last.number + 1..]
}
