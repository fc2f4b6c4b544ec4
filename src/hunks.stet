// Works out which lines a fix removes, and which it adds in their place.

import ./edits { Edit, splice }
import ./source { Source }
import ./symbols { Range }

// A line with its ending. `changes` has the bytes that each edit took from it or put in it, in
// order, and an empty range where an edit only touched it.
pub data ChangedLine { number: Size, text: Text, changes: List<Range> }

// Removed lines are numbered as in the original text, and added ones as in the fixed text.
pub data Hunk { removed: List<ChangedLine>, added: List<ChangedLine> }

pub fn find_hunks(source: Source, edits: [Edit]) -> List<Hunk> {
  require every change in edits {
    source.text.slice(change.span.start, change.span.end) is not none
  }

  require every next in 1..edits.size { edits[next - 1].span.end <= edits[next].span.start }

  if cancel_out(source.text, edits) { return [] }

  var hunks = List<Hunk>(), lines_gained = 0
  for group in groups(source, edits) {
    hunk = hunk_of(source, edits[group.start..group.end], lines_gained)
    lines_gained += hunk.added.size - hunk.removed.size
    if not (hunk.removed.is_empty() and hunk.added.is_empty()) { hunks.push(hunk) }
  }

  hunks
}

// Edits on different lines can undo each other, as when they move a line past its twin. That takes
// one that grows and one that shrinks, so for most fixes the text between them isn't read.
fn cancel_out(text: Str, edits: [Edit]) -> Bool {
  if edits.all(change => growth(change) == 0) or edits.sum(growth) != 0 { return false }
  (start, end) = (edits[0].span.start, edits[edits.size - 1].span.end)
  splice(text, start, end, edits) == text[start..end]
}

fn growth(change: Edit) -> Int {
  change.replacement.size - (change.span.end - change.span.start)
}

// Edits that touch the same line belong together. One that removes a line ending touches the next
// line too, since it joins that line to its own.
fn groups(source: Source, edits: [Edit]) -> List<Range> {
  var found = List<Range>(), start = 0
  for next in 1..=edits.size {
    if next == edits.size
        or source.line_at(edits[next - 1].span.end) < source.line_at(edits[next].span.start) {
      found.push(Range { start, end: next })
      start = next
    }
  }

  found
}

fn hunk_of(source: Source, edits: [Edit], lines_gained: Int) -> Hunk {
  first_line = source.line_at(edits[0].span.start)
  start = source.line_start(first_line)
  end = source.line_start(source.line_at(edits[edits.size - 1].span.end) + 1)

  var taken = List<Range>(), given = List<Range>(), bytes_gained = 0
  for change in edits {
    at = change.span.start - start
    taken.push(Range { start: at, end: change.span.end - start })
    given.push(Range { start: at + bytes_gained, end: at + bytes_gained + change.replacement.size })
    bytes_gained += growth(change)
  }

  without_unchanged_ends(
    split_lines(source.text[start..end], first_line, taken),
    split_lines(splice(source.text, start, end, edits), first_line + lines_gained, given),
  )
}

fn split_lines(text: Str, first_number: Size, changes: [Range]) -> List<ChangedLine> {
  var lines = List<ChangedLine>(), start = 0
  for index, line in text.split_inclusive('\n') {
    end = start + line.size
    first = changes.partition_point(change => change.end < start)
    last = changes.partition_point(change => change.start <= end)
    here = changes[first..last].map(change => {
      Range { start: max(change.start, start) - start, end: min(change.end, end) - start }
    })

    lines.push(ChangedLine { number: first_number + index, text: line, changes: here })
    start = end
  }

  lines
}

// Adding or removing whole lines touches a neighbor, but leaves it as it was.
fn without_unchanged_ends(before: [ChangedLine], after: [ChangedLine]) -> Hunk {
  shared = min(before.size, after.size)
  var front = 0, back = 0
  while back < shared and before[before.size - 1 - back].text == after[after.size - 1 - back].text {
    back += 1
  }

  while front + back < shared and before[front].text == after[front].text { front += 1 }
  Hunk { removed: before[front..before.size - back], added: after[front..after.size - back] }
}
