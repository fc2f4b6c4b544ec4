// Shows that hunks which are found one group of edits at a time add up to a diff of the whole text.

part of hunks

// The rows are the lines from position `skipped` on, where the first line has the number `first`.
spec fn are_run_of(rows: [ChangedLine], lines: [List<u8>], first: Int, skipped: Int) -> Bool {
  0 <= skipped and skipped + rows.size <= lines.size and every i, row in rows {
    row.number == first + skipped + i and row.text == lines[skipped + i]
  }
}

// The hunk is what's left of two lists once `front` equal lines, and some at the back, are dropped.
spec fn is_trimmed(before: [ChangedLine], after: [ChangedLine], front: Int, hunk: Hunk) -> Bool {
  0 <= front
    and front + hunk.removed.size <= before.size
    and before.size - hunk.removed.size == after.size - hunk.added.size
    and hunk.removed == before[front..front + hunk.removed.size]
    and hunk.added == after[front..front + hunk.added.size]
    and every i in 0..front { before[i].text == after[i].text }
    and every i in front + hunk.removed.size..before.size {
      before[i].text == after[i - before.size + after.size].text
    }
}

spec fn is_hunk_at(
  before: [List<u8>],
  after: [List<u8>],
  first_removed: Int,
  first_added: Int,
  front: Int,
  hunk: Hunk,
) -> Bool {
  are_run_of(hunk.removed, before, first_removed, front)
    and are_run_of(hunk.added, after, first_added, front)
    and before[..front] == after[..front]
    and before[front + hunk.removed.size..] == after[front + hunk.added.size..]
}

spec fn is_hunk_of(
  before: [List<u8>],
  after: [List<u8>],
  first_removed: Int,
  first_added: Int,
  hunk: Hunk,
) -> Bool {
  any front in 0..before.size + 1 {
    is_hunk_at(before, after, first_removed, first_added, front, hunk)
  }
}

proof fn trimmed_is_hunk(
  before: [List<u8>],
  after: [List<u8>],
  first_removed: Int,
  first_added: Int,
  old_rows: [ChangedLine],
  new_rows: [ChangedLine],
  hunk: Hunk,
) {
  require old_rows.size == before.size, are_run_of(old_rows, before, first_removed, 0)
  require new_rows.size == after.size, are_run_of(new_rows, after, first_added, 0)
  require any kept in 0..min(old_rows.size, new_rows.size) + 1 {
    is_trimmed(old_rows, new_rows, kept, hunk)
  }

  claim is_hunk_of(before, after, first_removed, first_added, hunk)
}

spec fn is_whole_lines(text: [u8]) -> Bool { starts_line(text, text.size) }

proof fn lines_join(a: [u8], b: [u8]) {
  require is_whole_lines(a) or b.size == 0
  decreases a.size
  claim lines_of(a + b) == lines_of(a) + lines_of(b)

  if a.size > 0 and b.size > 0 {
    size = first_line_size(a)
    prove first_line_size(a + b) == size
    lines_join(a[size..], b)
  }
}

proof fn lines_are_counted(text: [u8]) {
  require is_whole_lines(text)
  decreases text.size
  claim lines_of(text).size == text.count_of('\n')

  if text.size > 0 {
    size = first_line_size(text)
    prove text[..size - 1].count_of('\n') == 0
    lines_are_counted(text[size..])
  }
}

proof fn rows_extend(
  lines: [List<u8>],
  rows: [ChangedLine],
  more: [List<u8>],
  run: [ChangedLine],
  front: Int,
) {
  require are_rows_of(rows, lines), are_run_of(run, more, lines.size, front)
  decreases run.size
  claim are_rows_of(rows + run, lines + more)
  claim without(lines + more, rows + run)
    == without(lines, rows) + more[..front] + more[front + run.size..]

  if run.size > 0 {
    last = front + run.size - 1
    rows_extend(lines, rows, more[..last], run[..run.size - 1], front)
  }
}

// A hunk with no rows may be left out.
spec fn with_hunk(hunks: [Hunk], hunk: Hunk) -> [Hunk] {
  if hunk.removed.size == 0 and hunk.added.size == 0 { hunks } else { hunks + [hunk] }
}

proof fn diff_extends(
  before: [List<u8>],
  after: [List<u8>],
  hunks: [Hunk],
  taken: [List<u8>],
  given: [List<u8>],
  hunk: Hunk,
) {
  require is_diff(before, after, hunks), is_hunk_of(taken, given, before.size, after.size, hunk)
  claim is_diff(before + taken, after + given, with_hunk(hunks, hunk))
  claim given.size - taken.size == hunk.added.size - hunk.removed.size

  removed = hunks.flat_map(each => each.removed)
  added = hunks.flat_map(each => each.added)
  prove every front in 0..taken.size + 1 {
    if is_hunk_at(taken, given, before.size, after.size, front, hunk) {
      is_diff(before + taken, after + given, with_hunk(hunks, hunk))
    }
  } by {
    rows_extend(before, removed, taken, hunk.removed, front)
    rows_extend(after, added, given, hunk.added, front)
  }
}

spec fn ends_group(text: [u8], edits: [Edit], count: Int) -> Bool {
  count == edits.size
    or (0 < count < edits.size
      and line_of(text, edits[count - 1].span.end) < line_of(text, edits[count].span.start))
}

// The first `count` edits are before `cut` and the others after it. Unless it's the end of both the
// text and the edits, it's also the start of a line that they don't join to the one above.
spec fn is_cut(text: [u8], edits: [Edit], count: Int, cut: Int) -> Bool {
  0 <= count <= edits.size
    and 0 <= cut <= text.size
    and text.is_boundary(cut)
    and (count == 0 or edits[count - 1].span.end <= cut)
    and (count == edits.size or cut <= edits[count].span.start)
    and ((count == edits.size and cut == text.size)
      or (starts_line(text, cut) and (count == 0 or edits[count - 1].span.end < cut)))
}

// The hunks show all that the first `count` edits do to the text before `cut`.
spec fn is_shown_up_to(
  text: [u8],
  edits: [Edit],
  count: Int,
  cut: Int,
  hunks: [Hunk],
  lines_gained: Int,
) -> Bool {
  if not is_cut(text, edits, count, cut) { return false }
  before = lines_of(text[..cut])
  after = lines_of(spliced(text, 0, cut, edits[..count]))
  is_diff(before, after, hunks) and lines_gained == after.size - before.size
}

proof fn group_has_its_lines(source: Source, edits: [Edit], first: Int, next: Int) {
  spec text = source.text

  require fit_between(text, 0, text.size, edits),
    0 <= first < next <= edits.size,
    ends_group(text, edits, next)

  spec start = source.line_start(source.line_at(edits[first].span.start))
  spec end = source.line_start(source.line_at(edits[next - 1].span.end) + 1)
  claim fit_between(text, start, end, edits[first..next])
  claim is_cut(text, edits, next, end)
  claim every cut in 0..text.size + 1 {
    if is_cut(text, edits, first, cut) { cut <= start and is_cut(text, edits, first, start) }
  }

  prove every cut in 0..text.size + 1 {
    if is_cut(text, edits, first, cut) { cut <= start }
  } by {
    later_is_no_higher(text, cut, edits[first].span.start)
    if start < cut { later_is_no_higher(text, start, cut) }
  }
}

// The lines of both texts can be cut apart at a cut.
proof fn lines_split(text: [u8], edits: [Edit], count: Int, cut: Int, next: Int, end: Int) {
  require fit_between(text, 0, text.size, edits),
    is_cut(text, edits, count, cut),
    is_cut(text, edits, next, end)
  require count <= next, cut <= end
  claim lines_of(text[..end]) == lines_of(text[..cut]) + lines_of(text[cut..end])
  claim lines_of(spliced(text, 0, end, edits[..next]))
    == lines_of(spliced(text, 0, cut, edits[..count]))
      + lines_of(spliced(text, cut, end, edits[count..next]))

  splice_in_two(text, 0, cut, end, edits[..next], count)
  lines_join(text[..cut], text[cut..end])
  lines_join(spliced(text, 0, cut, edits[..count]), spliced(text, cut, end, edits[count..next]))
}

// The lines between two groups are the same in both texts.
proof fn skip_to(
  text: [u8],
  edits: [Edit],
  count: Int,
  cut: Int,
  end: Int,
  hunks: [Hunk],
  lines_gained: Int,
) {
  require fit_between(text, 0, text.size, edits),
    is_shown_up_to(text, edits, count, cut, hunks, lines_gained)
  require is_cut(text, edits, count, end), cut <= end
  claim is_shown_up_to(text, edits, count, end, hunks, lines_gained)
  claim if starts_line(text, end) { lines_of(text[..end]).size == line_of(text, end) }

  lines_split(text, edits, count, cut, count, end)
  before = lines_of(text[..cut])
  after = lines_of(spliced(text, 0, cut, edits[..count]))
  kept = lines_of(text[cut..end])
  nothing = Hunk { removed: [], added: [] }
  prove is_hunk_at(kept, kept, before.size, after.size, 0, nothing)

  // The lines that are skipped extend the diff as an empty hunk would.
  diff_extends(before, after, hunks, kept, kept, nothing)
  if starts_line(text, end) { lines_are_counted(text[..end]) }
}

proof fn add_hunk(
  text: [u8],
  edits: [Edit],
  first: Int,
  next: Int,
  start: Int,
  end: Int,
  hunks: [Hunk],
  lines_gained: Int,
  hunk: Hunk,
) {
  require fit_between(text, 0, text.size, edits),
    is_shown_up_to(text, edits, first, start, hunks, lines_gained)
  require is_cut(text, edits, next, end), first < next, start <= end

  spec first_line = lines_of(text[..start]).size

  require is_hunk_of(
    lines_of(text[start..end]),
    lines_of(spliced(text, start, end, edits[first..next])),
    first_line,
    first_line + lines_gained,
    hunk,
  )

  claim is_shown_up_to(
    text,
    edits,
    next,
    end,
    with_hunk(hunks, hunk),
    lines_gained + hunk.added.size - hunk.removed.size,
  )

  lines_split(text, edits, first, start, next, end)
  diff_extends(
    lines_of(text[..start]),
    lines_of(spliced(text, 0, start, edits[..first])),
    hunks,
    lines_of(text[start..end]),
    lines_of(spliced(text, start, end, edits[first..next])),
    hunk,
  )
}
