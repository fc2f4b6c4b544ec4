// Shows that splicing a source's edits in order gives what `edited` says byte by byte.

part of edits

proof fn run_is_group(edits: [Edit], ordered: [Edit], start: Int, end: Int) {
  require 0 <= start < end <= ordered.size, are_in_order(ordered)
  require every change in ordered { edits.has(change) },
    every change in edits { ordered.has(change) }
  require every i in 0..ordered.size {
    (ordered[i].span.source == ordered[start].span.source) == (start <= i < end)
  }

  claim is_group_of(edits, ordered[start..end])

  prove every i in start..end { ordered[start..end][i - start] == ordered[i] }
}

pub proof fn group_splices(sources: [Source], edits: [Edit], group: [Edit]) {
  require can_apply(sources, edits), is_group_of(edits, group)

  spec source = group[0].span.source
  claim 0 <= source < sources.size
  claim fit_between(sources[source].text, 0, sources[source].text.size, group)
  claim spliced(sources[source].text, 0, sources[source].text.size, group)
    == edited(sources[source].text, source, edits)

  text = sources[source].text
  prove fit_between(text, 0, text.size, group)
  splices_up_to(text, edits, group, group.size, text.size)
  insertion_is_last(text, edits, group, group.size, text.size)
  prove group[..group.size] == group
}

// The first `count` edits are all that matter before `end`.
proof fn splices_up_to(text: [u8], edits: [Edit], group: [Edit], count: Int, end: Int) {
  require is_group_of(edits, group), fit_between(text, 0, text.size, group)
  require 0 <= count <= group.size, 0 <= end <= text.size
  require count == 0 or group[count - 1].span.end <= end
  require count == group.size or end <= group[count].span.start
  decreases count + end
  claim spliced(text, 0, end, group[..count])
    == edited_before(text, group[0].span.source, edits, end) + inserted_last(group, count, end)

  source = group[0].span.source
  if count > 0 and group[count - 1].span.end == end {
    last = group[count - 1]
    splices_up_to(text, edits, group, count - 1, last.span.start)
    prove group[..count][..count - 1] == group[..count - 1]
    if last.span.start < end {
      insertion_is_last(text, edits, group, count - 1, last.span.start)
      is_replaced(text, edits, group, count - 1, end)
    }
  } else if end > 0 {
    splices_up_to(text, edits, group, count, end - 1)
    insertion_is_last(text, edits, group, count, end - 1)
    prove every change in group { not change.span.start <= end - 1 < change.span.end }
    prove byte_becomes(text[end - 1], source, edits, end - 1) == [text[end - 1]]
    prove spliced(text, 0, end, group[..count])
      == spliced(text, 0, end - 1, group[..count]) + [text[end - 1]]
  }
}

// What the last of the first `count` edits inserts at an offset, if it's an insertion there.
spec fn inserted_last(group: [Edit], count: Int, at: Int) -> [u8] {
  last = group.get(count - 1) else return []
  if last.span.start == at { last.replacement } else { [] }
}

proof fn insertion_is_last(text: [u8], edits: [Edit], group: [Edit], count: Int, at: Int) {
  require is_group_of(edits, group), fit_between(text, 0, text.size, group)
  require 0 <= count <= group.size
  require count == 0 or group[count - 1].span.end <= at
  require count == group.size or at < group[count].span.end
  claim inserted_at(group[0].span.source, edits, at) == inserted_last(group, count, at)

  prove every i in 0..group.size {
    if group[i].span.start == at == group[i].span.end { i == count - 1 }
  }
}

proof fn is_replaced(text: [u8], edits: [Edit], group: [Edit], index: Int, end: Int) {
  require is_group_of(edits, group), fit_between(text, 0, text.size, group)
  require 0 <= index < group.size, group[index].span.start < end <= group[index].span.end
  decreases end

  spec source = group[0].span.source
  spec start = group[index].span.start
  claim edited_before(text, source, edits, end)
    == edited_before(text, source, edits, start)
      + inserted_at(source, edits, start)
      + group[index].replacement

  at = end - 1
  prove every i in 0..group.size {
    if group[i].span.start <= at < group[i].span.end { i == index }
  }

  prove byte_becomes(text[at], source, edits, at)
    == if at == start { group[index].replacement.bytes } else { [] }
  if at > start {
    is_replaced(text, edits, group, index, at)
    insertion_is_last(text, edits, group, index, at)
  }
}

// A text can be spliced in two parts, if no edit crosses the cut.
pub proof fn splice_in_two(text: [u8], start: Int, cut: Int, end: Int, edits: [Edit], count: Int) {
  require fit_between(text, start, end, edits), 0 <= count <= edits.size, start <= cut <= end
  require count == 0 or edits[count - 1].span.end <= cut
  require count == edits.size or cut <= edits[count].span.start
  decreases edits.size
  claim spliced(text, start, end, edits)
    == spliced(text, start, cut, edits[..count]) + spliced(text, cut, end, edits[count..])

  if count < edits.size {
    others = edits[..edits.size - 1]
    splice_in_two(text, start, cut, edits[edits.size - 1].span.start, others, count)
    prove others[..count] == edits[..count]
      and others[count..] == edits[count..][..edits.size - count - 1]
  } else {
    prove edits[..count] == edits
  }
}
