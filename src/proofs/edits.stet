// Shows that splicing a source's edits in order gives what `edited` says byte by byte.

part of edits

pub proof fn group_splices(sources: [Source], edits: [Edit], group: [Edit]) {
  require can_apply(sources, edits), is_group_of(edits, group)

  spec source = group[0].span.source
  claim 0 <= source < sources.size
  claim fit_between(sources[source].text, 0, sources[source].text.size, group)
  claim spliced(sources[source].text, 0, sources[source].text.size, group)
    == edited(sources[source].text, source, edits)

  text = sources[source].text
  prove fit_between(text, 0, text.size, group)
  splices_up_to(text, edits, group, group.size, text.size)
}

// The first `count` edits are all that matter before `end`.
proof fn splices_up_to(text: [u8], edits: [Edit], group: [Edit], count: Int, end: Int) {
  require is_group_of(edits, group), fit_between(text, 0, text.size, group)
  require 0 <= count <= group.size, 0 <= end <= text.size
  require count == 0 or group[count - 1].span.end <= end
  require count == group.size or end <= group[count].span.start
  decreases count + end
  claim spliced(text, 0, end, group[..count])
    == edited_before(text, group[0].span.source, edits, end) + inserted_last(group, count, end)

  if count > 0 and group[count - 1].span.end == end {
    last = group[count - 1]
    splices_up_to(text, edits, group, count - 1, last.span.start)
    if last.span.start < end { is_replaced(text, edits, group, count - 1, end) }
  } else if end > 0 {
    splices_up_to(text, edits, group, count, end - 1)
    insertion_is_last(text, edits, group, count, end - 1)
  }
}

// What the last of the first `count` edits inserts at an offset, if it's an insertion there.
spec fn inserted_last(group: [Edit], count: Int, at: Int) -> [u8] {
  last = group.get(count - 1) else return []
  if last.span.start == at { last.replacement } else { [] }
}

proof fn insertion_is_last(text: [u8], edits: [Edit], group: [Edit], count: Int, at: Int) {
  require is_group_of(edits, group), fit_between(text, 0, text.size, group)
  require 0 <= count <= group.size
  require count == 0 or group[count - 1].span.end <= at
  require count == group.size or at < group[count].span.end
  claim inserted_at(group[0].span.source, edits, at) == inserted_last(group, count, at)
}

proof fn is_replaced(text: [u8], edits: [Edit], group: [Edit], index: Int, end: Int) {
  require is_group_of(edits, group), fit_between(text, 0, text.size, group)
  require 0 <= index < group.size, group[index].span.start < end <= group[index].span.end
  decreases end

  spec source = group[0].span.source
  spec start = group[index].span.start
  claim edited_before(text, source, edits, end)
    == edited_before(text, source, edits, start)
      + inserted_at(source, edits, start)
      + group[index].replacement

  at = end - 1

  if at > start { is_replaced(text, edits, group, index, at) }
}

// A text can be spliced in two parts, if no edit crosses the cut.
pub proof fn splice_in_two(text: [u8], start: Int, cut: Int, end: Int, edits: [Edit], count: Int) {
  require fit_between(text, start, end, edits), 0 <= count <= edits.size, start <= cut <= end
  require count == 0 or edits[count - 1].span.end <= cut
  require count == edits.size or cut <= edits[count].span.start
  decreases edits.size
  claim spliced(text, start, end, edits)
    == spliced(text, start, cut, edits[..count]) + spliced(text, cut, end, edits[count..])

  if count < edits.size {
    others = edits[..edits.size - 1]
    splice_in_two(text, start, cut, edits[edits.size - 1].span.start, others, count)
  }
}
