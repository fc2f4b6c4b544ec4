// Checks a fix's edits, and applies them.

part proofs/edits

import ./source { Source, Span, SpanFault }

// Replaces a span's text. An empty span inserts, and an empty replacement deletes.
pub data Edit { span: Span, replacement: Text }

// Edits are numbered by their position in the fix, from 0.
pub type EditFault = bad_span(index: Size, fault: SpanFault) | conflict(first: Size, second: Size)

pub EditFault is Shown {
  fn text(self) -> Text {
    match self {
      :bad_span(index, fault) => "edit {index} has a bad span: {fault}"
      :conflict(first, second) => "edits {first} and {second} overlap, or insert at the same place"
    }
  }
}

// Says what's wrong with a fix's edits, if anything is.
pub fn edits_fault(sources: [Source], edits: [Edit]) -> EditFault? {
  claim (result is none) == can_apply(sources, edits)
  claim if result is some(fault) { have_fault(sources, edits, fault) }

  for index, change in edits {
    if change.span.fault(sources) is some(fault) { return :bad_span(index, fault) }
  }

  (first, second) = try find_conflict(edits)
  :conflict(first, second)
}

// Once the edits are sorted, any conflict shows up between two neighbors.
fn find_conflict(edits: [Edit]) -> (Size, Size)? {
  proved require every change in edits { change.span.start <= change.span.end }
  claim if result is some((first, second)) {
    first < second < edits.size and conflict(edits[first].span, edits[second].span)
  }

  claim if result is none { has_no_conflict(edits) }

  order = positions_in_order(edits)
  for at in 1..order.size {
    invariant every j in 0..min(at, order.size) {
      every i in 0..j { precedes(edits[order[i]].span, edits[order[j]].span) }
    }

    (earlier, later) = (order[at - 1], order[at])
    if not precedes(edits[earlier].span, edits[later].span) {
      return (min(earlier, later), max(earlier, later))
    }
  }

  none
}

fn positions_in_order(edits: [Edit]) -> List<Size> {
  claim result.size == edits.size and every position in result { position < edits.size }
  claim every position in 0..edits.size { result.has(position) }
  claim every j in 0..result.size {
    every i in 0..j {
      result[i] != result[j] and not sorts_before(edits[result[j]].span, edits[result[i]].span)
    }
  }

  var order = List.filled_by(edits.size, position => Size(position))
  order.sort_with((a, b) => sorts_before(edits[a].span, edits[b].span))
  order
}

fn sorts_before(a: Span, b: Span) -> Bool {
  (a.source, a.start, a.end) < (b.source, b.start, b.end)
}

fn precedes(a: Span, b: Span) -> Bool {
  a.source < b.source or (a.source == b.source and a.end <= b.start and a.start < b.end)
}

// Returns a list for each source that's edited, with its edits in the order of their spans.
pub fn edits_by_source(edits: [Edit]) -> List<List<Edit>> {
  proved require has_no_conflict(edits),
    every change in edits { change.span.start <= change.span.end }
  claim every group in result { is_group_of(edits, group) }
  claim every change in edits {
    any group in result { group[0].span.source == change.span.source }
  }

  claim every j in 0..result.size {
    every i in 0..j { result[i][0].span.source < result[j][0].span.source }
  }

  ordered = in_order(edits)
  var groups = List<List<Edit>>(), start = 0
  for end in 1..ordered.size + 1 {
    invariant 0 <= start < end and (start < ordered.size or start == end - 1)
    invariant every i in start..min(end, ordered.size) {
      ordered[i].span.source == ordered[start].span.source
    }

    invariant if end > ordered.size { start == ordered.size }
    invariant if start < ordered.size {
      every group in groups { group[0].span.source < ordered[start].span.source }
    }

    invariant every i in 0..start {
      any group in groups { group[0].span.source == ordered[i].span.source }
    }

    if end == ordered.size or ordered[end].span.source != ordered[start].span.source {
      groups.push(ordered[start..end])
      start = end
    }
  }

  groups
}

fn in_order(edits: [Edit]) -> List<Edit> {
  proved require has_no_conflict(edits),
    every change in edits { change.span.start <= change.span.end }
  claim are_in_order(result)
  claim every change in result { edits.has(change) }
  claim every change in edits { result.has(change) }

  positions_in_order(edits).map(position => edits[position])
}

// This isn't generic, so that its guard can rely on claims. See the top of excerpt.stet.
pub fn first_span(edits: [Edit]) -> Span {
  proved require edits.size > 0

  edits[0].span
}

// Returns what the bytes from `start` to `end` become.
pub fn splice(text: Str, start: Size, end: Size, edits: [Edit]) -> Text {
  proved require fit_between(text, start, end, edits)
  claim result == spliced(text, start, end, edits)

  var output = "", done: Int = start
  for change in edits {
    output.add(text[done..change.span.start])
    output.add(change.replacement)
    done = change.span.end
  }

  output + text[done..end]
}

// What a source's text becomes. It's said byte by byte, so nothing here depends on sorting.
pub spec fn edited(text: [u8], source: Int, edits: [Edit]) -> [u8] {
  edited_before(text, source, edits, text.size) + inserted_at(source, edits, text.size)
}

spec fn edited_before(text: [u8], source: Int, edits: [Edit], end: Int) -> [u8] {
  if not 0 < end <= text.size { return [] }
  at = end - 1
  edited_before(text, source, edits, at)
    + inserted_at(source, edits, at)
    + byte_becomes(text[at], source, edits, at)
}

spec fn inserted_at(source: Int, edits: [Edit], at: Int) -> [u8] {
  index = edits.find_where(
    change => change.span.source == source and change.span.start == at == change.span.end
  ) else return []
  edits[index].replacement
}

// A byte stays unless an edit takes it. The replacement stands where the edit's first byte was.
spec fn byte_becomes(byte: u8, source: Int, edits: [Edit], at: Int) -> [u8] {
  index = edits.find_where(
    change => change.span.source == source and change.span.start <= at < change.span.end
  ) else return [byte]
  if edits[index].span.start == at { edits[index].replacement } else { [] }
}

// What part of a text becomes, if the edits are in order.
pub spec fn spliced(text: [u8], start: Int, end: Int, edits: [Edit]) -> [u8] {
  last = edits.last() else return between(text, start, end)
  spliced(text, start, last.span.start, edits[..edits.size - 1])
    + last.replacement
    + between(text, last.span.end, end)
}

spec fn between(text: [u8], start: Int, end: Int) -> [u8] {
  if 0 <= start <= end <= text.size { text[start..end] } else { [] }
}

// Whether the edits are in order, and replace whole characters from `start` to `end`.
pub spec fn fit_between(text: [u8], start: Int, end: Int, edits: [Edit]) -> Bool {
  0 <= start <= end <= text.size
    and text.is_boundary(start)
    and text.is_boundary(end)
    and every change in edits {
      start <= change.span.start <= change.span.end <= end
        and text.is_boundary(change.span.start)
        and text.is_boundary(change.span.end)
    }
    and every j in 0..edits.size {
      every i in 0..j { edits[i].span.end <= edits[j].span.start }
    }
}

// Whether a list has all of a fix's edits for one source, and no others.
pub spec fn is_group_of(edits: [Edit], group: [Edit]) -> Bool {
  group.size > 0
    and are_in_order(group)
    and every change in group {
      edits.has(change) and change.span.source == group[0].span.source
    }
    and every change in edits {
      if change.span.source == group[0].span.source { group.has(change) }
    }
}

spec fn are_in_order(edits: [Edit]) -> Bool {
  every j in 0..edits.size {
    every i in 0..j { precedes(edits[i].span, edits[j].span) }
  }
}

pub spec fn can_apply(sources: [Source], edits: [Edit]) -> Bool {
  has_no_conflict(edits) and every change in edits { change.span.is_inside(sources) }
}

// Whether the edits that a fault names exist, and are wrong in the way that it says.
pub spec fn have_fault(sources: [Source], edits: [Edit], fault: EditFault) -> Bool {
  match fault {
    :bad_span(index, reason) => index < edits.size and edits[index].span.has_fault(sources, reason)
    :conflict(first, second) =>
      first < second < edits.size and conflict(edits[first].span, edits[second].span)
  }
}

spec fn has_no_conflict(edits: [Edit]) -> Bool {
  every second in 0..edits.size {
    every first in 0..second { not conflict(edits[first].span, edits[second].span) }
  }
}

// Two edits conflict if they replace the same byte, if one inserts in the middle of what the other
// replaces, or if both insert at one place, where nothing says which text should come first.
spec fn conflict(a: Span, b: Span) -> Bool {
  a.source == b.source
    and (max(a.start, b.start) < min(a.end, b.end)
      or (b.start == b.end and a.start < b.start < a.end)
      or (a.start == a.end and b.start < a.start < b.end)
      or a.start == a.end == b.start == b.end)
}
