// Checks a fix's edits, and applies them.

import ./source { Source, Span, SpanFault }

// Replaces a span's text. An empty span inserts, and an empty replacement deletes.
pub data Edit { span: Span, replacement: Text }

// Edits are numbered by their position in the fix, from 0.
pub type EditFault = bad_span(index: Size, fault: SpanFault) | conflict(first: Size, second: Size)

pub EditFault is Shown {
  fn text(self) -> Text {
    match self {
      :bad_span(index, fault) => "edit {index} has a bad span: {fault}"
      :conflict(first, second) => "edits {first} and {second} overlap, or insert at the same place"
    }
  }
}

// Says what's wrong with a fix's edits, if anything is.
pub fn edits_fault(sources: [Source], edits: [Edit]) -> EditFault? {
  claim (result is none) == can_apply(sources, edits)
  claim if result is some(fault) { have_fault(sources, edits, fault) }

  for index, change in edits {
    if change.span.fault(sources) is some(fault) { return :bad_span(index, fault) }
  }

  (first, second) = try find_conflict(edits)
  :conflict(first, second)
}

// Once the edits are sorted, any conflict shows up between two neighbors.
fn find_conflict(edits: [Edit]) -> (Size, Size)? {
  proved require every change in edits { change.span.start <= change.span.end }
  claim if result is some((first, second)) {
    first < second < edits.size and conflict(edits[first].span, edits[second].span)
  }

  claim if result is none { has_no_conflict(edits) }

  order = positions_in_order(edits)
  for at in 1..order.size {
    invariant every j in 0..min(at, order.size) {
      every i in 0..j { precedes(edits[order[i]].span, edits[order[j]].span) }
    }

    (earlier, later) = (order[at - 1], order[at])
    if not precedes(edits[earlier].span, edits[later].span) {
      return (min(earlier, later), max(earlier, later))
    }
  }

  none
}

fn positions_in_order(edits: [Edit]) -> List<Size> {
  claim result.size == edits.size and every position in result { position < edits.size }
  claim every position in 0..edits.size { result.has(position) }
  claim every j in 0..result.size {
    every i in 0..j {
      result[i] != result[j] and not sorts_before(edits[result[j]].span, edits[result[i]].span)
    }
  }

  var order = List.filled_by(edits.size, position => Size(position))
  order.sort_with((a, b) => sorts_before(edits[a].span, edits[b].span))
  order
}

fn sorts_before(a: Span, b: Span) -> Bool {
  (a.source, a.start, a.end) < (b.source, b.start, b.end)
}

fn precedes(a: Span, b: Span) -> Bool {
  a.source < b.source or (a.source == b.source and a.end <= b.start and a.start < b.end)
}

// Returns a list for each source that's edited, with its edits in the order of their spans.
pub fn edits_by_source(edits: [Edit]) -> List<List<Edit>> {
  ordered = positions_in_order(edits).map(position => edits[position])
  ordered.chunks_by(change => change.span.source).map(chunk => copy chunk)
}

// Returns what the bytes from `start` to `end` become. The edits have to be in order, and inside
// that range.
pub fn splice(text: Str, start: Size, end: Size, edits: [Edit]) -> Text {
  var spliced = "", done: Int = start
  for change in edits {
    spliced.add(text[done..change.span.start])
    spliced.add(change.replacement)
    done = change.span.end
  }

  spliced + text[done..end]
}

pub spec fn can_apply(sources: [Source], edits: [Edit]) -> Bool {
  has_no_conflict(edits) and every change in edits { change.span.is_inside(sources) }
}

// Whether the edits that a fault names exist, and are wrong in the way that it says.
pub spec fn have_fault(sources: [Source], edits: [Edit], fault: EditFault) -> Bool {
  match fault {
    :bad_span(index, reason) => index < edits.size and edits[index].span.has_fault(sources, reason)
    :conflict(first, second) =>
      first < second < edits.size and conflict(edits[first].span, edits[second].span)
  }
}

spec fn has_no_conflict(edits: [Edit]) -> Bool {
  every second in 0..edits.size {
    every first in 0..second { not conflict(edits[first].span, edits[second].span) }
  }
}

// Two edits conflict if they replace the same byte, if one inserts in the middle of what the other
// replaces, or if both insert at one place, where nothing says which text should come first.
spec fn conflict(a: Span, b: Span) -> Bool {
  a.source == b.source
    and (max(a.start, b.start) < min(a.end, b.end)
      or (b.start == b.end and a.start < b.start < a.end)
      or (a.start == a.end and b.start < a.start < b.end)
      or a.start == a.end == b.start == b.end)
}
