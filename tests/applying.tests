// The texts that `Fix.apply` returns, and the edits that it refuses.

import excerpt { Edit, Fixed, Source }
import ./helpers { change, fix_of }

fn applied(edits: [Edit]) -> Text { fix_of(edits).apply([Source("a", "abcdef")])[0].text }

test "edits are in the original's offsets, whatever their order" {
  expect applied([change(4, 6, ""), change(0, 1, "AAA"), change(2, 2, "-")]) == "AAAb-cd"
}

test "edits may touch" {
  edits = [change(3, 3, ")"), change(1, 3, "X"), change(1, 1, "("), change(3, 4, "Y")]
  expect applied(edits) == "a(X)Yef"
}

test "edits that overlap or insert at one place are refused" {
  expect applied([change(2, 5, ""), change(5, 6, ""), change(0, 3, "")]) fails :conflict(0, 2)
  expect applied([change(1, 2, "x"), change(1, 2, "x")]) fails :conflict(0, 1)
  expect applied([change(2, 2, "x"), change(1, 3, "")]) fails :conflict(0, 1)
  expect applied([change(2, 2, "x"), change(2, 2, each("y", "x", ""))]) fails :conflict(0, 1)
}

test "an edit outside the text is refused" {
  expect applied([change(0, 1, ""), change(6, 7, "")]) fails :bad_span(1, :outside(7, 6))
  reason = applied([change(3, 2, "")]) catch fault { "{fault}" }
  expect reason == "edit 0 has a bad span: it starts at 3, after its end at 2"
}

test "one fix may edit several sources, at the same offsets" {
  sources = [Source("a", "one"), Source("b", "two"), Source("c", "three")]
  fix = fix_of([change(0, 1, "T", 2), change(0, 1, "O", 0)])
  expect fix.apply(sources)
    == [Fixed { source: 0, text: "One" }, Fixed { source: 2, text: "Three" }]
  expect fix_of([]).apply(sources).is_empty()
}
