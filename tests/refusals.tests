// Diagnostics that `render` refuses, and its reasons. applying.tests has those of `apply`.

import excerpt { Span }
import ./helpers { change, fix_of, listing, page_of, preview, primary, report_of }

test "a bad span is refused, and the reason says which label has it" {
  labels = [primary(Span { start: 0, end: 1 }), primary(Span { start: 1, end: 9 })]
  expect listing("abc", labels) fails :bad_label(1, :outside(9, 3))
  reason = listing("abc", labels) catch refusal { "{refusal}" }
  expect reason == "label 1 has a bad span: offset 9 is outside the text, which has 3 bytes"
}

test "a bad fix is refused, and the reason says which one it is" {
  clashing = fix_of([change(0, 2, ""), change(1, 3, "")])
  report = report_of(fixes: [fix_of([]), clashing])
  reason = "{page_of("abc", report)}" catch refusal { "{refusal}" }
  expect reason == "fix 1 can't be applied: edits 0 and 1 overlap, or insert at the same place"
  expect preview("abc", [change(-1, 0, "")]) fails :bad_fix(0, :bad_span(0, :outside(-1, 3)))
}
