// Lines that are shortened, in an excerpt or a fix.

import excerpt { Options, Span }
import ./helpers { change, listing, page_of, preview, primary, report_of, secondary, span_of }

const narrow = Options { shorten_over: 20, context_columns: 2 }
const alphabet = "abcdefghijklmnopqrstuvwxyz"

test "a long line keeps what's near the ends of its spans" {
  expect listing(alphabet, [primary(span_of(alphabet, "mn"), "here")], narrow) == """
    1 | ...jklmnopq...
      |       ^^ here
    """

  expect listing(alphabet, [secondary(Span { start: 1, end: 25 })], narrow) == """
    1 | abcd...wxyz
      |  ---------
    """
}

test "a line at the limit is shown whole, and so is any line if there's no limit" {
  labels = [primary(Span { start: 0, end: 1 })]
  expect listing(alphabet[..20], labels, narrow).contains(alphabet[..20])
  expect listing(alphabet[..21], labels, narrow) == "1 | abcd...\n  | ^"
  expect listing(alphabet, labels, Options { ..narrow, shorten_over: none }).contains(alphabet)
}

test "by default, a line over 120 columns keeps 40 on each side" {
  labels = [primary(Span { start: 60, end: 60 })]
  expect listing("x".repeat(120), labels).lines()[0] == "1 | {"x".repeat(120)}"
  expect listing("x".repeat(121), labels).lines()[0] == "1 | ...{"x".repeat(82)}..."
}

test "a span of several lines keeps its ends, and the beginning of each line between" {
  text = "{alphabet}\n".repeat(3)
  expect listing(text, [primary(Span { start: 12, end: 66 })], narrow) == """
    1 |   ...jklmno...
      |  _______^^^^^^
    2 | | abc...
      | | ^^^^^^
    3 | | ...jklmno...
      | |_^^^^^^
    """
}

test "a line keeps the end of every span that opens or closes on it" {
  text = "{alphabet}\n{alphabet}"
  labels = [primary(Span { start: 1, end: 52 }), secondary(Span { start: 20, end: 29 })]
  expect listing(text, labels, Options { ..narrow, context_columns: 0 }) == """
    1 |     ab...tu...
      |  ____^^^^^^^^^
      | |  _______----
    2 | | | abc...yz
      | | |_--
      | |___^^^^^^^
    """
}

test "what a fix changes is never left out" {
  expect preview(alphabet, [change(8, 18, alphabet.upper_ascii())], narrow) == """
    1 - ...fghijklmnopqrstu...
      |       ----------
    1 + ...fghABCDEFGHIJKLMNOPQRSTUVWXYZstu...
      |       ++++++++++++++++++++++++++
    """
}

test "a long line keeps what's near each of its edits" {
  edits = [change(0, 1, "A"), change(12, 13, ""), change(25, 25, "NEW")]
  options = Options { shorten_over: 20, context_columns: 1 }
  expect preview("abcdefghijklmnopqrstuvwxyz", edits, options) == """
    1 - abc...klmno...xyz
      | -       -
    1 + Abc...klno...xyNEWz
      | +              +++
    """
}

test "a line that comes or goes is shown whole, even if the edit begins in its twin" {
  line = "{alphabet}\n"
  expect preview(line, [change(24, 24, "yz\n{alphabet[..24]}")], narrow) == "1 + {alphabet}"
  expect preview(line, [change(0, 0, "{line}X")], narrow) == "2 + X{alphabet}"
  expect preview(line + line, [change(24, 51, "")], narrow) == "1 - {alphabet}"
}

type Widths = List<Bool> where it.size <= 60
type Reach = Size where it <= 4

// Every character of this line is different, so each that's shown says where it came from.
test "underlines are exact on a shortened line" (
  is_wide: Widths,
  picks: [(u8, u8); 3],
  context_columns: Reach,
) {
  var text = "", characters = List<Char>(), offsets: List<Int> = [0]
  for index, wide in is_wide {
    c = Char.of(u32(index + if wide { 0x4e00 } else { 0x410 })) else panic("these are all letters")
    text.push_char(c)
    characters.push(c)
    offsets.push(text.size)
  }

  ranges = picks.map(((a, b)) => [Int(a) % offsets.size, Int(b) % offsets.size].sorted())
  labels = ranges.map(ends => primary(Span { start: offsets[ends[0]], end: offsets[ends[1]] }))
  options = Options { shorten_over: 0, context_columns }
  page = page_of(text, report_of(labels), options)

  // For each column, the character that's shown in it, or the first that its dots stand for.
  var origins = List<Int>(), next = 0
  for c in "{page}".lines()[3].trim_prefix("1 |").trim_start().chars {
    if characters.find(c) is some(index) {
      expect index == next or origins.last() == next
      origins.grow_by(if is_wide[index] { 2 } else { 1 }, index)
      next = index + 1
    } else {
      origins.push(next)
    }
  }

  for label, ends in ranges {
    row = page.rows.first_where(row => row.any(each => each.role == :underline(label)))
      else panic("every label has an underline")
    at = row.find_where(each => each.role == :underline(label)) else panic("it was just found")
    column = row[..at].sum(each => each.text.size) - "1 | ".size
    covered = origins.count(origin => ends[0] <= origin < ends[1])
    expect column == origins.count(origin => origin < ends[0])
    expect row[at].text == if covered == 0 { `\` } else { "^".repeat(covered) }
    if covered > 0 {
      expect "{page}".contains("{characters[ends[0]]}")
      expect "{page}".contains("{characters[ends[1] - 1]}")
    }
  }
}
