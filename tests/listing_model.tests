// Checks what label_model.tests leaves out: several sources, which lines are shown, the rails, and
// spans of several lines on shortened lines. Each line is the start of the alphabet, so a letter
// that's shown says where it came from.

import excerpt { Label, Options, Role, Source, Span, render }
import ./helpers { Color, joined, report_of }

const alphabet = "abcdefghijklmnopqrstuvwxyz"

type Length = Size where 1 <= it <= 26
type Lengths = List<Length> where 1 <= it.size <= 9
type Context = Size where it <= 2
data Place { line: u8, column: u8 }
data Pick { source: u8, from: Place, to: Place, is_primary: Bool }
type Picks = List<Pick> where it.size <= 6

// A span from its first letter to its last. Each is a line and a column, which count from 0.
data Wanted { source: Size, first: (Int, Int), last: (Int, Int), is_primary: Bool }

fn wanted_of(pick: Pick, lengths: Lengths) -> Wanted {
  ends = [pick.from, pick.to]
    .map(place => {
      line = Int(place.line) % lengths.size
      (line, Int(place.column) % lengths[line])
    })
    .sorted()
  Wanted { source: pick.source % 3, first: ends[0], last: ends[1], is_primary: pick.is_primary }
}

fn Wanted.label(self, lengths: Lengths) -> Label<Color> {
  ends = [@first, @last].map(((line, column)) => lengths[..line].sum(size => size + 1) + column)
  Label {
    span: Span { source: @source, start: ends[0], end: ends[1] + 1 },
    is_primary: @is_primary,
  }
}

// A row of a listing, without its gutter, and the line that it's on or below.
data Row { line: Int, is_source: Bool, is_gap: Bool, text: Text, roles: List<Role> }
data Listing { location: Text, rows: List<Row> }

fn draw(wanted: [Wanted], lengths: Lengths, options: Options) -> List<Listing> {
  text = lengths.map(size => "{alphabet[..size]}\n").join("")
  sources = [0, 1, 2].map(name => Source("{name}", text))
  labels = wanted.map(each => each.label(lengths))
  page = render(sources, report_of(labels), options)

  var listings = List<Listing>(), line = 0
  for row in page.rows[1..] {
    gutter = row[0].text.words().list()
    if gutter is ["-->"] { listings.push(Listing { location: row[2].text, rows: [] }) }
    if gutter is ["-->"] or (gutter is ["|"] and row.size == 1) { continue }
    if gutter[0].to_int() is some(number) { line = number - 1 }
    segments = row[min(2, row.size)..]
    listings[listings.size - 1].rows.push(Row {
      line,
      is_source: gutter.size == 2,
      is_gap: gutter is [":"],
      text: joined(segments),
      roles: segments.flat_map(segment => List.filled(segment.text.size, segment.role)),
    })
  }

  listings
}

fn expect_lines(rows: [Row], here: [Wanted], line_count: Size, context_lines: Size) {
  ends = here.flat_map(each => [each.first.0, each.last.0])
  all = List.filled_by(line_count, line => line)
  near = all.filter(line => ends.any(end => (end - line).abs() <= context_lines))
  shown = all.filter(line => near.has(line) or (near.has(line - 1) and near.has(line + 1)))
  expect rows.filter(row => row.is_source).map(row => row.line) == shown
  expect rows.filter(row => row.is_gap).map(row => row.line)
    == shown[..shown.size - 1].filter(line => not shown.has(line + 1))
}

// An underline runs from its first letter, or the line's start, to its last, or the line's end.
fn expect_underlines(rows: [Row], label: Size, wanted: Wanted) {
  for row in rows {
    start = row.roles.find(:underline(label)) else continue
    end = start + row.roles.count(role => role == :underline(label))
    above = rows.first_where(other => other.line == row.line) else panic("the row itself matches")
    expect wanted.first.0 <= row.line <= wanted.last.0
    expect start
      == if row.line == wanted.first.0 {
        above.text.find(alphabet[wanted.first.1])
      } else {
        above.roles.find_where(role => role is :source | :omitted)
      }

    expect end - 1
      == if row.line == wanted.last.0 {
        above.text.find(alphabet[wanted.last.1])
      } else {
        above.text.size - 1
      }
  }

  for line in [wanted.first.0, wanted.last.0] {
    expect rows.count(row => row.line == line and row.roles.has(:underline(label))) == 1
  }
}

// A rail leaves the first underline, goes straight down without a break, and turns to the last.
fn expect_rail(rows: [Row], label: Size) {
  top = rows.find_where(row => row.roles.has(:underline(label))) else panic("it has an underline")
  bottom = rows.find_last_where(row => row.roles.has(:underline(label))) else panic("so it has")
  column = rows[bottom].roles.find(:connector(label)) else panic("its last row has the rail")
  for at, row in rows {
    is_passing = row.roles.get(column) == :connector(label) and row.text[column] == '|'
    expect is_passing == (top < at <= bottom)
  }

  for row in [rows[top], rows[bottom]] {
    underline = row.roles.find(:underline(label)) else panic("it was just found")
    expect row.roles[column + 1] == :connector(label)
    for at in column + 1..underline {
      expect row.roles[at] == :connector(label) or row.text[at] == '|'
    }
  }
}

fn expect_shared_underlines(rows: [Row], wanted: [Wanted], source: Size) {
  for above in rows.filter(row => row.is_source) {
    around = List.filled_by(wanted.size, label => Size(label)).filter(label => {
      wanted[label].source == source and wanted[label].first.0 < above.line < wanted[label].last.0
    })

    below = rows.filter(row => row.line == above.line)
    drawn = around.filter(label => below.any(row => row.roles.has(:underline(label))))
    expect drawn.size == min(around.size, 1)
    expect drawn.any(label => wanted[label].is_primary)
      == around.any(label => wanted[label].is_primary)
  }
}

test "sources, lines and rails are as the model has them" (
  lengths: Lengths,
  picks: Picks,
  context_lines: Context,
  context_columns: Context,
  is_shortened: Bool,
) {
  wanted = picks.map(pick => wanted_of(pick, lengths))
  shorten_over: Size? = if is_shortened { 0 } else { none }
  listings = draw(wanted, lengths, Options { context_lines, context_columns, shorten_over })

  var leaders = List<Wanted>()
  for each in wanted.filter(each => each.is_primary) + wanted {
    if not leaders.any(leader => leader.source == each.source) { leaders.push(each) }
  }

  expect listings.map(listing => listing.location)
    == leaders.map(each => "{each.source}:{each.first.0 + 1}:{each.first.1 + 1}")
  for at, Listing { rows, .. } in listings {
    source = leaders[at].source
    expect_lines(rows, wanted.filter(each => each.source == source), lengths.size, context_lines)
    expect_shared_underlines(rows, wanted, source)
    for label, each in wanted {
      if each.source != source { continue }
      expect_underlines(rows, label, each)
      if each.first.0 < each.last.0 { expect_rail(rows, label) }
    }
  }
}
