// Draws an excerpt on a page of some width, with or without an indent limit, and wraps a message.
// It works slowly and straight from the rules in README.md and NOTES.md, knows each symbol's width
// from a table, and calls nothing in the package.

import excerpt { Label, Options, render }
import ./helpers { Color, Report, bytes, listing, trimmed }

table Symbol | text: Str  | shown: Str | width: Size {
  letter     | "a"        | "a"        | 1
  space      | " "        | " "        | 1
  wide       | "語"       | "語"       | 2
  accented   | "e\u{301}" | "e\u{301}" | 1
  invisible  | "\u{200b}" | "\u{200b}" | 0
  escape     | "\u{1b}"   | "<U+001B>" | 8
  tab        | "\t"       | " "        | 1
}

type Count = Size where it <= 9
data Run { symbol: Symbol, count: Count, then_space: Bool }
type Runs = List<Run> where it.size <= 7
type Lines = List<Runs> where 1 <= it.size <= 3

fn symbols_of(runs: Runs) -> List<Symbol> {
  runs.flat_map(run => {
    List.filled(run.count, run.symbol)
      + List.filled(if run.then_space { 1 } else { 0 }, Symbol.space)
  })
}

fn text_of(lines: Lines) -> Text {
  lines.map(runs => symbols_of(runs).map(symbol => "{symbol.text}").join("") + "\n").join("")
}

// A symbol as it's shown, and the offset of its first byte.
data Cell { shown: Text, width: Int, is_space: Bool = false, offset: Int = 0 }

fn cell_of(symbol: Symbol) -> Cell {
  Cell { shown: symbol.shown, width: symbol.width, is_space: symbol is :space | :tab }
}

fn width(cells: [Cell]) -> Int { cells.sum(cell => cell.width) }

fn shown(cells: [Cell]) -> Text { cells.map(cell => cell.shown).join("") }

fn fitting(cells: [Cell], room: Int) -> Size {
  var count = min(cells.size, 1)
  while count < cells.size and width(cells[..count + 1]) <= room { count += 1 }
  count
}

fn fold(cells: [Cell], room: Int) -> List<List<Cell>> {
  var count = fitting(cells, room)
  if count == cells.size { return [copy cells] }
  if cells[..count].find_last_where(cell => cell.is_space) is some(space)
      and cells[..space].any(cell => not cell.is_space) {
    count = space + 1
  }

  [copy cells[..count]].list() + fold(cells[count..], room)
}

// This goes a word at a time, where the package goes a row at a time.
fn wrap(cells: [Cell], room: Int) -> List<Text> {
  var rows = List<Text>(), row = List<Cell>(), gap = List<Cell>()
  for run in cells.chunks_by(cell => cell.is_space) {
    if run[0].is_space {
      gap = copy run
      continue
    }

    if not gap.is_empty() and width(row) + width(gap) + width(run) > room {
      rows.push(shown(row))
      row = []
      gap = []
    }

    row = row + gap + run
    gap = []
    while fitting(row, room) < row.size {
      rows.push(shown(row[..fitting(row, room)]))
      row = copy row[fitting(row, room)..]
    }
  }

  rows + [shown(row)].list()
}

// A label, or the part of one that's on a line or a piece. Then `start` and `end` are columns.
data Underline { label: Size, is_primary: Bool, start: Int, end: Int, lines: List<List<Cell>> = [] }

fn Underline.right(self) -> Int { max(@end, @start + 1) }

fn Underline.drawn(self) -> Text {
  if @start == @end { return `\` }
  (if @is_primary { "^" } else { "-" }).repeat(@end - @start)
}

fn Underline.is_cramped(self, room: Int) -> Bool {
  left = room - @right() - 1
  left < 20 and @lines.any(line => not line.is_empty() and left < width(line))
}

// The label's rows. The first is drawn after `first`, and the others after the stems that pass.
fn Underline.rows(self, first: Str, passing: [Underline], column: Int, room: Int) -> List<Text> {
  texts = @lines.flat_map(line => wrap(line, room - column))
  if texts.is_empty() { return [first] }
  List.filled_by(texts.size, at => {
    (if at == 0 { copy first } else { stems(passing) }).pad_end(column) + texts[at]
  })
}

fn stems(underlines: [Underline]) -> Text {
  var row = ""
  for underline in underlines { row = row.pad_end(underline.start) + "|" }
  row
}

fn Underline.alone(self, fill: Str, room: Int) -> List<Text> {
  row = fill.repeat(@start) + @drawn()
  if not @is_cramped(room) { return @rows(row, [], @right() + 1, room) }
  [row].list() + @rows("", [], min(@start, room - 20), room)
}

fn underline_rows(underlines: [Underline], room: Int) -> List<Text> {
  ordered = underlines.sorted_by(underline => (underline.start, underline.end))
  var rows = List<Text>(), waiting = ordered.filter(underline => not underline.is_cramped(room))
  while not waiting.is_empty() {
    var row = "", tier = List<Underline>()
    for underline in waiting {
      if not row.is_empty() and underline.start <= row.size { continue }
      row = row.pad_end(underline.start) + underline.drawn()
      tier.push(underline)
    }

    waiting.retain(underline => not tier.has(underline))
    last = tier.pop() else panic("the first that waits is always drawn")
    tier.retain(underline => not underline.lines.is_empty())
    beside = last.rows(row, tier, row.size + 1, room)
    rows += beside
    if beside.size == 1 and not tier.is_empty() { rows.push(stems(tier)) }
    for at, underline in reverse tier {
      rows += underline.rows(stems(tier[..at]), tier[..at], underline.start, room)
    }
  }

  rows + ordered
    .filter(underline => underline.is_cramped(room))
    .flat_map(underline => underline.alone(" ", room))
}

// A piece of a line, with the parts of the spans that are on it.
data Piece { gutter: Text, text: Text, width: Int, underlines: List<Underline> }

// `cells` is a line that has the bytes from `start` to `end`, with its ending.
fn pieces_of(
  number: Size,
  cells: [Cell],
  start: Int,
  end: Int,
  spans: [Underline],
  room: Int,
) -> List<Piece> {
  underlines = spans
    .filter(span => span.start < end and start < span.right())
    .map(span => Underline {
      ..span,
      start: width(cells.filter(cell => cell.offset < span.start)),
      end: width(cells.filter(cell => cell.offset < span.end)),
    })

  has_end_backslash = spans.any(span => {
    (start <= span.start < end or start < span.right() <= end)
      and underlines.any(
        underline => underline.label == span.label and underline.start == width(cells)
      )
  })

  folded = fold(
    cells + List.filled(if has_end_backslash { 1 } else { 0 }, Cell { shown: "", width: 1 }),
    room,
  )
  List.filled_by(folded.size, at => {
    left = folded[..at].sum(piece => width(piece))
    right = left + width(folded[at])
    text_right = min(right, width(cells))
    here =
      underlines.filter(underline => max(underline.start, left) < min(underline.right(), right))
    Piece {
      gutter: if at == 0 { "{number} |" } else { ". |" },
      text: shown(folded[at]),
      width: text_right - left,
      underlines: here.map(underline => Underline {
        ..underline,
        start: max(underline.start, left) - left,
        end: min(underline.end, right) - left,
      }),
    }
  })
}

// Whether the span needs the first of `cells`, a line that has the bytes from `start` to `end`.
fn Underline.needs_first(self, cells: [Cell], start: Int, end: Int) -> Bool {
  first = cells.first() else return false
  last = cells.last_where(cell => @start <= cell.offset < @end)
  start <= @start <= first.offset or (@end <= end and last?.offset == first.offset)
}

// Takes a column at a time from the left of every line, until one is within the limit, or a span
// needs what would go next.
fn drop_excess(edit lines: List<List<Cell>>, starts: [Int], spans: [Underline], limit: Size) {
  loop {
    indents = lines.filter_map(cells => {
      cells.find_where(cell => not cell.is_space).map(end => width(cells[..end]))
    })

    if indents.is_empty() or indents.any(indent => indent <= limit) { return }
    for at, cells in lines {
      if spans.any(span => span.needs_first(cells, starts[at], starts[at + 1])) { return }
    }

    for edit cells in lines {
      if cells.is_empty() { continue }
      cells[0].width -= 1
      _ = cells[0].shown.pop()
      if cells[0].width == 0 { _ = cells.remove(0) }
    }
  }
}

fn pieces_of_all(lines: Lines, spans: [Underline], options: Options, room: Int) -> List<Piece> {
  var all = List<List<Cell>>(), starts: List<Int> = [0], offset = 0
  for runs in lines {
    var cells = List<Cell>()
    for symbol in symbols_of(runs) {
      spaces = options.tab_width - width(cells) % options.tab_width
      cell = Cell { ..cell_of(symbol), offset }
      cells.push(
        if symbol is :tab {
          Cell { ..cell, shown: " ".repeat(spaces), width: spaces }
        } else {
          cell
        }
      )
      offset += symbol.text.size
    }

    offset += 1
    all.push(cells)
    starts.push(offset)
  }

  if options.indent_limit is some(limit) { drop_excess(edit all, starts, spans, limit) }
  var pieces = List<Piece>()
  for index, cells in all {
    pieces += pieces_of(index + 1, cells, starts[index], starts[index + 1], spans, room)
  }

  pieces
}

// `rail` is the label of the one span that has several lines, if there is one.
fn draw(pieces: [Piece], rail: Underline?, room: Int) -> Text {
  clear = if rail is none { "" } else { "  " }
  var rows = List<Text>(), margin = clear
  for at, piece in pieces {
    rows.push("{piece.gutter} {margin}{piece.text}")
    var underlines = List<Underline>(), turn: Underline? = none
    for underline in piece.underlines {
      is_last = not pieces[at + 1..].any(
        later => later.underlines.any(each => each.label == underline.label)
      )
      part = Underline { ..underline, lines: if is_last { underline.lines } else { [] } }
      if underline.label != rail?.label {
        underlines.push(part)
      } else if is_last or margin == clear {
        turn = part
      } else if underline.start < underline.end {
        underlines.insert(0, part)
      }
    }

    rows += underline_rows(underlines, room).map(row => "  | {margin}{row}")
    if turn is some(underline) {
      corner = if margin == clear { " _" } else { "|_" }
      margin = if margin == clear { "| " } else { clear }
      for index, row in underline.alone("_", room) {
        rows.push("  | {if index == 0 { corner } else { margin }}{row}")
      }
    }
  }

  trimmed(rows.join("\n"))
}

data Pick { from: u8, to: u8, is_primary: Bool, message: Lines? }
type Picks = List<Pick> where 1 <= it.size <= 5
type PageWidth = Size where it <= 50
type TabStop = Size where 1 <= it <= 24

test "a page is folded and wrapped as the model draws it" (
  lines: Lines,
  picks: Picks,
  page_width: PageWidth,
  tab_width: TabStop,
) {
  expect_as_drawn(lines, picks, page_width, tab_width, none)
}

data Indented { spaces: Count, tabs: Count, runs: ShortRuns }
type ShortRuns = List<Run> where it.size <= 5
type IndentedLines = List<Indented> where 1 <= it.size <= 3
type Limit = Size where it <= 24

test "indent is dropped before that, as the model drops it" (
  indented: IndentedLines,
  picks: Picks,
  page_width: PageWidth,
  tab_width: TabStop,
  indent_limit: Limit,
) {
  lines: Lines = indented.map(line => {
    spaces = Run { symbol: :space, count: line.spaces, then_space: true }
    tabs = Run { symbol: :tab, count: line.tabs % 4, then_space: line.tabs > 4 }
    Runs([spaces, tabs].list() + line.runs)
  })

  for limit in [0, indent_limit] { expect_as_drawn(lines, picks, page_width, tab_width, limit) }
}

fn expect_as_drawn(
  lines: Lines,
  picks: Picks,
  page_width: PageWidth,
  tab_width: TabStop,
  indent_limit: Size?,
) {
  text = text_of(lines)
  var offsets: List<Int> = [0]
  for runs in lines {
    for symbol in symbols_of(runs) + [Symbol.space].list() {
      offsets.push(offsets[offsets.size - 1] + symbol.text.size)
    }
  }

  // Only the first span may have several lines.
  var labels = List<Label<Color>>(), spans = List<Underline>(), rail: Underline? = none
  for label, Pick { from, to, is_primary, message } in picks {
    start = offsets[Int(from) % (offsets.size - 1)]
    line_end = start + text.bytes[start..].find_or_end('\n') + 1
    ends = offsets.filter(end => start <= end and (label == 0 or end <= line_end))
    end = ends[Int(to) % ends.size]
    labels.push(Label {
      span: bytes(start, end),
      is_primary,
      message: message.map(text_of) else "",
    })

    cells = message.map(each => each.map(runs => symbols_of(runs).map(cell_of))) else []
    spans.push(Underline { label, is_primary, start, end, lines: cells })
    if end > line_end { rail = spans[label] }
  }

  spans.sort_by(span => not span.is_primary)
  room = max(page_width - if rail is none { 4 } else { 6 }, 20)
  options = Options { page_width, tab_width, indent_limit, context_lines: 9, shorten_over: none }
  expect trimmed(listing(text, labels, options))
    == draw(pieces_of_all(lines, spans, options, room), rail, room)
}

test "a message is wrapped as the model wraps it" (lines: Lines, page_width: PageWidth) {
  page = render([], Report { severity: :error, message: text_of(lines) }, Options { page_width })
  rows = lines.flat_map(runs => wrap(symbols_of(runs).map(cell_of), max(page_width - 7, 20)))
  expect trimmed("{page}\n") == trimmed("error: {rows.join("\n       ")}\n")
}
