// Reads generated pages back as a display would show them, and compares them with a model that
// knows each symbol's width from a table and calls nothing in the package.

import excerpt { Label, Options, Page, Role, Span }
import ./helpers { Color, page_of, report_of, span_between }

table Symbol | text: Str      | shown: Str     | width: Size {
  letter     | "a"            | "a"            | 1
  wide       | "語"           | "語"           | 2
  accented   | "e\u{301}"     | "e\u{301}"     | 1
  emoji      | "👩\u{200d}🔬" | "👩\u{200d}🔬" | 2
  invisible  | "\u{200b}"     | "\u{200b}"     | 0
  escape     | "\u{1b}"       | "<U+001B>"     | 8
  tab        | "\t"           | ""             | 0
  lf         | "\n"           | ""             | 0
  crlf       | "\r\n"         | ""             | 0
}

// A symbol of the text, and where it should be shown. Lines count from 1.
data Placed { start: Size, end: Size, line: Size, column: Size, width: Size }

data Model { text: Text, symbols: List<Placed>, lines: List<Text> }

fn model_of(symbols: [Symbol], tab_width: Size) -> Model {
  var model = Model { text: "", symbols: [], lines: [""] }, column = 0
  for symbol in symbols {
    start = model.text.size
    line = model.lines.size
    width = if symbol is :tab {
      (column / tab_width + 1) * tab_width - column
    } else {
      symbol.width
    }

    model.text.add(symbol.text)
    model.symbols.push(Placed { start, end: model.text.size, line, column, width })
    model.lines[line - 1].add(if symbol is :tab { " ".repeat(width) } else { symbol.shown })
    column += width
    if symbol is :lf | :crlf {
      model.lines.push("")
      column = 0
    }
  }

  model
}

// The columns of the symbols on a line that have a byte of the span.
fn Model.covered(self, span: Span, line: Size) -> List<Int> {
  @symbols
    .filter(
      symbol => symbol.line == line and max(symbol.start, span.start) < min(symbol.end, span.end)
    )
    .flat_map(symbol => List.filled_by(symbol.width, i => symbol.column + i))
}

fn Model.line_at(self, offset: Int) -> Size { @text[..offset].count("\n") + 1 }

// Where the symbol that has this byte begins.
fn Model.column_at(self, offset: Int) -> Size {
  if @symbols.first_where(symbol => offset < symbol.end) is some(symbol) { return symbol.column }
  @symbols.filter(symbol => symbol.line == @lines.size).sum(symbol => symbol.width)
}

// A segment, with the source line that it's on or below and its column within that line.
data Seen { role: Role, text: Text, line: Size, column: Int }

fn read_page(page: Page<Color>) -> List<Seen> {
  // Everything to the left of a line or an underline is ASCII, so its size is its width.
  var seen = List<Seen>(), line = 0, left: Int? = none
  for row in page.rows[3..] {
    if row[0].text.trim_suffix("|").trim().to_int() is some(number) { line = number }
    var column = 0
    for segment in row {
      if segment.role is :source {
        expect (left else column) == column
        left = column
      }

      seen.push(Seen { role: segment.role, text: segment.text, line, column })
      column += segment.text.size
    }
  }

  seen.map(each => Seen { ..each, column: each.column - (left else 0) })
}

type TabStop = Size where 1 <= it <= 8
type Context = Size where it <= 2
data Pick { from: u8, to: u8, is_primary: Bool }
type Picks = List<Pick> where it.size <= 8

// A span may begin or end at any character, even in the middle of a symbol or of a CR LF.
fn labels_for(text: Str, picks: [Pick]) -> List<Label<Color>> {
  List.filled_by(picks.size, index => {
    pick = picks[index]
    span = span_between(text, pick.from, pick.to)
    Label<Color> { span, message: "label {index}.\nmore {index}.", is_primary: pick.is_primary }
  })
}

test "underlines and labels are where the model puts them" (
  symbols: List<Symbol>,
  picks: Picks,
  tab_width: TabStop,
  context_lines: Context,
) {
  // The text begins with a labelled letter, so some row always shows where the margin ends.
  model = model_of([Symbol.letter].list() + symbols, tab_width)
  labels = labels_for(model.text, picks + [Pick { from: 0, to: 1, is_primary: true }].list())
  options = Options { tab_width, context_lines, shorten_over: none }
  page = page_of(model.text, report_of(labels), options)
  seen = read_page(page)

  lines = seen.filter(each => each.role is :source)
  for line in lines { expect line.text == model.lines[line.line - 1] }
  for i in 1..lines.size { expect lines[i - 1].line < lines[i].line }

  for index, label in labels {
    span = label.span
    first = model.line_at(span.start)
    last = 1 + model.text.bytes[..max(span.start, span.end - 1)].count(byte => byte == '\n')
    underlines = seen.filter(each => each.role == :underline(index))
    for line in [first, last] { expect underlines.count(each => each.line == line) == 1 }
    for underline in underlines { expect_exact(underline, label, model) }

    // The lines between its ends have an underline as wide as they are, though it may be shared.
    for line in lines.filter(each => first < each.line < last) {
      width = model.covered(span, line.line).size
      expect width == 0 or seen.any(each => {
        each.role is :underline(_) and each.line == line.line and each.text.size == width
      })
    }

    expect "{page}".count("label {index}.") == 1 and "{page}".count("more {index}.") == 1
    words = seen.filter(each => each.role == :label(index))
    expect words.size == 2 and words.all(each => each.line == last)
    end = underlines[underlines.size - 1]
    expect words.all(
      each => each.column == end.column or each.column == end.column + end.text.size + 1
    )
  }
}

fn expect_exact(underline: Seen, label: Label<Color>, model: Model) {
  covered = model.covered(label.span, underline.line)
  if covered.is_empty() {
    is_first_line = underline.line == model.line_at(label.span.start)
    expect underline.text == `\`
    expect underline.column == if is_first_line { model.column_at(label.span.start) } else { 0 }
  } else {
    expect underline.text == (if label.is_primary { "^" } else { "-" }).repeat(covered.size)
    expect List.filled_by(underline.text.size, i => underline.column + i) == covered
  }
}
