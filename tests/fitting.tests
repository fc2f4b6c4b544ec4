// Checks that a page fits and loses nothing, by comparing it with the same page with no width. It
// doesn't ask where the folds are, but unlike fitting_model.tests it has fixes, many rails and
// shortened lines.

import excerpt { Fix, Label, Options, Page, Role, Segment }
import ./helpers { Color, Report, bytes, change, odd_width, page_of, primary, texts_of }
import ./mixed_text { PageWidth, Picks, Reach, Runs, TabStop, text_of }

fn columns(row: [Segment<Color>]) -> Size {
  row.sum(segment => segment.text.char_list().sum(c => odd_width("{c}")))
}

// A line as its pieces join to give it, and the underlines or marks below them, by their columns in
// the whole line. Spans of several lines may share an underline, so theirs aren't told apart.
data Joined {
  gutter: Text,
  shown: List<(Char, Role)> = [],
  width: Size = 0,
  below: Set<(Int, Text)> = Set(),
}

// Also expects that each row fits. No symbol here is wider than 20 columns.
fn read_lines(page: Page<Color>, is_long: [Bool], page_width: Size?) -> List<Joined> {
  var lines = List<Joined>(), margin = 0, piece_start = 0
  for row in page.rows {
    last = row.last() else continue
    if last.role is :location { continue }
    gutter = row[0].text.words().list()
    if gutter is [number, sign] {
      if number != "." { lines.push(Joined { gutter: row[0].text }) }
      edit line = lines[lines.size - 1]
      text = row[1..].filter(each => each.role is :source | :omitted | :removed | :added)

      // The excerpt's first row has text, and so shows how wide the rails are.
      if lines.size == 1 and number != "." { margin = columns(row) - columns(text) }
      if sign != "|" { margin = row[0].text.size + 1 }
      piece_start = line.width
      line.width += columns(text)
      line.shown += text.flat_map(each => each.text.char_list().map(c => (c, each.role)))
    } else {
      for at, Segment { text, role, .. } in row {
        if role is not :underline(_) | :removed | :added { continue }
        is_shared = role is :underline(label) and is_long[label] and text != `\`
        start = piece_start + columns(row[..at]) - margin
        for column in start..start + text.size {
          lines[lines.size - 1].below.add((column, if is_shared { "" } else { "{role}{text[0]}" }))
        }
      }
    }

    left = if last.role is :message | :note | :fix { columns(row[..row.size - 1]) } else { margin }
    if page_width is some(most) and last.role is not :severity | :title {
      expect columns(row) <= max(most, left + 20)
    }
  }

  lines
}

fn expect_only_spaces_lost(whole: [Text], rows: [Text]) {
  var rest = whole.join("\n")
  for row in rows {
    (skipped, after) = rest.cut_text(row)
    expect skipped.trim().is_empty() and after is not none
    rest = copy (after else "")
  }

  expect rest.trim().is_empty()
}

test "no row is wider than the page, and nothing is lost" (
  runs: Runs,
  picks: Picks,
  message: Runs,
  page_width: PageWidth,
  tab_width: TabStop,
  reach: Reach?,
) {
  text = "a{text_of(runs)}"
  var labels = picks.map(pick => {
    Label<Color> {
      span: pick.span_in(text),
      message: text_of(pick.text),
      is_primary: pick.is_primary,
    }
  })

  labels.push(primary(bytes(0, 1)))
  fixes = picks.map(pick => {
    span = pick.span_in(text)
    Fix { message: text_of(message), edits: [change(span.start, span.end, text_of(pick.text))] }
  })

  notes = [text_of(message)].list()
  report = Report { severity: :error, message: text_of(message), labels, notes, fixes }
  options = Options {
    tab_width,
    width: odd_width,
    shorten_over: reach.map(_ => Size(25)),
    context_columns: reach else 0,
  }

  whole = page_of(text, report, options)
  fitted = page_of(text, report, Options { ..options, page_width })
  is_long = labels.map(label => {
    text.bytes[label.span.start..max(label.span.start, label.span.end - 1)].has('\n')
  })

  expect read_lines(fitted, is_long, page_width) == read_lines(whole, is_long, none)
  for role in [Role.message, :note, :fix].list()
      + List.filled_by(labels.size, at => Role.label(at)) {
    expect_only_spaces_lost(texts_of(whole, role), texts_of(fitted, role))
  }

  // A page that's wide enough for everything is as it would be with no width.
  expect page_of(text, report, Options { ..options, page_width: 1 << 56 }) == whole
}
