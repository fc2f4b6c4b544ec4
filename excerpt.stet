// Draws labelled spans, notes and suggested fixes beneath excerpts of any text.

pub module

// This covers the modules in src/ too. If code is generic or reaches the width function, a user's
// release proves its guards again, without our claims. So a guard that needs them goes in a helper
// such as `source_at`. slow/as_user.sh checks that a user can release.
must only panic explicitly

import unicode
import ./src/context { last_shown_line }
import ./src/edits {
  can_apply, edited, edits_by_source, edits_fault, first_span, group_splices, have_fault, splice,
}
import ./src/listing { add_listing }
import ./src/markers { Marker }
import ./src/messages { add_titled }
import ./src/preview { add_preview, last_previewed_line }
import ./src/sheet { Bounds, Sheet, escaped, is_safe }
import ./src/source
import ./src/symbols { Line, Measure }

pub type TabWidth = symbols.TabWidth

pub type Source = source.Source
pub type Span = source.Span
pub type SpanFault = source.SpanFault
pub type Edit = edits.Edit
pub type EditFault = edits.EditFault
pub type Role = sheet.Role

// The severity is printed as it would be in a string, as in "error: the message".
pub data Diagnostic<Severity: Owned, Style: Owned> {
  severity: Severity,
  message: Text,
  labels: List<Label<Style>> = [],
  notes: List<Text> = [],
  fixes: List<Fix> = [],
}

// A primary label points at the problem itself, with ^^^, and any other gives background, with ---.
// Its style is handed back in each segment that's drawn for it.
pub data Label<Style: Owned> {
  span: Span,
  message: Text = "",
  is_primary: Bool = true,
  style: Style? = none,
}

// Edits that are made together. Their spans are all in the original texts, and may be in any order.
pub data Fix { message: Text, edits: List<Edit> }

// Why a diagnostic wasn't rendered. Labels and fixes are numbered by their position, from 0.
pub type Refusal = bad_label(label: Size, fault: SpanFault) | bad_fix(fix: Size, fault: EditFault)

pub Refusal is Shown {
  fn text(self) -> Text {
    match self {
      :bad_label(label, fault) => "label {label} has a bad span: {fault}"
      :bad_fix(fix, fault) => "fix {fix} can't be applied: {fault}"
    }
  }
}

pub data Options {
  // The distance between tab stops, which are counted from the start of each line.
  tab_width: TabWidth = 4,
  // The number of columns that the display gives to a symbol, such as a letter with its accents.
  // It has to be 1 for printable ASCII, in which padding, underlines, marks and escapes are drawn.
  width: fn(Str) -> Size = default_width,
  // How many lines to show above and below each end of a label's span. Others are left out.
  context_lines: Size = 1,
  // A line that's wider than this is shortened. With none, every line is shown whole.
  shorten_over: Size? = 120,
  // How many columns a shortened line keeps around each end of a span, and around each edit.
  context_columns: Size = 40,
  // The columns that the page has to fit in. With none, a row may be of any width.
  page_width: Size? = none,
  // The most columns of indent that all of an excerpt's lines may share. Any more are dropped from
  // each line, as far as the labels allow. With none, the whole indent is shown.
  indent_limit: Size? = none,
}

// Gives 2 for East Asian wide characters and emoji, 0 for a symbol that takes no room, and
// otherwise 1, as most terminals do.
pub fn default_width(symbol: Str) -> Size { unicode.display_width(symbol) }

// A run of text in one row. It has a style if it's drawn for a label that has one.
pub data Segment<Style: Owned> { text: Text, role: Role, style: Style? }

// A diagnostic that's been laid out.
pub data Page<Style: Owned> { rows: List<List<Segment<Style>>> }

// Lays out a diagnostic. Each of its spans names one of `sources` by its position.
pub fn render<Severity: Owned + Shown, Style: Owned + Copy>(
  sources: [Source],
  diagnostic: Diagnostic<Severity, Style>,
  options: Options = Options {},
) -> Page<Style> fails Refusal {
  spec are_labels_inside = every label in diagnostic.labels { label.span.is_inside(sources) }
  spec can_fixes_apply = every fix in diagnostic.fixes { can_apply(sources, fix.edits) }

  claim succeeds == (are_labels_inside and can_fixes_apply)

  // A refusal names the first bad label, or else the first bad fix, and its reason is true.
  claim if fails :bad_label(index, fault) {
    index < diagnostic.labels.size
      and diagnostic.labels[index].span.has_fault(sources, fault)
      and diagnostic.labels.find_where(label => not label.span.is_inside(sources)) == index
  }

  claim if fails :bad_fix(index, fault) {
    are_labels_inside
      and index < diagnostic.fixes.size
      and have_fault(sources, diagnostic.fixes[index].edits, fault)
      and diagnostic.fixes.find_where(fix => not can_apply(sources, fix.edits)) == index
  }

  // Nothing on the page can move the cursor, reorder a row or send a command to the terminal.
  claim if succeeds { result.is_safe_to_print() }

  for index, label in diagnostic.labels {
    if label.span.fault(sources) is some(fault) { fail :bad_label(index, fault) }
  }

  for index, fix in diagnostic.fixes {
    if edits_fault(sources, fix.edits) is some(fault) { fail :bad_fix(index, fault) }
  }

  lay_out(sources, diagnostic, options)
}

fn lay_out<Severity: Owned + Shown, Style: Owned + Copy>(
  sources: [Source],
  diagnostic: Diagnostic<Severity, Style>,
  options: Options,
) -> Page<Style> {
  proved require every label in diagnostic.labels { label.span.is_inside(sources) }
  proved require every fix in diagnostic.fixes { can_apply(sources, fix.edits) }
  claim result.is_safe_to_print()

  measure = Measure {
    tab_width: options.tab_width,
    width: options.width,
    shorten_over: options.shorten_over,
    context_columns: options.context_columns,
  }

  labels = diagnostic.labels
  groups = markers_by_source(sources, labels)
  var drawn = Sheet(options.page_width.map(page_width => {
    Bounds {
      page_width,
      last_line: last_line(sources, groups, diagnostic.fixes, options.context_lines),
    }
  }))

  severity = sheet.Segment(escaped("{diagnostic.severity}:"), :severity)
  indent = Line(severity.text, measure).width()
  add_titled(edit drawn, none, severity, indent, diagnostic.message, :message, measure)

  for position, markers in groups {
    add_listing(
      edit drawn,
      source_at(sources, position),
      markers,
      measure,
      options.context_lines,
      options.indent_limit,
    )
    drawn.add(:bar)
  }

  for text in diagnostic.notes {
    title = sheet.Segment("note:", :title)
    add_titled(edit drawn, :note, title, title.text.size, text, :note, measure)
  }

  for fix in diagnostic.fixes {
    title = sheet.Segment("help:", :title)
    add_titled(edit drawn, none, title, title.text.size, fix.message, :fix, measure)
    for changes in edits_by_source(fix.edits) {
      proof group_splices(sources, fix.edits, changes)
      add_preview(edit drawn, source_at(sources, first_span(changes).source), changes, measure)
    }
  }

  Page { rows: drawn.finish().map(row => row.map(segment => styled(segment, labels))) }
}

// The highest line on the page. Every margin depends on it, so it's found before anything is
// folded.
fn last_line(
  sources: [Source],
  groups: Map<Int, List<Marker>>,
  fixes: [Fix],
  context_lines: Size,
) -> Size? {
  proved require are_groups_in(sources, groups)
  proved require every fix in fixes { can_apply(sources, fix.edits) }

  var lines = List<Size>()
  for position, markers in groups {
    if last_shown_line(sources[position], markers, context_lines) is some(line) { lines.push(line) }
  }

  for fix in fixes {
    for changes in edits_by_source(fix.edits) {
      proof group_splices(sources, fix.edits, changes)
      source = sources[first_span(changes).source]
      if last_previewed_line(source, changes) is some(line) { lines.push(line) }
    }
  }

  lines.max()
}

// This isn't generic, so that its guard can rely on claims. See the top of this file.
fn source_at(sources: [Source], position: Int) -> read Source {
  proved require 0 <= position < sources.size

  sources[position]
}

// Primary labels come first, so the page opens with the source and the location of the problem.
fn markers_by_source<Style: Owned>(
  sources: [Source],
  labels: [Label<Style>],
) -> Map<Int, List<Marker>> {
  proved require every label in labels { label.span.is_inside(sources) }
  claim are_groups_in(sources, result)

  var groups = Map<Int, List<Marker>>()
  for is_primary in [true, false] {
    for index, label in labels {
      invariant are_groups_in(sources, groups)

      if label.is_primary != is_primary { continue }
      marker =
        Marker(source_at(sources, label.span.source), label.span, index, is_primary, label.message)
      groups.get_or_insert(label.span.source, []).push(marker)
    }
  }

  groups
}

spec fn are_groups_in(sources: [Source], groups: Map<Int, List<Marker>>) -> Bool {
  every position, markers in groups {
    0 <= position < sources.size
      and markers.size > 0
      and every marker in markers { marker.is_in(sources[position]) }
  }
}

fn styled<Style: Owned + Copy>(segment: sheet.Segment, labels: [Label<Style>]) -> Segment<Style> {
  style = match segment.role {
    :underline(label) | :connector(label) | :label(label) =>
      (labels.get(label) else panic("a segment is drawn for one of the labels")).style
    else => none
  }

  Segment { text: segment.text, role: segment.role, style }
}

// Joins the rows with line endings, and puts none after the last. `decorate` may wrap each segment
// in colors or markup, but the columns only line up if it leaves the segment's width alone.
pub fn Page.paint(self, decorate: fn(Segment<Style>) -> Text) -> Text {
  var painted = ""
  for index, row in @rows {
    if index > 0 { painted.push('\n') }
    for segment in row { painted.add(decorate(segment)) }
  }

  painted
}

pub Page<Style: Owned> is Shown {
  fn text(self) -> Text { @paint(segment => segment.text) }
}

spec fn Page.is_safe_to_print(self) -> Bool {
  every row in @rows {
    every segment in row { is_safe(segment.text) }
  }
}

// The whole text of a source after a fix. `source` is its position.
pub data Fixed { source: Size, text: Text }

// Returns the new text of each source that the fix has an edit for, in the order of `sources`.
pub fn Fix.apply(self, sources: [Source]) -> List<Fixed> fails EditFault {
  claim succeeds == can_apply(sources, @edits)
  claim if fails fault { have_fault(sources, @edits, fault) }
  claim if succeeds {
    every fixed in result {
      fixed.source < sources.size
        and fixed.text == edited(sources[fixed.source].text, fixed.source, @edits)
    }
  }

  claim if succeeds {
    every change in @edits {
      any fixed in result { fixed.source == change.span.source }
    }
      and every fixed in result {
        any change in @edits { fixed.source == change.span.source }
      }
      and every j in 0..result.size {
        every i in 0..j { result[i].source < result[j].source }
      }
  }

  if edits_fault(sources, @edits) is some(fault) { fail fault }
  edits_by_source(@edits).map(changes => {
    proof group_splices(sources, @edits, changes)
    position = changes[0].span.source
    text = sources[position].text
    Fixed { source: position, text: splice(text, 0, text.size, changes) }
  })
}
