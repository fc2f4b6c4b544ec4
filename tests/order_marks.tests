// Fixes that move the byte order mark that begins a source.

import excerpt { Fix, Options }
import ./helpers { Draft, change, one_column, page_of, preview, report_of }

const mark = "\u{feff}"

test "a mark that a fix inserts text before is shown on both sides" {
  options = each(Options {}, Options { width: one_column })
  expect preview("{mark}abc\n", [change(0, 0, "// c\n")], options) == """
    1 - <U+FEFF>abc
      | --------
    1 + // c
    2 + <U+FEFF>abc
      | ++++++++
    """
  expect preview("{mark}abc\n", [change(0, 0, "x"), change(3, 4, "")], options) == """
    1 - <U+FEFF>abc
      | ---------
    1 + x<U+FEFF>bc
      | +++++++++
    """
}

test "the mark's line is shown even if it has a twin" {
  expect preview("{mark}\n", [change(0, 0, "{mark}\n")])
    == "1 - <U+FEFF>\n1 + <U+FEFF>\n2 + <U+FEFF>"
  expect preview("{mark}\n{mark}\n", [change(0, 0, "x\n"), change(3, 7, "")])
    == "1 - <U+FEFF>\n2 - <U+FEFF>\n1 + x\n2 + <U+FEFF>"
}

test "a replacement that only puts text before the mark moves it too" {
  text = "{mark}a\nb\n"
  expect preview(text, [change(0, text.size, "// c\n{text}")])
    == "1 - <U+FEFF>a\n1 + // c\n2 + <U+FEFF>a"
}

test "a replacement doesn't move the mark if the fixed text begins with one too" {
  text = "{mark}a\nb\n"
  expect preview(text, [change(0, 7, "{mark}// c\n{text}")]) == "1 + <U+FEFF>// c"
}

test "a later U+FEFF isn't mistaken for a mark that's replaced" {
  expect preview("{mark}{mark}b\n", [change(0, 3, "a"), change(6, 6, mark)]) == """
    1 - <U+FEFF>{mark}b
      | --------
    1 + a{mark}<U+FEFF>b
      | +++++++++
    """
}

test "a mark that isn't moved, or doesn't begin its source, isn't shown" {
  expect preview("{mark}abc\n", [change(3, 3, "// c\n")])
    == "1 - {mark}abc\n1 + {mark}// c\n2 + abc"
  expect preview("{mark}a\nb\n", [change(0, 0, ""), change(5, 6, "c")]) == "2 - b\n2 + c"
  expect preview("a\n{mark}b\n", [change(2, 2, "x\n")]) == "2 + x"
}

table Character | text: Str {
  letter        | "a"
  feff          | "\u{feff}"
  lf            | "\n"
}

type Run = List<Character> where it.size <= 3
type Header = List<Character> where 1 <= it.size <= 3
data Step { kept: Run, taken: Run, given: Run }
type Steps = List<Step> where it.size <= 2

fn text_of(run: [Character]) -> Text { run.map(character => copy character.text).join("") }

// Whether the page spells out the mark that follows `header`, in the row with this sign.
fn shows_mark(page: Str, sign: Str, header: Str) -> Bool {
  gutter = "{header.count("\n") + 1} {sign} "
  row = page.lines().first_where(each => each.trim_start().starts_with(gutter)) else return false
  shown = row.trim_start().trim_prefix(gutter).replace("<U+FEFF>", "!").char_list()
  shown.get(header.split('\n').last()?.char_count() else 0) == '!'
}

test "wherever an insertion moves the mark, it's spelled out there and where it was" (
  header: Header,
  steps: Steps,
) {
  var draft = Draft { text: mark, edits: [change(0, 0, text_of(header))] }
  var after = text_of(header) + mark
  for step in steps {
    draft.keep(text_of(step.kept))
    after.add(text_of(step.kept))
    if draft.swap(text_of(step.taken), text_of(step.given)) { after.add(text_of(step.given)) }
  }

  Draft { text: before, edits, .. } = draft
  shortest = Options { width: one_column, shorten_over: 0, context_columns: 0 }
  fixes = [Fix { message: "it", edits }]
  page = "{page_of(before, report_of(fixes: fixes), each(Options {}, shortest))}"
  expect (page == "error:\nhelp: it") == (before == after)
  if before == after { return }
  expect shows_mark(page, "-", "") and shows_mark(page, "+", text_of(header))
}

test "a fix that moves the mark, but changes nothing, shows only its message" {
  fixes = [Fix { message: "it", edits: [change(0, 0, mark), change(3, 6, "")] }]
  expect "{page_of("{mark}{mark}a\n", report_of(fixes: fixes))}" == "error:\nhelp: it"
}
