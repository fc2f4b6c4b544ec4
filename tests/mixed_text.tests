// The texts, spans and options that fitting.tests and indents.tests both draw. They're meant to be
// measured by `odd_width`.

import excerpt { Span }
import ./helpers { span_between }

pub table Character | text: Str {
  letter            | "a"
  space             | " "
  greek             | "α"
  invisible         | "ω"
  escape            | "\u{1b}"
  tab               | "\t"
  lf                | "\n"
  crlf              | "\r\n"
}

pub type Count = Size where 1 <= it <= 11
pub data Run { character: Character, count: Count }
pub type Runs = List<Run> where it.size <= 10

pub fn text_of(runs: Runs) -> Text {
  runs.map(run => run.character.text.repeat(run.count)).join("")
}

pub data Pick { from: u8, to: u8, is_primary: Bool, text: Runs }
pub type Picks = List<Pick> where it.size <= 5

pub fn Pick.span_in(self, text: Str) -> Span { span_between(text, @from, @to) }

pub type PageWidth = Size where it <= 50
pub type TabStop = Size where 1 <= it <= 8
pub type Reach = Size where it <= 12
