// Labels lines that are mostly indent, and compares the underlines with those that have no limit.
// This doesn't ask how much is dropped, but whether a reader still sees what each label is about.

import excerpt { Options, Span }
import ./helpers { bytes, page_of, primary, report_of, texts_of }

table Blank | text: Str {
  space     | " "
  tab       | "\t"
}

type Indent = List<Blank> where it.size <= 3
data Line { indent: Indent, is_blank: Bool, is_crlf: Bool }
type Lines = List<Line> where 1 <= it.size <= 3
type Limit = Size where it <= 3

fn Line.text(self) -> Text {
  indent = @indent.map(blank => copy blank.text).join("")
  indent + (if @is_blank { "" } else { " a" }) + (if @is_crlf { "\r\n" } else { "\n" })
}

// Returns the span's underlines, from top to bottom. It isn't the page's only label.
fn underlines(text: Str, span: Span, indent_limit: Size?) -> List<Text> {
  labels = [primary(bytes(text.size, text.size)), primary(span)]
  texts_of(page_of(text, report_of(labels), Options { indent_limit }), :underline(1))
}

test "no span loses either end to the indent limit" (lines: Lines, limit: Limit) {
  text = lines.map(line => line.text()).join("")
  for start in 0..text.size {
    for end in start..=text.size {
      whole = underlines(text, bytes(start, end), none)
      moved = underlines(text, bytes(start, end), limit)

      // For a span within one line, the first underline is all of it.
      expect moved[0] == whole[0]
      if whole.last() == `\` { continue }
      expect moved.last() != `\`
    }
  }
}
