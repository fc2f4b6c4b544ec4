// The rows of a diagnostic, as they're collected before their gutters are drawn.

part proofs/sheet

// What a segment is for. A number is the position of a label in its diagnostic.
pub type Role =
  | padding
  | severity
  | message
  | frame  // Line numbers and the bar beside them.
  | location
  | source
  | omitted  // The "..." in a line that's been shortened.
  | underline(Size)
  | connector(Size)  // The lines that join a label to its underlines.
  | label(Size)
  | title  // The "note:" before a note, or the "help:" before a fix.
  | note
  | fix
  | removed
  | added

// A run of text in one row, before it's given its label's style. Everything on a page is one, so
// nothing on it can control the terminal.
pub type Segment { pub readonly text: Text, pub readonly role: Role }
  claim is_safe(@text)

pub fn Segment.new(take text: Text, role: Role) -> Segment {
  proved require is_safe(text)

  Segment { text, role }
}

// What's drawn between a row's line number and its contents.
pub table Gutter | sign: Str | role: Role {
  bar            | " |"      | :frame
  gap            | " :"      | :frame
  location       | "-->"     | :frame
  note           | " ="      | :frame
  removed        | " -"      | :removed
  added          | " +"      | :added
  remark         | ` \`      | :frame
  continued      | "  "      | :padding
}

// A row with no gutter starts at the left edge.
data Row { gutter: Gutter?, line: Size?, is_continued: Bool, segments: List<Segment> }

// The width of a page, and the highest line that it will show, whose number widens every gutter.
pub data Bounds { page_width: Size, last_line: Size? }

// However narrow the page is, a line or a message gets this many columns.
pub const min_room = 20

pub type Room = Size where it >= min_room

pub type Sheet { rows: List<Row>, bounds: Bounds? }

pub fn Sheet.new(bounds: Bounds?) -> Sheet { Sheet { rows: [], bounds } }

// The room for what begins `indent` columns after a gutter. It's none if the page has no width.
pub fn Sheet.room(self, gutter: Gutter?, indent: Int = 0) -> Room? {
  proved require indent >= 0

  bounds = try @bounds
  margin = gutter.map(each => number(bounds.last_line).size + each.sign.size + 1) else 0
  left = bounds.page_width - margin
  if indent < left - min_room { left - indent } else { min_room }
}

// `line` is the line of the source that the row shows, counting from 0. If the row continues that
// line after a fold, it has a dot in place of the number.
pub fn Sheet.add(
  edit self,
  gutter: Gutter?,
  take segments: List<Segment> = [],
  line: Size? = none,
  is_continued: Bool = false,
) {
  segments.retain(segment => not segment.text.is_empty())
  while segments.last() is some(last) and last.role is :padding { _ = segments.pop() }
  @rows.push(Row { gutter, line, is_continued, segments })
}

pub fn Sheet.add_location(edit self, location: Str) {
  @add(:location, [Segment(escaped(location), :location)])
  @add(:bar)
}

// Puts each row's gutter in front of it.
pub fn Sheet.finish(take self) -> List<List<Segment>> {
  digits = @rows.map(row => number(row.line).size).max() else 0
  var finished = List<List<Segment>>()
  for row in take @rows {
    var segments = List<Segment>()
    if row.gutter is some(gutter) and (gutter is not :continued or not row.segments.is_empty()) {
      place: Text = if row.is_continued { "." } else { number(row.line) }
      text = place.pad_start(digits) + gutter.sign
      proof printable_is_safe(text)
      segments.push(Segment(text, gutter.role))
      if not row.segments.is_empty() { segments.push(padding(1)) }
    }

    segments.append(take row.segments)
    finished.push(segments)
  }

  finished
}

fn number(line: Size?) -> Text {
  claim is_printable(result)

  if line is some(index) { "{index + 1}" } else { "" }
}

pub fn padding(columns: Size) -> Segment {
  spaces = " ".repeat(columns)
  Segment(spaces, :padding)
}

// Escapes, as in "<U+001B>", each character that could move the cursor, reorder the row or send
// a command to a terminal.
pub fn escaped(text: Str) -> Text {
  claim is_safe(result)
  claim if is_safe(text) { result == text }

  var safe = ""
  for c in text.chars {
    invariant is_safe(safe)
    invariant if is_safe(text) { safe + _rest == text }

    if c.is_unsafe_to_print() { safe.add(escape_of(c)) } else { safe.push_char(c) }
  }

  safe
}

// Spells out every character, for text that would otherwise be invisible.
pub fn spelled_out(text: Str) -> Text {
  claim is_safe(result)

  var spelled = ""
  for c in text.chars {
    invariant is_safe(spelled)

    spelled.add(escape_of(c))
  }

  spelled
}

fn escape_of(c: Char) -> Text { "<U+{Int(c).hex(4).upper_ascii()}>" }

// Every real text is short enough, but a proof's text needn't be.
pub spec fn is_safe(text: Str) -> Bool {
  text.size <= Size.max_items() and every c in text.chars { not c.is_unsafe_to_print() }
}

// Whether it's all ASCII letters, digits, punctuation and spaces.
pub spec fn is_printable(text: [u8]) -> Bool {
  every byte in text { ' ' <= byte <= '~' }
}
