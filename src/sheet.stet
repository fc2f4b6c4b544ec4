// The rows of a diagnostic, as they're collected before the width of its line numbers is known.

part proofs/sheet

// What a piece of the output is for. A number is the position of a label in its diagnostic.
pub type Role =
  | padding
  | severity
  | message
  | frame  // Line numbers and the bar beside them.
  | location
  | source
  | omitted  // The "..." in a line that's been shortened.
  | underline(Size)
  | connector(Size)  // The lines that join a label to its underlines.
  | label(Size)
  | title  // The "note:" before a note, or the "help:" before a fix.
  | note
  | fix
  | removed
  | added

// Everything on a page is a piece, so nothing on it can control the terminal.
pub type Piece { pub readonly text: Text, pub readonly role: Role }
  claim is_safe(@text)

pub fn Piece.new(take text: Text, role: Role) -> Piece {
  proved require is_safe(text)

  Piece { text, role }
}

// What's drawn between a row's line number and its contents.
pub table Gutter | sign: Str | role: Role {
  bar            | " |"      | :frame
  gap            | " :"      | :frame
  location       | "-->"     | :frame
  note           | " ="      | :frame
  removed        | " -"      | :removed
  added          | " +"      | :added
  remark         | ` \`      | :frame
  continued      | "  "      | :padding
}

// A row with no gutter starts at the left edge.
data Row { gutter: Gutter?, line: Size?, pieces: List<Piece> }

pub type Sheet { rows: List<Row> }

pub fn Sheet.new() -> Sheet { Sheet { rows: [] } }

// `line` is the line of the source that the row shows, counting from 0.
pub fn Sheet.add(edit self, gutter: Gutter?, take pieces: List<Piece> = [], line: Size? = none) {
  pieces.retain(piece => not piece.text.is_empty())
  while pieces.last() is some(last) and last.role is :padding { _ = pieces.pop() }
  @rows.push(Row { gutter, line, pieces })
}

pub fn Sheet.add_location(edit self, location: Str) {
  @add(:location, [Piece(escaped(location), :location)])
  @add(:bar)
}

// Adds "title: message", with any later lines of the message below its first.
pub fn Sheet.add_titled(
  edit self,
  gutter: Gutter?,
  title: Piece,
  message: Str,
  role: Role,
  indent: Size,
) {
  for index, text in message_lines(message) {
    lead = if index == 0 { title } else { padding(indent) }
    pieces: List<Piece> = [lead, padding(1), Piece(text, role)]
    @add(if index == 0 { gutter } else { gutter.map(_ => Gutter.continued) }, pieces)
  }
}

// Puts each row's gutter in front of it.
pub fn Sheet.finish(take self) -> List<List<Piece>> {
  digits = @rows.map(row => number(row.line).size).max() else 0
  var finished = List<List<Piece>>()
  for row in take @rows {
    var pieces = List<Piece>()
    if row.gutter is some(gutter) and (gutter is not :continued or not row.pieces.is_empty()) {
      text = number(row.line).pad_start(digits) + gutter.sign
      proof printable_is_safe(text)
      pieces.push(Piece(text, gutter.role))
      if not row.pieces.is_empty() { pieces.push(padding(1)) }
    }

    pieces.append(take row.pieces)
    finished.push(pieces)
  }

  finished
}

fn number(line: Size?) -> Text {
  claim is_printable(result)

  if line is some(index) { "{index + 1}" } else { "" }
}

pub fn padding(columns: Size) -> Piece {
  spaces = " ".repeat(columns)
  Piece(spaces, :padding)
}

// Splits a message into rows that are safe to print. `lines` wouldn't do, since it finds no line in
// a message that's only a byte order mark.
pub fn message_lines(message: Str) -> List<Text> {
  claim result.size > 0 and every line in result { is_safe(line) }

  plain = message.replace("\r\n", "\n").replace("\t", " ")
  plain.trim_suffix("\n").split('\n').map(line => escaped(line))
}

// Spells out, as in "<U+001B>", each character that could move the cursor, reorder the row or send
// a command to a terminal.
pub fn escaped(text: Str) -> Text {
  claim is_safe(result)
  claim if is_safe(text) { result == text }

  var safe = ""
  for c in text.chars {
    invariant is_safe(safe)
    invariant if is_safe(text) { safe + _rest == text }

    if c.is_unsafe_to_print() { safe.add(escape_of(c)) } else { safe.push_char(c) }
  }

  safe
}

// Spells out every character, for text that would otherwise be invisible.
pub fn spelled_out(text: Str) -> Text {
  claim is_safe(result)

  var spelled = ""
  for c in text.chars {
    invariant is_safe(spelled)

    spelled.add(escape_of(c))
  }

  spelled
}

fn escape_of(c: Char) -> Text { "<U+{Int(c).hex(4).upper_ascii()}>" }

// Every real text is short enough, but a proof's text needn't be.
pub spec fn is_safe(text: Str) -> Bool {
  text.size <= Size.max_items() and every c in text.chars { not c.is_unsafe_to_print() }
}

// Whether it's all ASCII letters, digits, punctuation and spaces.
pub spec fn is_printable(text: [u8]) -> Bool {
  every byte in text { ' ' <= byte <= '~' }
}
