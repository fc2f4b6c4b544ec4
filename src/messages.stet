// Splits a message into rows, at its line endings and wherever it runs out of room.

import ./sheet { Gutter, Role, Segment, Sheet, escaped, is_safe, padding }
import ./symbols { Line, Measure }

// Adds "title: message", with any later rows of the message below its first.
pub fn add_titled(
  edit sheet: Sheet,
  gutter: Gutter?,
  title: Segment,
  title_width: Size,
  message: Str,
  role: Role,
  measure: Measure,
) {
  for index, text in wrapped(message, sheet.room(gutter, title_width + 1), measure) {
    lead = if index == 0 { title } else { padding(title_width) }
    segments: List<Segment> = [lead, padding(1), Segment(text, role)]
    sheet.add(if index == 0 { gutter } else { gutter.map(_ => Gutter.continued) }, segments)
  }
}

// Returns rows that are safe to print. If the room is none, the message isn't even measured.
pub fn wrapped(message: Str, room: Int?, measure: Measure) -> List<Text> {
  claim result.size > 0 and every row in result { is_safe(row) }

  lines = message_lines(message)
  columns = room else return lines.map(line => escaped(line))
  lines.flat_map(line => Line(line, measure).wrap(columns))
}

// Whether the message needs no wrapping. An empty line draws nothing, so it fits anywhere.
pub fn fits(message: Str, room: Int, measure: Measure) -> Bool {
  message_lines(message).all(line => line.is_empty() or Line(line, measure).width() <= room)
}

// `lines` wouldn't do, since it finds no line in a message that's only a byte order mark.
fn message_lines(message: Str) -> List<Text> {
  claim result.size > 0

  plain = message.replace("\r\n", "\n").replace("\t", " ")
  plain.trim_suffix("\n").split('\n').map(line => copy line)
}
