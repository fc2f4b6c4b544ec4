// Texts, their lines, and the spans that point into them.

// A text and the name that it's shown under. Its lines are found once, so keep it for all of the
// diagnostics about that text.
pub type Source { pub readonly name: Text, pub readonly text: Text, line_starts: List<Size> }

// The bytes from `start` up to but not including `end`. `source` is a position in the list of
// sources that's passed along with the span.
pub data Span { source: Int = 0, start: Int, end: Int }

pub type SpanFault =
  | unknown_source(Int)
  | backwards(start: Int, end: Int)
  | outside(offset: Int, size: Size)
  | inside_character(Int)

pub SpanFault is Shown {
  fn text(self) -> Text {
    match self {
      :unknown_source(source) => "there is no source {source}"
      :backwards(start, end) => "it starts at {start}, after its end at {end}"
      :outside(offset, size) => "offset {offset} is outside the text, which has {size} bytes"
      :inside_character(offset) => "offset {offset} is in the middle of a character"
    }
  }
}

pub fn Source.new(take name: Text, take text: Text) -> Source {
  var line_starts: List<Size> = [0]
  for at, byte in text.bytes {
    if byte == '\n' { line_starts.push(at + 1) }
  }

  Source { name, text, line_starts }
}

// Lines are numbered from 0 here. A text that's empty or ends with a line ending has an empty last
// line, so that every offset up to its size is on some line.
internal fn Source.line_count(self) -> Size { @line_starts.size }

internal fn Source.line_at(self, offset: Size) -> Size {
  @line_starts.partition_point(start => start <= offset) - 1
}

// The line after the last one starts at the end of the text.
internal fn Source.line_start(self, line: Size) -> Size {
  if line == @line_starts.size { @text.size } else { @line_starts[line] }
}

// Returns a line without its ending.
internal fn Source.line(self, line: Size) -> Str {
  without_ending(@text[@line_start(line)..@line_start(line + 1)])
}

// Returns "name:line:column" as editors expect it: both count from 1, and the column in characters.
internal fn Source.location(self, offset: Size) -> Text {
  line = @line_at(offset)
  "{@name}:{line + 1}:{@text[@line_start(line)..offset].char_count() + 1}"
}

pub fn without_ending(line: Str) -> Str { line.strip_suffix("\r\n") else line.trim_suffix("\n") }

// Says what's wrong with a span, if anything is.
pub fn Span.fault(self, sources: [Source]) -> SpanFault? {
  claim (result is none) == @is_inside(sources)
  claim if result is some(fault) { @has_fault(sources, fault) }

  source = sources.get(@source) else return :unknown_source(@source)
  if @start > @end { return :backwards(@start, @end) }
  offset_fault(source.text, @start) else offset_fault(source.text, @end)
}

fn offset_fault(text: Str, offset: Int) -> SpanFault? {
  if not 0 <= offset <= text.size { return :outside(offset, text.size) }
  if not text.is_boundary(offset) { return :inside_character(offset) }
  none
}

// Whether the span is a run of whole characters, perhaps of none, in one of the sources.
pub spec fn Span.is_inside(self, sources: [Source]) -> Bool {
  0 <= @source < sources.size and sources[@source].text.slice(@start, @end) is not none
}

// Whether what a fault says is true of the span.
pub spec fn Span.has_fault(self, sources: [Source], fault: SpanFault) -> Bool {
  source = sources.get(@source) else return fault is :unknown_source(named) and named == @source
  text = source.text
  match fault {
    :unknown_source(_) => false
    :backwards(start, end) => start == @start and end == @end and start > end
    :outside(offset, size) =>
      (offset == @start or offset == @end) and size == text.size and not 0 <= offset <= size
    :inside_character(offset) => (offset == @start or offset == @end)
      and 0 <= offset < text.size
      and not text.is_boundary(offset)
  }
}
