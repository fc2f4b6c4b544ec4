// Texts, their lines, and the spans that point into them.

part proofs/source

// A text and the name that it's shown under. Its lines are found once, so keep it for all of the
// diagnostics about that text.
pub type Source { pub readonly name: Text, pub readonly text: Text, line_starts: List<Size> }
  claim @line_starts.size == @text.bytes.count_of('\n') + 1
  claim every line, start in @line_starts {
    starts_line(@text, start) and line_of(@text, start) == line
  }

// The bytes from `start` up to but not including `end`. `source` is a position in the list of
// sources that's passed along with the span.
pub data Span { source: Int = 0, start: Int, end: Int }

pub type SpanFault =
  | unknown_source(Int)
  | backwards(start: Int, end: Int)
  | outside(offset: Int, size: Size)
  | inside_character(Int)

pub SpanFault is Shown {
  fn text(self) -> Text {
    match self {
      :unknown_source(source) => "there is no source {source}"
      :backwards(start, end) => "it starts at {start}, after its end at {end}"
      :outside(offset, size) => "offset {offset} is outside the text, which has {size} bytes"
      :inside_character(offset) => "offset {offset} is in the middle of a character"
    }
  }
}

pub fn Source.new(take name: Text, take text: Text) -> Source {
  var line_starts: List<Size> = [0]
  for at, byte in text.bytes {
    if byte == '\n' { line_starts.push(at + 1) }
  }

  Source { name, text, line_starts }
}

// Lines are numbered from 0 here. A text that's empty or ends with a line ending has an empty last
// line, so that every offset up to its size is on some line.
internal fn Source.line_count(self) -> Size { @line_starts.size }

internal fn Source.line_at(self, offset: Size) -> Size {
  require offset <= @text.size
  claim result == line_of(@text, offset) and result < @line_count()
  claim @line_start(result) <= offset <= @line_start(result + 1)
  claim offset < @line_start(result + 1) or result + 1 == @line_count()

  proof is_on_line(self, offset)
  @line_starts.partition_point(start => start <= offset) - 1
}

// The line after the last one starts at the end of the text.
internal fn Source.line_start(self, line: Size) -> Size {
  require line <= @line_count()
  claim result <= @text.size and @text.is_boundary(result)
  claim if line < @line_count() {
    starts_line(@text, result) and line_of(@text, result) == line
  } else {
    result == @text.size
  }

  if line == @line_starts.size { @text.size } else { @line_starts[line] }
}

// Returns a line without its ending.
internal fn Source.line(self, line: Size) -> Str {
  proved require line < @line_count()

  without_ending(@text[@line_start(line)..@line_start(line + 1)])
}

// Returns "name:line:column" as editors expect it: both count from 1, and the column in characters.
// They don't show a byte order mark, so it isn't counted.
internal fn Source.location(self, offset: Int) -> Text {
  proved require @text.is_boundary(offset)

  line = @line_at(offset)
  before = @text[@line_start(line)..offset]
  counted = if line == 0 { before.trim_prefix("\u{feff}") } else { before }
  @location_after(line, counted.char_count())
}

// The same, for the place that has this many characters before it on a line.
internal fn Source.location_after(self, line: Size, characters: Size) -> Text {
  "{@name}:{line + 1}:{characters + 1}"
}

pub fn without_ending(line: Str) -> Str { line.strip_suffix("\r\n") else line.trim_suffix("\n") }

// Says what's wrong with a span, if anything is.
pub fn Span.fault(self, sources: [Source]) -> SpanFault? {
  claim (result is none) == @is_inside(sources)
  claim if result is some(fault) { @has_fault(sources, fault) }

  source = sources.get(@source) else return :unknown_source(@source)
  if @start > @end { return :backwards(@start, @end) }
  offset_fault(source.text, @start) else offset_fault(source.text, @end)
}

fn offset_fault(text: Str, offset: Int) -> SpanFault? {
  if not 0 <= offset <= text.size { return :outside(offset, text.size) }
  if not text.is_boundary(offset) { return :inside_character(offset) }
  none
}

// Whether the span is a run of whole characters, perhaps of none, in one of the sources.
pub spec fn Span.is_inside(self, sources: [Source]) -> Bool {
  0 <= @source < sources.size and sources[@source].text.slice(@start, @end) is not none
}

// Whether what a fault says is true of the span.
pub spec fn Span.has_fault(self, sources: [Source], fault: SpanFault) -> Bool {
  source = sources.get(@source) else return fault is :unknown_source(named) and named == @source
  text = source.text
  match fault {
    :unknown_source(_) => false
    :backwards(start, end) => start == @start and end == @end and start > end
    :outside(offset, size) =>
      (offset == @start or offset == @end) and size == text.size and not 0 <= offset <= size
    :inside_character(offset) => (offset == @start or offset == @end)
      and 0 <= offset < text.size
      and not text.is_boundary(offset)
  }
}

// The line that an offset is on, counting from 0.
pub spec fn line_of(text: [u8], offset: Int) -> Int {
  text[..min(max(offset, 0), text.size)].count_of('\n')
}

pub spec fn starts_line(text: [u8], offset: Int) -> Bool {
  offset == 0 or (0 < offset <= text.size and text[offset - 1] == '\n')
}
