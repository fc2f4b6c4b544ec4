// Shows that a binary search of the lines' starts finds an offset's line.

part of source

pub proof fn later_is_no_higher(text: [u8], earlier: Int, later: Int) {
  require 0 <= earlier <= later <= text.size
  claim line_of(text, earlier) <= line_of(text, later)
  claim if earlier < later and starts_line(text, later) {
    line_of(text, earlier) < line_of(text, later)
  }
}

// No other proof needs this. It's a claim about a Source in its own right.
pub proof fn lines_are_in_order(source: Source) {
  claim source.line_start(0) == 0
  claim every j in 0..source.line_count() {
    every i in 0..j { source.line_start(i) < source.line_start(j) }
  }

  starts = source.line_starts
  prove every j in 0..starts.size {
    every i in 0..j { starts[i] < starts[j] }
  } by {
    if starts[j] <= starts[i] { later_is_no_higher(source.text, starts[j], starts[i]) }
  }
}

proof fn is_on_line(source: Source, offset: Int) {
  require 0 <= offset <= source.text.size
  claim 0 <= line_of(source.text, offset) < source.line_starts.size
  claim every line, start in source.line_starts {
    (start <= offset) == (line <= line_of(source.text, offset))
  }

  prove every line, start in source.line_starts {
    (start <= offset) == (line <= line_of(source.text, offset))
  } by {
    later_is_no_higher(source.text, min(start, offset), max(start, offset))
  }
}
