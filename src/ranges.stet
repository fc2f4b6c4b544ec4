// Ranges of bytes, columns, symbols or lines.

// From `start` up to but not including `end`.
pub data Range { start: Size, end: Size } where start <= end

pub fn empty_range(at: Size) -> Range { Range { start: at, end: at } }

// Returns the ranges that end after `other` starts, and start before it ends.
pub fn overlapping(ranges: [Range], other: Range) -> [Range] {
  proved require are_in_order(ranges)

  rest = ranges[ranges.partition_point(range => range.end <= other.start)..]
  rest[..rest.partition_point(range => range.start < other.end)]
}

pub spec fn are_in_order(ranges: [Range]) -> Bool {
  every j in 0..ranges.size {
    every i in 0..j { ranges[i].end <= ranges[j].start }
  }
}
