// Keeps ranges apart by putting them in numbered lanes. It's used both for underlines, whose lanes
// are rows, and for the rails beside spans of several lines, whose lanes are columns.

import ./ranges { Range }

// Returns a lane for each range. Ranges that come in order of their starts take the fewest lanes.
pub fn assign_lanes(ranges: [Range]) -> List<Size> {
  claim result.size == ranges.size and every lane in result { lane < ranges.size }
  claim are_apart(ranges, result)

  var lanes = List<Size>(), lane_ends = List<Size>()
  for at, range in ranges {
    invariant lanes.size == at and are_apart(ranges, lanes)
    invariant every i, used in lanes { used < lane_ends.size and ranges[i].end <= lane_ends[used] }

    lane = lane_ends.find_where(end => end < range.start) else lane_ends.size
    if lane == lane_ends.size { lane_ends.push(range.end) } else { lane_ends[lane] = range.end }
    lanes.push(lane)
  }

  lanes
}

pub fn lane_count(lanes: [Size]) -> Size {
  proved require every lane in lanes { lane < lanes.size }
  claim every lane in lanes { lane < result }

  if lanes.max() is some(last) { last + 1 } else { 0 }
}

// Two ranges in one lane have a gap between them, so they can't be mistaken for one.
spec fn are_apart(ranges: [Range], lanes: [Size]) -> Bool {
  lanes.size <= ranges.size and every later in 0..lanes.size {
    every earlier in 0..later {
      if lanes[earlier] == lanes[later] { ranges[earlier].end < ranges[later].start }
    }
  }
}
