// The margin beside an excerpt, where a rail joins the two ends of each span of several lines.
//
//       x = if ready {
//      _____^^^^^^^^^^
//     | }
//     |_^ the label

import ./sheet { Segment, padding }

// Each lane is two columns wide, and holds the label whose rail is passing, if there is one.
pub type Rails { lanes: List<Size?> }

pub fn Rails.new(lane_count: Size) -> Rails { Rails { lanes: List.filled(lane_count, none) } }

// The columns that the margin takes.
pub fn Rails.width(self) -> Size { @lanes.size * 2 }

// The rails that pass a row.
pub fn Rails.margin(self) -> List<Segment> {
  @lanes.flat_map(passing => [rail_or(passing, padding(1)), padding(1)])
}

// Starts a rail, and returns the margin of the row where it turns toward its underline.
pub fn Rails.open(edit self, at: Size, label: Size) -> List<Segment> {
  if at >= @lanes.size or @lanes[at] is not none { panic("a rail opens in a free lane") }
  turning = @turn(at, label)
  @lanes[at] = label
  turning
}

// Ends a rail, and returns the margin of the row where it turns toward its underline.
pub fn Rails.close(edit self, at: Size, label: Size) -> List<Segment> {
  if at >= @lanes.size or @lanes[at] != label { panic("a rail closes in the lane where it opened") }
  turning = @turn(at, label)
  @lanes[at] = none
  turning
}

// The turn passes behind the rails to its right, so none of them is broken.
fn Rails.turn(self, at: Size, label: Size) -> List<Segment> {
  var segments = List<Segment>()
  leader = Segment("_", :connector(label))
  for index, passing in @lanes {
    segments.push(rail_or(passing, if index > at { leader } else { padding(1) }))
    segments.push(if index >= at { leader } else { padding(1) })
  }

  segments
}

fn rail_or(passing: Size?, take otherwise: Segment) -> Segment {
  if passing is some(label) { Segment("|", :connector(label)) } else { otherwise }
}
