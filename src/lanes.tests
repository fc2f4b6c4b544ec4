// Which ranges share a lane, and how many lanes there are.

fn lanes_of(pairs: [(Size, Size)]) -> List<Size> {
  assign_lanes(pairs.map(((start, size)) => Range { start, end: start + size }))
}

test "ranges share a lane unless they overlap or touch" {
  expect lanes_of([]).is_empty()
  expect lanes_of([(0, 2), (3, 2)]) == [0, 0]
  expect lanes_of([(0, 2), (2, 2)]) == [0, 1]
  expect lanes_of([(0, 9), (1, 2), (1, 2), (5, 1), (10, 1)]) == [0, 1, 2, 1, 0]
}

type Small = Size where it < 12

test "there are only as many lanes as there are ranges that meet" (pairs: List<(Small, Small)>) {
  sorted: List<(Size, Size)> = pairs.sorted().map(((start, size)) => (Size(start), Size(size)))
  meeting = List.filled_by(24, at => sorted.count(((start, size)) => start <= at <= start + size))
  expect meeting.max() == lane_count(lanes_of(sorted))
}
