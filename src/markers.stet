// Finds the lines where each label's span begins and ends, and the lanes of their rails.

import ./lanes { assign_lanes, lane_count }
import ./ranges { Range, empty_range }
import ./source { Source, Span, line_of }

// A label whose span has been checked, and its position among the diagnostic's labels.
pub type Marker {
  pub readonly label: Size,
  pub readonly is_primary: Bool,
  pub readonly message: Str,
  pub readonly bytes: Range,
  pub readonly first_line: Size,
  pub readonly last_line: Size,
} where first_line <= last_line

pub fn Marker.new(
  source: Source,
  span: Span,
  label: Size,
  is_primary: Bool,
  message: Str,
) -> Marker {
  proved require source.text.slice(span.start, span.end) is not none
  claim result.is_in(source) and result.bytes.start == span.start and result.bytes.end == span.end

  bytes = Range { start: span.start, end: span.end }
  first_line = source.line_at(span.start)

  // A span that ends with a line ending has nothing on the next line.
  last_line = source.line_at(max(span.start, span.end - 1))
  Marker { label, is_primary, message, bytes, first_line, last_line }
}

// A marker of several lines, and the lane of its rail.
pub data Railed { marker: Marker, lane: Size }

// The markers that begin or end on one line.
pub data LineMarkers {
  whole: List<Marker> = [],
  closing: List<Railed> = [],
  opening: List<Railed> = [],
}

// Returns the places where the markers begin and end, counted from the start of their line.
pub fn LineMarkers.ends(self, source: Source, number: Size) -> List<Range> {
  proved require number < source.line_count() and @are_on(source, number)

  line_start = source.line_start(number)
  var ends = @whole.flat_map(marker => {
    [empty_range(marker.bytes.start - line_start), empty_range(marker.bytes.end - line_start)]
  })

  for railed in @closing { ends.push(empty_range(railed.marker.bytes.end - line_start)) }
  for railed in @opening {
    ends.push(empty_range(railed.marker.bytes.start - line_start))
  }

  ends
}

// Files the markers by line, and returns the number of lanes that their rails need. Outer spans
// choose first, so that the rails of nested ones don't cross.
pub fn place(markers: [Marker]) -> (Map<Size, LineMarkers>, Size) {
  claim every number, on_line in result.0 { on_line.are_from(markers, number) }

  var by_line = Map<Size, LineMarkers>(), long = List<Marker>()
  for marker in markers {
    invariant every number, on_line in by_line { on_line.are_from(markers, number) }
    invariant every each in long { markers.has(each) }

    if marker.first_line == marker.last_line {
      by_line.get_or_insert(marker.first_line, LineMarkers {}).whole.push(marker)
    } else {
      long.push(marker)
    }
  }

  long.sort_by(marker => (marker.bytes.start, -marker.bytes.end))
  lanes =
    assign_lanes(long.map(marker => Range { start: marker.first_line, end: marker.last_line }))
  for index, marker in long {
    invariant every number, on_line in by_line { on_line.are_from(markers, number) }

    railed = Railed { marker, lane: lanes[index] }
    by_line.get_or_insert(marker.first_line, LineMarkers {}).opening.push(railed)
    by_line.get_or_insert(marker.last_line, LineMarkers {}).closing.push(railed)
  }

  (by_line, lane_count(lanes))
}

// Whether the marker's bytes are in the source, on the lines that it says.
pub spec fn Marker.is_in(self, source: Source) -> Bool {
  source.text.slice(@bytes.start, @bytes.end) is not none
    and @last_line < source.line_count()
    and @first_line == line_of(source.text, @bytes.start)
    and @last_line == line_of(source.text, max(@bytes.start, @bytes.end - 1))
    and source.line_start(@first_line) <= @bytes.start
    and source.line_start(@last_line) <= @bytes.end
}

pub spec fn LineMarkers.are_on(self, source: Source, number: Int) -> Bool {
  every marker in @whole { marker.is_in(source) and marker.first_line == number }
    and every railed in @closing {
      railed.marker.is_in(source) and railed.marker.last_line == number
    }
    and every railed in @opening {
      railed.marker.is_in(source) and railed.marker.first_line == number
    }
}

pub spec fn LineMarkers.are_from(self, markers: [Marker], number: Int) -> Bool {
  every marker in @whole {
    markers.has(marker) and marker.first_line == number == marker.last_line
  }
    and every railed in @closing {
      markers.has(railed.marker) and railed.marker.last_line == number
    }
    and every railed in @opening {
      markers.has(railed.marker) and railed.marker.first_line == number
    }
}
