// The places along a line where a player may stand, and vector loops that find, for many balls at
// once, which of those places are near enough. For each ball they're a single run of neighbors.
import ./court { Coordinate, side_mm }
import ./defense { Range, max_range_mm }

const min_step_mm = 10
const max_stations = side_mm / min_step_mm + 1

pub type Step = i32 where min_step_mm <= it <= side_mm

// A number of stations, or a place in their order.
pub type Count = i32 where 0 <= it <= max_stations

pub type Stations { first: Coordinate, step: Step, pub readonly count: Count }
  where count >= 1 and first + (count - 1) * step <= side_mm

// From 0, as far as the court goes.
pub fn Stations.spaced(step: Step) -> Stations {
  Stations { first: 0, step, count: side_mm / step + 1 }
}

pub fn Stations.only(place: Coordinate) -> Stations {
  Stations { first: place, step: side_mm, count: 1 }
}

pub fn Stations.at(self, index: Int) -> Coordinate {
  require 0 <= index < @count

  @first + i32(index) * @step
}

// The stations, or the rows or columns of cells, from `start` up to, but not including, `end`.
pub data Span { start: Count, end: Count }

pub fn Span.is_empty(self) -> Bool { @end <= @start }

pub fn Stations.all(self) -> Span { Span { start: 0, end: @count } }

// A span for each ball, kept as two lists so that vector loops can fill them.
pub type Spans { starts: List<Count>, ends: List<Count> }

pub fn Spans.new(size: Size) -> Spans {
  Spans { starts: List.filled(size, Count(0)), ends: List.filled(size, Count(0)) }
}

pub fn Spans.at(self, ball: Int) -> Span { Span { start: @starts[ball], end: @ends[ball] } }

// Sets each ball's span to the stations that are within `ranges[ball]` of a point that's at
// `xs[ball]` along their line and `offset` away from it.
pub simd fn Stations.find_within(
  self,
  xs: [Coordinate],
  offset: Coordinate,
  ranges: [Range],
  edit spans: Spans,
) {
  require ranges.size == xs.size, spans.starts.size >= xs.size, spans.ends.size >= xs.size

  for ball, x in xs {
    half = half_chord(ranges[ball], offset)
    spans.starts[ball] = @count_before(x - half)
    spans.ends[ball] = @count_before(x + half + 1)
  }
}

// How far a circle reaches each way along a line that's `offset` from its center, rounded down.
// It's -1 if the circle misses the line.
inline fn half_chord(radius: Range, offset: Coordinate) -> Range {
  half = square_root(max(radius * radius - offset * offset, 0))
  if radius >= offset { half } else { -1 }
}

// An F32 can't hold every square, so its root may be off by one either way.
inline fn square_root(square: i32) -> Range {
  guess = i32(F32(square).sqrt().to_int_clamped(1, max_range_mm - 1))
  guess - i32(guess * guess > square) + i32((guess + 1) * (guess + 1) <= square)
}

// There's no vector instruction to divide integers. An F32 gives the same ceiling, since these
// numbers are far too small for a quotient to round to a whole number that it isn't.
inline fn Stations.count_before(self, place: i32) -> Count {
  require -side_mm - max_range_mm <= place <= 2 * side_mm + max_range_mm

  steps = (F32(place - @first) / F32(@step)).ceil()
  min(i32(steps.to_int_clamped(0, max_stations)), @count)
}
