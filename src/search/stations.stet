// The places along a line where a player may stand.
import ../model/court { Coordinate, Extent, side_mm }

const min_step_mm = 10
const max_stations = side_mm / min_step_mm + 1

pub type Step = i32 where min_step_mm <= it <= side_mm

// A number of stations, or a place in their order.
pub type Count = i32 where 0 <= it <= max_stations

pub type Stations { first: Coordinate, pub readonly step: Step, pub readonly count: Count }
  where count >= 1 and first + (count - 1) * step <= side_mm

// From 0, as far as the court goes.
pub fn Stations.spaced(step: Step) -> Stations {
  claim every place: Coordinate { result.has(place) == (place % step == 0) } by {
    prove if place % step == 0 { result.place(place / step) == place }
  }

  Stations { first: 0, step, count: side_mm / step + 1 }
}

pub fn Stations.only(place: Coordinate) -> Stations {
  claim every other: Coordinate { result.has(other) == (other == place) }

  Stations { first: place, step: side_mm, count: 1 }
}

// Those at or before a place, or just the first if there are none.
pub fn Stations.up_to(self, place: Int) -> Stations {
  claim every other: Coordinate {
    result.has(other) == (@has(other) and other <= max(place, @place(0)))
  }

  if place < @first { return Stations.only(@first) }
  Stations { ..self, count: Count(min((place - @first) / @step + 1, @count)) }
}

// Those at or after a place, or just the last if there are none.
pub fn Stations.on_from(self, place: Int) -> Stations {
  claim every other: Coordinate {
    result.has(other) == (@has(other) and other >= min(place, @place(@count - 1)))
  }

  last = @at(@count - 1)
  if place > last { return Stations.only(last) }
  skipped = Count(max((place - @first).ceil_div(@step), 0))
  rest = Stations { first: @at(skipped), step: @step, count: @count - skipped }
  prove every index in 0..rest.count { rest.place(index) == @place(index + skipped) }
  rest
}

pub fn Stations.at(self, index: Int) -> Coordinate {
  require 0 <= index < @count

  claim result == @place(index)

  @first + i32(index) * @step
}

// The same for claims, where it needs some value for any index.
pub spec fn Stations.place(self, index: Int) -> Coordinate {
  opaque

  Coordinate(min(max(@first + index * @step, 0), side_mm))
}

pub spec fn Stations.has(self, place: Int) -> Bool {
  any index in 0..@count { @place(index) == place }
}

// The same for code.
pub fn Stations.includes(self, place: Coordinate) -> Bool {
  claim result == @has(place)

  any index in 0..@count { @at(index) == place }
}

pub proof fn places_rise(stations: Stations, index: Int, later: Int) {
  about stations.place(index), stations.place(later)

  claim if index <= later { stations.place(index) <= stations.place(later) }
}

// The stations, or the rows or columns of cells, from `start` up to, but not including, `end`.
pub data Span { start: Count, end: Count }

pub fn Span.size(self) -> Size { @end - @start }

pub fn Span.overlaps(self, other: Span) -> Bool { @start < other.end and other.start < @end }

// The shortest span that holds both.
pub fn Span.hull(self, other: Span) -> Span {
  Span { start: min(@start, other.start), end: max(@end, other.end) }
}

pub spec fn Span.has(self, index: Int) -> Bool { @start <= index < @end }

// The part of it that starts here, and has this size if there's room.
pub inline fn Span.part(self, start: Count, size: Size) -> Span {
  Span { start, end: Count(min(start + size, @end)) }
}

// Up to this many spans of one, spread evenly over it.
pub fn Span.samples(self, max_count: Size) -> List<Span> {
  count = min(max_count, @size())
  List.filled_by(count, index => {
    start = @start + Count((2 * index + 1) * @size() / (2 * count))
    Span { start, end: start + 1 }
  })
}

// Up to this many stations, with the given ones as near their middle as they can be.
pub fn Stations.around(self, middle: Span, max_size: Size) -> Span {
  size = min(max_size, @count)
  start = ((middle.start + middle.end - size) / 2).clamp(0, @count - size)
  Span { start: Count(start), end: Count(start + size) }
}

pub fn Stations.all(self) -> Span { Span { start: 0, end: @count } }

pub fn Stations.extent(self, span: Span) -> Extent {
  Extent { low: @at(span.start), high: @at(span.end - 1) }
}
