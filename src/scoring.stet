// Scores every blocker against every defender in a row, without visiting each pair for each ball.
//
// The blockers who stop a ball are at most two spans, one for the block and one for the chase, and
// the defenders in a row who dig it are one. So in a table of blockers by defenders, a ball changes
// a few rectangles, and a rectangle is recorded by marking its four corners.
import ./arcs { Flight, FlightHeight, FlightTime }
import ./attack { Attack, Weight }
import ./court { Coordinate }
import ./defense { Range, Team }
import ./stations { Span, Spans, Stations }

// One shot's flights to one row of cells, with all that doesn't depend on the defender's place.
type Strip {
  weight: Weight,
  y: Coordinate,
  xs: List<Coordinate>,
  defender_ranges: List<Range>,
  longest_range: Range,
  stoppers: List<Stoppers>,
}

// The blockers who stop a ball. The two spans don't overlap, so no blocker is counted twice.
data Stoppers { first: Span, second: Span }

pub type Scorer {
  pub readonly blockers: Stations,
  pub readonly defenders: Stations,  // Their places along a row.
  strips: List<Strip>,
  undefended: Tally,  // What would be open with no defender.
}

pub fn Scorer.new(attack: Attack, team: Team, blockers: Stations, defenders: Stations) -> Scorer {
  var strips = List<Strip>(), undefended = Tally(blockers, defenders)
  centers = attack.grid.centers()
  for shot in attack.shots {
    for y in centers {
      flights = centers.filter_map(x => arcs.solve(attack.contact, shot.speed, attack.net, x, y))
      if flights.is_empty() { continue }
      strip = Strip(flights, shot.weight, team, blockers)
      for stoppers in strip.stoppers { undefended.add(stoppers, defenders.all(), shot.weight) }
      strips.push(strip)
    }
  }

  Scorer { blockers, defenders, strips, undefended }
}

// Returns the open weight for each blocker, and within that for each defender at this y.
pub fn Scorer.score_row(self, y: Coordinate) -> List<List<Int>> {
  var tally = copy @undefended
  var diggers = Spans(@strips.map(strip => strip.xs.size).max() else 0)
  for strip in @strips {
    offset = Coordinate((strip.y - y).abs())
    if offset > strip.longest_range { continue }
    @defenders.find_within(strip.xs, offset, strip.defender_ranges, edit diggers)
    for ball, stoppers in strip.stoppers {
      span = diggers.at(ball)
      if not span.is_empty() { tally.add(stoppers, span, -strip.weight) }
    }
  }

  tally.totals()
}

fn Strip.new(flights: [Flight], weight: Weight, team: Team, blockers: Stations) -> Strip {
  require not flights.is_empty()

  y = flights[0].y
  xs = flights.map(flight => flight.x)
  ranges =
    ranges_for(team, flights.map(flight => flight.time), flights.map(flight => flight.net_height))

  var blocks = Spans(xs.size), chases = Spans(xs.size)
  blockers.find_within(flights.map(flight => flight.net_x), 0, ranges.block, edit blocks)
  blockers.find_within(xs, y, ranges.blocker, edit chases)
  Strip {
    weight,
    y,
    xs,
    longest_range: ranges.defender.max() else panic("a strip has a flight"),
    defender_ranges: ranges.defender,
    stoppers: List.filled_by(flights.size, ball => Stoppers(blocks.at(ball), chases.at(ball))),
  }
}

data Ranges { block: List<Range>, blocker: List<Range>, defender: List<Range> }

simd fn ranges_for(team: Team, times: [FlightTime], net_heights: [FlightHeight]) -> Ranges {
  Ranges {
    block: net_heights.map(height => team.block_range(height)),
    blocker: times.map(time => team.blocker_range(time)),
    defender: times.map(time => team.defender_range(time)),
  }
}

fn Stoppers.new(block: Span, chase: Span) -> Stoppers {
  is_overlapping = max(block.start, chase.start) < min(block.end, chase.end)
  if not is_overlapping { return Stoppers { first: block, second: chase } }
  both = Span { start: min(block.start, chase.start), end: max(block.end, chase.end) }
  Stoppers { first: both, second: Span { start: 0, end: 0 } }
}

// A table of blockers by defenders, whose entry is the sum of the marks above it and to its left.
// It has a spare row and column, for the corners of rectangles that reach its edge.
type Tally { marks: List<List<Int>> }

fn Tally.new(blockers: Stations, defenders: Stations) -> Tally {
  Tally { marks: List.filled(blockers.count + 1, List.filled(defenders.count + 1, 0)) }
}

// Adds the weight for these defenders, with each blocker who doesn't stop the ball.
inline fn Tally.add(edit self, stoppers: Stoppers, defenders: Span, weight: Int) {
  @add_onward(0, defenders, weight)
  @add_rectangle(stoppers.first, defenders, -weight)
  @add_rectangle(stoppers.second, defenders, -weight)
}

inline fn Tally.add_rectangle(edit self, blockers: Span, defenders: Span, weight: Int) {
  if blockers.is_empty() { return }
  @add_onward(blockers.start, defenders, weight)
  @add_onward(blockers.end, defenders, -weight)
}

// Adds the weight for these defenders, with this blocker and all the later ones.
inline fn Tally.add_onward(edit self, blocker: Int, defenders: Span, weight: Int) {
  edit row = @marks[blocker]
  row[defenders.start] += weight
  row[defenders.end] -= weight
}

fn Tally.totals(take self) -> List<List<Int>> {
  var rows = @marks
  _ = rows.pop()
  var above = List.filled(rows[0].size - 1, 0)
  for edit row in rows {
    _ = row.pop()
    var left = 0
    for column, edit entry in row {
      left += entry
      above[column] += left
      entry = above[column]
    }
  }

  rows
}
