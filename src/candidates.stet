// The positions that are tried, and regions of them.
import ./court { Coordinate, Extent }
import ./defense { Position }
import ./lanes { lane_count }
import ./stations { Span, Stations }
import ./tiles { Zone }

// Every combination of these is tried.
pub data Candidates { blocker_xs: Stations, defender_xs: Stations, defender_ys: Stations }

pub fn Candidates.count(self) -> Int {
  Int(@blocker_xs.count) * @defender_xs.count * @defender_ys.count
}

// Every combination of some of those stations. None of the spans is empty.
pub data Region { blockers: Span, xs: Span, ys: Span }

pub fn Region.defender_count(self) -> Size { @xs.size() * @ys.size() }

pub fn defender_count(regions: [Region]) -> Size { regions.sum(region => region.defender_count()) }

pub fn Region.overlaps(self, other: Region) -> Bool {
  @blockers.overlaps(other.blockers) and @xs.overlaps(other.xs) and @ys.overlaps(other.ys)
}

pub fn Candidates.all(self) -> Region {
  Region { blockers: @blocker_xs.all(), xs: @defender_xs.all(), ys: @defender_ys.all() }
}

pub fn Candidates.zone(self, region: Region) -> Zone {
  Zone {
    blocker_x: @blocker_xs.extent(region.blockers),
    defender_x: @defender_xs.extent(region.xs),
    defender_y: @defender_ys.extent(region.ys),
  }
}

// The smallest region that holds these.
pub fn hull(regions: [Region]) -> Region {
  var whole = regions[0]
  for region in regions {
    whole = Region {
      blockers: whole.blockers.hull(region.blockers),
      xs: whole.xs.hull(region.xs),
      ys: whole.ys.hull(region.ys),
    }
  }

  whole
}

// Cuts the defender's stations into squares with this many on a side.
pub inline fn Region.each_square(self, side: Size, visit: fn(Region)) {
  @ys.each_part(side, ys => @xs.each_part(side, xs => visit(Region { ..self, xs, ys })))
}

pub fn squares_of(regions: [Region], side: Size) -> List<Region> {
  var squares = List<Region>()
  for region in regions { region.each_square(side, square => squares.push(square)) }
  squares
}

// Each of up to a vector of stretches of the net is paired with each rectangle of sand.
pub data Pairings { zone: Zone, blockers: List<Extent>, defenders: List<(Extent, Extent)> }
  where blockers.size <= lane_count

// The stretches are in order along the net.
pub fn Candidates.pairings(self, stretches: [Span], regions: [Region]) -> Pairings {
  blockers = stretches[0].hull(stretches[stretches.size - 1])
  Pairings {
    zone: @zone(Region { ..hull(regions), blockers }),
    blockers: stretches.map(stretch => @blocker_xs.extent(stretch)),
    defenders: regions.map(
      region => (@defender_xs.extent(region.xs), @defender_ys.extent(region.ys))
    ),
  }
}

pub data Place { x: Coordinate, y: Coordinate }

// Each blocker is paired with each defender.
pub data Lineup { zone: Zone, blockers: List<Coordinate>, defenders: List<Place> }

// The defenders in these regions, with all the blockers of their hull.
pub fn Candidates.lineup(self, regions: [Region]) -> Lineup {
  whole = hull(regions)
  var defenders = List<Place>()
  for region in regions {
    region.each_square(1, one => {
      defenders.push(Place { x: @defender_xs.at(one.xs.start), y: @defender_ys.at(one.ys.start) })
    })
  }

  blockers =
    List.filled_by(whole.blockers.size(), index => @blocker_xs.at(whole.blockers.start + index))
  Lineup { zone: @zone(whole), blockers, defenders }
}

pub fn Lineup.position(self, blocker: Size, defender: Size) -> Position {
  place = @defenders[defender]
  Position { blocker_x: @blockers[blocker], defender_x: place.x, defender_y: place.y }
}
