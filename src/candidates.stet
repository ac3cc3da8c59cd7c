// The positions that are tried, and regions of them.
import ./court { Coordinate, Extent }
import ./defense { Position }
import ./lanes { lane_count }
import ./stations { Span, Stations }
import ./tiles { Zone }

// Every combination of these is tried.
pub data Candidates { blocker_xs: Stations, defender_xs: Stations, defender_ys: Stations }

pub fn Candidates.count(self) -> Int {
  Int(@blocker_xs.count) * @defender_xs.count * @defender_ys.count
}

// Every combination of some of those stations. None of the spans is empty.
pub data Region { blockers: Span, xs: Span, ys: Span }

pub fn Region.defender_count(self) -> Size { @xs.size() * @ys.size() }

pub fn defender_count(regions: [Region]) -> Size { regions.sum(region => region.defender_count()) }

pub fn Region.overlaps(self, other: Region) -> Bool {
  @blockers.overlaps(other.blockers) and @xs.overlaps(other.xs) and @ys.overlaps(other.ys)
}

pub fn Candidates.all(self) -> Region {
  Region { blockers: @blocker_xs.all(), xs: @defender_xs.all(), ys: @defender_ys.all() }
}

pub fn Candidates.zone(self, region: Region) -> Zone {
  Zone {
    blocker_x: @blocker_xs.extent(region.blockers),
    defender_x: @defender_xs.extent(region.xs),
    defender_y: @defender_ys.extent(region.ys),
  }
}

pub spec fn Region.is_within(self, other: Region) -> Bool {
  other.blockers.start <= @blockers.start
    and @blockers.end <= other.blockers.end
    and other.xs.start <= @xs.start
    and @xs.end <= other.xs.end
    and other.ys.start <= @ys.start
    and @ys.end <= other.ys.end
}

// The smallest region that holds these.
pub fn hull(regions: [Region]) -> Region {
  claim every region in regions { region.is_within(result) }

  var whole = regions[0]
  for index, region in regions {
    invariant every done in 0..index { regions[done].is_within(whole) }

    whole = Region {
      blockers: whole.blockers.hull(region.blockers),
      xs: whole.xs.hull(region.xs),
      ys: whole.ys.hull(region.ys),
    }
  }

  whole
}

// Cuts the defender's stations into squares with this many on a side.
pub inline fn Region.each_square(self, side: Size, visit: fn(Region)) {
  @ys.each_part(side, ys => @xs.each_part(side, xs => visit(Region { ..self, xs, ys })))
}

pub fn squares_of(regions: [Region], side: Size) -> List<Region> {
  var squares = List<Region>()
  for region in regions { region.each_square(side, square => squares.push(square)) }
  squares
}

// Each of up to a vector of stretches of the net is paired with each rectangle of sand.
pub data Pairings { zone: Zone, blockers: List<Extent>, defenders: List<(Extent, Extent)> }
  where blockers.size <= lane_count

// The stretches are in order along the net.
pub fn Candidates.pairings(self, stretches: [Span], regions: [Region]) -> Pairings {
  blockers = stretches[0].hull(stretches[stretches.size - 1])
  Pairings {
    zone: @zone(Region { ..hull(regions), blockers }),
    blockers: stretches.map(stretch => @blocker_xs.extent(stretch)),
    defenders: regions.map(
      region => (@defender_xs.extent(region.xs), @defender_ys.extent(region.ys))
    ),
  }
}

pub data Place { x: Coordinate, y: Coordinate }

// Each blocker is paired with each defender.
pub type Lineup {
  pub readonly zone: Zone,
  pub readonly blockers: List<Coordinate>,
  pub readonly defenders: List<Place>,
} where blockers.size > 0 and defenders.size > 0
  claim are_in_order(@blockers) and are_in_zone(@blockers, @defenders, @zone)

pub spec fn are_in_order(xs: [Coordinate]) -> Bool {
  opaque

  every later in 0..xs.size {
    every index in 0..=later { xs[index] <= xs[later] }
  }
}

pub proof fn stay_in_order(xs: [Coordinate], index: Int, later: Int) {
  require are_in_order(xs), 0 <= index <= later < xs.size

  claim xs[index] <= xs[later]

  unfold are_in_order(xs)
}

spec fn are_in_zone(blockers: [Coordinate], defenders: [Place], zone: Zone) -> Bool {
  opaque

  (every x in blockers { zone.blocker_x.has(x) }) and every place in defenders { place.is_in(zone) }
}

spec fn Place.is_in(self, zone: Zone) -> Bool {
  zone.defender_x.has(@x) and zone.defender_y.has(@y)
}

// The defenders in these regions, with all the blockers of their hull.
pub fn Candidates.lineup(self, regions: [Region]) -> Lineup {
  whole = hull(regions)
  zone = @zone(whole)
  var defenders = List<Place>()
  for region in regions {
    invariant every place in defenders { place.is_in(zone) }

    for y in region.ys.start..region.ys.end {
      invariant every place in defenders { place.is_in(zone) }

      for x in region.xs.start..region.xs.end {
        invariant every place in defenders { place.is_in(zone) }

        defenders.push(Place { x: @defender_xs.at(x), y: @defender_ys.at(y) })
      }
    }
  }

  blockers =
    List.filled_by(whole.blockers.size(), index => @blocker_xs.at(whole.blockers.start + index))
  proof unfold are_in_order(blockers)
  proof unfold are_in_zone(blockers, defenders, zone)
  Lineup { zone, blockers, defenders }
}

pub fn Lineup.position(self, blocker: Size, defender: Size) -> Position {
  claim result == @at(blocker, defender) and @has(blocker, defender)

  place = @defenders[defender]
  Position { blocker_x: @blockers[blocker], defender_x: place.x, defender_y: place.y }
}

pub spec fn Lineup.has(self, blocker: Int, defender: Int) -> Bool {
  0 <= blocker < @blockers.size and 0 <= defender < @defenders.size
}

pub spec fn Lineup.place(self, defender: Int) -> Place {
  @defenders.get(defender) else Place { x: 0, y: 0 }
}

pub spec fn Lineup.at(self, blocker: Int, defender: Int) -> Position {
  Position {
    blocker_x: @blockers.get(blocker) else 0,
    defender_x: @place(defender).x,
    defender_y: @place(defender).y,
  }
}

pub proof fn Lineup.is_in_its_zone(self, blocker: Int, defender: Int) {
  require @has(blocker, defender)

  claim @zone.has(@at(blocker, defender))

  unfold are_in_zone(@blockers, @defenders, @zone)
}
