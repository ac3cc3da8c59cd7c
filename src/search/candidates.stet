// The positions that are tried, and regions of them.
import ../model/court { Coordinate, Extent }
import ../model/defense { Position }
import ../scores/tiles { Zone }
import ../vectors/lanes { lane_count }
import ./stations { Span, Stations }

// Every combination of these is tried.
pub data Candidates { blocker_xs: Stations, defender_xs: Stations, defender_ys: Stations }

pub fn Candidates.count(self) -> Int {
  Int(@blocker_xs.count) * @defender_xs.count * @defender_ys.count
}

// Every combination of some of those stations. None of the spans is empty.
pub data Region { blockers: Span, xs: Span, ys: Span }

pub spec fn Candidates.has(self, position: Position) -> Bool {
  @blocker_xs.has(position.blocker_x)
    and @defender_xs.has(position.defender_x)
    and @defender_ys.has(position.defender_y)
}

// One station of each kind.
pub spec data Pick { blocker: Int, x: Int, y: Int }

pub spec fn Candidates.position(self, pick: Pick) -> Position {
  Position {
    blocker_x: @blocker_xs.place(pick.blocker),
    defender_x: @defender_xs.place(pick.x),
    defender_y: @defender_ys.place(pick.y),
  }
}

pub spec fn Candidates.place(self, x: Int, y: Int) -> Place {
  Place { x: @defender_xs.place(x), y: @defender_ys.place(y) }
}

pub spec fn Region.has(self, pick: Pick) -> Bool {
  @blockers.has(pick.blocker) and @xs.has(pick.x) and @ys.has(pick.y)
}

pub proof fn Candidates.picks_it(self, position: Position) {
  require @has(position)

  claim any pick: Pick { @all().has(pick) and @position(pick) == position }

  prove every blocker in 0..@blocker_xs.count {
    every x in 0..@defender_xs.count {
      every y in 0..@defender_ys.count {
        if @blocker_xs.place(blocker) == position.blocker_x
            and @defender_xs.place(x) == position.defender_x
            and @defender_ys.place(y) == position.defender_y {
          any pick: Pick { @all().has(pick) and @position(pick) == position }
        }
      }
    }
  } by {
    prove @all().has(Pick { blocker, x, y }) and @position(Pick { blocker, x, y }) == position
  }
}

pub spec fn covers(regions: [Region], pick: Pick) -> Bool {
  any region in regions { region.has(pick) }
}

pub spec fn Region.is_square(self, side: Int) -> Bool {
  0 < @xs.end - @xs.start <= side and 0 < @ys.end - @ys.start <= side
}

pub fn Region.defender_count(self) -> Size { @xs.size() * @ys.size() }

pub fn defender_count(regions: [Region]) -> Size { regions.sum(region => region.defender_count()) }

pub fn Region.overlaps(self, other: Region) -> Bool {
  @blockers.overlaps(other.blockers) and @xs.overlaps(other.xs) and @ys.overlaps(other.ys)
}

pub fn Candidates.all(self) -> Region {
  Region { blockers: @blocker_xs.all(), xs: @defender_xs.all(), ys: @defender_ys.all() }
}

pub fn Candidates.zone(self, region: Region) -> Zone {
  Zone {
    blocker_x: @blocker_xs.extent(region.blockers),
    defender_x: @defender_xs.extent(region.xs),
    defender_y: @defender_ys.extent(region.ys),
  }
}

pub spec fn Region.is_within(self, other: Region) -> Bool {
  other.blockers.start <= @blockers.start
    and @blockers.end <= other.blockers.end
    and other.xs.start <= @xs.start
    and @xs.end <= other.xs.end
    and other.ys.start <= @ys.start
    and @ys.end <= other.ys.end
}

// The smallest region that holds these.
pub fn hull(regions: [Region]) -> Region {
  claim every region in regions { region.is_within(result) }

  var whole = regions[0]
  for region in regions {
    whole = Region {
      blockers: whole.blockers.hull(region.blockers),
      xs: whole.xs.hull(region.xs),
      ys: whole.ys.hull(region.ys),
    }
  }

  whole
}

// Cuts the defender's stations into squares with this many on a side.
pub fn squares_of(regions: [Region], side: Size) -> List<Region> {
  require side > 0

  claim every pick: Pick {
    if covers(regions, pick) { covers(result, pick) }
  }

  claim every square in result { square.is_square(side) }

  var squares = List<Region>()
  for region in regions {
    var y = region.ys.start
    while y < region.ys.end {
      strip = Region { ..region, ys: region.ys.part(y, side) }
      add_squares(edit squares, strip, side)
      y = strip.ys.end
    }
  }

  squares
}

inline fn add_squares(edit squares: List<Region>, strip: Region, side: Size) {
  proved require 0 < strip.ys.end - strip.ys.start <= side,
    every square in squares { square.is_square(side) }

  claim every pick: Pick {
    if covers(old squares, pick) or strip.has(pick) { covers(squares, pick) }
  }

  claim every square in squares { square.is_square(side) }

  var x = strip.xs.start
  while x < strip.xs.end {
    xs = strip.xs.part(x, side)
    squares.push(Region { ..strip, xs })
    x = xs.end
  }
}

// Each of up to a vector of stretches of the net is paired with each rectangle of sand.
pub type Pairings {
  pub readonly zone: Zone,
  pub readonly blockers: List<Extent>,
  pub readonly defenders: List<(Extent, Extent)>,
} where 1 <= blockers.size <= lane_count
  claim every x in @blockers { x.is_within(@zone.blocker_x) }
  claim every place in @defenders {
    place.0.is_within(@zone.defender_x) and place.1.is_within(@zone.defender_y)
  }

pub fn Pairings.new(
  take blockers: List<Extent>,
  take defenders: List<(Extent, Extent)>,
) -> Pairings {
  claim result.blockers == blockers and result.defenders == defenders

  zone = Zone {
    blocker_x: hull_of(blockers, x => x),
    defender_x: hull_of(defenders, place => place.0),
    defender_y: hull_of(defenders, place => place.1),
  }

  Pairings { zone, blockers, defenders }
}

inline fn hull_of<T>(items: [T], extent_of: fn(T) -> Extent) -> Extent {
  claim every item in items { extent_of(item).is_within(result) }

  var whole = extent_of(items[0])
  for item in items {
    whole = Extent {
      low: min(whole.low, extent_of(item).low),
      high: max(whole.high, extent_of(item).high),
    }
  }

  whole
}

pub spec fn Pairings.has(self, blocker: Int, defender: Int, position: Position) -> Bool {
  @blockers.get(blocker) is some(x)
    and x.has(position.blocker_x)
    and @defenders.get(defender) is some(place)
    and place.0.has(position.defender_x)
    and place.1.has(position.defender_y)
}

pub fn Candidates.pairings(self, stretches: [Span], regions: [Region]) -> Pairings {
  claim result.blockers.size == stretches.size and result.defenders.size == regions.size
  claim every pick: Pick {
    every k, blockers in stretches {
      every index, region in regions {
        if Region { ..region, blockers }.has(pick) { result.has(k, index, @position(pick)) }
      }
    }
  }

  Pairings(
    stretches.map(stretch => @blocker_xs.extent(stretch)),
    regions.map(region => (@defender_xs.extent(region.xs), @defender_ys.extent(region.ys))),
  )
}

pub data Place { x: Coordinate, y: Coordinate }

// Each blocker is paired with each defender.
pub type Lineup {
  pub readonly zone: Zone,
  pub readonly blockers: List<Coordinate>,
  pub readonly defenders: List<Place>,
} where blockers.size > 0 and defenders.size > 0
  claim are_in_order(@blockers) and are_in_zone(@blockers, @defenders, @zone)

pub spec fn are_in_order(xs: [Coordinate]) -> Bool {
  opaque

  every later in 0..xs.size {
    every index in 0..=later { xs[index] <= xs[later] }
  }
}

spec fn are_in_zone(blockers: [Coordinate], defenders: [Place], zone: Zone) -> Bool {
  opaque

  (every x in blockers { zone.blocker_x.has(x) }) and every place in defenders { place.is_in(zone) }
}

spec fn Place.is_in(self, zone: Zone) -> Bool {
  zone.defender_x.has(@x) and zone.defender_y.has(@y)
}

// The defenders in these regions, with all the blockers of their hull.
pub fn Candidates.lineup(self, regions: [Region]) -> Lineup {
  spec span = hull(regions).blockers
  claim result.blockers.size == span.end - span.start
  claim every index, x in result.blockers { x == @blocker_xs.place(span.start + index) }
  claim (every x in result.blockers { @blocker_xs.has(x) })
    and every place in result.defenders { @has_place(place) }
  claim every pick: Pick {
    if covers(regions, pick) { result.defenders.has(@place(pick.x, pick.y)) }
  }

  claim if every region in regions { region.is_square(1) } {
    @are_corners(result.defenders, regions)
  }

  whole = hull(regions)
  zone = @zone(whole)
  var defenders = List<Place>()
  for index, region in regions {
    invariant if every each in regions { each.is_square(1) } {
      @are_corners(defenders, regions[..index])
    }

    @add_places(edit defenders, region, proof_only(zone))
  }

  blockers =
    List.filled_by(whole.blockers.size(), index => @blocker_xs.at(whole.blockers.start + index))
  proof unfold are_in_order(blockers)
  Lineup { zone, blockers, defenders }
}

spec fn Candidates.has_place(self, place: Place) -> Bool {
  @defender_xs.has(place.x) and @defender_ys.has(place.y)
}

pub spec fn Candidates.are_corners(self, places: [Place], regions: [Region]) -> Bool {
  places.size == regions.size
    and every index, region in regions { places[index] == @place(region.xs.start, region.ys.start) }
}

inline fn Candidates.add_places(
  self,
  edit places: List<Place>,
  region: Region,
  zone: ProofOnly<Zone>,
) {
  spec corner = @place(region.xs.start, region.ys.start)
  proved require every place in places { place.is_in(zone) and @has_place(place) }
  proved require every x in region.xs.start..region.xs.end {
    every y in region.ys.start..region.ys.end { @place(x, y).is_in(zone) }
  }

  claim every place in places { place.is_in(zone) and @has_place(place) }
  claim every place in old places { places.has(place) }
  claim every pick: Pick {
    if region.has(pick) { places.has(@place(pick.x, pick.y)) }
  }

  claim if region.is_square(1) { places == old places + [corner] }

  for y in region.ys.start..region.ys.end {
    invariant if region.is_square(1) {
      places == if y == region.ys.start { old places } else { old places + [corner] }
    }

    for x in region.xs.start..region.xs.end {
      invariant every place in places { place.is_in(zone) and @has_place(place) }
      invariant every pick: Pick {
        if region.has(pick) and (pick.y < y or (pick.y == y and pick.x < x)) {
          places.has(@place(pick.x, pick.y))
        }
      }

      places.push(Place { x: @defender_xs.at(x), y: @defender_ys.at(y) })
    }
  }
}

pub fn Lineup.position(self, blocker: Size, defender: Size) -> Position {
  claim result == @at(blocker, defender) and @has(blocker, defender)

  place = @defenders[defender]
  Position { blocker_x: @blockers[blocker], defender_x: place.x, defender_y: place.y }
}

pub spec fn Lineup.has(self, blocker: Int, defender: Int) -> Bool {
  0 <= blocker < @blockers.size and 0 <= defender < @defenders.size
}

pub spec fn Lineup.offers(self, position: Position) -> Bool {
  @blockers.has(position.blocker_x)
    and @defenders.has(Place { x: position.defender_x, y: position.defender_y })
}

pub spec fn Lineup.place(self, defender: Int) -> Place {
  @defenders.get(defender) else Place { x: 0, y: 0 }
}

pub spec fn Lineup.at(self, blocker: Int, defender: Int) -> Position {
  Position {
    blocker_x: @blockers.get(blocker) else 0,
    defender_x: @place(defender).x,
    defender_y: @place(defender).y,
  }
}

pub proof fn Lineup.is_in_its_zone(self, blocker: Int, defender: Int) {
  require @has(blocker, defender)

  claim @zone.has(@at(blocker, defender))
}
