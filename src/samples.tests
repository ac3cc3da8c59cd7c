// Attacks, teams and positions for tests. Generated values of the types mostly hit the net or cover
// everything, so these stay near real volleyball, where all four kinds of sand turn up.
import sim
import ./model/arcs { Contact }
import ./model/attack { Attack, Shot }
import ./model/court { Coordinate, Extent, Grid, Meters, MetersPerSecond, Seconds }
import ./model/defense { Position, Team }
import ./model/sheet { Sheet }
import ./search/candidates { Candidates, Region }
import ./search/stations { Span, Stations, Step }

pub fn likely_sheet(grid: Grid) -> Sheet {
  Sheet(List.filled_by(2 + Sim.below(3), _ => likely_attack(grid)))
}

pub fn likely_attack(grid: Grid) -> Attack { Attack(likely_contact(), likely_shots(), 2.43, grid) }

pub fn likely_contact() -> Contact {
  Contact {
    x: Meters.units(Sim.below(9000) - 500),
    off_net: Meters.units(Sim.below(2000)),
    height: Meters.units(2600 + Sim.below(900)),
  }
}

pub fn likely_shots() -> List<Shot> {
  List.filled_by(1 + Sim.below(4), _ => Shot {
    speed: MetersPerSecond.units(3000 + Sim.below(sim.one_of([6000, 22_000]))),
    weight: 1 + Sim.below(9),
  })
}

pub const default_team = Team {
  reach: 1,
  reaction: 0.25,
  speed: 4,
  block_width: 0.6,
  block_height: 3,
  landing: 0.5,
}

pub fn likely_team() -> Team {
  Team {
    reach: Meters.units(Sim.below(1500)),
    reaction: Seconds.units(Sim.below(500)),
    speed: MetersPerSecond.units(Sim.below(6000)),
    block_width: Meters.units(Sim.below(1000)),
    block_height: Meters.units(2400 + Sim.below(900)),
    landing: Seconds.units(Sim.below(800)),
  }
}

pub fn any_position() -> Position {
  Position {
    blocker_x: any_coordinate(),
    defender_x: any_coordinate(),
    defender_y: any_coordinate(),
  }
}

pub fn evenly_spaced(step: Step) -> Candidates {
  places = Stations.spaced(step)
  Candidates { blocker_xs: places, defender_xs: places, defender_ys: places }
}

// Neighboring positions anywhere among these. `size` is asked once for each of the three spans.
pub fn any_neighbors(all: Candidates, size: fn() -> Size) -> Region {
  Region {
    blockers: any_span(all.blocker_xs, size()),
    xs: any_span(all.defender_xs, size()),
    ys: any_span(all.defender_ys, size()),
  }
}

fn any_span(places: Stations, size: Size) -> Span {
  places.around(sim.one_of(places.all().samples(100)), size)
}

pub fn extent_around(place: Coordinate) -> Extent {
  Extent {
    low: max(place - sim.one_of<Coordinate>([0, 50, 2000]), 0),
    high: min(place + sim.one_of<Coordinate>([0, 50, 2000]), 8000),
  }
}

fn any_coordinate() -> Coordinate { Coordinate(Sim.below(8001)) }
