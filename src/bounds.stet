// Bounds from below the weight that whole regions of positions leave open, on large tiles.
//
// In each tile, the balls that clear the net and the block are counted row by row, almost exactly.
// The most that either player could get to is then taken off.
import masks
import ./candidates { Pairings }
import ./court { Extent }
import ./crossings { Cells, Crossings }
import ./defense { Position }
import ./lanes { Floats, floats, greater, lane_count, zeros }
import ./matchup { Matchup }
import ./ramps { Approaches, Depth, Footprint, Plane, Stands }
import ./tiles { Tile, TileSide, Zone }

// A bound is loosened in proportion to a player's leeway, and to the square of the tile's side.
// This keeps the two about equal.
pub fn tile_side(matchup: Matchup, leeway_mm: Int) -> TileSide {
  cell_mm = matchup.attack.grid.cell_size.units
  var side: TileSide = 128
  while side > 4 and (side * cell_mm).pow(2) > 4000 * leeway_mm + 60_000 { side /= 2 }
  side
}

// Whether a position with this bound leaves more than this weight open.
pub inline fn rules_out(bound: F32, limit: Int) -> Bool { F64(bound) > F64(limit) }

pub spec fn is_bound(bound: F32, weight: Int) -> Bool {
  every limit: Int {
    if weight <= limit { not rules_out(bound, limit) }
  }
}

pub spec fn are_bounds(table: [Floats], matchup: Matchup, pairings: Pairings) -> Bool {
  table.size == pairings.defenders.size and every position: Position {
    every defender, least in table {
      every k in 0..lane_count {
        if pairings.has(k, defender, position) { is_bound(least[k], matchup.open_weight(position)) }
      }
    }
  }
}

// What the search takes for granted of `least_open`. It's only tested.
pub spec fn are_sound(matchup: Matchup) -> Bool {
  opaque

  every pairings: Pairings {
    every side: TileSide {
      every parts: Size {
        if least_open(matchup, pairings, side, parts) returns table {
          are_bounds(table, matchup, pairings)
        }
      }
    }
  }
}

// For each of the defender's rectangles, returns a bound for each of the blocker's stretches, and
// infinity in the spare lanes. The work is cut into this many parts, for different cores.
pub fn least_open(
  matchup: Matchup,
  pairings: Pairings,
  side: TileSide,
  parts: Size,
) -> List<Floats> {
  players = Players {
    zone: pairings.zone,
    blockers: Stands(pairings.blockers.map(x => (x, Extent.at(0)))),
    blocker_count: pairings.blockers.size,
    defenders: pairings.defenders.chunks(lane_count).map(chunk => Stands(chunk)),
  }

  sums = tiles.share_bands(
    matchup,
    side,
    parts,
    () => Sums(players),
    (edit part, band) => part.add_band(matchup, players, side, band),
  )

  // Each addition can round a sum up by half an epsilon of itself.
  additions = sums.map(part => part.additions).max() else panic("the court has a band")
  discount = 1 - F32(additions + 4 * parts) * F32.epsilon()
  totals(sums, pairings.defenders.size, players.blocker_count, discount)
}

simd fn totals(sums: [Sums], defenders: Size, blockers: Size, discount: F32) -> List<Floats> {
  var bounds = List.filled(defenders, [F32.infinity(); lane_count])
  for first in 0..defenders by lane_count {
    vector = first / lane_count
    for blocker in 0..blockers {
      var total = zeros
      for part in sums {
        (shared, own) = (part.by_defender[vector], part.by_both[vector * blockers + blocker])
        total = floats(k => total[k] + shared[k] + own[k] + part.by_blocker[blocker])
      }

      for k in 0..min(defenders - first, lane_count) {
        bounds[first + k][blocker] = total[k] * discount
      }
    }
  }

  bounds
}

data Players { zone: Zone, blockers: Stands, blocker_count: Size, defenders: List<Stands> }

// A pair's bound is the sum of its entries in the first three.
type Sums {
  by_blocker: Floats = zeros,
  by_defender: List<Floats>,
  by_both: List<Floats>,         // For each vector of defenders, an entry for each blocker.
  additions: Int = 0,            // The most that any entry has had.
  approaches: List<Approaches>,  // Scratch space.
}

fn Sums.new(players: Players) -> Sums {
  vectors = players.defenders.size
  Sums {
    by_defender: List.filled(vectors, zeros),
    by_both: List.filled(vectors * players.blocker_count, zeros),
    approaches: List.filled(vectors, Approaches {}),
  }
}

simd fn Sums.add_band(edit self, matchup: Matchup, players: Players, side: TileSide, band: Size) {
  band_tiles = tiles.in_band(matchup, players.zone, side, band)
  if band_tiles.is_empty() { return }
  (contact, team) = (matchup.attack.contact, matchup.team)
  landing = i32(team.landing.units)
  net = Crossings(matchup, players.blockers, band_tiles[0].rows)
  for tile in band_tiles {
    (depth, footprint) = (Depth(contact, tile), Footprint(tile, matchup.attack.grid))
    shadowed = if tile.shadow is :maybe_at_block {
      net.most_behind_block(tile, proof_only(matchup), proof_only(players.blockers))
    } else {
      [0; lane_count]
    }

    if tile.first_scoring < tile.first_undug {
      for vector, stands in players.defenders { @approaches[vector] = stands.approach(tile) }
    }

    tile.each_shot(matchup, (rank, weight) => {
      energy = matchup.energies[rank]
      if not depth.is_reached(energy) { return }  // A shot that may fall short counts for nothing.
      times = depth.times(energy)
      var passing = least_passing(net, matchup, tile, shadowed, rank)
      if rank < tile.first_unchased {
        chased = footprint.most_in_range(
          players.blockers.approach(tile),
          depth.range(team, times, landing),
        )
        passing = floats(k => greater(passing[k] - chased[k], 0))
      }

      @additions += 1
      if rank < tile.first_undug {
        @add_undug(
          players.blocker_count,
          passing,
          footprint,
          depth.range(team, times, 0),
          F32(weight),
        )
      } else {
        @by_blocker = floats(k => passing[k].mul_add(F32(weight), @by_blocker[k]))
      }
    })
  }
}

// For each blocker, the fewest cells where a shot gets past the net and the block, given
// `most_behind_block`. The shot has to get to all of the tile.
inline fn least_passing(
  net: Crossings,
  matchup: Matchup,
  tile: Tile,
  behind_block: [Cells; lane_count],
  rank: Size,
) -> Floats {
  over_net = net.least_over(matchup, tile, tile.over_net, tile.lower_obstacle(), rank)
  if tile.shadow is not :maybe_at_block { return [F32(over_net); lane_count] }
  over_block = net.least_over(matchup, tile, tile.over_block, :block, rank)
  floats(k => F32(max(over_net - behind_block[k], over_block)))
}

// Adds the balls that pass each blocker, less the most that each defender digs.
inline fn Sums.add_undug(
  edit self,
  blockers: Size,
  passing: Floats,
  footprint: Footprint,
  range: Plane,
  weight: F32,
) {
  if masks.bitmask_x16(k => passing[k] != passing[0]) != 0 {
    for vector, ways in @approaches {
      dug = footprint.most_in_range(ways, range)
      for blocker, edit sum in @by_both[vector * blockers..(vector + 1) * blockers] {
        add_open(edit sum, passing[blocker], dug, weight)
      }
    }
  } else if passing[0] > 0 {
    for vector, ways in @approaches {
      add_open(edit @by_defender[vector], passing[0], footprint.most_in_range(ways, range), weight)
    }
  }
}

inline fn add_open(edit sum: Floats, passing: F32, dug: Floats, weight: F32) {
  sum = floats(k => greater(passing - dug[k], 0).mul_add(weight, sum[k]))
}
