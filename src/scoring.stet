// Works out exactly how much weight each position in a lineup leaves open, a tile and a shot at a
// time. Only the defenders who dig part of a tile are tested against its cells.
import masks
import ./boards { Board, Volley, vector_count }
import ./candidates { Lineup }
import ./changes { Change, follow_shot }
import ./defense { Team }
import ./lanes { Floats, floats, greater, lane_count, lesser, zeros }
import ./matchup { Matchup }
import ./sights { Sight }
import ./tally { Tally, totals }
import ./tiles { Tile, slack_mm }

// Returns the open weight for each blocker, and within that for each defender. The work is cut into
// this many parts, for different cores.
pub fn scores(matchup: Matchup, lineup: Lineup, parts: Size) -> List<List<Int>> {
  tallies = tiles.share_bands(
    matchup,
    boards.side,
    parts,
    () => Tally(lineup.blockers.size, lineup.defenders.size.round_up(lane_count)),
    (edit part, band) => add_band(edit part, matchup, lineup, band),
  )

  totals(tallies, lineup, proof_only(lineup.defenders.size.round_up(lane_count)))
}

// A vector of defenders. For the current tile, the distance from each of them to a cell, less that
// cell's depth, is between `nearest` and `farthest`.
data Squad {
  xs: Floats = zeros,
  ys: Floats = zeros,
  nearest: Floats = zeros,
  farthest: Floats = zeros,
}

simd fn add_band(edit sums: Tally, matchup: Matchup, lineup: Lineup, band: Size) {
  band_tiles = tiles.in_band(matchup, lineup.zone, boards.side, band)
  if band_tiles.is_empty() { return }
  var squads = List.filled(lineup.defenders.size.ceil_div(lane_count), Squad {})
  for index, place in lineup.defenders {
    edit squad = squads[index / lane_count]
    (squad.xs[index % lane_count], squad.ys[index % lane_count]) = (F32(place.x), F32(place.y))
  }

  var scratch = List<Change>()
  for tile in band_tiles {
    board = Board(matchup, tile)
    common = tile.seen_from(lineup.zone.defender_x.middle(), lineup.zone.defender_y.middle())
    depths = board.depths(tile.x.middle(), tile.y.middle(), common.across, common.along)
    if tile.first_scoring < tile.first_undug {
      for edit squad in squads { squad.face(tile, common) }
    }

    tile.each_shot(matchup, (rank, weight) => {
      volley = follow_shot(matchup, lineup, tile, board, rank, :exact, edit scratch)
      if rank >= tile.first_undug { return sums.add_for_all(scratch, weight) }
      if scratch.is_empty() { return }
      add_undug(edit sums, matchup.team, lineup, squads, board, depths, volley, scratch, weight)
    })
  }
}

// Depths are measured from the tile's middle, along the common line of sight.
inline fn Squad.face(edit self, tile: Tile, common: Sight) {
  (half_width, half_height) = (tile.x.half_size(), tile.y.half_size())
  half_squared_radius = (half_width * half_width + half_height * half_height) / 2
  for k in 0..lane_count {
    own = tile.seen_from(@xs[k], @ys[k])
    turn = (own.across - common.across).abs() * half_width
      + (own.along - common.along).abs() * half_height
      + slack_mm
    @nearest[k] = own.distance - turn
    @farthest[k] = own.distance + turn + half_squared_radius * own.per_mm
  }
}

// Adds the balls that each defender doesn't dig.
inline fn add_undug(
  edit sums: Tally,
  team: Team,
  lineup: Lineup,
  squads: [Squad],
  board: Board,
  depths: [Floats; vector_count],
  volley: Volley,
  changes: [Change],
  weight: Int,
) {
  var low = [F32.infinity(); lane_count], high = [-F32.infinity(); lane_count]
  var ranges = [[i32(0); lane_count]; vector_count]
  for v in 0..vector_count {
    for k in 0..lane_count {
      range = team.defender_range(volley.times[v][k])
      spare = F32(range) - depths[v][k]
      (ranges[v][k], low[k], high[k]) =
        (range * range, lesser(low[k], spare), greater(high[k], spare))
    }
  }

  (digs_all, digs_none) = (lanes.least(low), lanes.greatest(high))

  // If there are many changes, most are to balls that all the defenders dig, or that none does.
  var never_dug: u64 = 0, ever_open = ~u64(0)
  if changes.size > 4 {
    (never_dug, ever_open) =
      board.beyond_rectangle(ranges, lineup.zone.defender_x, lineup.zone.defender_y)
  }

  disputed = ever_open & ~never_dug
  for change in changes {
    sums.for_all[change.blocker] += weight * change.among(never_dug)
    if (change.now ^ change.before) & disputed == 0 { continue }
    edit row = sums.by_defender[change.blocker]
    whole = weight * change.among(disputed)
    for index, squad in squads {
      defenders = lineup.defenders.chunk_up_to(index, lane_count)
      edit own = row.chunk(index, lane_count)
      for k in 0..lane_count {
        own[k] += if squad.nearest[k] > digs_none { whole } else { 0 }
      }

      near =
        masks.bitmask_x16(k => (squad.nearest[k] <= digs_none) & (squad.farthest[k] >= digs_all))
      var partly = u64(near) & ((u64(1) << defenders.size) - 1)
      while partly != 0 {
        k = masks.first_set_bit(partly)
        partly = masks.clear_first_set_bit(partly)
        own[k] += weight
          * change.among(disputed & board.beyond(ranges, defenders[k].x, defenders[k].y))
      }
    }
  }
}
