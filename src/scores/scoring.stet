// Works out exactly how much weight each position in a lineup leaves open, a tile and a shot at a
// time. Only the defenders who dig part of a tile are tested against its cells.
import parallel
import ../model/defense { Position }
import ../search/candidates { Lineup }
import ../specs/dealing { dealt }
import ../vectors/lanes { lane_count }
import ../vectors/matchup { Matchup, weights_rise }
import ./boards { Board, Depths }
import ./changes {
  Change, Flights, ends_count_for_nothing, follow_shot, gain_is_the_shots, is_ready,
  run_adds_its_weight,
}
import ./digs { Squad, add_undug, are_facing, are_squads_of, face }
import ./tally { Tally, total_score, totals }
import ./tiles { Tile, band_weight }

// Returns the open weight for each blocker, and within that for each defender.
pub fn scores(matchup: Matchup, lineup: Lineup, workers: Size) -> List<List<Int>> {
  claim result.size == lineup.blockers.size
    and every row in result { row.size == lineup.defenders.size }
  claim every blocker, row in result {
    every defender, score in row { score == matchup.open_weight(lineup.at(blocker, defender)) }
  }

  busy_workers = min(workers, tiles.band_count(matchup, boards.side))
  tallies =
    parallel.filled_by(busy_workers, worker => tally_bands(matchup, lineup, worker, busy_workers))
  spec all = tallies
  table = totals(tallies, lineup, proof_only(lineup.defenders.size.round_up(lane_count)))
  prove every blocker in 0..lineup.blockers.size {
    every defender in 0..lineup.defenders.size {
      total_score(all, blocker, defender) == matchup.open_weight(lineup.at(blocker, defender))
    }
  } by {
    bands = tiles.band_count(matchup, boards.side)
    dealing.workers_have_all(
      all,
      bands,
      partial => partial.score(blocker, defender),
      band => band_weight(matchup, boards.side, lineup.at(blocker, defender), band),
    )
    tiles.bands_make_the_court(matchup, boards.side, lineup.at(blocker, defender))
  }

  table
}

// Each of its rows has room for whole vectors of defenders.
spec fn is_for(sums: Tally, lineup: Lineup) -> Bool {
  sums.has_size(lineup.blockers.size, lineup.defenders.size.round_up(lane_count))
}

// The rows of tiles are dealt out in turn to a number of workers.
fn tally_bands(matchup: Matchup, lineup: Lineup, worker: Size, workers: Size) -> Tally {
  require worker < workers

  claim is_for(result, lineup)
  claim every blocker in 0..lineup.blockers.size {
    every defender in 0..lineup.defenders.size {
      result.score(blocker, defender) == worker_weight(
        matchup,
        lineup.at(blocker, defender),
        worker,
        workers,
        tiles.band_count(matchup, boards.side),
      )
    }
  }

  var sums = Tally(lineup.blockers.size, lineup.defenders.size.round_up(lane_count))
  var squads = digs.squads_of(lineup), scratch = List<Change>()
  for band in 0..tiles.band_count(matchup, boards.side) {
    invariant every blocker in 0..lineup.blockers.size {
      every defender in 0..lineup.defenders.size {
        sums.score(blocker, defender)
          == worker_weight(matchup, lineup.at(blocker, defender), worker, workers, band)
      }
    }

    if band % workers == worker {
      add_band(edit sums, matchup, lineup, band, edit squads, edit scratch)
    }
  }

  sums
}

spec fn worker_weight(
  matchup: Matchup,
  position: Position,
  worker: Int,
  workers: Int,
  bands: Int,
) -> Int {
  dealt(bands, worker, workers, band => band_weight(matchup, boards.side, position, band))
}

simd fn add_band(
  edit sums: Tally,
  matchup: Matchup,
  lineup: Lineup,
  band: Size,
  edit squads: [Squad],
  edit scratch: List<Change>,
) {
  proved require is_for(sums, lineup), are_squads_of(squads, lineup)

  claim is_for(sums, lineup) and are_squads_of(squads, lineup)
  claim every blocker in 0..lineup.blockers.size {
    every defender in 0..lineup.defenders.size {
      sums.score(blocker, defender)
        == (old sums).score(blocker, defender)
          + band_weight(matchup, boards.side, lineup.at(blocker, defender), band)
    }
  }

  band_tiles = tiles.in_band(matchup, lineup.zone, boards.side, band)
  prove every blocker in 0..lineup.blockers.size {
    every defender in 0..lineup.defenders.size {
      tiles.open_weight_of(band_tiles, matchup, lineup.at(blocker, defender))
        == band_weight(matchup, boards.side, lineup.at(blocker, defender), band)
    }
  }

  spec start = sums
  for index, tile in band_tiles {
    invariant every blocker in 0..lineup.blockers.size {
      every defender in 0..lineup.defenders.size {
        sums.score(blocker, defender)
          == start.score(blocker, defender)
            + tiles.open_weight_of(band_tiles[..index], matchup, lineup.at(blocker, defender))
      }
    }

    add_tile(edit sums, matchup, lineup, tile, edit squads, edit scratch)
  }
}

inline fn add_tile(
  edit sums: Tally,
  matchup: Matchup,
  lineup: Lineup,
  tile: Tile,
  edit squads: [Squad],
  edit scratch: List<Change>,
) {
  proved require is_for(sums, lineup), are_squads_of(squads, lineup)
  proved require tile.fits(matchup, boards.side), tile.is_solved(matchup, lineup.zone)

  claim is_for(sums, lineup) and are_squads_of(squads, lineup)
  claim every blocker in 0..lineup.blockers.size {
    every defender in 0..lineup.defenders.size {
      sums.score(blocker, defender)
        == (old sums).score(blocker, defender)
          + tile.open_weight(matchup, lineup.at(blocker, defender))
    }
  }

  board = Board(matchup, tile)
  common = tile.seen_from(lineup.zone.defender_x.middle(), lineup.zone.defender_y.middle())
  depths = board.depths(tile.x.middle(), tile.y.middle(), common.across, common.along)
  if tile.first_scoring < tile.first_undug {
    face(edit squads, tile, common, proof_only(lineup))
    proof digs.squads_are_facing(squads, matchup, lineup, tile, board, common, depths)
  }

  spec start = sums
  var rank: Size = tile.first_scoring
  proof ends_count_for_nothing(lineup, matchup, tile, rank)
  while rank < tile.over_net.end {
    invariant is_for(sums, lineup) and tile.first_scoring <= rank <= matchup.shots.size
    invariant every blocker in 0..lineup.blockers.size {
      every defender in 0..lineup.defenders.size {
        sums.score(blocker, defender)
          == start.score(blocker, defender)
            + tile.open_below(matchup, lineup.at(blocker, defender), rank)
      }
    }

    end = tile.run_end(rank)
    weight = matchup.weight_between(rank, end)
    proof weights_rise(matchup, rank, end)
    proof run_adds_its_weight(lineup, matchup, tile, rank, end, weight)
    add_shot(edit sums, matchup, lineup, tile, board, depths, squads, rank, weight, edit scratch)
    rank = end
  }

  proof ends_count_for_nothing(lineup, matchup, tile, rank)
}

inline fn add_shot(
  edit sums: Tally,
  matchup: Matchup,
  lineup: Lineup,
  tile: Tile,
  board: Board,
  depths: Depths,
  squads: [Squad],
  rank: Size,
  weight: Int,
  edit changes: List<Change>,
) {
  proved require is_for(sums, lineup),
    is_ready(matchup, lineup, tile, board),
    rank < matchup.shots.size,
    weight >= 0
  proved require if rank < tile.first_undug { are_facing(squads, lineup, board, depths) }

  claim is_for(sums, lineup)
  claim every blocker in 0..lineup.blockers.size {
    every defender in 0..lineup.defenders.size {
      sums.score(blocker, defender)
        == (old sums).score(blocker, defender)
          + weight * tile.open_cells(matchup, lineup.at(blocker, defender), rank)
    }
  }

  volley = follow_shot(matchup, lineup, tile, board, rank, :exact, edit changes)
  spec flights = Flights { matchup, lineup, tile, board, rank, timing: :exact, volley }
  spec start = sums
  if rank >= tile.first_undug {
    sums.add_for_all(changes, weight)
  } else if not changes.is_empty() {
    add_undug(edit sums, matchup.team, lineup, squads, board, depths, volley, changes, weight)
  }

  prove every blocker in 0..lineup.blockers.size {
    every defender in 0..lineup.defenders.size {
      sums.score(blocker, defender)
        == start.score(blocker, defender)
          + weight * tile.open_cells(matchup, lineup.at(blocker, defender), rank)
    }
  } by {
    if rank >= tile.first_undug {
      gain_is_the_shots(flights, changes, blocker, defender, ~0, weight)
    } else {
      gain_is_the_shots(
        flights,
        changes,
        blocker,
        defender,
        digs.undug(matchup.team, board, volley, lineup.place(defender)),
        weight,
      )
    }
  }
}
