// Works out exactly how much weight each position in a lineup leaves open, a tile and a shot at a
// time. Only the defenders who dig part of a tile are tested against its cells.
import masks
import ./boards { Board, Rows, Volley, vector_count }
import ./candidates { Lineup }
import ./lanes { Floats, floats, greater, lane_count, lesser, zeros }
import ./matchup { Matchup }
import ./tiles { Tile, slack_mm }

// Returns the open weight for each blocker, and within that for each defender. The work is cut into
// this many parts, for different cores.
pub fn scores(matchup: Matchup, lineup: Lineup, parts: Size) -> List<List<Int>> {
  tallies = tiles.share_bands(
    matchup,
    boards.side,
    parts,
    () => Tally(lineup),
    (edit tally, band) => tally.add_band(matchup, lineup, band),
  )

  var running = List.filled(lineup.defenders.size, 0)
  List.filled_by(lineup.blockers.size, blocker => {
    for tally in tallies {
      (shared, own) = (tally.for_all[blocker], tally.by_defender[blocker])
      for defender, edit score in running { score += shared + own[defender] }
    }

    copy running
  })
}

// Neighboring blockers mostly stop the same balls, so each one's entries have only what's added to
// the scores of the one before.
type Tally {
  for_all: List<Int>,
  by_defender: List<List<Int>>,

  // The rest is scratch space. The defenders are padded to a whole number of vectors.
  xs: List<F32>,
  ys: List<F32>,
  nearest: List<F32>,
  farthest: List<F32>,
  changes: List<Change> = [],
}

// The balls that this blocker lets through, and those that the one before did.
data Change { blocker: Size, now: u64, before: u64 }

fn Tally.new(lineup: Lineup) -> Tally {
  (defenders, size) = (lineup.defenders, lineup.defenders.size.round_up(64))
  Tally {
    for_all: List.filled(lineup.blockers.size, 0),
    by_defender: List.filled(lineup.blockers.size, List.filled(size, 0)),
    xs: List.filled_by(size, index => F32(defenders[min(index, defenders.size - 1)].x)),
    ys: List.filled_by(size, index => F32(defenders[min(index, defenders.size - 1)].y)),
    nearest: List.filled(size, F32.infinity()),
    farthest: List.filled(size, F32.infinity()),
  }
}

simd fn Tally.add_band(edit self, matchup: Matchup, lineup: Lineup, band: Size) {
  rows = Rows(matchup, band)
  for tile in tiles.in_band(matchup, lineup.zone, boards.side, band) {
    board = Board(matchup, rows, tile)
    var depths = [zeros; vector_count]
    if tile.first_scoring < tile.first_undug { depths = @face(lineup, rows, tile, board) }
    tile.each_shot(matchup, (rank, weight) => {
      volley = board.solve(matchup, rows, tile, rank)
      @find_changes(matchup, lineup, rows, board, volley, rank < tile.first_unchased)
      if rank >= tile.first_undug {
        for change in @changes { @for_all[change.blocker] += weight * change.among(~0) }
      } else if not @changes.is_empty() {
        @add_undug(matchup, lineup, rows, board, volley, depths, weight)
      }
    })
  }
}

// How many more of these cells' balls get past the blocker than did before.
inline fn Change.among(self, cells: u64) -> Int {
  (@now & cells).count_ones() - (@before & cells).count_ones()
}

inline fn Tally.find_changes(
  edit self,
  matchup: Matchup,
  lineup: Lineup,
  rows: Rows,
  board: Board,
  volley: Volley,
  may_be_chased: Bool,
) {
  @changes.clear()
  if volley.over_net == 0 { return }
  if volley.over_block == volley.over_net and not may_be_chased {
    @changes.push(Change { blocker: 0, now: volley.over_net, before: 0 })
    return
  }

  team = matchup.team
  var ranges = [[i32(0); lane_count]; vector_count], before: u64 = 0
  if may_be_chased {
    ranges = volley.squared_ranges(time => team.blocker_range(time))
  }

  for blocker, x in lineup.blockers {
    var now = volley.over_block | (volley.over_net & ~board.behind(x, team.block_reach()))
    if may_be_chased { now &= board.beyond(rows, ranges, x, 0) }
    if now != before { @changes.push(Change { blocker, now, before }) }
    before = now
  }
}

// Returns how much deeper than the tile's middle each cell lies, as seen from the defenders' zone.
// For each defender, a cell's distance less its depth is then between `nearest` and `farthest`.
inline fn Tally.face(
  edit self,
  lineup: Lineup,
  rows: Rows,
  tile: Tile,
  board: Board,
) -> [Floats; vector_count] {
  (x, y) = (tile.x.middle(), tile.y.middle())
  (half_width, half_height) = (tile.x.half_size(), tile.y.half_size())
  half_squared_radius = (half_width * half_width + half_height * half_height) / 2
  common = tile.seen_from(lineup.zone.defender_x.middle(), lineup.zone.defender_y.middle())
  for first in 0..lineup.defenders.size by lane_count {
    (xs, ys) = (lanes.load(@xs, first), lanes.load(@ys, first))
    var nearest = zeros, farthest = zeros
    for k in 0..lane_count {
      own = tile.seen_from(xs[k], ys[k])
      turn = (own.across - common.across).abs() * half_width
        + (own.along - common.along).abs() * half_height
        + slack_mm
      nearest[k] = own.distance - turn
      farthest[k] = own.distance + turn + half_squared_radius * own.per_mm
    }

    @nearest[first..first + lane_count].copy_from(nearest)
    @farthest[first..first + lane_count].copy_from(farthest)
  }

  var depths = [zeros; vector_count]
  for v in 0..vector_count {
    depths[v] =
      floats(k => (F32(board.xs[k]) - x) * common.across + (F32(rows.ys[v][k]) - y) * common.along)
  }

  depths
}

// Adds the balls that each defender doesn't dig.
inline fn Tally.add_undug(
  edit self,
  matchup: Matchup,
  lineup: Lineup,
  rows: Rows,
  board: Board,
  volley: Volley,
  depths: [Floats; vector_count],
  weight: Int,
) {
  team = matchup.team
  var low = [F32.infinity(); lane_count], high = [-F32.infinity(); lane_count]
  var ranges = [[i32(0); lane_count]; vector_count]
  for v in 0..vector_count {
    for k in 0..lane_count {
      range = team.defender_range(volley.times[v][k])
      ranges[v][k] = range * range
      (low[k], high[k]) =
        (lesser(low[k], F32(range) - depths[v][k]), greater(high[k], F32(range) - depths[v][k]))
    }
  }

  (digs_all, digs_none) = (lanes.least(low), lanes.greatest(high))
  for first in 0..lineup.defenders.size by 64 {
    defenders = lineup.defenders[first..].first_items(64)
    (nearest, farthest) = (@nearest[first..first + 64], @farthest[first..first + 64])
    partly = boards.cells_where(
      (v, k) => (nearest[v * lane_count + k] <= digs_none)
        & (farthest[v * lane_count + k] >= digs_all)
    ) & (~u64(0) >> (64 - defenders.size))
    for change in @changes {
      edit own = @by_defender[change.blocker][first..first + 64]
      whole = weight * change.among(~0)
      for k in 0..64 {
        own[k] += if nearest[k] > digs_none { whole } else { 0 }
      }

      var left = partly
      while left != 0 {
        k = masks.first_set_bit(left)
        left = masks.clear_first_set_bit(left)
        own[k] += weight * change.among(board.beyond(rows, ranges, defenders[k].x, defenders[k].y))
      }
    }
  }
}
