// Adds up the weight that each position in a lineup leaves open, and does the blockers' part of
// that.
import ./boards { Board, Timing, Volley, vector_count }
import ./candidates { Lineup }
import ./lanes { lane_count }
import ./matchup { Matchup }
import ./tiles { Tile }

// Neighboring blockers mostly stop the same balls, so each one's entries have only what's added to
// the scores of the one before.
pub type Tally { pub for_all: List<Int>, pub by_defender: List<List<Int>> }

pub fn Tally.new(blockers: Size, defenders: Size) -> Tally {
  Tally {
    for_all: List.filled(blockers, 0),
    by_defender: List.filled(blockers, List.filled(defenders, 0)),
  }
}

// Returns the score of each blocker, and within that of each defender.
pub simd fn totals(take parts: List<Tally>, lineup: Lineup) -> List<List<Int>> {
  var whole = parts.pop() else panic("there's a part")
  var running = List.filled(lineup.defenders.size, 0)
  for blocker, edit scores in whole.by_defender {
    for part in parts {
      add_entries(edit running, part.for_all[blocker], part.by_defender[blocker])
    }

    add_entries(edit running, whole.for_all[blocker], scores)
    scores.truncate(running.size)
    scores.copy_from(running)
  }

  whole.by_defender
}

inline fn add_entries(edit running: [Int], shared: Int, own: [Int]) {
  require own.size >= running.size

  for defender, edit score in running { score += shared + own[defender] }
}

// The balls that this blocker lets through, and those that the one before did.
pub data Change { blocker: Size, now: u64, before: u64 }

// How many more of these cells' balls get past the blocker than did before.
pub inline fn Change.among(self, cells: u64) -> Int {
  (@now & cells).count_ones() - (@before & cells).count_ones()
}

// Adds the shots that no defender can dig in this tile, and passes on the others with their
// weights. `changes` is scratch space.
pub inline fn Tally.add_tile(
  edit self,
  matchup: Matchup,
  lineup: Lineup,
  tile: Tile,
  board: Board,
  timing: Timing,
  edit changes: List<Change>,
  add_diggable: fn(edit Tally, Volley, [Change], Int),
) {
  tile.each_shot(matchup, (rank, weight) => {
    volley = board.solve(matchup, tile, rank, timing)
    find_changes(matchup, lineup, board, volley, rank < tile.first_unchased, edit changes)
    if rank >= tile.first_undug {
      for change in changes { @for_all[change.blocker] += weight * change.among(~0) }
    } else if not changes.is_empty() {
      add_diggable(edit self, volley, changes, weight)
    }
  })
}

inline fn find_changes(
  matchup: Matchup,
  lineup: Lineup,
  board: Board,
  volley: Volley,
  may_be_chased: Bool,
  edit changes: List<Change>,
) {
  changes.clear()
  if volley.over_net == 0 { return }
  if volley.over_block == volley.over_net and not may_be_chased {
    changes.push(Change { blocker: 0, now: volley.over_net, before: 0 })
    return
  }

  team = matchup.team
  var ranges = [[i32(0); lane_count]; vector_count], before: u64 = 0
  if may_be_chased {
    ranges = volley.squared_ranges(time => team.blocker_range(time))
  }

  var blocker: Size = 0
  while blocker < lineup.blockers.size {
    x = lineup.blockers[blocker]
    var now = volley.over_block | (volley.over_net & ~board.behind(x, team.block_reach()))
    if may_be_chased { now &= board.beyond(ranges, x, 0) }
    if now != before { changes.push(Change { blocker, now, before }) }
    before = now
    blocker += 1

    // With many blockers left, it's quicker to jump over those who stop the same balls.
    if lineup.blockers.size - blocker > 8 and not may_be_chased {
      next_x = board.next_change(x, team.block_reach())
      blocker += lineup.blockers[blocker..].partition_point(later => later < next_x)
    }
  }
}
