// The blockers' part of scoring: which of a volley's balls each blocker in a lineup lets through.
part proofs/changes

import ../model/court { Coordinate }
import ../model/defense { Position, Team }
import ../search/candidates { Lineup }
import ../specs/areas
import ../vectors/lanes { Integers, lane_count }
import ../vectors/matchup { Matchup, fate_follows_the_arc }
import ./boards { Board, Cell, Timing, Volley, cell_count, vector_count }
import ./tiles { Tile }

// The balls that this blocker lets through, and those that the one before did.
pub data Change { blocker: Size, now: u64, before: u64 }

// How many more of these cells' balls get past the blocker than did before.
pub inline fn Change.among(self, cells: u64) -> Int {
  (@now & cells).count_ones() - (@before & cells).count_ones()
}

// Solves one shot to a tile, and lists the blockers at which the balls that get through change.
pub inline fn follow_shot(
  matchup: Matchup,
  lineup: Lineup,
  tile: Tile,
  board: Board,
  rank: Size,
  timing: Timing,
  edit changes: List<Change>,
) -> Volley {
  proved require is_ready(matchup, lineup, tile, board), rank < matchup.shots.size

  claim changes_are_of(changes, lineup.blockers.size)
  claim Flights { matchup, lineup, tile, board, rank, timing, volley: result }.have(changes)

  proof boards.tile_tells_heights(matchup, tile, lineup.zone, lineup.at(0, 0), rank)
  volley = board.solve(matchup, tile, rank, timing)
  find_changes(
    matchup.team,
    lineup.blockers,
    board,
    volley,
    rank < tile.first_unchased,
    edit changes,
  )
  volley
}

inline fn find_changes(
  team: Team,
  blockers: [Coordinate],
  board: Board,
  volley: Volley,
  may_be_chased: Bool,
  edit changes: List<Change>,
) {
  spec net = Net { team, board, volley, may_be_chased }
  proved require blockers.size > 0, candidates.are_in_order(blockers)

  claim changes_are_of(changes, blockers.size)
  claim every blocker, x in blockers { net.lets_through(x, through(changes, blocker)) }

  changes.clear()
  if volley.over_block == volley.over_net and (volley.over_net == 0 or not may_be_chased) {
    if volley.over_net != 0 {
      add_change(edit changes, Change { blocker: 0, now: volley.over_net, before: 0 })
    }

    return
  }

  var ranges = [[i32(0); lane_count]; vector_count], before: u64 = 0
  if may_be_chased {
    ranges = volley.squared_ranges(time => team.blocker_range(time))
  }

  var blocker: Size = 0
  while blocker < blockers.size {
    x = blockers[blocker]
    now = passing(team, board, volley, may_be_chased, ranges, x)
    if now != before { add_change(edit changes, Change { blocker, now, before }) }
    before = now
    spec from = blocker
    blocker += 1

    // With many blockers left, it's quicker to jump over those who stop the same balls.
    if blockers.size - blocker > 8 and not may_be_chased {
      next_x = board.next_change(x, team.block_reach())
      blocker += blockers[blocker..].partition_point(later => later < next_x)
      prove every skipped in from + 1..blocker { net.lets_through(blockers[skipped], now) } by {
        nothing_changes_before(net, x, blockers[skipped], now)
      }
    }
  }
}

inline fn passing(
  team: Team,
  board: Board,
  volley: Volley,
  may_be_chased: Bool,
  ranges: [Integers; vector_count],
  x: Coordinate,
) -> u64 {
  spec net = Net { team, board, volley, may_be_chased }
  proved require if may_be_chased { net.has_ranges(ranges) }

  claim net.lets_through(x, result)

  unblocked = volley.over_block | (volley.over_net & ~board.behind(x, team.block_reach()))
  if may_be_chased { unblocked & board.beyond(ranges, x, 0) } else { unblocked }
}

inline fn add_change(edit changes: List<Change>, change: Change) {
  proved require changes_are_of(changes, change.blocker), change.before == latest(changes)

  claim changes_are_of(changes, change.blocker + 1) and latest(changes) == change.now
  claim every blocker: Size {
    through(changes, blocker)
      == if blocker < change.blocker { through(old changes, blocker) } else { change.now }
  }

  changes.push(change)
}
