// The defenders' part of scoring: which of a volley's balls each defender in a lineup doesn't dig.
part proofs/digs

import masks
import ../model/arcs { FlightTime }
import ../model/court { Coordinate, Extent }
import ../model/defense { Team }
import ../search/candidates { Lineup, Place }
import ../vectors/lanes { Floats, Integers, floats, greater, lane_count, lesser, zeros }
import ../vectors/matchup { Matchup }
import ./boards { Board, Depths, Volley, cell_count, vector_count }
import ./changes { Change, changes_are_of, gained, is_undug }
import ./sights { Sight, length, offset }
import ./tally { Tally }
import ./tiles { Tile, slack_mm }

// A vector of defenders. For the current tile, the distance from each of them to a cell, less that
// cell's depth, is between `nearest` and `farthest`.
pub data Squad { xs: Floats, ys: Floats, nearest: Floats = zeros, farthest: Floats = zeros }

// Spare lanes repeat the last defender.
pub fn squads_of(lineup: Lineup) -> List<Squad> {
  claim are_squads_of(result, lineup)

  places = lineup.defenders
  List.filled_by(places.size.ceil_div(lane_count), index => Squad {
    xs: floats(k => F32(places[min(index * lane_count + k, places.size - 1)].x)),
    ys: floats(k => F32(places[min(index * lane_count + k, places.size - 1)].y)),
  })
}

// Depths are measured from the tile's middle, along the common line of sight.
pub inline fn face(edit squads: [Squad], tile: Tile, common: Sight, lineup: ProofOnly<Lineup>) {
  proved require are_squads_of(squads, lineup)

  claim are_squads_of(squads, lineup) and every squad in squads { squad.has_faced(tile, common) }

  for edit squad in squads {
    (xs, ys) = (squad.xs, squad.ys)
    nearest = floats(k => gap(tile.x, tile.y, tile.seen_from(xs[k], ys[k]), common).0)
    farthest = floats(k => gap(tile.x, tile.y, tile.seen_from(xs[k], ys[k]), common).1)
    (squad.nearest, squad.farthest) = (nearest, farthest)
  }
}

// One defender's `nearest` and `farthest`.
inline fn gap(xs: Extent, ys: Extent, own: Sight, common: Sight) -> (F32, F32) {
  (half_width, half_height) = (xs.half_size(), ys.half_size())
  half_squared_radius = (half_width * half_width + half_height * half_height) / 2
  turn = (own.across - common.across).abs() * half_width
    + (own.along - common.along).abs() * half_height
    + slack_mm
  (own.distance - turn, own.distance + turn + half_squared_radius * own.per_mm)
}

// What a defender can do about a volley. One whose gap is below `digs_all` gets to every ball, and
// one whose gap is above `digs_none` to none.
data Reaches { squared_ranges: [Integers; vector_count], digs_all: F32, digs_none: F32 }

inline fn Reaches.new(team: Team, depths: Depths, volley: Volley) -> Reaches {
  proved require are_finite(depths)

  claim result.are_of(team, depths, volley)

  var low = [F32(1e5); lane_count], high = [F32(-1e5); lane_count]
  for v in 0..vector_count {
    invariant every done in 0..v {
      every k in 0..lane_count {
        low[k] <= spare(team, volley.times[done][k], depths[done][k]) <= high[k]
      }
    }

    spares = floats(k => spare(team, volley.times[v][k], depths[v][k]))
    (low, high) = (floats(k => lesser(low[k], spares[k])), floats(k => greater(high[k], spares[k])))
  }

  proof lanes.ends_are_bounds(low, -1e5, 1e5)
  proof lanes.ends_are_bounds(high, -1e5, 1e5)
  Reaches {
    squared_ranges: squared_ranges(team, volley),
    digs_all: lanes.least(low),
    digs_none: lanes.greatest(high),
  }
}

inline fn spare(team: Team, time: FlightTime, depth: F32) -> F32 {
  claim if -9000 <= depth <= 9000 { -1e5 <= result <= 1e5 }

  F32(team.defender_range(time)) - depth
}

inline fn squared_ranges(team: Team, volley: Volley) -> [Integers; vector_count] {
  claim every cell in 0..cell_count {
    result[cell / lane_count][cell % lane_count]
      == boards.signed_square(team.defender_range(volley.time(cell)))
  }

  volley.squared_ranges(time => team.defender_range(time))
}

// Adds the balls that each defender doesn't dig.
pub inline fn add_undug(
  edit sums: Tally,
  team: Team,
  lineup: Lineup,
  squads: [Squad],
  board: Board,
  depths: Depths,
  volley: Volley,
  changes: [Change],
  weight: Int,
) {
  spec width = lineup.defenders.size.round_up(lane_count)
  proved require sums.has_size(lineup.blockers.size, width),
    changes_are_of(changes, lineup.blockers.size)
  proved require are_facing(squads, lineup, board, depths)

  claim sums.has_size(lineup.blockers.size, width)
  claim every blocker in 0..lineup.blockers.size {
    every defender in 0..lineup.defenders.size {
      sums.score(blocker, defender)
        == (old sums).score(blocker, defender)
          + gained(changes, blocker, undug(team, board, volley, lineup.place(defender)), weight)
    }
  }

  reaches = Reaches(team, depths, volley)
  proof gaps_sort_the_squads(reaches, team, lineup, squads, board, depths, volley)

  // If there are many changes, most are to balls that all the defenders dig, or that none does.
  var never_dug: u64 = 0, ever_open = ~u64(0)
  has_many = changes.size > 4
  if has_many {
    (never_dug, ever_open) =
      board.beyond_rectangle(reaches.squared_ranges, lineup.zone.defender_x, lineup.zone.defender_y)
  }

  prove every defender in 0..lineup.defenders.size {
    is_between(never_dug, reaches.undug(board, lineup.place(defender)), ever_open)
  }

  disputed = ever_open & ~never_dug
  partial = if has_many {
    partial_digs(lineup, squads, board, reaches, disputed)
  } else {
    List<PartialDig>()
  }

  spec start = sums
  for index, change in changes {
    invariant sums.has_size(lineup.blockers.size, width)

    spec before = sums
    sums.for_all[change.blocker] += weight * change.among(never_dug)
    edit row = sums.by_defender[change.blocker]
    if has_many {
      add_listed(
        edit row,
        squads,
        reaches,
        partial,
        change,
        disputed,
        weight,
        proof_only((lineup, board)),
      )
    } else {
      add_disputed(edit row, lineup, squads, board, reaches, change, disputed, weight)
    }

    prove every blocker in 0..lineup.blockers.size {
      every defender in 0..lineup.defenders.size {
        sums.score(blocker, defender)
          == start.score(blocker, defender) + gained(
            changes[..index + 1],
            blocker,
            reaches.undug(board, lineup.place(defender)),
            weight,
          )
      }
    } by {
      cells = reaches.undug(board, lineup.place(defender))
      change_splits(change, never_dug, cells, ever_open, weight)
      tally.takes_a_change(before, sums, changes, index, blocker, defender, cells, weight)
    }
  }
}

inline fn add_disputed(
  edit row: [Int],
  lineup: Lineup,
  squads: [Squad],
  board: Board,
  reaches: Reaches,
  change: Change,
  disputed: u64,
  weight: Int,
) {
  proved require reaches.sort(squads, lineup, board),
    squads.size == lineup.defenders.size.ceil_div(lane_count),
    row.size == squads.size * lane_count

  claim every defender in 0..lineup.defenders.size {
    row[defender]
      == (old row)[defender]
        + share(change, disputed, reaches.undug(board, lineup.place(defender)), weight)
  }

  if (change.now ^ change.before) & disputed == 0 { return }
  whole = weight * change.among(disputed)
  spec start = row
  for index, squad in squads {
    invariant every defender in 0..lineup.defenders.size {
      row[defender]
        == start[defender]
          + if defender < index * lane_count {
            share(change, disputed, reaches.undug(board, lineup.place(defender)), weight)
          } else {
            0
          }
    }

    first = index * lane_count
    places = lineup.defenders[first..min(first + lane_count, lineup.defenders.size)]

    add_squad(
      edit row[first..first + lane_count],
      places,
      squad,
      board,
      reaches,
      change,
      disputed,
      weight,
      whole,
    )
  }
}

inline fn add_squad(
  edit own: [Int],
  places: [Place],
  squad: Squad,
  board: Board,
  reaches: Reaches,
  change: Change,
  disputed: u64,
  weight: Int,
  whole: Int,
) {
  require own.size == lane_count, places.size <= lane_count
  proved require whole == share(change, disputed, ~0, weight)
  proved require every k, place in places {
    reaches.sorts(squad.nearest[k], squad.farthest[k], reaches.undug(board, place))
  }

  claim every k, place in places {
    own[k] == (old own)[k] + share(change, disputed, reaches.undug(board, place), weight)
  }

  spec start = own
  add_for_distant(edit own, squad, reaches, whole)
  var partly = reaches.near_lanes(squad, places.size)
  while partly != 0 {
    invariant every k, place in places {
      own[k]
        == start[k]
          + if has_bit(partly, k) {
            0
          } else {
            share(change, disputed, reaches.undug(board, place), weight)
          }
    }

    k = masks.first_set_bit(partly)
    partly = masks.clear_first_set_bit(partly)
    proof unfold reaches.undug(board, places[k])
    proof unfold share(change, disputed, reaches.undug(board, places[k]), weight)
    own[k] += weight
      * change.among(disputed & board.beyond(reaches.squared_ranges, places[k].x, places[k].y))
  }
}

// Adds the same to each defender who digs none of the balls.
inline fn add_for_distant(edit own: [Int], squad: Squad, reaches: Reaches, whole: Int) {
  require own.size == lane_count

  claim every k in 0..lane_count {
    own[k] == (old own)[k] + if squad.nearest[k] > reaches.digs_none { whole } else { 0 }
  }

  for k in 0..lane_count {
    own[k] += if squad.nearest[k] > reaches.digs_none { whole } else { 0 }
  }
}

// Whether a defender may dig some of the balls, and not others.
inline fn Reaches.is_near(self, squad: Squad, k: masks.Lane16) -> Bool {
  (squad.nearest[k] <= @digs_none) & (squad.farthest[k] >= @digs_all)
}

// Those among a squad's first few.
inline fn Reaches.near_lanes(self, squad: Squad, count: Size) -> u64 {
  require count <= lane_count

  claim every k in 0..64 { has_bit(result, k) == (k < count and @is_near(squad, k)) }

  u64(masks.bitmask_x16(k => @is_near(squad, k))) & ((u64(1) << count) - 1)
}

// A near defender, and the disputed balls that they don't dig.
data PartialDig { defender: Size, undug: u64 }

// These are the same for every blocker, so with many changes it's quicker to list them once.
inline fn partial_digs(
  lineup: Lineup,
  squads: [Squad],
  board: Board,
  reaches: Reaches,
  disputed: u64,
) -> List<PartialDig> {
  spec dispute = Dispute { lineup, squads, board, reaches, disputed }
  proved require squads.size == lineup.defenders.size.ceil_div(lane_count)

  claim dispute.is_listed(result, lineup.defenders.size)

  var partial = List<PartialDig>()
  if disputed == 0 { return partial }
  partial.reserve(lineup.defenders.size)
  for index, squad in squads {
    invariant dispute.is_listed(partial, min(index * lane_count, lineup.defenders.size))

    first = index * lane_count
    count = min(lineup.defenders.size - first, lane_count)
    var partly = reaches.near_lanes(squad, count)
    spec var next = 0
    while partly != 0 {
      invariant 0 <= next <= count and dispute.is_listed(partial, first + next)
      invariant every k in 0..64 {
        has_bit(partly, k) == (next <= k < count and reaches.is_near(squad, k))
      }

      k = masks.first_set_bit(partly)
      partly = masks.clear_first_set_bit(partly)
      place = lineup.defenders[first + k]
      cells = disputed & board.beyond(reaches.squared_ranges, place.x, place.y)
      proof skips_lanes(dispute, partial, index, next, k)
      proof takes_a_lane(dispute, partial, index, k, cells)
      if cells != 0 {
        partial.push(PartialDig { defender: first + k, undug: cells })
      }

      spec next = k + 1
    }
  }

  partial
}

// The same as `add_disputed`, from that list.
inline fn add_listed(
  edit row: [Int],
  squads: [Squad],
  reaches: Reaches,
  partial: [PartialDig],
  change: Change,
  disputed: u64,
  weight: Int,
  site: ProofOnly<(Lineup, Board)>,
) {
  spec lineup = site.0
  spec board = site.1
  spec dispute = Dispute { lineup, squads, board, reaches, disputed }
  proved require reaches.sort(squads, lineup, board),
    squads.size == lineup.defenders.size.ceil_div(lane_count),
    row.size == squads.size * lane_count
  proved require dispute.is_listed(partial, lineup.defenders.size)

  claim every defender in 0..lineup.defenders.size {
    row[defender]
      == (old row)[defender]
        + share(change, disputed, reaches.undug(board, lineup.place(defender)), weight)
  } by {
    share_is_whole_or_partial(dispute, change, weight, defender)
  }

  if (change.now ^ change.before) & disputed == 0 { return }
  whole = weight * change.among(disputed)
  spec start = row
  if whole != 0 {
    for index, squad in squads {
      invariant every defender in 0..lineup.defenders.size {
        row[defender]
          == start[defender]
            + if defender < index * lane_count and dispute.is_distant(defender) { whole } else { 0 }
      }

      add_for_distant(edit row[index * lane_count..(index + 1) * lane_count], squad, reaches, whole)
    }
  }

  add_partial(edit row, partial, change, weight, proof_only(dispute))
}

inline fn add_partial(
  edit row: [Int],
  partial: [PartialDig],
  change: Change,
  weight: Int,
  dispute: ProofOnly<Dispute>,
) {
  spec count = dispute.lineup.defenders.size
  proved require row.size >= count, dispute.is_listed(partial, count)

  claim every defender in 0..count {
    row[defender] == (old row)[defender] + partial_share(change, dispute.partial(defender), weight)
  }

  spec start = row
  for index, dig in partial {
    invariant every defender in 0..count {
      row[defender]
        == start[defender]
          + if defender < after_digs(partial, index) {
            partial_share(change, dispute.partial(defender), weight)
          } else {
            0
          }
    }

    proof unfold partial_share(change, dig.undug, weight)
    row[dig.defender] += weight * change.among(dig.undug)
  }
}
