part of digs

// Why a defender whose gap is clear of a volley's reaches digs all of it, or none.

pub spec fn are_squads_of(squads: [Squad], lineup: Lineup) -> Bool {
  squads.size == lineup.defenders.size.ceil_div(lane_count)
    and every defender, place in lineup.defenders {
      (squad, k) = (squads[defender / lane_count], defender % lane_count)
      identical(squad.xs[k], F32(place.x)) and identical(squad.ys[k], F32(place.y))
    }
}

pub spec fn Squad.has_faced(self, tile: Tile, common: Sight) -> Bool {
  every k in 0..lane_count {
    identical(
      (@nearest[k], @farthest[k]),
      gap(tile.x, tile.y, tile.seen_from(@xs[k], @ys[k]), common),
    )
  }
}

spec fn are_finite(depths: Depths) -> Bool {
  every v in 0..vector_count {
    every k in 0..lane_count { -9000 <= depths[v][k] <= 9000 }
  }
}

spec fn brackets(nearest: F32, farthest: F32, depth: F32, across: Int, along: Int) -> Bool {
  opaque

  if not (-8000 <= across <= 8000 and -8000 <= along <= 8000) { return false }
  real = length(F64(across), F64(along))
  -3e4 <= nearest <= 3e4
    and 0 <= farthest <= 1e10
    and -9000 <= depth <= 9000
    and F64(nearest) + F64(depth) + 0.01 <= real <= F64(farthest) + F64(depth) - 0.01
}

spec fn faces(nearest: F32, farthest: F32, place: Place, board: Board, depths: Depths) -> Bool {
  opaque

  every cell in 0..cell_count {
    brackets(
      nearest,
      farthest,
      depths[cell / lane_count][cell % lane_count],
      board.x(cell) - place.x,
      board.y(cell) - place.y,
    )
  }
}

pub spec fn are_facing(squads: [Squad], lineup: Lineup, board: Board, depths: Depths) -> Bool {
  opaque

  are_finite(depths)
    and squads.size == lineup.defenders.size.ceil_div(lane_count)
    and every defender, place in lineup.defenders {
      (squad, k) = (squads[defender / lane_count], defender % lane_count)
      faces(squad.nearest[k], squad.farthest[k], place, board, depths)
    }
}

pub proof fn squads_are_facing(
  squads: [Squad],
  matchup: Matchup,
  lineup: Lineup,
  tile: Tile,
  board: Board,
  common: Sight,
  depths: Depths,
) {
  require are_squads_of(squads, lineup), every squad in squads { squad.has_faced(tile, common) }
  require tile.fits(matchup, boards.side), board.is_of(matchup, tile)
  require identical(
    common,
    tile.seen_from(lineup.zone.defender_x.middle(), lineup.zone.defender_y.middle()),
  )
  require board.has_depths(depths, tile.x.middle(), tile.y.middle(), common.across, common.along)

  claim are_facing(squads, lineup, board, depths)

  prove every cell in 0..cell_count { tile.x.has(board.x(cell)) and tile.y.has(board.y(cell)) } by {
    boards.board_has_its_cell(board, matchup, tile, cell)
    tiles.tile_has_its_cells(
      tile,
      matchup,
      boards.side,
      boards.row_of(tile, cell),
      boards.column_of(tile, cell),
    )
  }

  prove common.is_sound() by {
    sights.sight_bounds_a_distance(
      tile.x,
      tile.y,
      lineup.zone.defender_x.middle(),
      lineup.zone.defender_y.middle(),
      board.x(0),
      board.y(0),
      common,
    )
  }

  prove every defender, place in lineup.defenders {
    (squad, k) = (squads[defender / lane_count], defender % lane_count)
    faces(squad.nearest[k], squad.farthest[k], place, board, depths)
  } by {
    place_faces(place, tile, board, common, depths)
  }

  prove every v in 0..vector_count {
    every k in 0..lane_count { -9000 <= depths[v][k] <= 9000 }
  } by {
    depth_is_near(tile.x, tile.y, board.x(v * lane_count + k), board.y(v * lane_count + k), common)
  }
}

proof fn place_faces(place: Place, tile: Tile, board: Board, common: Sight, depths: Depths) {
  spec own = gap(tile.x, tile.y, tile.seen_from(F32(place.x), F32(place.y)), common)

  require common.is_sound(),
    every cell in 0..cell_count { tile.x.has(board.x(cell)) and tile.y.has(board.y(cell)) }
  require board.has_depths(depths, tile.x.middle(), tile.y.middle(), common.across, common.along)

  claim faces(own.0, own.1, place, board, depths)

  prove every cell in 0..cell_count {
    brackets(
      own.0,
      own.1,
      depths[cell / lane_count][cell % lane_count],
      board.x(cell) - place.x,
      board.y(cell) - place.y,
    )
  } by {
    gap_brackets(
      tile.x,
      tile.y,
      place,
      board.x(cell),
      board.y(cell),
      tile.seen_from(F32(place.x), F32(place.y)),
      common,
    )
  }
}

spec fn depth_in(xs: Extent, ys: Extent, x: Coordinate, y: Coordinate, common: Sight) -> F32 {
  boards.depth(x, y, xs.middle(), ys.middle(), common.across, common.along)
}

proof fn offset_is_near(extent: Extent, place: Coordinate) {
  require extent.has(place)

  claim -4001.0 <= offset(extent, place) <= 4001.0 and 0 <= extent.half_size() <= 4001
  claim offset(extent, place).abs() <= F64(extent.half_size()) * (1.0 + 1.3e-7) + 1e-20
  claim (F64(F32(place) - extent.middle()) - offset(extent, place)).abs() <= 0.0025

  sights.halves_are_near(extent.high - extent.low, 2 * place - extent.low - extent.high)
}

proof fn depth_is_near(xs: Extent, ys: Extent, x: Coordinate, y: Coordinate, common: Sight) {
  spec depth = depth_in(xs, ys, x, y, common)

  require xs.has(x), ys.has(y), common.is_sound()

  claim -9000 <= depth <= 9000
  claim (
    F64(depth) - (F64(common.across) * offset(xs, x) + F64(common.along) * offset(ys, y))
  ).abs() <= 0.007

  offset_is_near(xs, x)
  offset_is_near(ys, y)
  sum_is_near(
    F32(x) - xs.middle(),
    F32(y) - ys.middle(),
    offset(xs, x),
    offset(ys, y),
    common.across,
    common.along,
  )
}

proof fn sum_is_near(x: F32, y: F32, u: F64, v: F64, a: F32, b: F32) {
  require -9000 <= x <= 9000,
    -9000 <= y <= 9000,
    -4001.0 <= u <= 4001.0,
    -4001.0 <= v <= 4001.0,
    -1.001 <= a <= 1.001,
    -1.001 <= b <= 1.001
  require (F64(x) - u).abs() <= 0.0025, (F64(y) - v).abs() <= 0.0025

  claim -9000 <= y.mul_add(b, x * a) <= 9000
    and (F64(y.mul_add(b, x * a)) - (F64(a) * u + F64(b) * v)).abs() <= 0.007
}

proof fn turn_is_enough(own: F32, common: F32, u: F64, half: F32) {
  spec turn = (own - common).abs() * half

  require -1.001 <= own <= 1.001,
    -1.001 <= common <= 1.001,
    -4001.0 <= u <= 4001.0,
    0 <= half <= 4001
  require u.abs() <= F64(half) * (1.0 + 1.3e-7) + 1e-20

  claim 0 <= turn <= 8100 and (F64(own) * u - F64(common) * u).abs() <= F64(turn) + 0.003
  claim u * u <= F64(half) * F64(half) * (1.0 + 2.7e-7) + 1e-12
}

proof fn bulge_is_enough(half_width: F32, half_height: F32, own: Sight, spread: F64) {
  spec found = (half_width * half_width + half_height * half_height) / 2 * own.per_mm

  require 0 <= half_width <= 4001, 0 <= half_height <= 4001, own.is_sound(), 0.0 <= spread <= 4e7
  require spread
    <= (F64(half_width) * F64(half_width) + F64(half_height) * F64(half_height)) * (1.0 + 2.8e-7)
      + 1e-11

  claim 0 <= found <= 2e9 and spread / (2.0 * F64(own.distance)) <= F64(found) * (1.0 + 7e-7) + 1e-6
}

proof fn gap_brackets(
  xs: Extent,
  ys: Extent,
  place: Place,
  x: Coordinate,
  y: Coordinate,
  own: Sight,
  common: Sight,
) {
  spec ends = gap(xs, ys, own, common)
  spec depth = depth_in(xs, ys, x, y, common)

  require xs.has(x),
    ys.has(y),
    common.is_sound(),
    identical(own, Sight(xs.middle() - F32(place.x), ys.middle() - F32(place.y)))

  claim brackets(ends.0, ends.1, depth, x - place.x, y - place.y)

  sights.sight_bounds_a_distance(xs, ys, F32(place.x), F32(place.y), x, y, own)
  place_is_near(place, x, y)
  offset_is_near(xs, x)
  offset_is_near(ys, y)
  depth_is_near(xs, ys, x, y, common)
  gap_is_wide_enough(
    xs.half_size(),
    ys.half_size(),
    offset(xs, x),
    offset(ys, y),
    own,
    common,
    depth,
    length(F64(x) - F64(F32(place.x)), F64(y) - F64(F32(place.y))),
    length(F64(x - place.x), F64(y - place.y)),
  )
  unfold brackets(ends.0, ends.1, depth, x - place.x, y - place.y)
}

proof fn place_is_near(place: Place, x: Coordinate, y: Coordinate) {
  spec seen = length(F64(x) - F64(F32(place.x)), F64(y) - F64(F32(place.y)))
  spec real = length(F64(x - place.x), F64(y - place.y))
  claim 0.0 <= seen <= 12_000.0 and 0.0 <= real <= 12_000.0 and (seen - real).abs() <= 0.002

  (across, along) = (F64(x) - F64(F32(place.x)), F64(y) - F64(F32(place.y)))
  sights.near_ways_are_as_long(across, along, F64(x - place.x), F64(y - place.y), 0.0006)
  sights.near_ways_are_as_long(F64(x - place.x), F64(y - place.y), across, along, 0.0006)
}

proof fn gap_is_wide_enough(
  half_width: F32,
  half_height: F32,
  u: F64,
  v: F64,
  own: Sight,
  common: Sight,
  depth: F32,
  seen: F64,
  real: F64,
) {
  spec plane = F64(own.distance) + F64(own.across) * u + F64(own.along) * v
  spec sideways = (own.across - common.across).abs() * half_width
  spec forward = (own.along - common.along).abs() * half_height
  spec bulge = (half_width * half_width + half_height * half_height) / 2 * own.per_mm

  require own.is_sound(),
    common.is_sound(),
    0 <= half_width <= 4001,
    0 <= half_height <= 4001,
    -4001.0 <= u <= 4001.0,
    -4001.0 <= v <= 4001.0
  require u.abs() <= F64(half_width) * (1.0 + 1.3e-7) + 1e-20,
    v.abs() <= F64(half_height) * (1.0 + 1.3e-7) + 1e-20
  require -9000 <= depth <= 9000,
    (F64(depth) - (F64(common.across) * u + F64(common.along) * v)).abs() <= 0.007
  require 0.0 <= seen <= 12_000.0, 0.0 <= real <= 12_000.0, (seen - real).abs() <= 0.002
  require seen >= plane - 0.04, seen <= plane + (u * u + v * v) / (2.0 * F64(own.distance)) + 0.02

  claim is_bracketed(own.distance, sideways, forward, bulge, depth, real)

  turn_is_enough(own.across, common.across, u, half_width)
  turn_is_enough(own.along, common.along, v, half_height)
  bulge_is_enough(half_width, half_height, own, u * u + v * v)
  turns_add_up(
    F64(own.distance),
    F64(own.across) * u,
    F64(own.along) * v,
    F64(common.across) * u,
    F64(common.along) * v,
    depth,
    sideways,
    forward,
  )
  slack_is_enough(
    own.distance,
    sideways,
    forward,
    bulge,
    depth,
    real,
    plane,
    (u * u + v * v) / (2.0 * F64(own.distance)),
  )
}

proof fn turns_add_up(
  distance: F64,
  own_x: F64,
  own_y: F64,
  common_x: F64,
  common_y: F64,
  depth: F32,
  sideways: F32,
  forward: F32,
) {
  require 0.0 <= distance <= 2e4,
    own_x.abs() <= 5000.0,
    own_y.abs() <= 5000.0,
    common_x.abs() <= 5000.0,
    common_y.abs() <= 5000.0
  require -9000 <= depth <= 9000,
    0 <= sideways <= 8100,
    0 <= forward <= 8100,
    (F64(depth) - (common_x + common_y)).abs() <= 0.007
  require (own_x - common_x).abs() <= F64(sideways) + 0.003,
    (own_y - common_y).abs() <= F64(forward) + 0.003

  claim (distance + own_x + own_y - distance - F64(depth)).abs()
    <= F64(sideways) + F64(forward) + 0.014
}

spec fn is_bracketed(
  distance: F32,
  sideways: F32,
  forward: F32,
  bulge: F32,
  depth: F32,
  real: F64,
) -> Bool {
  turn = sideways + forward + slack_mm
  (nearest, farthest) = (distance - turn, distance + turn + bulge)
  -3e4 <= nearest <= 3e4
    and 0 <= farthest <= 1e10
    and F64(nearest) + F64(depth) + 0.01 <= real <= F64(farthest) + F64(depth) - 0.01
}

proof fn slack_is_enough(
  distance: F32,
  sideways: F32,
  forward: F32,
  bulge: F32,
  depth: F32,
  real: F64,
  plane: F64,
  curve: F64,
) {
  require 0 <= distance <= 11_400,
    0 <= sideways <= 8100,
    0 <= forward <= 8100,
    0 <= bulge <= 2e9,
    -9000 <= depth <= 9000
  require 0.0 <= real <= 12_000.0,
    -3e4 <= plane <= 3e4,
    0.0 <= curve <= 1e10,
    curve <= F64(bulge) * (1.0 + 7e-7) + 1e-6
  require (plane - F64(distance) - F64(depth)).abs() <= F64(sideways) + F64(forward) + 0.014
  require plane - 0.043 <= real <= plane + curve + 0.023

  claim is_bracketed(distance, sideways, forward, bulge, depth, real)
}

spec fn Reaches.are_of(self, team: Team, depths: Depths, volley: Volley) -> Bool {
  @squared_ranges == squared_ranges(team, volley) and every v in 0..vector_count {
    every k in 0..lane_count {
      @digs_all <= spare(team, volley.times[v][k], depths[v][k]) <= @digs_none
    }
  }
}

spec fn Reaches.undug(self, board: Board, place: Place) -> u64 {
  opaque

  board.beyond(@squared_ranges, place.x, place.y)
}

// The balls that a defender doesn't get to.
pub spec fn undug(team: Team, board: Board, volley: Volley, place: Place) -> u64 {
  opaque

  board.beyond(squared_ranges(team, volley), place.x, place.y)
}

pub proof fn undug_is_exact(team: Team, board: Board, volley: Volley, place: Place) {
  claim every cell in 0..cell_count {
    has_bit(undug(team, board, volley, place), cell)
      == is_undug(team, board, volley, place.x, place.y, cell)
  }
}

spec fn Reaches.sorts(self, nearest: F32, farthest: F32, cells: u64) -> Bool {
  if nearest > @digs_none {
    cells == ~0
  } else {
    nearest <= @digs_none and (farthest >= @digs_all or cells == 0)
  }
}

spec fn Reaches.sort(self, squads: [Squad], lineup: Lineup, board: Board) -> Bool {
  opaque

  squads.size == lineup.defenders.size.ceil_div(lane_count)
    and every defender in 0..lineup.defenders.size {
      (squad, k) = (squads[defender / lane_count], defender % lane_count)
      @sorts(squad.nearest[k], squad.farthest[k], @undug(board, lineup.place(defender)))
    }
}

proof fn gaps_sort_the_squads(
  reaches: Reaches,
  team: Team,
  lineup: Lineup,
  squads: [Squad],
  board: Board,
  depths: Depths,
  volley: Volley,
) {
  require reaches.are_of(team, depths, volley), are_facing(squads, lineup, board, depths)

  claim reaches.sort(squads, lineup, board)
  claim every place: Place {
    reaches.undug(board, place) == undug(team, board, volley, place)
  }

  prove every defender in 0..lineup.defenders.size {
    (squad, k) = (squads[defender / lane_count], defender % lane_count)
    reaches.sorts(squad.nearest[k], squad.farthest[k], reaches.undug(board, lineup.place(defender)))
  } by {
    (own, lane) = (squads[defender / lane_count], defender % lane_count)
    gap_sorts_a_defender(
      reaches,
      team,
      board,
      depths,
      volley,
      lineup.place(defender),
      own.nearest[lane],
      own.farthest[lane],
    )
  }
}

proof fn gap_sorts_a_defender(
  reaches: Reaches,
  team: Team,
  board: Board,
  depths: Depths,
  volley: Volley,
  place: Place,
  nearest: F32,
  farthest: F32,
) {
  spec cells = undug(team, board, volley, place)

  require reaches.are_of(team, depths, volley), faces(nearest, farthest, place, board, depths)

  claim reaches.sorts(nearest, farthest, cells)

  undug_is_exact(team, board, volley, place)
  prove every cell in 0..cell_count {
    if nearest > reaches.digs_none {
      has_bit(cells, cell)
    } else {
      nearest <= reaches.digs_none and (farthest >= reaches.digs_all or not has_bit(cells, cell))
    }
  } by {
    gap_sorts_a_ball(
      nearest,
      farthest,
      depths[cell / lane_count][cell % lane_count],
      board.x(cell) - place.x,
      board.y(cell) - place.y,
      team.defender_range(volley.time(cell)),
    )
  }
}

proof fn gap_sorts_a_ball(
  nearest: F32,
  farthest: F32,
  depth: F32,
  across: Int,
  along: Int,
  range: i32,
) {
  spec is_beyond = across * across + along * along > range * range

  require brackets(nearest, farthest, depth, across, along), 0 <= range <= 36_000

  claim nearest <= F32(range) - depth or is_beyond
  claim farthest >= F32(range) - depth or not is_beyond
  claim -3e4 <= nearest <= 3e4

  sights.length_decides(across, along, range)
}

spec fn is_between(least: u64, cells: u64, most: u64) -> Bool {
  least & ~cells == 0 and cells & ~most == 0
}

// What a change adds for one defender, among the disputed balls.
spec fn share(change: Change, disputed: u64, cells: u64, weight: Int) -> Int {
  opaque

  claim if cells == 0 or (change.now ^ change.before) & disputed == 0 { result == 0 }
  claim if cells == ~0 { result == weight * change.among(disputed) }

  prove if (change.now ^ change.before) & disputed == 0 {
    change.now & (disputed & cells) == change.before & (disputed & cells)
  }

  weight * change.among(disputed & cells)
}

proof fn change_splits(change: Change, least: u64, cells: u64, most: u64, weight: Int) {
  require is_between(least, cells, most)

  claim weight * change.among(cells)
    == weight * change.among(least) + share(change, most & ~least, cells, weight)

  rest = (most & ~least) & cells
  boards.parts_add_up(change.now & cells, change.now & least, change.now & rest)
  boards.parts_add_up(change.before & cells, change.before & least, change.before & rest)
  prove change.among(cells) == change.among(least) + change.among(rest)
}

// What a list of PartialDigs is made from.
spec data Dispute { lineup: Lineup, squads: [Squad], board: Board, reaches: Reaches, disputed: u64 }

spec fn Dispute.is_distant(self, defender: Int) -> Bool {
  defender >= 0
    and @squads.get(defender / lane_count) is some(squad)
    and squad.nearest[defender % lane_count] > @reaches.digs_none
}

spec fn Dispute.is_near(self, defender: Int) -> Bool {
  defender >= 0
    and @squads.get(defender / lane_count) is some(squad)
    and @reaches.is_near(squad, defender % lane_count)
}

// What the list has for a defender. Those for whom it's empty are left out.
spec fn Dispute.partial(self, defender: Int) -> u64 {
  opaque

  claim if @disputed == 0 or not @is_near(defender) { result == 0 }

  if @is_near(defender) { @disputed & @reaches.undug(@board, @lineup.place(defender)) } else { 0 }
}

spec fn Dispute.is_gap(self, start: Int, end: Int) -> Bool {
  start <= end and every defender in start..end { @partial(defender) == 0 }
}

// The defender after those of the first few digs.
spec fn after_digs(digs: [PartialDig], count: Int) -> Int {
  if 0 < count <= digs.size { digs[count - 1].defender + 1 } else { 0 }
}

// Whether this is the list for the defenders before `end`.
spec fn Dispute.is_listed(self, digs: [PartialDig], end: Int) -> Bool {
  opaque

  @is_gap(after_digs(digs, digs.size), end) and every index, dig in digs {
    dig.defender < end
      and dig.undug == @partial(dig.defender)
      and @is_gap(after_digs(digs, index), dig.defender)
  }
}

proof fn skips_lanes(dispute: Dispute, digs: [PartialDig], squad: Int, start: Int, end: Int) {
  spec first = squad * lane_count

  require 0 <= squad < dispute.squads.size, 0 <= start <= end <= lane_count
  require dispute.is_listed(digs, first + start)
  require every k in start..end { not dispute.reaches.is_near(dispute.squads[squad], k) }

  claim dispute.is_listed(digs, first + end)
}

proof fn takes_a_lane(dispute: Dispute, digs: [PartialDig], squad: Int, k: Int, cells: u64) {
  spec defender = squad * lane_count + k
  spec place = dispute.lineup.place(defender)

  require 0 <= squad < dispute.squads.size,
    0 <= k < lane_count,
    defender < dispute.lineup.defenders.size
  require dispute.is_listed(digs, defender), dispute.reaches.is_near(dispute.squads[squad], k)
  require cells
    == dispute.disputed & dispute.board.beyond(dispute.reaches.squared_ranges, place.x, place.y)

  claim dispute.is_listed(digs + [PartialDig { defender, undug: cells }], defender + 1)
  claim if cells == 0 { dispute.is_listed(digs, defender + 1) }
}

spec fn partial_share(change: Change, cells: u64, weight: Int) -> Int {
  opaque

  claim if cells == 0 { result == 0 }

  weight * change.among(cells)
}

proof fn share_is_whole_or_partial(dispute: Dispute, change: Change, weight: Int, defender: Int) {
  spec cells = dispute.reaches.undug(dispute.board, dispute.lineup.place(defender))

  require dispute.reaches.sort(dispute.squads, dispute.lineup, dispute.board)
  require 0 <= defender < dispute.lineup.defenders.size

  claim share(change, dispute.disputed, cells, weight)
    == partial_share(change, dispute.partial(defender), weight)
      + if dispute.is_distant(defender) { weight * change.among(dispute.disputed) } else { 0 }

  unfold dispute.reaches.sort(dispute.squads, dispute.lineup, dispute.board)
}
