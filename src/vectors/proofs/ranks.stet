part of matchup

// What a Matchup holds, and what the ranks of its shots say about a cell.

spec fn are_ranked(attack: Attack, shots: [Shot], energies: [F32], weights_below: [Size]) -> Bool {
  opaque

  is_permutation(shots, attack.shots)
    and energies.size == shots.size
    and weights_below.size == shots.size + 1
    and (every rank in 0..shots.size {
      identical(energies[rank], energy_of(attack.contact, shots[rank].speed))
    })
    and (every later in 0..shots.size {
      every rank in 0..later { shots[rank].speed <= shots[later].speed }
    })
    and every rank in 0..=shots.size {
      weights_below[rank] == shots[..rank].sum(shot => shot.weight)
    }
}

spec fn are_rows(attack: Attack, team: Team, rows: [Row]) -> Bool {
  opaque

  every index, row in rows { identical(row, Row(attack, team, attack.grid.place(index))) }
}

pub spec fn Matchup.play(self, position: Position) -> Play {
  Play { attack: @attack, team: @team, position }
}

pub spec fn Matchup.open_weight(self, position: Position) -> Int {
  opaque

  @play(position).open_weight()
}

pub spec fn Matchup.shot(self, rank: Int) -> Shot {
  if 0 <= rank < @shots.size { @shots[rank] } else { Shot { speed: 1, weight: 1 } }
}

pub spec fn Matchup.ball(self, rank: Int, x: Center, y: Center) -> Ball {
  Ball { contact: @attack.contact, speed: @shot(rank).speed, x, y }
}

pub spec fn Matchup.fate(self, position: Position, rank: Int, x: Center, y: Center) -> Sand {
  @play(position).fate(@shot(rank), x, y)
}

pub spec fn Matchup.net_x(self, x: Center, y: Center) -> Int {
  opaque

  @attack.contact.net_x(x, @attack.contact.share_before_net(y))
}

pub spec fn Matchup.is_inside(self, x: Center, y: Center) -> Bool {
  ball_radius_mm <= @net_x(x, y) <= side_mm - ball_radius_mm
}

pub spec fn Matchup.is_at_block(self, blocker_x: Int, x: Center, y: Center) -> Bool {
  (@net_x(x, y) - blocker_x).abs() <= @team.block_reach()
}

pub spec fn Matchup.dig_time(self, position: Position, x: Center, y: Center) -> Int {
  @team.time_to_reach(x - position.defender_x, y - position.defender_y)
}

pub spec fn Matchup.chase_time(self, blocker_x: Coordinate, x: Center, y: Center) -> Int {
  @team.landing.units + @team.time_to_reach(x - blocker_x, y)
}

pub spec fn Matchup.has_row(self, row: Row) -> Bool {
  contact = @attack.contact
  identical(row.before_net, contact.share_before_net(row.y))
    and identical(row.over_net, squared_time_to_clear(contact, row.before_net, @height_of(:net)))
    and identical(
      row.over_block,
      squared_time_to_clear(contact, row.before_net, @height_of(:block)),
    )
    and is_squared_time(row.over_net)
    and is_squared_time(row.over_block)
}

pub proof fn knows_row(matchup: Matchup, index: Int) {
  require 0 <= index < matchup.rows.size

  claim matchup.has_row(matchup.rows[index])
    and matchup.rows[index].y == matchup.attack.grid.place(index)

  arcs.share_is_never_tiny(matchup.attack.contact, matchup.attack.grid.place(index))
}

pub proof fn knows_energy(matchup: Matchup, rank: Int) {
  require 0 <= rank < matchup.shots.size

  claim identical(
    matchup.energies[rank],
    energy_of(matchup.attack.contact, matchup.shots[rank].speed),
  )
  claim is_energy(matchup.energies[rank])
}

pub proof fn knows_order(matchup: Matchup, rank: Int, later: Int) {
  require 0 <= rank <= later < matchup.shots.size

  claim matchup.energies[rank] <= matchup.energies[later]

  faster_has_more_energy(
    matchup.attack.contact,
    matchup.shots[rank].speed,
    matchup.shots[later].speed,
  )
}

proof fn faster_has_more_energy(contact: Contact, slower: ShotSpeed, faster: ShotSpeed) {
  require slower <= faster

  claim energy_of(contact, slower) <= energy_of(contact, faster)
}

// Ranking the shots loses none, and adds none.
pub proof fn knows_balls(matchup: Matchup, position: Position, sand: Sand, x: Center, y: Center) {
  claim matchup.play(position).has_ball(sand, x, y)
    == any rank in 0..matchup.shots.size { matchup.fate(position, rank, x, y) == sand }
}

// The weight of the shots before this rank that score in a cell.
pub spec fn Matchup.scored_below(self, position: Position, rank: Int, x: Center, y: Center) -> Int {
  decreases max(rank, 0)

  if rank <= 0 { return 0 }
  @scored_below(position, rank - 1, x, y) + @play(position).scored(@shot(rank - 1), x, y)
}

pub proof fn weight_goes_by_rank(matchup: Matchup, position: Position, x: Center, y: Center) {
  spec model = matchup.play(position)
  claim model.weight(x, y) == matchup.scored_below(position, matchup.shots.size, x, y)

  prove is_permutation(matchup.shots, matchup.attack.shots)

  scored_is_a_sum(matchup, position, matchup.shots.size, x, y)
}

proof fn scored_is_a_sum(matchup: Matchup, position: Position, rank: Int, x: Center, y: Center) {
  spec model = matchup.play(position)

  require 0 <= rank <= matchup.shots.size
  decreases rank

  claim matchup.scored_below(position, rank, x, y)
    == matchup.shots[..rank].sum(shot => model.scored(shot, x, y))

  if rank > 0 { scored_is_a_sum(matchup, position, rank - 1, x, y) }
}

// A run of shots that all score adds its whole weight, and one where none does adds nothing.
pub proof fn run_scores_alike(
  matchup: Matchup,
  position: Position,
  start: Int,
  end: Int,
  x: Center,
  y: Center,
  scores: Bool,
) {
  require 0 <= start <= end <= matchup.shots.size
  require every rank in start..end { (matchup.fate(position, rank, x, y) is :open) == scores }
  decreases end

  claim matchup.scored_below(position, end, x, y)
    == matchup.scored_below(position, start, x, y)
      + if scores { matchup.weights_below[end] - matchup.weights_below[start] } else { 0 }

  if start < end {
    run_scores_alike(matchup, position, start, end - 1, x, y, scores)
  }
}

pub proof fn rank_divides(matchup: Matchup, cutoff: F32, rank: Int) {
  require 0 <= rank < matchup.shots.size

  claim (rank < matchup.rank(cutoff)) == (matchup.energies[rank] < cutoff)

  split = matchup.rank(cutoff)
  if rank < split {
    knows_order(matchup, rank, split - 1)
  } else {
    knows_order(matchup, split, rank)
  }
}

// A margin of `tolerance` is as good as a test by `is_near`.
pub proof fn margins_are_safe(energy: F32, bound: F32, cutoff: F32) {
  require is_energy(energy), is_cutoff(bound), is_cutoff(cutoff)

  claim if bound <= cutoff and energy < bound * (1 - tolerance) { is_below(energy, cutoff) }
  claim if bound >= cutoff and not (energy < bound * (1 + tolerance)) { is_above(energy, cutoff) }
}

pub proof fn fate_follows_the_arc(
  matchup: Matchup,
  position: Position,
  rank: Int,
  x: Center,
  y: Center,
) {
  spec ball = matchup.ball(rank, x, y)
  claim matchup.fate(position, rank, x, y)
    == if not (matchup.is_inside(x, y) and ball.clears(matchup.height_of(:net))) {
      Sand.unreachable
    } else if matchup.is_at_block(position.blocker_x, x, y)
        and not ball.clears(matchup.height_of(:block)) {
          :blocked
        } else if ball.lasts(matchup.dig_time(position, x, y))
            or ball.lasts(matchup.chase_time(position.blocker_x, x, y)) {
              :covered
            } else {
              :open
            }

  (team, flight) = (matchup.team, arcs.solve(ball.contact, ball.speed, matchup.attack.net, x, y))
  if flight is some(found) { defense.outcome_goes_by_times(team, position, found) }
}

pub proof fn weights_rise(matchup: Matchup, rank: Int, later: Int) {
  require 0 <= rank <= later <= matchup.shots.size
  decreases later

  claim matchup.weights_below[rank] <= matchup.weights_below[later]

  if rank < later { weights_rise(matchup, rank, later - 1) }
}

// The number of shots below a cutoff.
pub spec fn split(matchup: Matchup, cutoff: F32) -> Int {
  opaque

  claim 0 <= result <= matchup.shots.size

  matchup.rank(cutoff)
}
