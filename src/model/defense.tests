import ./arcs

const team = Team {
  reach: 1,
  reaction: 0.2,
  speed: 4,
  block_width: 0.6,
  block_height: 3,
  landing: 0.5,
}

const position = Position { blocker_x: 2000, defender_x: 4000, defender_y: 6000 }

fn at_the_net(net_x: Coordinate, net_height: arcs.FlightHeight) -> Sand {
  team.outcome(position, Flight { x: 500, y: 7500, time: 300, net_x, net_height })
}

fn over_the_block(x: Coordinate, y: Coordinate, time: FlightTime) -> Sand {
  team.outcome(position, Flight { x, y, time, net_x: 2000, net_height: 3500 })
}

expect team.outcome(position, none) == :unreachable

test "the block stops a ball that touches the hands" {
  expect at_the_net(each(1595, 2000, 2405), 2999) == :blocked
  expect at_the_net(each(1594, 2406), 2999) == :open
  expect at_the_net(2000, 3000) == :open
}

test "a ball that's blocked isn't also covered" {
  at_the_defender = Flight { x: 4000, y: 6000, time: 300, net_x: 2000, net_height: 2500 }
  expect team.outcome(position, at_the_defender) == :blocked
}

test "before reacting, the defender has only their reach" {
  time: FlightTime = each(0, 200)
  expect over_the_block(4600, 6800, time) == :covered
  expect over_the_block(4601, 6800, time) == :open
}

test "the defender wins a tie with the ball" {
  // 3 m away is 1 m of reach and half a second of running.
  expect over_the_block(7000, 6000, 700) == :covered
  expect over_the_block(7000, 6000, 699) == :open
}

test "the blocker chases only after landing and reacting" {
  expect over_the_block(2000, 500, 499) == :open
  expect over_the_block(2000, 500, 500) == :covered
  expect over_the_block(200, 2400, 1200) == :covered
  expect over_the_block(200, 2400, 1199) == :open
}

test "the time to reach a spot is the first at which it's in range" (
  any_team: Team,
  across: Offset,
  along: Offset,
) {
  needed = any_team.time_to_reach(across, along)
  for time in i32(0)..=2200 {
    range = any_team.defender_range(time)
    expect (time >= needed) == (across * across + along * along <= range * range)
  }
}

test "a root is rounded up exactly on both sides of every square" {
  for root in i32(0)..12_000 {
    expect root_rounded_up(root * root) == root and root_rounded_up(root * root + 1) == root + 1
  }
}
