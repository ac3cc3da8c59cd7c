test "each option goes to its own part of the attack, the team and the positions" {
  shots = [Shot { speed: 12, weight: 3 }]
  options = Options {
    contact_x: 1.1,
    off_net: 1.2,
    height: 1.3,
    shots,
    sheet: none,
    net: 1.4,
    reach: 1.5,
    reaction: 1.6,
    run_speed: 1.7,
    block_width: 1.8,
    block_height: 1.9,
    landing: 2.1,
    cell: 0.4,
    step: 2.2,
    call: none,
    blocker: none,
    defender: (2.3, 2.4),
  }

  expect options.attack()
    == Attack(Contact { x: 1.1, off_net: 1.2, height: 1.3 }, shots, 1.4, Grid { cell_size: 0.4 })
  expect options.team() == Team {
    reach: 1.5,
    reaction: 1.6,
    speed: 1.7,
    block_width: 1.8,
    block_height: 1.9,
    landing: 2.1,
  }

  expect options.usual_positions() == Candidates {
    blocker_xs: Stations.spaced(2200),
    defender_xs: Stations.only(2300),
    defender_ys: Stations.only(2400),
  }
}
