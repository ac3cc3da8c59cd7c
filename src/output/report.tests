import ../model/arcs { Contact }
import ../model/attack { Attack, Shot }
import ../model/court { Grid }

test "each player's numbers are printed in their own places" {
  text = positions(Position { blocker_x: 1700, defender_x: 6405, defender_y: 4000 }, 1234)
  expect text == """
    The best of 1,234 positions:
    B  blocker   1.7 m from the left sideline, at the net
    D  defender  6.405 m from the left sideline, 4 m from the net

    """
}

test "each count is printed with its own kind, and the weight as a share of all the shots'" {
  shots = [Shot { speed: 20, weight: 3 }, Shot { speed: 8, weight: 1 }]
  attack = Attack(Contact { x: 4, off_net: 1, height: 3 }, shots, 2.43, Grid { cell_size: 0.5 })
  text =
    totals(Sheet([attack]), Chart { counts: [1, 20, 200, 35], open_weight: 60, shades: [] }, :plain)
  expect text == """
       unreachable       1 cell    0.25 m²
    #  blocked          20 cells   5.00 m²
    .  covered         200 cells  50.00 m²
    o  open             35 cells   8.75 m²
       total           256 cells  64.00 m²
    @  is open sand where at least half of the attacker's shots score

    Weighted open area: 3.75 m²

    """
}

test "a set's areas go by its own weight, and their mean is taken before rounding" {
  shots = [Shot { speed: 20, weight: 200 }]
  attack = Attack(Contact { x: 4, off_net: 1, height: 3 }, shots, 2.43, Grid { cell_size: 0.1 })
  best = Position { blocker_x: 0, defender_x: 6405, defender_y: 4000 }
  rows = [
    Comparison {
      name: "a",
      weight: 101,
      open_at_shared: 646_400,
      open_at_best: 60,
      best,
      is_against_call: false,
    },
    Comparison {
      name: "longer",
      weight: 99,
      open_at_shared: 99,
      open_at_best: 0,
      best,
      is_against_call: false,
    },
  ]

  expect comparisons(Sheet([attack]), rows) == """
    Each set, at this position and at its own best:
    a        51%  64.00 m²   0.01 m²  B 0  D 6.405 4
    longer   50%   0.01 m²   0.00 m²  B 0  D 6.405 4

    If every set is read: 0.00 m²

    """
}
