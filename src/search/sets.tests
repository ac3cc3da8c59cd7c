import ../model/arcs { Contact }
import ../model/attack { Attack, Shot }
import ../model/court { Grid }
import ../samples {
  any_position, default_team, evenly_spaced, likely_attack, likely_sheet, likely_team,
}

test "lines that share a name are one set, wherever they are, and case matters" {
  names: List<sheet.Name> = ["wide", "Back", "wide", "back"]
  grid = Grid { cell_size: 1 }
  attacks = names.map(_ => likely_attack(grid))
  expect of(Sheet(attacks), names) == [
    NamedSet { name: "wide", sheet: Sheet([attacks[0], attacks[2]]) },
    NamedSet { name: "Back", sheet: Sheet([attacks[1]]) },
    NamedSet { name: "back", sheet: Sheet([attacks[3]]) },
  ]
}

fn hit_from(x: arcs.ContactX, speed: arcs.ShotSpeed) -> NamedSet {
  contact = Contact { x, off_net: 0.8, height: 3.1 }
  attack = Attack(contact, [Shot { speed, weight: 1 }], 2.43, Grid { cell_size: 0.25 })
  NamedSet { name: "pin", sheet: Sheet([attack]) }
}

test "a set follows the call from its own X, even if the shared position is just as good" {
  // Every ball falls short, so all positions tie.
  (call, blocker_xs) = each((Call.line, [1500, 6500]), (Call.angle, [1750, 6250]))
  sets = [hit_from(1.6, 1), hit_from(6.4, 1)]
  rows = compare_all(sets, default_team, evenly_spaced(250), call, any_position(), 2)
  expect rows.map(row => Int(row.best.blocker_x)) == blocker_xs
}

test "a set keeps the shared position if its call leaves only worse ones" {
  (set, usual) = (hit_from(1.5, 20), evenly_spaced(250))
  uncalled = search.recommend(set.sheet, default_team, usual, 2)
  called = search.recommend(set.sheet, default_team, calls.narrow(usual, :line, set.sheet), 2)
  expect uncalled.chart.open_weight < called.chart.open_weight

  row = compare(set, default_team, usual, :line, uncalled.position, 2)
  expect row.best == uncalled.position and row.open_at_best == uncalled.chart.open_weight
}

test "a set's own best is never worse than the shared position, whatever the call" (call: Call?) {
  (sheet, team, usual) = (likely_sheet(Grid { cell_size: 1 }), likely_team(), evenly_spaced(250))
  shared = search.recommend(sheet, team, calls.narrow(usual, call, sheet), 2).position
  sets = sheet.attacks.map(attack => NamedSet { name: "pin", sheet: Sheet([attack]) })
  for index, row in compare_all(sets, team, usual, call, shared, 2) {
    expect row.open_at_best == Chart(sets[index].sheet, team, row.best).open_weight
    expect row.open_at_best <= Chart(sets[index].sheet, team, shared).open_weight
  }
}
