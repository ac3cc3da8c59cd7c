import sim
import ../model/court { Grid }
import ../model/survey { Survey }
import ../samples { any_neighbors, evenly_spaced, likely_sheet, likely_team }
import ../search/stations { Step }

test "a sheet's score adds up its attacks' maps, and neither bound is above it" (_run: u8) {
  (sheet, team) = (likely_sheet(Grid { cell_size: 0.4 }), likely_team())
  all = evenly_spaced(sim.one_of<Step>([10, 70, 400]))
  region = any_neighbors(all, () => 3)
  (contest, lineup, workers) = (Contest(sheet, team), all.lineup([region]), 1 + Sim.below(5))
  (blocker, defender) = (Sim.below(3), Sim.below(9))
  position = lineup.position(blocker, defender)
  plain = sheet.attacks.sum(attack => Survey(attack, team, position).open_weight)
  expect scores(contest, lineup, workers)[blocker][defender] == plain
  expect position_bounds(contest, lineup, workers)[blocker][defender] <= plain
  least = region_bounds(contest, all.pairings([region.blockers], [region]), 4, workers)
  expect not bounds.rules_out(least[0][0], plain)
}
