import sim
import ../search/candidates { Candidates, Region }
import ../model/court { Grid }
import ../samples { likely_sheet, likely_team }
import ../search/stations { Stations, Step }
import ../model/survey { Survey }

test "a sheet's score adds up its attacks' maps, and neither bound is above it" (_run: u8) {
  (sheet, team) = (likely_sheet(Grid { cell_size: 0.4 }), likely_team())
  stations = Stations.spaced(sim.one_of<Step>([10, 70, 400]))
  spans = List.filled_by(3, _ => stations.around(sim.one_of(stations.all().samples(100)), 3))
  region = Region { blockers: spans[0], xs: spans[1], ys: spans[2] }
  all = Candidates { blocker_xs: stations, defender_xs: stations, defender_ys: stations }
  (contest, lineup, workers) = (Contest(sheet, team), all.lineup([region]), 1 + Sim.below(5))
  (blocker, defender) = (Sim.below(3), Sim.below(9))
  position = lineup.position(blocker, defender)
  plain = sheet.attacks.sum(attack => Survey(attack, team, position).open_weight)
  expect scores(contest, lineup, workers)[blocker][defender] == plain
  expect position_bounds(contest, lineup, workers)[blocker][defender] <= plain
  least = region_bounds(contest, all.pairings([region.blockers], [region]), 4, workers)
  expect not bounds.rules_out(least[0][0], plain)
}
