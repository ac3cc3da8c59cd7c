import sim
import ./arcs { Contact, Height }
import ./attack { Attack, Shot }
import ./court { CellSize, Grid }
import ./defense { Team }
import ./samples { any_position, likely_attack, likely_team }
import ./scoring
import ./stations { Stations, Step }

fn Span.has(self, index: Int) -> Bool { @start <= index < @end }

fn any_candidates() -> Candidates {
  position = any_position()
  Candidates {
    blocker_xs: sim.one_of([
      Stations.spaced(sim.one_of<Step>([100, 700])),
      Stations.only(position.blocker_x),
    ]),
    defender_xs: sim.one_of([Stations.spaced(450), Stations.only(position.defender_x)]),
    defender_ys: sim.one_of([Stations.spaced(900), Stations.only(position.defender_y)]),
  }
}

// Scores every position, and looks for each one that's as good as the guess.
fn expect_no_contender_dropped(matchup: Matchup) {
  candidates = any_candidates()
  limit = scoring.scores(matchup, candidates.lineup([guess(matchup, candidates)]), 1)[0][0]
  kept = contenders(matchup, candidates, limit)
  per_row = candidates.defender_xs.count
  var kept_blockers = List.filled(candidates.all().defender_count(), Span { start: 0, end: 0 })
  for region in kept {
    region.each_square(1, one => {
      kept_blockers[one.ys.start * per_row + one.xs.start] = one.blockers
    })
  }

  for blocker, scores in scoring.scores(matchup, candidates.lineup([candidates.all()]), 1) {
    for defender, score in scores {
      if score <= limit { expect kept_blockers[defender].has(blocker) }
    }
  }
}

test "no likely position within the limit is dropped" (_run: u8) {
  grid = Grid { cell_size: sim.one_of<CellSize>([0.1, 0.25, 1]) }
  expect_no_contender_dropped(Matchup(likely_attack(grid), likely_team()))
}

test "no position within the limit is dropped" (
  contact: Contact,
  shots: [Shot; 3],
  net: Height,
  team: Team,
) {
  expect_no_contender_dropped(Matchup(Attack(contact, shots, net, Grid { cell_size: 0.5 }), team))
}

test "lots hold each region once, and are no larger than asked" (_run: u8) {
  var regions = List<Region>()
  any_candidates().all().each_square(1 + Sim.below(2), square => {
    if regions.is_empty() or Sim.below(3) > 0 { regions.push(square) }
  })

  lots = into_lots(regions, 2, 64)
  expect lots.all(lot => 1 <= defender_count(lot) <= 64)
  expect lots.flatten().sorted_by(region => (region.ys.start, region.xs.start)) == regions
}
