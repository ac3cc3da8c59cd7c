import sim
import ../model/arcs { Contact, Height }
import ../model/attack { Attack, Shot }
import ../model/court { CellSize, Grid }
import ../model/defense { Team }
import ../model/sheet { Sheet }
import ../samples { any_position, evenly_spaced, likely_attack, likely_sheet, likely_team }
import ./stations { Stations, Step }

fn any_candidates() -> Candidates {
  position = any_position()
  Candidates {
    blocker_xs: sim.one_of([
      Stations.spaced(sim.one_of<Step>([100, 700])),
      Stations.spaced(100).up_to(position.blocker_x),
      Stations.spaced(100).on_from(position.blocker_x),
      Stations.only(position.blocker_x),
    ]),
    defender_xs: sim.one_of([Stations.spaced(450), Stations.only(position.defender_x)]),
    defender_ys: sim.one_of([Stations.spaced(900), Stations.only(position.defender_y)]),
  }
}

// Scores every position, and looks for each of the best.
fn expect_no_contender_dropped(contest: Contest) {
  candidates = any_candidates()
  table = pooling.scores(contest, candidates.lineup([candidates.all()]), 1)
  least = table.flatten().min()
  kept = contenders(contest, candidates, 2).regions
  per_row = candidates.defender_xs.count
  var kept_blockers = List.filled(candidates.all().defender_count(), Span { start: 0, end: 0 })
  for one in squares_of(kept, 1) {
    kept_blockers[one.ys.start * per_row + one.xs.start] = one.blockers
  }

  for blocker, scores in table {
    for defender, score in scores {
      if score == least {
        expect kept_blockers[defender].start <= blocker < kept_blockers[defender].end
      }
    }
  }
}

test "none of a likely attack's best positions is dropped" (_run: u8) {
  grid = Grid { cell_size: sim.one_of<CellSize>([0.1, 0.25, 1]) }
  expect_no_contender_dropped(Contest(Sheet([likely_attack(grid)]), likely_team()))
}

test "none of a likely sheet's best positions is dropped" (_run: u8) {
  grid = Grid { cell_size: sim.one_of<CellSize>([0.16, 1]) }
  expect_no_contender_dropped(Contest(likely_sheet(grid), likely_team()))
}

test "none of any attack's best positions is dropped" (
  contact: Contact,
  shots: [Shot; 3],
  net: Height,
  team: Team,
) {
  expect_no_contender_dropped(
    Contest(Sheet([Attack(contact, shots, net, Grid { cell_size: 0.5 })]), team)
  )
}

test "a round and the sieve keep every position that's as good as a poor guess" (_run: u8) {
  // The sieve runs on the first grid, and passes the lot through on the second.
  (cell_size, is_sifted) = each((CellSize(0.16), true), (CellSize(0.25), false))
  contest = Contest(Sheet([likely_attack(Grid { cell_size })]), likely_team())
  candidates = evenly_spaced(900)
  blockers = candidates.blocker_xs.all().samples(9)
  singles = squares_of([candidates.all()], 1)
  table = pooling.scores(contest, candidates.lineup(singles), 1)
  poor = Region { ..sim.one_of(singles), blockers: sim.one_of(blockers) }
  guess = guesses.guess(contest, candidates, poor, 1)
  kept = judge(contest, candidates, squares_of([candidates.all()], 2), 2, guess, 2).kept
  expect is_worth_sifting(contest, singles) == is_sifted
  sifted = sift(contest, candidates, singles, guess.open_weight, 2)
  for blocker, span in blockers {
    for defender, single in singles {
      if table[blocker][defender] > guess.open_weight { continue }
      position = Region { ..single, blockers: span }
      expect kept.any(region => region.overlaps(position))
      expect sifted.any(region => region.overlaps(position))
    }
  }
}
