// Compares the position that's shared by a whole sheet with the best one for each of its sets.
import parallel
import ../chart/chart { Chart }
import ../model/defense { Position, Team }
import ../model/sheet { Name, Sheet }
import ../specs/series { Series }
import ./calls { Call }
import ./candidates { Candidates }
import ./search { Recommendation }

// The lines that share a name, as a sheet of their own.
pub data NamedSet { name: sheet.Name, sheet: Sheet }

// Takes a name for each of the sheet's attacks. The sets are in order of first appearance.
pub fn of(sheet: Sheet, names: [Name]) -> List<NamedSet> {
  require names.size == sheet.attacks.size

  List
    .filled_by(names.size, line => line)
    .group_by(line => names[line])
    .map((name, lines) => NamedSet { name, sheet: Sheet(lines.map(line => sheet.attacks[line])) })
}

pub data Comparison {
  name: sheet.Name,
  weight: Int,          // Of the set's shots.
  open_at_shared: Int,  // Its open weight at the shared position.
  open_at_best: Int,
  best: Position,
  is_against_call: Bool,  // Its blocker is at a place that the set's call doesn't leave.
}

// Its best is the best that the call leaves the set, unless the shared position beats them all.
pub spec fn Comparison.is_of(
  self,
  set: NamedSet,
  team: Team,
  usual: Candidates,
  call: Call?,
  shared: Position,
) -> Bool {
  candidates = calls.narrow(usual, call, set.sheet)
  is_shared_better = every other: Position {
    if candidates.has(other) {
      @open_at_shared < Series { sheet: set.sheet, team, position: other }.open_weight()
    }
  }

  @name == set.name
    and @weight == set.sheet.weight()
    and @open_at_shared == Series { sheet: set.sheet, team, position: shared }.open_weight()
    and @open_at_best == Series { sheet: set.sheet, team, position: @best }.open_weight()
    and @is_against_call
      == (call is some(called)
        and not called.leaves(@best.blocker_x, usual.blocker_xs, set.sheet.mean_x()))
    and if is_shared_better {
      @best == shared
    } else {
      candidates.has(@best) and search.is_best(@best, set.sheet, team, candidates)
    }
}

pub fn compare_all(
  sets: [NamedSet],
  team: Team,
  usual: Candidates,
  call: Call?,
  shared: Position,
  workers: Size,
) -> List<Comparison> {
  claim result.size == sets.size
  claim every index, row in result { row.is_of(sets[index], team, usual, call, shared) }

  // A set's own best never leaves it more open than the shared position does.
  claim every row in result { row.open_at_best <= row.open_at_shared }

  parallel.map(sets, set => compare(set, team, usual, call, shared, workers.ceil_div(sets.size)))
}

fn compare(
  set: NamedSet,
  team: Team,
  usual: Candidates,
  call: Call?,
  shared: Position,
  workers: Size,
) -> Comparison {
  claim result.is_of(set, team, usual, call, shared)
  claim result.open_at_best <= result.open_at_shared

  candidates = calls.narrow(usual, call, set.sheet)
  Recommendation { position, chart } = search.recommend(set.sheet, team, candidates, workers)
  open_at_shared = Chart(set.sheet, team, shared).open_weight

  // The shared blocker follows the call from the whole sheet's X, so may be where this set's can't.
  (best, open_at_best) = if open_at_shared < chart.open_weight {
    (shared, open_at_shared)
  } else {
    (position, chart.open_weight)
  }

  Comparison {
    name: set.name,
    weight: set.sheet.total_weight(),
    open_at_shared,
    open_at_best,
    best,
    is_against_call: call is not none and not candidates.blocker_xs.includes(best.blocker_x),
  }
}
