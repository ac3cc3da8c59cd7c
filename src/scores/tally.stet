// Adds up the weight that each position in a lineup leaves open.
import ../search/candidates { Lineup }
import ./changes { Change, changes_are_of, gained, running }

// Neighboring blockers mostly stop the same balls, so each one's entries have only what's added to
// the scores of the one before.
pub type Tally { pub for_all: List<Int>, pub by_defender: List<List<Int>> }

pub spec fn Tally.has_size(self, blockers: Int, width: Int) -> Bool {
  @for_all.size == blockers
    and @by_defender.size == blockers
    and every row in @by_defender { row.size == width }
}

pub spec fn Tally.entry(self, blocker: Int, defender: Int) -> Int {
  (@for_all.get(blocker) else 0) + (@by_defender.get(blocker)?.get(defender) else 0)
}

pub spec fn Tally.score(self, blocker: Int, defender: Int) -> Int {
  opaque

  running(blocker, each => @entry(each, defender))
}

pub fn Tally.new(blockers: Size, width: Size) -> Tally {
  claim result.has_size(blockers, width)
  claim every blocker in 0..blockers {
    every defender in 0..width { result.score(blocker, defender) == 0 }
  }

  Tally {
    for_all: List.filled(blockers, 0),
    by_defender: List.filled(blockers, List.filled(width, 0)),
  }
}

pub spec fn total_score(partials: [Tally], blocker: Int, defender: Int) -> Int {
  partials.sum(partial => partial.score(blocker, defender))
}

spec fn total_entry(partials: [Tally], count: Int, blocker: Int, defender: Int) -> Int {
  require 0 <= count <= partials.size
  decreases count

  if count == 0 {
    0
  } else {
    total_entry(partials, count - 1, blocker, defender)
      + partials[count - 1].entry(blocker, defender)
  }
}

proof fn totals_run_on(partials: [Tally], count: Int, blocker: Int, defender: Int) {
  require 0 <= count <= partials.size, blocker >= 0
  decreases count

  claim total_score(partials[..count], blocker, defender)
    == total_score(partials[..count], blocker - 1, defender)
      + total_entry(partials, count, blocker, defender)
  claim total_score(partials[..count], -1, defender) == 0

  if count > 0 { totals_run_on(partials, count - 1, blocker, defender) }
}

// Returns the score of each blocker, and within that of each defender.
pub simd fn totals(
  take partials: List<Tally>,
  lineup: Lineup,
  width: ProofOnly<Int>,
) -> List<List<Int>> {
  spec defenders = lineup.defenders.size
  proved require width >= defenders,
    every partial in partials { partial.has_size(lineup.blockers.size, width) }

  claim result.size == lineup.blockers.size and partials.size > 0
  claim every blocker, scores in result { are_totals(scores, partials, blocker, defenders) }

  spec all = partials
  var whole = partials.pop() else panic("there's a worker")
  spec last = whole
  var sums = List.filled(lineup.defenders.size, 0)

  for blocker, edit scores in whole.by_defender {
    invariant are_totals(sums, all, blocker - 1, defenders)
    invariant every later in blocker..lineup.blockers.size {
      whole.by_defender[later] == last.by_defender[later]
    }

    spec before = sums
    for index, partial in partials {
      invariant every defender in 0..defenders {
        sums[defender] == before[defender] + total_entry(all, index, blocker, defender)
      }

      add_entries(edit sums, partial.for_all[blocker], partial.by_defender[blocker])
    }

    add_entries(edit sums, whole.for_all[blocker], scores)
    prove every defender in 0..defenders {
      sums[defender] == total_score(all, blocker, defender)
    } by {
      totals_run_on(all, all.size, blocker, defender)
    }

    scores.truncate(sums.size)
    scores.copy_from(sums)
  }

  whole.by_defender
}

pub spec fn are_totals(scores: [Int], partials: [Tally], blocker: Int, defenders: Int) -> Bool {
  scores.size == defenders
    and every defender, score in scores { score == total_score(partials, blocker, defender) }
}

inline fn add_entries(edit sums: [Int], shared: Int, own: [Int]) {
  require own.size >= sums.size

  claim every defender, sum in sums { sum == (old sums)[defender] + shared + own[defender] }

  for defender, edit sum in sums { sum += shared + own[defender] }
}

// Adds a shot that no defender can dig.
pub inline fn Tally.add_for_all(edit self, changes: [Change], weight: Int) {
  proved require changes_are_of(changes, @for_all.size)

  claim @for_all.size == old @for_all.size and identical(@by_defender, old @by_defender)
  claim every blocker in 0..@for_all.size {
    every defender: Size {
      @score(blocker, defender)
        == (old self).score(blocker, defender) + gained(changes, blocker, ~0, weight)
    }
  }

  spec start = self
  for index, change in changes {
    spec before = self
    @for_all[change.blocker] += weight * change.among(~0)
    prove every blocker in 0..start.for_all.size {
      every defender: Size {
        @score(blocker, defender)
          == start.score(blocker, defender) + gained(changes[..index + 1], blocker, ~0, weight)
      }
    } by {
      takes_a_change(before, self, changes, index, blocker, defender, ~0, weight)
    }
  }
}

pub proof fn takes_a_change(
  before: Tally,
  after: Tally,
  list: [Change],
  index: Int,
  blocker: Int,
  defender: Int,
  cells: u64,
  weight: Int,
) {
  spec at = list[index].blocker

  require changes_are_of(list, before.for_all.size),
    0 <= index < list.size,
    0 <= blocker < before.for_all.size
  require every other in 0..before.for_all.size {
    other == at or after.entry(other, defender) == before.entry(other, defender)
  }

  require after.entry(at, defender)
    == before.entry(at, defender) + weight * list[index].among(cells)

  claim after.score(blocker, defender) - gained(list[..index + 1], blocker, cells, weight)
    == before.score(blocker, defender) - gained(list[..index], blocker, cells, weight)

  changes.run_differs_at(
    blocker,
    at,
    each => before.entry(each, defender),
    each => after.entry(each, defender),
  )
  changes.gains_a_change(list, before.for_all.size, index, blocker, cells, weight)
}
