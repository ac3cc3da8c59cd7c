// What a coach asks, and the whole answer.
import ../chart/chart { Chart }
import ../model/defense { Position, Team }
import ../model/sheet { Name, Sheet }
import ../specs/series { Series }
import ./calls { Call }
import ./candidates { Candidates }
import ./search { Recommendation }
import ./sets { Comparison }

pub data Question {
  sheet: Sheet,
  set_names: List<Name>?,  // One for each attack, if they came from `--sheet`.
  team: Team,
  usual: Candidates,  // The positions before any call narrows them.
  call: Call?,
} where if set_names is some(names) { names.size == sheet.attacks.size }

// The positions that are tried.
pub fn Question.candidates(self) -> Candidates { calls.narrow(@usual, @call, @sheet) }

// Only `Advice.new` can make one, so its fields always belong together.
pub type Advice {
  pub readonly question: Question,
  pub readonly position: Position,
  pub readonly chart: Chart,
  pub readonly rows: List<Comparison>?,  // One for each set, if the attacks have names.
}
  claim @question.candidates().has(@position)
    and search.is_best(@position, @question.sheet, @question.team, @question.candidates())
  claim @question.follows_call(@position)
  claim @chart.shows(Series { sheet: @question.sheet, team: @question.team, position: @position })
  claim (@rows is none) == (@question.set_names is none)
  claim if @rows is some(compared) { @question.has_rows(compared, @position) }

pub fn Advice.new(take question: Question, workers: Size) -> Advice {
  claim result.question == question

  Question { sheet, set_names, team, usual, call } = question
  Recommendation { position, chart } = search.recommend(sheet, team, question.candidates(), workers)
  rows = set_names.map(
    names => sets.compare_all(sets.of(sheet, names), team, usual, call, position, workers)
  )
  Advice { question, position, chart, rows }
}

// The blocker is on the called side, whenever one of the usual places is.
spec fn Question.follows_call(self, position: Position) -> Bool {
  if @call is some(called) and called.allows_any(@usual.blocker_xs, @sheet.mean_x()) {
    called.allows(position.blocker_x, @sheet.mean_x())
  }
}

// Each set has a row that compares it with the shared position, and is no more open at its own
// best.
spec fn Question.has_rows(self, rows: [Comparison], shared: Position) -> Bool {
  names = @set_names else return false
  if sets.of(@sheet, names) returns named_sets {
    rows.size == named_sets.size and every index, row in rows {
      row.is_of(named_sets[index], @team, @usual, @call, shared)
        and row.open_at_best <= row.open_at_shared
        and @marks_rightly(row, named_sets[index].sheet)
    }
  }
}

// If a set's call can be kept, its row is marked just when its blocker is on the wrong side.
spec fn Question.marks_rightly(self, row: Comparison, set: Sheet) -> Bool {
  if @call is some(called) and called.allows_any(@usual.blocker_xs, set.mean_x()) {
    row.is_against_call == not called.allows(row.best.blocker_x, set.mean_x())
  }
}
