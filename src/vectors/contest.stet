// A sheet and a team, with a Matchup for each of the sheet's attacks.
import ../model/arcs { ContactX }
import ../model/defense { Position, Team }
import ../model/sheet { Sheet }
import ../specs/series { Series }
import ./matchup { Matchup }

pub type Contest {
  pub readonly sheet: Sheet,
  pub readonly team: Team,
  pub readonly matchups: List<Matchup>,
  pub readonly total_weight: Int,
  pub readonly mean_x: ContactX,
}
  claim @matchups.size == @sheet.attacks.size
  claim every line, matchup in @matchups {
    matchup.attack == @sheet.attacks[line] and matchup.team == @team
  }

  claim @total_weight == @sheet.weight() and @mean_x == @sheet.mean_x()

pub fn Contest.new(sheet: Sheet, team: Team) -> Contest {
  claim never panics
  claim result.sheet == sheet and result.team == team

  matchups = sheet.attacks.map(attack => Matchup(attack, team))
  Contest { sheet, team, matchups, total_weight: sheet.total_weight(), mean_x: sheet.mean_x() }
}

pub spec fn Contest.series(self, position: Position) -> Series {
  Series { sheet: @sheet, team: @team, position }
}

pub spec fn Contest.open_weight(self, position: Position) -> Int {
  opaque

  @series(position).open_weight()
}

pub spec fn open_weight_of(matchups: [Matchup], position: Position) -> Int {
  matchups.sum(matchup => matchup.open_weight(position))
}

pub proof fn matchups_add_up(contest: Contest, position: Position) {
  about contest.open_weight(position)

  claim contest.open_weight(position) == open_weight_of(contest.matchups, position)

  series.attacks_add_up(contest.series(position))
  first_matchups_add_up(contest, position, contest.matchups.size)
}

proof fn first_matchups_add_up(contest: Contest, position: Position, count: Int) {
  require 0 <= count <= contest.matchups.size
  decreases count

  claim open_weight_of(contest.matchups[..count], position) == contest.sheet.attacks[..count].sum(
    attack => contest.series(position).play(attack).open_weight()
  )

  if count > 0 {
    first_matchups_add_up(contest, position, count - 1)
    unfold contest.matchups[count - 1].open_weight(position)
  }
}
