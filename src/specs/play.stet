// What becomes of one attack, for claims. The plain map and the vector loops are proved against
// these definitions, and none of them runs.
import ../model/arcs
import ../model/attack { Attack, Shot, max_total_weight }
import ../model/court { Center, max_cells_per_side, max_court_cells }
import ../model/defense { Position, Sand, Team, is_no_slower }
import ./areas { Area }

pub spec data Play { attack: Attack, team: Team, position: Position }

pub spec fn Play.fate(self, shot: Shot, x: Center, y: Center) -> Sand {
  opaque

  @team.outcome(@position, arcs.solve(@attack.contact, shot.speed, @attack.net, x, y))
}

pub spec fn Play.has_ball(self, sand: Sand, x: Center, y: Center) -> Bool {
  any shot in @attack.shots { @fate(shot, x, y) == sand }
}

// The attacker picks the shot, so a cell is as bad as the worst ball that's aimed at it.
pub spec fn Play.sand(self, x: Center, y: Center) -> Sand {
  opaque

  if @has_ball(:open, x, y) { return :open }
  if @has_ball(:covered, x, y) { return :covered }
  if @has_ball(:blocked, x, y) { :blocked } else { :unreachable }
}

// The weight of the shots that score in a cell.
pub spec fn Play.weight(self, x: Center, y: Center) -> Int {
  opaque

  @attack.shots.sum(shot => @scored(shot, x, y))
}

pub spec fn Play.scored(self, shot: Shot, x: Center, y: Center) -> Int {
  if @fate(shot, x, y) is :open { shot.weight } else { 0 }
}

pub spec fn Play.cell_weight(self, row: Int, column: Int) -> Int {
  @weight(@attack.grid.place(column), @attack.grid.place(row))
}

pub spec fn Play.total(self, area: Area) -> Int {
  area.sum((row, column) => @cell_weight(row, column))
}

pub spec fn Play.court(self) -> Area {
  Area {
    top: 0,
    bottom: @attack.grid.cells_per_side(),
    left: 0,
    right: @attack.grid.cells_per_side(),
  }
}

// The weighted open area, in cells times the weight of all the shots.
pub spec fn Play.open_weight(self) -> Int { @total(@court()) }

pub const max_total = max_court_cells * max_total_weight

pub proof fn total_is_bounded(play: Play, area: Area) {
  require 0 <= area.top <= area.bottom <= max_cells_per_side,
    0 <= area.left <= area.right <= max_cells_per_side

  claim 0 <= play.total(area) <= max_total

  areas.is_bounded(area, max_total_weight, (row, column) => play.cell_weight(row, column))
}

// A cell has weight just where it's open, and never more than the attacker's.
pub proof fn weight_is_in_open_cells(play: Play, x: Center, y: Center) {
  claim 0 <= play.weight(x, y) <= play.attack.shots.sum(shot => shot.weight) <= max_total_weight
  claim (play.weight(x, y) > 0) == (play.sand(x, y) is :open)
}

pub proof fn faster_opens_no_cell(play: Play, faster: Team, x: Center, y: Center) {
  spec after = Play { ..play, team: faster }

  require is_no_slower(faster, play.team)

  claim if after.sand(x, y) is :open { play.sand(x, y) is :open }
  claim after.weight(x, y) <= play.weight(x, y)

  prove every shot in play.attack.shots { after.scored(shot, x, y) <= play.scored(shot, x, y) } by {
    ball = arcs.solve(play.attack.contact, shot.speed, play.attack.net, x, y)
    defense.faster_lets_no_ball_drop(faster, play.team, play.position, ball)
  }
}
