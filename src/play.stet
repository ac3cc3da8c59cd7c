// What the map means, for claims. The plain map, the printed one and the search are all proved
// against these definitions, and none of them runs.
import ./arcs
import ./areas { Area }
import ./attack { Attack, Shot, max_total_weight, max_weight }
import ./court { Center }
import ./defense { Position, Sand, Team, is_no_slower }

pub spec data Play { attack: Attack, team: Team, position: Position }

pub spec fn Play.fate(self, shot: Shot, x: Center, y: Center) -> Sand {
  opaque

  @team.outcome(@position, arcs.solve(@attack.contact, shot.speed, @attack.net, x, y))
}

pub spec fn Play.has_ball(self, sand: Sand, x: Center, y: Center) -> Bool {
  any shot in @attack.shots { @fate(shot, x, y) == sand }
}

// The attacker picks the shot, so a cell is as bad as the worst ball that's aimed at it.
pub spec fn Play.sand(self, x: Center, y: Center) -> Sand {
  opaque

  if @has_ball(:open, x, y) { return :open }
  if @has_ball(:covered, x, y) { return :covered }
  if @has_ball(:blocked, x, y) { :blocked } else { :unreachable }
}

// The weight of the shots that score in a cell.
pub spec fn Play.weight(self, x: Center, y: Center) -> Int {
  opaque

  @attack.shots.sum(shot => @scored(shot, x, y))
}

pub spec fn Play.scored(self, shot: Shot, x: Center, y: Center) -> Int {
  if @fate(shot, x, y) is :open { shot.weight } else { 0 }
}

// What's added up over the cells.
pub spec type Measure = cells_of(Sand) | open_weight

pub spec fn Play.amount(self, measure: Measure, row: Int, column: Int) -> Int {
  (x, y) = (@attack.grid.place(column), @attack.grid.place(row))
  match measure {
    :cells_of(sand) => Int(@sand(x, y) == sand)
    :open_weight => @weight(x, y)
  }
}

pub spec fn Play.total(self, measure: Measure, area: Area) -> Int {
  area.sum((row, column) => @amount(measure, row, column))
}

pub spec fn Play.court(self) -> Area {
  Area {
    top: 0,
    bottom: @attack.grid.cells_per_side(),
    left: 0,
    right: @attack.grid.cells_per_side(),
  }
}

pub spec fn Play.count(self, sand: Sand) -> Int { @total(:cells_of(sand), @court()) }

// The weighted open area, in cells times the weight of all the shots.
pub spec fn Play.open_weight(self) -> Int { @total(:open_weight, @court()) }

// How bad a cell looks: its place in `Sand.all`, or one more if half of the weight scores there.
pub spec fn Play.level(self, row: Int, column: Int) -> Int {
  (x, y) = (@attack.grid.place(column), @attack.grid.place(row))
  is_wide_open =
    @sand(x, y) is :open and 2 * @weight(x, y) >= @attack.shots.sum(shot => shot.weight)
  Int(@sand(x, y)) + Int(is_wide_open)
}

// Whether this is the level of the worst of an area's cells.
pub spec fn Play.has_worst(self, area: Area, level: Int) -> Bool {
  opaque

  level >= 0
    and (every row in area.top..area.bottom {
      every column in area.left..area.right { @level(row, column) <= level }
    })
    and (level == 0 or any row in area.top..area.bottom {
      any column in area.left..area.right { @level(row, column) == level }
    })
}

pub const max_total = 640_000 * max_total_weight

pub proof fn total_is_bounded(play: Play, measure: Measure, area: Area) {
  require 0 <= area.top <= area.bottom <= 800, 0 <= area.left <= area.right <= 800

  claim 0 <= play.total(measure, area) <= max_total

  areas.is_bounded(area, max_total_weight, (row, column) => play.amount(measure, row, column))
}

// A cell has weight just where it's open, and never more than the attacker's.
pub proof fn weight_is_in_open_cells(play: Play, x: Center, y: Center) {
  claim 0 <= play.weight(x, y) <= play.attack.shots.sum(shot => shot.weight) <= max_total_weight
  claim (play.weight(x, y) > 0) == (play.sand(x, y) is :open)
}

pub proof fn counts_total_the_grid(play: Play) {
  claim play.count(:unreachable) + play.count(:blocked) + play.count(:covered) + play.count(:open)
    == play.attack.grid.cell_count()

  counts_total_an_area(play, play.court())
}

proof fn counts_total_an_area(play: Play, area: Area) {
  require area.top <= area.bottom, area.left <= area.right
  decreases area.right - area.left

  claim play.total(:cells_of(:unreachable), area)
      + play.total(:cells_of(:blocked), area)
      + play.total(:cells_of(:covered), area)
      + play.total(:cells_of(:open), area)
    == (area.bottom - area.top) * (area.right - area.left)

  if area.left < area.right {
    counts_total_an_area(play, Area { ..area, right: area.right - 1 })
    counts_total_a_column(play, area.top, area.bottom, area.right - 1)
  }
}

pub spec fn Play.column_total(self, measure: Measure, top: Int, bottom: Int, column: Int) -> Int {
  areas.column_sum(top, bottom, column, (row, each) => @amount(measure, row, each))
}

proof fn counts_total_a_column(play: Play, top: Int, bottom: Int, column: Int) {
  require top <= bottom
  decreases bottom - top

  claim play.column_total(:cells_of(:unreachable), top, bottom, column)
      + play.column_total(:cells_of(:blocked), top, bottom, column)
      + play.column_total(:cells_of(:covered), top, bottom, column)
      + play.column_total(:cells_of(:open), top, bottom, column)
    == bottom - top

  if top < bottom { counts_total_a_column(play, top, bottom - 1, column) }
}

pub proof fn faster_opens_no_cell(play: Play, faster: Team, x: Center, y: Center) {
  spec after = Play { ..play, team: faster }

  require is_no_slower(faster, play.team)

  claim if after.sand(x, y) is :open { play.sand(x, y) is :open }
  claim after.weight(x, y) <= play.weight(x, y)

  prove every shot in play.attack.shots { after.scored(shot, x, y) <= play.scored(shot, x, y) } by {
    ball = arcs.solve(play.attack.contact, shot.speed, play.attack.net, x, y)
    defense.faster_lets_no_ball_drop(faster, play.team, play.position, ball)
  }
}
