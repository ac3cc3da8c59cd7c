import sim
import ../chart/chart { Chart }
import ../model/arcs { Contact }
import ../model/attack { Attack, Shot }
import ../model/court { CellSize, Coordinate, Grid }
import ../model/survey { Survey }
import ../samples { any_position, likely_attack, likely_team, default_team }
import ./report

test "every open cell is drawn open, unless the defender stands on it" (_run: u8) {
  grid = Grid { cell_size: sim.one_of<CellSize>([0.2, 0.32, 0.5, 1.6, 8]) }
  (attack, team, position) = (likely_attack(grid), likely_team(), any_position())
  survey = Survey(attack, team, position)
  picture =
    draw(Sheet([attack]), team, position, Chart(Sheet([attack]), team, position).shades, :plain)
  lines = picture.lines()
  centers = grid.centers()
  for cell, sand in survey.cells {
    (x, y) = (centers[cell % centers.size], centers[cell / centers.size])
    if sand is :open { expect lines[2 + y / 250][5 + x / 125] is 'o' | '@' | 'D' }
  }

  if survey.count(:open) == 0 {
    expect not picture.contains("o") and not picture.contains("@")
  }
}

test "players on the lines, and an attacker beyond them, stay in the frame" {
  (x, edge, a_at, b_at) = each((arcs.ContactX(-3), Coordinate(0), 4, 5), (11, 8000, 69, 68))
  shots = [Shot { speed: 1, weight: 1 }]
  attack = Attack(Contact { x, off_net: 1, height: 3 }, shots, 2.43, Grid { cell_size: 8 })
  team = Team { reach: 1, reaction: 0, speed: 0, block_width: 8, block_height: 3, landing: 0 }
  position = Position { blocker_x: edge, defender_x: edge, defender_y: edge }
  picture =
    draw(Sheet([attack]), team, position, Chart(Sheet([attack]), team, position).shades, :plain)
  lines = picture.lines()
  expect lines[0][a_at] == 'A' and lines[1][b_at] == 'B'
  expect lines[if edge == 0 { 2 } else { 33 }][b_at] == 'D'
  expect lines[1..35].all(line => line.size == 70)
}

test "sand is wide open once half of the weight scores there" {
  // The one cell is open to the first shot, and out of the second's reach.
  (other_weight, symbol) = each((3, "@"), (4, "o"))
  shots = [Shot { speed: 8, weight: 3 }, Shot { speed: 1, weight: other_weight }]
  attack = Attack(Contact { x: 4, off_net: 1, height: 3.2 }, shots, 2.43, Grid { cell_size: 8 })
  team = Team { reach: 0, reaction: 0, speed: 0, block_width: 0, block_height: 0, landing: 0 }
  chart = Chart(Sheet([attack]), team, Position { blocker_x: 0, defender_x: 0, defender_y: 0 })
  expect chart.shades[0][0].symbol == symbol
}

test "each line of a sheet has an A, and those in one column share it" {
  shots = [Shot { speed: 20, weight: 1 }]
  xs: List<arcs.ContactX> = [8.4, 0.5, -0.5, 0.6, 4.232]
  sheet = Sheet(xs.map(x => Attack(Contact { x, off_net: 1, height: 3 }, shots, 2.43, Grid {
    cell_size: 8,
  })))

  expect attacker_line(sheet) == "    A    A{" ".repeat(28)}A{" ".repeat(30)}A"
}

// The style that a terminal gives the first of these characters on a line.
fn shown_style(line: Str, symbol: Str) -> Style {
  var pane = tui.Pane.new(80, 1, 0)
  _ = pane.push(line)
  (pane.row(0).first_where(run => run.text.starts_with(symbol) and run.style != Style {})
    else panic("it's in color")).style
}

// How a shade is shown in the picture, which has to be how it's shown in the key too.
fn shown(shade: Shade, palette: ColorSupport) -> Style {
  sheet = Sheet([likely_attack(Grid { cell_size: 8 })])
  position = Position { blocker_x: 0, defender_x: 8000, defender_y: 8000 }
  shades = List.filled(rows, List.filled(columns, shade))
  style = shown_style(draw(sheet, default_team, position, shades, palette).lines()[2], shade.symbol)
  key = report.totals(sheet, Chart(sheet, default_team, position), palette).lines()
  expect shown_style(key[if shade is :wide_open { 5 } else { Int(shade) }], shade.symbol) == style
  style
}

// Roughly how much red and green a color has, from 0 to 5.
fn red_and_green(color: tui.Color) -> (Int, Int) {
  match color {
    :numbered(n) if 16 <= n < 232 => ((n - 16) / 36, (n - 16) / 6 % 6)
    :red | :magenta | :numbered(9) | :numbered(13) => (5, 0)
    :green | :cyan | :numbered(10) | :numbered(14) => (0, 5)
    :yellow | :white | :numbered(11) | :numbered(15) => (5, 5)
    else => (0, 0)
  }
}

test "in any colors, each shade has its own background, and worse sand is redder" {
  palette = each(ColorSupport.ansi16, :ansi256, :true_color)
  backgrounds = Shade.all.map(shade => shown(shade, palette).background)
  expect backgrounds.all(one => backgrounds.count(other => other == one) == 1)

  redness = backgrounds.map(color => red_and_green(color)).map(((red, green)) => red - green)
  expect redness[Int(Shade.covered)] < redness[Int(Shade.open)] < redness[Int(Shade.wide_open)]
}

test "in 16 colors, a character is black on a light background, and white on a dark one" {
  style = shown(each(Shade.all.filter(shade => shade.symbol != " ")), :ansi16)
  is_light = red_and_green(style.background).1 > 0
  expect style.color == if is_light { :black } else { :numbered(15) }
}
