// Draws the court from above, with the net at the top.
import colors { ColorSupport }
import extra/tui { Run, Style }
import ../model/court { Grid, side_mm }
import ../model/defense { Position, Sand, Team }
import ../model/sheet { Sheet }
import ../specs/areas { Area }

// A character is about twice as tall as it's wide, so this looks square.
pub const columns = 64
pub const rows = 32
pub const column_mm = side_mm / columns
pub const row_mm = side_mm / rows

const margin = "    "  // Room for a row's label.
const player_style = Style { color: :numbered(16), background: :numbered(231), bold: true }
const bright_black = tui.Color.numbered(8)
const bright_white = tui.Color.numbered(15)

// From best to worst for the defense. Each has its own character, so it reads without color too.
// The nearest of 16 colors would make `o` look worse than `@`, so those are chosen by hand.
pub table Shade | symbol: Str | in_256_colors: Style | in_16_colors: Style {
  unreachable   | " "         | numbered(250, 238)   | colored(:white, bright_black)
  blocked       | "#"         | numbered(67, 24)     | colored(bright_white, :blue)
  covered       | "."         | numbered(151, 29)    | colored(:black, :green)
  open          | "o"         | numbered(179, 223)   | colored(:black, :yellow)
  wide_open     | "@"         | numbered(166, 208)   | colored(bright_white, :red)
}

fn colored(color: tui.Color, background: tui.Color) -> Style { Style { color, background } }
fn numbered(color: u8, background: u8) -> Style { colored(:numbered(color), :numbered(background)) }

pub fn Shade.mark(self, palette: ColorSupport) -> Run {
  Run { text: @symbol, style: if palette is :ansi16 { @in_16_colors } else { @in_256_colors } }
}

pub table shade_of(sand: Sand) -> Shade {
  :unreachable => :unreachable
  :blocked     => :blocked
  :covered     => :covered
  :open        => :open
}

pub fn draw(
  sheet: Sheet,
  team: Team,
  position: Position,
  shades: [List<Shade>],
  palette: ColorSupport,
) -> Text {
  var lines: List<Text> = [attacker_line(sheet), tui.format_runs(net_line(team, position), palette)]
  for row in 0..rows {
    var marks = shades[row].map(shade => shade.mark(palette))
    if row == row_at(position.defender_y) { marks[column_at(position.defender_x)] = player("D") }
    lines.push("{row_label(row)}|{tui.format_runs(marks, palette)}|")
  }

  lines.push("{margin}+{"-".repeat(columns)}+")
  lines.push("{margin}{List.filled_by(8, meter => "{meter}".pad_end(columns / 8)).join("")} 8 m")
  "{lines.join("\n")}\n"
}

// A character shows the worst of the cells that it touches, so no sliver of open sand is hidden.
// These return the first row or column of those cells, and the one after their last.
pub fn cells_under_row(grid: Grid, row: Size) -> (Size, Size) {
  require row < rows

  cells_under(grid, row, row_mm)
}

pub fn cells_under_column(grid: Grid, column: Size) -> (Size, Size) {
  require column < columns

  cells_under(grid, column, column_mm)
}

pub spec fn area_under(grid: Grid, row: Int, column: Int) -> Area {
  require 0 <= row < rows, 0 <= column < columns

  ((top, bottom), (left, right)) = (cells_under_row(grid, row), cells_under_column(grid, column))
  Area { top, bottom, left, right }
}

fn cells_under(grid: Grid, character: Size, character_mm: Size) -> (Size, Size) {
  cells_between(grid, character * character_mm, (character + 1) * character_mm)
}

fn cells_between(grid: Grid, start_mm: Size, end_mm: Size) -> (Size, Size) {
  spec cell_mm = grid.cell_size.units
  require start_mm < end_mm <= side_mm

  claim never panics
  claim result.0 < result.1 <= grid.cells_per_side()
  claim result.0 * cell_mm <= start_mm < (result.0 + 1) * cell_mm
  claim (result.1 - 1) * cell_mm < end_mm <= result.1 * cell_mm

  size = grid.cell_size.units
  (start_mm / size, end_mm.ceil_div(size))
}

fn attacker_line(sheet: Sheet) -> Text {
  indents = sheet.attacks.map(attack => attacker_indent(attack.contact.x.units))
  last = indents.max() else panic("there's an attack")
  "{margin}{List.filled_by(last + 1, indent => if indents.has(indent) { "A" } else { " " }).join("")}"
}

// An attacker who's outside the court is drawn above the nearer antenna.
fn attacker_indent(x: Int) -> Int {
  if x < 0 { 0 } else if x > side_mm { columns + 1 } else { column_at(x) + 1 }
}

fn net_line(team: Team, position: Position) -> List<Run> {
  half_width = team.block_width.units / 2
  first = column_at(max(position.blocker_x - half_width, 0))
  last = column_at(min(position.blocker_x + half_width, side_mm))
  [
    Run { text: "net +{"=".repeat(first)}" },
    player("B".repeat(last - first + 1)),
    Run { text: "{"=".repeat(columns - 1 - last)}+" },
  ]
}

fn player(text: Str) -> Run { Run { text, style: player_style } }

fn row_label(row: Int) -> Text {
  far_edge = (row + 1) * row_mm
  if far_edge % 1000 == 0 { "{far_edge / 1000} m " } else { margin }
}

// The far lines belong to the last column and row.
fn column_at(x: Int) -> Int { min(x / column_mm, columns - 1) }
fn row_at(y: Int) -> Int { min(y / row_mm, rows - 1) }
