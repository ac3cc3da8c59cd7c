// Lays out the advice: the picture, the position, the counts and any rows for the sets.
import colors { ColorSupport }
import extra/tui
import ../chart/chart { Chart }
import ../model/court { Grid, Meters }
import ../model/defense { Position, Sand }
import ../model/sheet { Sheet }
import ../search/advice { Advice, Question }
import ../search/sets { Comparison }
import ./picture

pub fn of(advice: Advice, palette: ColorSupport) -> Text {
  // Each section is given the advice's own values, so the claims of `Advice` hold for what's
  // printed.
  claim before picture.draw(drawn_sheet, drawn_team, drawn, shades, _) {
    drawn_sheet == advice.question.sheet
      and drawn_team == advice.question.team
      and drawn == advice.position
      and shades == advice.chart.shades
  }

  claim before positions(named, _) {
    named == advice.position and picture.draw(position: named) called
  }

  claim before totals(counted_sheet, counted, _) {
    counted_sheet == advice.question.sheet and counted == advice.chart and positions returned _
  }

  claim before comparisons(compared_sheet, compared) {
    compared_sheet == advice.question.sheet
      and advice.rows is some(rows)
      and compared == rows
      and positions returned _
  }

  Question { sheet, team, .. } = advice.question
  var sections: List<Text> = [
    picture.draw(sheet, team, advice.position, advice.chart.shades, palette),
    positions(advice.position, advice.question.candidates().count()),
    totals(sheet, advice.chart, palette),
  ]

  if advice.rows is some(rows) { sections.push(comparisons(sheet, rows)) }
  sections.join("\n")
}

fn positions(position: Position, tried: Int) -> Text {
  heading = if tried == 1 {
    "The only position tried"
  } else {
    "The best of {tried.with_commas()} positions"
  }

  """
    {heading}:
    B  blocker   {meters(position.blocker_x)} m from the left sideline, at the net
    D  defender  {meters(position.defender_x)} m from the left sideline, {meters(position.defender_y)} m from the net

    """
}

// The counts, which are also the picture's key.
pub fn totals(sheet: Sheet, chart: Chart, palette: ColorSupport) -> Text {
  cell_area = F64(sheet.grid.cell_size).powi(2)
  var text = ""
  for sand in Sand.all {
    key = tui.format_runs([picture.shade_of(sand).mark(palette)], palette)
    text.add("{key}  {total_line(sand.name, chart.counts[Int(sand)], cell_area)}\n")
  }

  text.add("   {total_line("total", sheet.grid.cell_count(), cell_area)}\n")
  wide_open_key = tui.format_runs([picture.Shade.wide_open.mark(palette)], palette)
  text.add("{wide_open_key}  is open sand where at least half of the attacker's shots score\n\n")

  text.add(
    "Weighted open area: {weighted_area(chart.open_weight, sheet.total_weight(), sheet.grid)} m²\n"
  )
  text
}

fn comparisons(sheet: Sheet, rows: [Comparison]) -> Text {
  (grid, total_weight) = (sheet.grid, sheet.total_weight())
  name_width = rows.map(row => row.name.size).max() else panic("there's a set")
  var text = "Each set, at this position and at its own best:\n"
  for row in rows {
    columns = [
      row.name.pad_end(name_width),
      "{percent(row.weight, total_weight)}%".pad_start(4),
      "{weighted_area(row.open_at_shared, row.weight, grid).pad_start(5)} m²",
      "{weighted_area(row.open_at_best, row.weight, grid).pad_start(5)} m²",
      "B {meters(row.best.blocker_x)}",
      "D {meters(row.best.defender_x)} {meters(row.best.defender_y)}",
    ]

    mark = if row.is_against_call { "  against the call" } else { "" }
    text.add("{columns.join("  ")}{mark}\n")
  }

  // A set's area times its weight is its open weight, so this is their mean with no rounding.
  if_read = weighted_area(rows.sum(row => row.open_at_best), total_weight, grid)
  text.add("\nIf every set is read: {if_read} m²\n")
  text
}

// Halves are rounded up.
fn percent(part: Int, whole: Int) -> Int {
  require 0 <= part <= whole, whole > 0

  claim (2 * result - 1) * whole <= 200 * part < (2 * result + 1) * whole

  (200 * part + whole) / (2 * whole)
}

fn weighted_area(open_weight: Int, total_weight: Int, grid: Grid) -> Text {
  (F64(open_weight) / F64(total_weight) * F64(grid.cell_size).powi(2)).to_fixed(2)
}

fn total_line(name: Str, cells: Int, cell_area: F64) -> Text {
  area = (F64(cells) * cell_area).to_fixed(2)
  noun = if cells == 1 { "cell " } else { "cells" }
  "{name.pad_end(11)} {cells.with_commas().pad_start(7)} {noun} {area.pad_start(6)} m²"
}

fn meters(millimeters: Int) -> Text { Meters.units(millimeters).text().without_trailing_zeros() }
