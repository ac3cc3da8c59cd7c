// Puts a position and its map into words.
import colors { ColorSupport }
import extra/tui
import ./chart { Chart }
import ./court { Meters }
import ./defense { Position, Sand }
import ./picture
import ./sheet { Sheet }

pub fn positions(position: Position, tried: Int) -> Text {
  heading = if tried == 1 {
    "The only position tried"
  } else {
    "The best of {tried.with_commas()} positions"
  }

  """
    {heading}:
    B  blocker   {meters(position.blocker_x)} m from the left sideline, at the net
    D  defender  {meters(position.defender_x)} m from the left sideline, {meters(position.defender_y)} m from the net

    """
}

// The counts, which are also the picture's key.
pub fn totals(sheet: Sheet, chart: Chart, palette: ColorSupport) -> Text {
  cell_area = F64(sheet.grid.cell_size).powi(2)
  var text = ""
  for sand in Sand.all {
    key = tui.format_runs([picture.shade_of(sand).mark()], palette)
    text.add("{key}  {total_line(sand.name, chart.counts[Int(sand)], cell_area)}\n")
  }

  text.add("   {total_line("total", sheet.grid.cell_count(), cell_area)}\n")
  wide_open_key = tui.format_runs([picture.Shade.wide_open.mark()], palette)
  text.add("{wide_open_key}  is open sand where at least half of the attacker's shots score\n\n")

  weighted_area = F64(chart.open_weight) / F64(sheet.total_weight()) * cell_area
  text.add("Weighted open area: {weighted_area.to_fixed(2)} m²\n")
  text
}

fn total_line(name: Str, cells: Int, cell_area: F64) -> Text {
  area = (F64(cells) * cell_area).to_fixed(2)
  noun = if cells == 1 { "cell " } else { "cells" }
  "{name.pad_end(11)} {cells.with_commas().pad_start(7)} {noun} {area.pad_start(6)} m²"
}

fn meters(millimeters: Int) -> Text { Meters.units(millimeters).text().without_trailing_zeros() }
