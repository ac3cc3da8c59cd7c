part of strips

// Why laying each attack's cells over those before it gives the sheet's.

// What a cell would be if the sheet had only its first few attacks, as a place in `Sand.all`.
spec fn worst_of_first(model: Series, count: Int, x: Center, y: Center) -> Int {
  decreases max(count, 0)

  attack = model.sheet.attacks.get(count - 1) else return 0
  max(worst_of_first(model, count - 1, x, y), Int(model.play(attack).sand(x, y)))
}

spec fn weight_of_first(model: Series, count: Int, x: Center, y: Center) -> Int {
  decreases max(count, 0)

  attack = model.sheet.attacks.get(count - 1) else return 0
  weight_of_first(model, count - 1, x, y) + model.play(attack).weight(x, y)
}

spec fn RowCells.show_first(self, model: Series, count: Int, row: Int, left: Int) -> Bool {
  opaque

  grid = model.sheet.grid
  every k in 0..lane_count {
    (x, y) = (grid.place(column_of(grid, left, k)), grid.place(row))
    @sand[k] == worst_of_first(model, count, x, y)
      and @weights[k] == weight_of_first(model, count, x, y)
  }
}

pub spec fn RowCells.show(self, model: Series, row: Int, left: Int) -> Bool {
  @show_first(model, model.sheet.attacks.size, row, left)
}

proof fn first_attacks_add_up(model: Series, count: Int, x: Center, y: Center) {
  spec attacks = model.sheet.attacks
  spec worst = worst_of_first(model, count, x, y)

  require 0 <= count <= attacks.size
  decreases count

  claim weight_of_first(model, count, x, y)
    == attacks[..count].sum(attack => model.play(attack).weight(x, y))
  claim 0 <= weight_of_first(model, count, x, y) <= count * max_total_weight
  claim 0 <= worst <= 3
    and every line in 0..count { Int(model.play(attacks[line]).sand(x, y)) <= worst }
  claim worst == 0 or any line in 0..count { Int(model.play(attacks[line]).sand(x, y)) == worst }

  if count > 0 { first_attacks_add_up(model, count - 1, x, y) }
}

proof fn all_attacks_make_the_cell(model: Series, x: Center, y: Center) {
  spec count = model.sheet.attacks.size
  claim worst_of_first(model, count, x, y) == Int(model.sand(x, y))
  claim weight_of_first(model, count, x, y) == model.weight(x, y)

  first_attacks_add_up(model, count, x, y)
}

proof fn first_layer_shows(cells: RowCells, model: Series, row: Int, left: Int) {
  require cells.are_at(model.play(model.sheet.attacks[0]), row, left)

  claim cells.show_first(model, 1, row, left)
}

// Where a row of a strip is, and which attack is laid over it next.
spec data Layer { model: Series, line: Int, row: Int, left: Int }

spec fn Layer.is_next(self, cells: RowCells, other: RowCells) -> Bool {
  0 <= @line < @model.sheet.attacks.size
    and cells.show_first(@model, @line, @row, @left)
    and other.are_at(@model.play(@model.sheet.attacks[@line]), @row, @left)
}

proof fn lanes_take_a_layer(cells: RowCells, other: RowCells, layer: Layer) {
  spec grid = layer.model.sheet.grid

  require layer.is_next(cells, other)

  claim every k in 0..lane_count {
    (x, y) = (grid.place(column_of(grid, layer.left, k)), grid.place(layer.row))
    max(cells.sand[k], other.sand[k]) == worst_of_first(layer.model, layer.line + 1, x, y)
      and cells.weights[k] + other.weights[k] == weight_of_first(layer.model, layer.line + 1, x, y)
      and 0 <= cells.weights[k] + other.weights[k] <= sheet.max_attacks * max_total_weight
  } by {
    first_attacks_add_up(
      layer.model,
      layer.line + 1,
      grid.place(column_of(grid, layer.left, k)),
      grid.place(layer.row),
    )
  }
}

pub proof fn lane_has_its_cell(cells: RowCells, model: Series, row: Int, left: Int, k: Lane16) {
  spec x = model.sheet.grid.place(column_of(model.sheet.grid, left, k))
  spec y = model.sheet.grid.place(row)

  require cells.show(model, row, left)

  claim cells.sand[k] == Int(model.sand(x, y)) and cells.weights[k] == model.weight(x, y)
  claim 0 <= cells.weights[k] <= max_total_weight
  claim (cells.weights[k] > 0) == (model.sand(x, y) is :open)

  unfold cells.show_first(model, model.sheet.attacks.size, row, left)
  all_attacks_make_the_cell(model, x, y)
  series.weight_is_in_open_cells(model, x, y)
}
