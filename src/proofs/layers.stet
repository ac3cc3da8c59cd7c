part of chart

// Why laying each attack's cells over those before it gives the sheet's.

// What a cell would be if the sheet had only its first few attacks, as a place in `Sand.all`.
spec fn worst_of_first(model: Series, count: Int, x: Center, y: Center) -> Int {
  decreases max(count, 0)

  attack = model.sheet.attacks.get(count - 1) else return 0
  max(worst_of_first(model, count - 1, x, y), Int(model.play(attack).sand(x, y)))
}

spec fn weight_of_first(model: Series, count: Int, x: Center, y: Center) -> Int {
  decreases max(count, 0)

  attack = model.sheet.attacks.get(count - 1) else return 0
  weight_of_first(model, count - 1, x, y) + model.play(attack).weight(x, y)
}

spec fn Cells.show_first(self, model: Series, count: Int, row: Int, left: Int) -> Bool {
  opaque

  grid = model.sheet.grid
  every k in 0..lane_count {
    (x, y) = (grid.place(column_of(grid, left, k)), grid.place(row))
    @sand[k] == worst_of_first(model, count, x, y)
      and @weights[k] == weight_of_first(model, count, x, y)
  }
}

spec fn Cells.show(self, model: Series, row: Int, left: Int) -> Bool {
  @show_first(model, model.sheet.attacks.size, row, left)
}
