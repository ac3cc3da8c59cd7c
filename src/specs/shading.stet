// What the picture's shades mean, for claims.
import ../output/picture { Shade }
import ./series { Series }

pub spec fn is_picture_of(shades: [List<Shade>], model: Series) -> Bool {
  shades.size == picture.rows
    and every row in 0..picture.rows { are_shades_of(shades[row], model, row) }
}

// Each character shows the worst of the cells that it touches.
pub spec fn are_shades_of(shades: [Shade], model: Series, row: Int) -> Bool {
  0 <= row < picture.rows
    and shades.size == picture.columns
    and every column in 0..picture.columns {
      model.has_worst(picture.area_under(model.sheet.grid, row, column), Int(shades[column]))
    }
}
