import ./arcs { Contact, ContactX }
import ./attack { Shot, Weight }

fn hit_from(x: ContactX, weights: [Weight]) -> Attack {
  shots = weights.map(weight => Shot { speed: 20, weight })
  Attack(Contact { x, off_net: 1, height: 3 }, shots, 2.43, Grid { cell_size: 1 })
}

test "the mean X goes by weight, and is rounded down on either side of the sideline" {
  expect Sheet([hit_from(1.5, [5, 2])]).mean_x() == 1.5
  expect Sheet([hit_from(1, [1]), hit_from(2, [1, 1])]).mean_x() == 1.666
  expect Sheet([hit_from(-1, [2]), hit_from(-2, [1])]).mean_x() == -1.334
}
