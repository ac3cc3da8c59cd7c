import sim
import ../model/court { Coordinate, Meters }
import ./stations { Step }

fn listed(stations: Stations) -> List<Coordinate> {
  List.filled_by(stations.count, index => stations.at(index))
}

test "a call leaves the places from the attacker's X to one sideline" {
  cases: List<(Call, ContactX, Step, Coordinate, Coordinate)> = [
    (:line, 1.5, 100, 0, 1500),
    (:angle, 1.5, 100, 1500, 8000),
    (:line, 6.55, 250, 6750, 8000),
    (:angle, 6.55, 250, 0, 6500),
    // The middle of the net counts as the left.
    (:line, 4, 100, 0, 4000),
    (:angle, 4, 100, 4000, 8000),
    (:line, 4.001, 100, 4100, 8000),
    (:angle, 4.001, 100, 0, 4000),
    // Beyond the last place, line has only the nearest, and angle has them all.
    (:line, -0.001, 100, 0, 0),
    (:angle, -3, 100, 0, 8000),
    (:line, 7.9, 300, 7800, 7800),
    (:angle, 11, 300, 0, 7800),
  ]

  (call, x, step, first, last) = each(cases)
  usual = Stations.spaced(step)
  expect listed(call.places(usual, x)) == listed(usual).filter(place => first <= place <= last)
}

// Looks at each of the usual places in turn.
fn plain_places(call: Call, usual: [Coordinate], x: Int) -> List<Coordinate> {
  toward_own_sideline = if x <= 4000 { -1 } else { 1 }
  way = if call is :line { toward_own_sideline } else { -toward_own_sideline }
  called = usual.filter(place => (place - x) * way >= 0)
  if not called.is_empty() { return called }
  [usual.min_by(place => (place - x).abs()) else panic("there's a place")]
}

test "a call's places are those that a plain filter leaves" (call: Call, step: Step) {
  (usual, x) = (Stations.spaced(step), Sim.below(14_001) - 3000)
  expect listed(call.places(usual, Meters.units(x))) == plain_places(call, listed(usual), x)
}
