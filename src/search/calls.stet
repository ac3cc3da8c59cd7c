// The blocker's signal before a rally, and the positions that it leaves to try.
import ../model/arcs { ContactX }
import ../model/court { Coordinate, side_mm }
import ../model/sheet { Sheet }
import ./candidates { Candidates }
import ./stations { Stations }

// Line is toward the attacker's own sideline, and angle is away from it.
pub type Call = line | angle

// Whether a place is on the called side of the attacker's X, or right at it.
pub spec fn Call.allows(self, place: Int, attacker_x: ContactX) -> Bool {
  toward_own_sideline = if attacker_x <= 4 {
    attacker_x.units - place
  } else {
    place - attacker_x.units
  }

  match self {
    :line => toward_own_sideline >= 0
    :angle => toward_own_sideline <= 0
  }
}

pub spec fn Call.allows_any(self, usual: Stations, attacker_x: ContactX) -> Bool {
  any place: Coordinate { usual.has(place) and @allows(place, attacker_x) }
}

// It leaves the usual places that it allows, or else the nearest one.
pub spec fn Call.leaves(self, place: Int, usual: Stations, attacker_x: ContactX) -> Bool {
  is_nearest = every other: Coordinate {
    if usual.has(other) {
      (place - attacker_x.units).abs() <= (other - attacker_x.units).abs()
    }
  }

  usual.has(place)
    and if @allows_any(usual, attacker_x) { @allows(place, attacker_x) } else { is_nearest }
}

// The attacker's X is the sheet's mean. With no call, all the usual positions are left.
pub fn narrow(usual: Candidates, call: Call?, sheet: Sheet) -> Candidates {
  claim never panics
  claim if call is none { result == usual }
  claim result.defender_xs == usual.defender_xs and result.defender_ys == usual.defender_ys
  claim if call is some(called) {
    every place: Coordinate {
      result.blocker_xs.has(place) == called.leaves(place, usual.blocker_xs, sheet.mean_x())
    }
  }

  called = call else return usual
  Candidates { ..usual, blocker_xs: called.places(usual.blocker_xs, sheet.mean_x()) }
}

fn Call.places(self, usual: Stations, attacker_x: ContactX) -> Stations {
  claim every place: Coordinate { result.has(place) == @leaves(place, usual, attacker_x) }

  x = attacker_x.units
  is_line_on_the_left = x <= side_mm / 2
  if (self is :line) == is_line_on_the_left { usual.up_to(x) } else { usual.on_from(x) }
}

// So with `search.order_is_ignored`, reordering a sheet doesn't change a call's position either.
pub proof fn order_is_ignored(usual: Candidates, call: Call?, listed: Sheet, reordered: Sheet) {
  require is_permutation(listed.attacks, reordered.attacks)

  claim narrow(usual, call, listed) == narrow(usual, call, reordered)

  sheet.order_is_ignored(listed, reordered)
}
