// The blocker's signal before a rally, and the positions that it leaves to try.
import ./arcs { ContactX }
import ./candidates { Candidates }
import ./court { side_mm }
import ./sheet { Sheet }
import ./stations { Stations }

// Line is toward the attacker's own sideline, and angle is away from it.
pub type Call = line | angle

// The attacker's X is the sheet's mean. With no call, all the usual positions are left.
pub fn narrow(usual: Candidates, call: Call?, sheet: Sheet) -> Candidates {
  called = call else return usual
  Candidates { ..usual, blocker_xs: called.places(usual.blocker_xs, sheet.mean_x()) }
}

fn Call.places(self, usual: Stations, attacker_x: ContactX) -> Stations {
  x = attacker_x.units
  is_line_on_the_left = x <= side_mm / 2
  if (self is :line) == is_line_on_the_left { usual.up_to(x) } else { usual.on_from(x) }
}
