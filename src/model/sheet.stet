// All the attacks that one position has to answer. Without `--sheet`, there's just one.
import ./arcs { ContactX }
import ./attack { Attack, max_shots, max_total_weight, max_weight }
import ./court { Grid, Meters }

pub const max_attacks = 200

const name_bytes = ascii_set_where(c => c is 'a'..='z' | 'A'..='Z' | '0'..='9' | '-')

// What a sheet calls one of its sets.
pub type Name = Text where 1 <= it.size <= 20 and it.bytes.all(byte => name_bytes.has(byte))

// Weights compare across all of its attacks.
pub data Sheet { attacks: List<Attack>, grid: Grid }
  where 1 <= attacks.size <= max_attacks
    and attacks.all(attack => attack.grid == grid and attack.shots.size > 0)
    and attacks.sum(attack => attack.shots.size) <= max_shots

pub fn Sheet.new(take attacks: List<Attack>) -> Sheet {
  claim result.attacks == attacks

  grid = attacks[0].grid
  Sheet { attacks, grid }
}

// The weight of all the shots, for claims.
pub spec fn Sheet.weight(self) -> Int { @attacks.sum(attack => weight_of(attack)) }

pub spec fn weight_of(attack: Attack) -> Int {
  claim attack.shots.size <= result <= max_weight * attack.shots.size

  attack.shots.sum(shot => shot.weight)
}

pub proof fn weight_is_bounded(sheet: Sheet) {
  claim 1 <= sheet.weight() <= max_total_weight

  weight_goes_by_shots(sheet.attacks)
}

proof fn weight_goes_by_shots(attacks: [Attack]) {
  spec shots = attacks.sum(attack => attack.shots.size)

  decreases attacks.size

  claim shots <= attacks.sum(attack => weight_of(attack)) <= max_weight * shots

  if attacks.size > 0 { weight_goes_by_shots(attacks[..attacks.size - 1]) }
}

pub fn Sheet.total_weight(self) -> Int {
  claim never panics
  claim result == @weight() and 1 <= result <= max_total_weight

  proof weight_is_bounded(self)
  @attacks.sum(attack => attack.total_weight())
}

// The sum of each shot's X times its weight.
pub spec fn Sheet.moment(self) -> Int {
  @attacks.sum(attack => attack.contact.x.units * weight_of(attack))
}

// Where along the net the shots are hit on average, by weight, rounded down to a millimeter.
pub fn Sheet.mean_x(self) -> ContactX {
  claim never panics
  claim result.units == @moment().floor_div(max(@weight(), 1))

  var moment = 0
  for line, attack in @attacks {
    invariant moment == @attacks[..line].sum(each => each.contact.x.units * weight_of(each))
    invariant -3000 * @attacks[..line].sum(each => weight_of(each))
      <= moment
      <= 11_000 * @attacks[..line].sum(each => weight_of(each))
    invariant moment.abs() <= line * 11_000 * max_total_weight

    weight = attack.total_weight()
    prove weight == weight_of(attack) and 0 <= weight <= max_total_weight
    moment += attack.contact.x.units * weight
  }

  Meters.units(moment.floor_div(@total_weight()))
}

pub proof fn order_is_ignored(sheet: Sheet, other: Sheet) {
  require is_permutation(sheet.attacks, other.attacks)

  claim sheet.grid == other.grid and sheet.weight() == other.weight()
  claim sheet.mean_x() == other.mean_x()
}
