// All the attacks that one position has to answer. Without `--sheet`, there's just one.
import ./attack { Attack, max_shots, max_total_weight, max_weight }
import ./court { Grid }

pub const max_attacks = 200

// Weights compare across all of its attacks.
pub data Sheet { attacks: List<Attack>, grid: Grid }
  where 1 <= attacks.size <= max_attacks
    and attacks.all(attack => attack.grid == grid and attack.shots.size > 0)
    and attacks.sum(attack => attack.shots.size) <= max_shots

pub fn Sheet.new(take attacks: List<Attack>) -> Sheet {
  claim result.attacks == attacks

  grid = attacks[0].grid
  Sheet { attacks, grid }
}

// The weight of all the shots, for claims.
pub spec fn Sheet.weight(self) -> Int {
  @attacks.sum(attack => attack.shots.sum(shot => shot.weight))
}

pub proof fn weight_is_bounded(sheet: Sheet) { claim 1 <= sheet.weight() <= max_total_weight }

pub fn Sheet.total_weight(self) -> Int {
  claim never panics
  claim result == @weight() and 1 <= result <= max_total_weight

  proof weight_is_bounded(self)
  @attacks.sum(attack => attack.total_weight())
}

// Where along the net the shots are hit on average, by weight, rounded down to a millimeter.
pub fn Sheet.mean_x(self) -> Int {
  spec moment =
    @attacks.sum(attack => attack.contact.x.units * attack.shots.sum(shot => shot.weight))
  claim never panics
  claim result * @weight() <= moment < (result + 1) * @weight()
  claim -3000 <= result <= 11_000

  @attacks.sum(attack => attack.contact.x.units * attack.total_weight()).floor_div(@total_weight())
}
