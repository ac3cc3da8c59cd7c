import ./court { Grid }
import ./samples { likely_attack }

test "lines that share a name are one set, wherever they are, and case matters" {
  names: List<Name> = ["wide", "Back", "wide", "back"]
  lines = names.map(name => Entry { name, attack: likely_attack(Grid { cell_size: 1 }) })
  expect of(lines) == [
    NamedSet { name: "wide", sheet: Sheet([lines[0].attack, lines[2].attack]) },
    NamedSet { name: "Back", sheet: Sheet([lines[1].attack]) },
    NamedSet { name: "back", sheet: Sheet([lines[3].attack]) },
  ]
}
