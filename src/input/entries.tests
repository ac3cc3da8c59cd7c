const grid = Grid { cell_size: 1 }

fn read_sheet(text: Str) -> List<Entry> {
  var reader = Reader(2.24, grid)
  for line in text.lines() { reader.add(line) }
  reader.finish()
}

test "each field goes to its own part of the attack" {
  contact = Contact { x: -0.5, off_net: 0.8, height: 3.1 }
  shots = [Shot { speed: 20, weight: 5 }, Shot { speed: 4.5, weight: 1 }]
  expect read_sheet("# first set\n \t\n\tOn-2  -0.5\t0.8 3.1 20:5 4.5# 9 isn't a shot\n")
    == [Entry { name: "On-2", attack: Attack(contact, shots, 2.24, grid), line_number: 3 }]
}

test "the ends of each range are accepted" {
  expect read_sheet("- -3 0 0 0.001:1\n{"x".repeat(20)} 11 11 5 100:1000000").size == 2
}

test "the first bad line is named, counting comments and blank lines" {
  (line, problem) = each(
    ("pin", Problem.too_few_fields),
    ("pin 1 1 3 # 20", :too_few_fields),
    ("pin 1 1 3\u{c}20", :too_few_fields),
    ("{"x".repeat(21)} 1 1 3 20", :bad_name),
    ("on_2 1 1 3 20", :bad_name),
    ("piñ 1 1 3 20", :bad_name),
    ("pin -3.001 1 3 20", :bad_x),
    ("pin 11.001 1 3 20", :bad_x),
    ("pin 1.0001 1 3 20", :bad_x),
    ("pin 1 -0.001 3 20", :bad_off_net),
    ("pin 1 11.001 3 20", :bad_off_net),
    ("pin 1 1 5.001 20", :bad_height),
    ("pin 1 1 nan 20", :bad_height),
    ("pin 1 1 3 20 0", :bad_shot),
    ("pin 1 1 3 20:0", :bad_shot),
  )

  expect (read_sheet("# notes\n\npin 1 1 3 20\n{line}\nworse") fails refusal)
    and refusal == :at_line(4, problem)
}

test "only a comment can hold bytes that aren't text" {
  var reader = Reader(2.24, grid)
  reader.add(concat(["pin 1 1 3 20 # caf", [0xe9]]))
  expect reader.add(concat(["caf", [0xe9], " 1 1 3 20"])) fails :at_line(2, :not_text)
}

test "a byte-order mark is skipped only at the start" {
  marked = "\u{feff}pin 1 1 3 20\n"
  expect read_sheet(marked) == read_sheet("pin 1 1 3 20\n")
  expect read_sheet(marked + marked) fails :at_line(2, :bad_name)
}

expect read_sheet(each("", "\n", "# nothing yet\n \n")) fails :empty

test "a sheet has room for 200 attack lines, whatever else it has" {
  full = "pin 1 1 3 20\n# comment\n".repeat(200)
  expect read_sheet(full).size == 200
  expect read_sheet("{full}pin 1 1 3 20") fails :at_line(401, :too_many_lines)
}

test "any line is either taken or refused" (start: Bool, bytes: List<u8>) {
  var reader = Reader(2.24, grid)
  reader.add(concat([if start { "pin 1 1 3 " } else { "" }, bytes])) catch refusal {
    expect refusal is :at_line(1, _)
  }
}
