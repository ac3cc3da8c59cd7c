// Reads a scouting sheet, whose lines are `NAME X OFF-NET HEIGHT SHOT...`.
import io
import system
import ../model/arcs { Contact, ContactX, Height, OffNet }
import ../model/attack { Attack, Shot, max_shots }
import ../model/court { Grid, Meters }
import ../model/sheet { max_attacks }
import ./endings

const separators = ascii_set(" \t")
const byte_order_mark = "\u{feff}"

// One attack line, and the set that it belongs to.
pub data Entry { name: sheet.Name, attack: Attack, line_number: Int }

// A low ball can be real, but a slip in the columns gives one too, and its set then looks defended.
pub fn Entry.warning(self) -> LogLine? {
  if @attack.contact.height >= @attack.net { return none }
  "line {@line_number}: warning: HEIGHT is below the net, so check the columns, and that NAME has no space"
}

pub table Problem | message: LogLine {
  not_text        | "it isn't UTF-8 text"
  too_few_fields  | "expected NAME X OFF-NET HEIGHT, and at least one shot"
  bad_name        | "NAME must be 1 to 20 ASCII letters, digits or hyphens"
  bad_x           | "X must be from -3 to 11 m, with at most 3 decimal places"
  bad_off_net     | "OFF-NET must be from 0 to 11 m, with at most 3 decimal places"
  bad_height      | "HEIGHT must be from 0 to 5 m, with at most 3 decimal places"
  bad_shot        | "a shot {system.unquoted_line(Shot.misfit)}"
  too_many_lines  | "a sheet can have at most 200 attack lines"
  too_many_shots  | "a sheet can have at most a million shots"
}

pub type Refusal = at_line(Int, Problem) | empty

pub Refusal is Shown {
  fn text(self) -> LogLine {
    match self {
      :at_line(number, problem) => "line {number}: {problem.message}"
      :empty => "it has no attack lines"
    }
  }
}

// Reads standard input if there's no path.
pub fn read_all(path: Path?, net: Height, grid: Grid) -> List<Entry> {
  var input = io.reader_or_stdin(path), reader = Reader(net, grid)
  endings.each_line(() => input.next(), line => reader.add(line))
  reader.finish()
}

// Takes a line at a time, so that a sheet is refused as soon as it's over a limit.
type Reader {
  net: Height,
  grid: Grid,
  entries: List<Entry> = [],
  shot_count: Size = 0,
  line_count: Int = 0,
}
  claim @entries.size <= max_attacks
  claim @entries.all(entry => entry.attack.grid == @grid and entry.attack.shots.size > 0)
  claim @shot_count == @entries.sum(entry => entry.attack.shots.size) <= max_shots

fn Reader.new(net: Height, grid: Grid) -> Reader { Reader { net, grid } }

// The line comes without its ending.
fn Reader.add(edit self, line: [u8]) {
  @line_count += 1
  unmarked = if @line_count == 1 { line.strip_prefix(byte_order_mark) else line } else { line }
  @add_entry(unmarked.cut('#').0) catch problem { fail Refusal.at_line(@line_count, problem) }
}

fn Reader.add_entry(edit self, uncommented: [u8]) {
  text = uncommented.utf8() else fail Problem.not_text
  fields = text.split_in(separators).filter(field => not field.is_empty())
  if fields.is_empty() { return }
  if fields.size < 5 { fail Problem.too_few_fields }

  name = sheet.Name.of(fields[0]) else fail Problem.bad_name
  contact = Contact {
    x: length(fields[1], meters => ContactX.of(meters)) else fail Problem.bad_x,
    off_net: length(fields[2], meters => OffNet.of(meters)) else fail Problem.bad_off_net,
    height: length(fields[3], meters => Height.of(meters)) else fail Problem.bad_height,
  }

  shots = fields[4..].map(field => Shot.read(field) else fail Problem.bad_shot)
  if @entries.size == max_attacks { fail Problem.too_many_lines }
  if @shot_count + shots.size > max_shots { fail Problem.too_many_shots }
  @shot_count += shots.size
  attack = Attack(contact, shots, @net, @grid)
  @entries.push(Entry { name, attack, line_number: @line_count })
}

fn length<T>(field: Str, in_range: fn(Meters) -> T?) -> T? { in_range(try Meters.read(field)) }

fn Reader.finish(take self) -> List<Entry> {
  if @entries.is_empty() { fail Refusal.empty }
  take @entries
}
