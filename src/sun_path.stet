// Where the sun is in the picture through the day.
import ./clock { TimeOfDay }
import ./grid { Cell, Coordinate, Parts, Place, parts_per_cell }

// `line` is where it is in the file, counted from 1.
data Entry { time: TimeOfDay, cell: Cell, line: Int }

pub type SunPath { entries: List<Entry> }
  claim @entries.size >= 2 and is_in_order(@entries)

pub type Problem = malformed(line: Int) | out_of_order(line: Int) | outside(line: Int) | too_short

pub fn Problem.message(self) -> Text {
  match self {
    :malformed(line) => "line {line} isn't a time and a cell, such as 09:30:00 62,118"
    :out_of_order(line) => "the time on line {line} isn't after the one before it"
    :outside(line) => "the cell on line {line} is outside the picture"
    :too_short => "it takes at least two entries"
  }
}

pub fn parse(text: Str) -> SunPath {
  var entries = List<Entry>()
  for index, line in text.lines() {
    if line.is_blank() { continue }
    entry = parse_entry(line, index + 1)
    if entries.last() is some(previous) and entry.time <= previous.time {
      fail Problem.out_of_order(entry.line)
    }

    entries.push(entry)
  }

  if entries.size < 2 { fail Problem.too_short }
  SunPath { entries }
}

fn parse_entry(text: Str, line: Int) -> Entry {
  (time, column, row) = numbers_in(text) else fail Problem.malformed(line)
  x = Coordinate.of(column) else fail Problem.outside(line)
  y = Coordinate.of(row) else fail Problem.outside(line)
  Entry { time, cell: Cell { x, y }, line }
}

fn numbers_in(text: Str) -> (TimeOfDay, Int, Int)? {
  [time, cell] = text.words().list() else return none
  (column, row) = cell.cut(',')
  (try clock.parse(time), try column.parse_digits(10), try (try row).parse_digits(10))
}

pub fn SunPath.check_inside(self, width: Int, height: Int) {
  claim succeeds == @is_inside(width, height)

  for entry in @entries {
    if entry.cell.x >= width or entry.cell.y >= height { fail Problem.outside(entry.line) }
  }
}

pub fn SunPath.place_at(self, time: Int) -> Place? {
  // The sun's place is known from the first entry to the last, and at no other time.
  claim (result is not none) == (@entries[0].time <= time <= @entries[@entries.size - 1].time)

  // It moves evenly in a straight line from each entry to the next.
  claim if result is some(place) {
    any i in 1..@entries.size { is_on_the_way(place, @entries[i - 1], @entries[i], time) }
  }

  if time < @entries[0].time { return none }
  leg = @entries[1..].partition_point(entry => entry.time < time)
  (from, to) = (@entries[leg], try @entries.get(leg + 1))
  (gone, whole) = (time - from.time, to.time - from.time)
  Place {
    x: part_way(from.cell.x, to.cell.x, gone, whole),
    y: part_way(from.cell.y, to.cell.y, gone, whole),
  }
}

// Nothing here is negative, so the division rounds down whichever way the sun moves.
fn part_way(from: Coordinate, to: Coordinate, gone: TimeOfDay, whole: TimeOfDay) -> Parts {
  require gone <= whole, whole > 0

  parts_per_cell * (from * (whole - gone) + to * gone) / whole
}

pub spec fn SunPath.is_inside(self, width: Int, height: Int) -> Bool {
  every entry in @entries { entry.cell.x < width and entry.cell.y < height }
}

spec fn is_in_order(entries: [Entry]) -> Bool {
  every i in 1..entries.size { entries[i - 1].time < entries[i].time }
}

spec fn is_on_the_way(place: Place, from: Entry, to: Entry, time: Int) -> Bool {
  (gone, whole) = (time - from.time, to.time - from.time)
  from.time <= time <= to.time
    and is_floor(place.x - 1000 * from.cell.x, 1000 * (to.cell.x - from.cell.x) * gone, whole)
    and is_floor(place.y - 1000 * from.cell.y, 1000 * (to.cell.y - from.cell.y) * gone, whole)
}

spec fn is_floor(quotient: Int, dividend: Int, divisor: Int) -> Bool {
  quotient * divisor <= dividend < (quotient + 1) * divisor
}

pub spec fn SunPath.stays_on(self, cell: Cell, until: Int) -> Bool {
  @entries.last()?.time == until and every entry in @entries { entry.cell == cell }
}
