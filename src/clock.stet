// Times on the clock, which are counted in seconds from midnight.

pub const seconds_per_day = 24 * 60 * 60

pub type TimeOfDay = Int where 0 <= it < seconds_per_day

// Reads a time such as 09:30:00.
pub fn parse(text: Str) -> TimeOfDay? {
  [hours, minutes, seconds] = text.split(':').list() else return none
  3600 * (try part_below(24, hours))
    + 60 * (try part_below(60, minutes))
    + (try part_below(60, seconds))
}

fn part_below(limit: Int, digits: Str) -> Int? {
  number = try digits.parse_digits(10)
  if digits.size == 2 and number < limit { number } else { none }
}

// Hours count on past 23.
pub fn format(time: Int) -> Text {
  require time >= 0

  "{(time / 3600).zero_pad(2)}:{(time / 60 % 60).zero_pad(2)}:{(time % 60).zero_pad(2)}"
}
