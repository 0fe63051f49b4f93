test "every second of the day reads back as it's written" {
  expect parse("09:30:10") == 34_210
  for time in 0..seconds_per_day { expect parse(format(time)) == time }
}

test "hours count on past 23" {
  expect format(seconds_per_day) == "24:00:00"
  expect format(100 * 3600 + 61) == "100:01:01"
}

test "a time has three parts of two digits, and is within the day" {
  for text in ["", "09:30", "09:30:00:00", "9:30:00", "009:30:00", "+9:30:00", "09:30:00 "] {
    expect parse(text) is none
  }

  for text in ["24:00:00", "00:60:00", "00:00:60", "é:00:00"] { expect parse(text) is none }
}
