test "the sun moves evenly between entries, and its place is rounded down either way" {
  path = parse("00:00:10 1,1\n00:00:13 2,0\n00:00:15 2,5\n")
  places = [(1000, 1000), (1333, 666), (1666, 333), (2000, 0), (2000, 2500), (2000, 5000)]
  for gone, (x, y) in places { expect path.place_at(10 + gone) == Place { x, y } }
  for time in [0, 9, 16, clock.seconds_per_day + 10] { expect path.place_at(time) is none }
}

test "a path may cross the largest picture in a whole day" {
  path = parse("00:00:00 0,4095\n23:59:59 4095,0")
  expect path.place_at(1) == Place { x: 47, y: 4_094_952 }
  expect path.place_at(86_399) == Place { x: 4_095_000, y: 0 }
}

test "blank lines, spaces and CR LF are allowed" {
  expect parse("\r\n 00:00:00\t 1,2 \r\n \t\n00:00:02 3,4").place_at(1)
    == Place { x: 2000, y: 3000 }
}

test "a faulty line is refused by its number, which counts blank lines" {
  for line in ["10:00:00", "1,1", "24:00:00 1,1", "10:00:00 1,1 x", "# noon"] {
    expect parse("09:00:00 0,0\n\n{line}") fails Problem.malformed(3)
  }

  for cell in ["1", "1,", "1,2,3", "-1,1", "1.5,1", "1, 1"] {
    expect parse("09:00:00 {cell}") fails Problem.malformed(1)
  }

  for time in ["09:00:00", "08:59:59"] {
    expect parse("09:00:00 0,0\n\n{time} 1,1") fails Problem.out_of_order(3)
  }

  for cell in ["4096,0", "0,4096"] { expect parse("09:00:00 {cell}") fails Problem.outside(1) }
  for cell in ["3,1", "2,2"] {
    expect parse("\n09:00:00 2,1\n10:00:00 {cell}").check_inside(3, 2) fails Problem.outside(3)
  }
}

test "a path takes two entries" {
  for text in ["", "\n\n", "09:00:00 0,0\n"] { expect parse(text) fails Problem.too_short }
}
