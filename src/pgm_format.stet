// The format that a Stream is proved to read, in terms of positions in the whole input.
part of pgm

// The cells begin at `end`.
spec data Header { width: Side, height: Side, end: Int }

// The next frame's header, or none if only spaces are left. `size` is that of the frames so far.
spec fn frame_at(input: [u8], at: Int, size: (Side, Side)?) -> Header? fails Problem {
  require at >= 0

  start = after_spaces(input, at)
  if start - at > 8 { fail :too_many_spaces }
  if start >= input.size { return none }
  header = header_at(input, start)
  if size is some(first) and first != (header.width, header.height) { fail :other_size }
  if header.end + header.width * header.height > input.size { fail :cut_short }
  header
}

spec fn end_of(found: Header?, input: [u8]) -> Int {
  if found is some(header) { header.end + header.width * header.height } else { input.size }
}

spec fn is_found(frame: Frame?, found: Header?, input: [u8]) -> Bool {
  header = found else return frame is none
  frame is some(given)
    and given.width == header.width
    and given.height == header.height
    and appears_at(input, given.cells, header.end)
}

spec fn header_at(input: [u8], at: Int) -> Header fails Problem {
  require at >= 0
  claim if succeeds { at < result.end <= input.size }

  if byte_at(input, at) != 'P' or byte_at(input, at + 1) != '5' { fail :not_pgm }
  gap = past_comment(input, at + 2)
  if not byte_at(input, gap).is_space() { fail :not_pgm }

  (width, after_width) = number_at(input, gap + 1).value_and_end()
  if not 1 <= width <= 4096 { fail :bad_size }
  (height, after_height) = number_at(input, after_width).value_and_end()
  if not 1 <= height <= 4096 { fail :bad_size }
  (white, end) = number_at(input, after_height).value_and_end()
  if white != 255 { fail :bad_depth }
  Header { width, height, end }
}

spec fn byte_at(input: [u8], at: Int) -> u8 fails Problem { input.get(at) else fail :cut_short }

// `end` is past the one space that follows the digits.
spec type Number = read(value: Int, end: Int) | bad(Problem)

spec fn Number.value_and_end(self) -> (Int, Int) fails Problem {
  match self {
    :read(value, end) => (value, end)
    :bad(problem) => fail problem
  }
}

spec fn number_at(input: [u8], at: Int) -> Number {
  require at >= 0

  number_from(input, past_comment(input, at))
}

spec fn number_from(input: [u8], at: Int) -> Number {
  require at >= 0
  decreases input.size - at
  claim if result is :read(_, end) { at < end <= input.size }

  if at < input.size and input[at].is_space() {
    number_from(input, past_comment(input, at + 1))
  } else {
    digits_from(input, at, 0)
  }
}

spec fn digits_from(input: [u8], at: Int, value: Int) -> Number {
  require at >= 0
  decreases input.size - at
  claim if result is :read(_, end) { at < end <= input.size }

  byte = input.get(at) else return :bad(:cut_short)
  if byte.is_space() { return :read(value, at + 1) }
  more = 10 * value + Int(byte) - Int('0')
  if byte is not '0'..='9' or more > Int.max_value() { return :bad(:bad_header) }
  digits_from(input, past_comment(input, at + 1), more)
}

spec fn past_comment(input: [u8], at: Int) -> Int {
  require at >= 0

  if input.get(at) == '#' { line_end(input, at) } else { at }
}

spec fn line_end(input: [u8], at: Int) -> Int {
  require at >= 0
  decreases input.size - at
  claim result >= at

  if at >= input.size or input[at] is '\n' | '\r' { at } else { line_end(input, at + 1) }
}

spec fn after_spaces(input: [u8], at: Int) -> Int {
  require at >= 0
  decreases input.size - at
  claim result >= at

  if at < input.size and input[at].is_space() { after_spaces(input, at + 1) } else { at }
}
