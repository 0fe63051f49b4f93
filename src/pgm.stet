// Frames as binary PGM pictures (P5, with 255 for white), one after another in a stream.
import io
import ./grid { Frame, Side }

pub table Problem | message: Str {
  not_pgm         | "it isn't a binary PGM picture, which starts with P5"
  bad_header      | "its header needs a width, a height and the level of white"
  bad_size        | "its width and height must be from 1 to 4096"
  bad_depth       | "its level of white must be 255"
  cut_short       | "it's cut short"
  other_size      | "its size differs from the first frame's"
}

pub fn encode(frame: Frame) -> List<u8> {
  concat(["P5\n{frame.width} {frame.height}\n255\n", frame.cells])
}

// `count` is how many frames have been read whole.
pub type Stream { reader: io.Reader, size: (Side, Side)?, pub readonly count: Size }

pub fn Stream.new(take reader: io.Reader) -> Stream { Stream { reader, size: none, count: 0 } }

// Returns none at the end. It never waits for a byte past the frame, which may not exist yet.
pub fn Stream.next_frame(edit self) -> Frame? {
  while @peek() is some(byte) and byte.is_space() { @reader.skip(1) }
  if @peek() is none { return none }

  (width, height) = @header()
  if @size is some(first) and first != (width, height) { fail Problem.other_size }
  if @reader.fill(width * height) < width * height { fail Problem.cut_short }

  cells = copy @reader.buffered()[..width * height]
  @reader.skip(width * height)
  @size = (width, height)
  @count += 1
  Frame { width, height, cells }
}

fn Stream.header(edit self) -> (Side, Side) {
  if @byte() != 'P' or @byte() != '5' { fail Problem.not_pgm }
  if not @header_byte().is_space() { fail Problem.not_pgm }

  width = Side.of(@number()) else fail Problem.bad_size
  height = Side.of(@number()) else fail Problem.bad_size
  if @number() != 255 { fail Problem.bad_depth }
  (width, height)
}

// Also takes the one space that follows the number, but no more, since a cell may look like one.
fn Stream.number(edit self) -> Int {
  var byte = @header_byte(), value = 0
  while byte.is_space() { byte = @header_byte() }
  while not byte.is_space() {
    digit = byte.to_digit(10) else fail Problem.bad_header
    value = value.checked_mul(10)?.checked_add(digit) else fail Problem.bad_header
    byte = @header_byte()
  }

  value
}

// A comment runs from # to the end of its line, and reads as that line break.
fn Stream.header_byte(edit self) -> u8 {
  var byte = @byte()
  if byte == '#' {
    while byte is not ('\n' | '\r') { byte = @byte() }
  }

  byte
}

fn Stream.byte(edit self) -> u8 {
  byte = @peek() else fail Problem.cut_short
  @reader.skip(1)
  byte
}

fn Stream.peek(edit self) -> u8? {
  _ = @reader.fill(1)
  @reader.buffered().first()
}
