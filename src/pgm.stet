// Frames as binary PGM pictures (P5, with 255 for white), one after another in a stream.
import io
import ./grid { Frame, Side }

part pgm_format

pub table Problem | message: Str {
  not_pgm         | "it isn't a binary PGM picture, which starts with P5"
  bad_header      | "its header needs a width, a height and the level of white"
  bad_size        | "its width and height must be from 1 to 4096"
  bad_depth       | "its level of white must be 255"
  cut_short       | "it's cut short"
  other_size      | "its size differs from the first frame's"
  too_many_spaces | "more than 8 spaces in a row are outside any picture"
}

// A longer run may be the dark cells that are left over after a frame that was cut short.
const max_spaces = 8

pub fn encode(frame: Frame) -> List<u8> {
  concat(["P5\n{frame.width} {frame.height}\n255\n", frame.cells])
}

// `count` is how many frames have been read whole.
pub type Stream { reader: io.Reader, size: (Side, Side)?, pub readonly count: Size }

pub fn Stream.new(take reader: io.Reader) -> Stream { Stream { reader, size: none, count: 0 } }

// Returns none at the end. It never waits for a byte past the frame, which may not exist yet.
pub fn Stream.next_frame(edit self) -> Frame? {
  spec from = (old self).position()
  claim never uses files except [files.read]

  // It gives the input's next frame, or ends, or finds a problem, just as the format says.
  claim every input: List<u8> {
    if (old self).reads(input) {
      (if succeeds {
        frame_at(input, from, old @size) returns found
          and is_found(result, found, input)
          and @position() == end_of(found, input)
      }) and (if fails Problem(problem) { frame_at(input, from, old @size) fails problem })
    }
  }

  // A frame that's unfinished is never given: all of its cells are the last bytes that were read.
  claim every input: List<u8> {
    if (old self).reads(input) and succeeds and result is some(frame) {
      from < @position() - frame.cells.size
        and @position() <= input.size
        and frame.cells == input[@position() - frame.cells.size..@position()]
    }
  }

  // It passes over at most 8 bytes. A frame that's cut short is filled up from the next one, and
  // leaves more of that one over, since even the shortest header is longer.
  claim every input: List<u8> {
    if (old self).reads(input) and succeeds {
      any start in from..from + 9 {
        if result is some(frame) {
          header_at(input, start) returns header and header.end + frame.cells.size == @position()
        } else {
          start == input.size
        }
      }
    }
  }

  // Frames are counted as they're given, and all have the first one's size.
  claim if succeeds and result is some(frame) {
    @count == old @count + 1
      and @size == (frame.width, frame.height)
      and (old @size is none or @size == old @size)
  } else {
    @count == old @count and @size == old @size
  }

  var spaces = 0
  while @peek() is some(byte) and byte.is_space() {
    invariant @is_further_than(old self), @position() == from + spaces, spaces <= max_spaces
    invariant every input: List<u8> {
      if (old self).reads(input) {
        @position() <= input.size and after_spaces(input, @position()) == after_spaces(input, from)
      }
    }

    if spaces == max_spaces { fail Problem.too_many_spaces }
    @reader.skip(1)
    spaces += 1
  }

  if @peek() is none { return none }

  (width, height) = @header()
  if @size is some(first) and first != (width, height) { fail Problem.other_size }
  if @reader.fill(width * height) < width * height { fail Problem.cut_short }

  cells = copy @reader.buffered()[..width * height]
  @reader.skip(width * height)
  @size = (width, height)
  @count += 1
  Frame { width, height, cells }
}

fn Stream.header(edit self) -> (Side, Side) {
  spec from = (old self).position()
  claim @is_further_than(old self)
  claim every input: List<u8> {
    if (old self).reads(input) {
      (if succeeds {
        header_at(input, from) returns header
          and result == (header.width, header.height)
          and @position() == header.end
      }) and (if fails Problem(problem) { header_at(input, from) fails problem })
    }
  }

  if @byte() != 'P' or @byte() != '5' { fail Problem.not_pgm }
  if not @header_byte().is_space() { fail Problem.not_pgm }

  width = Side.of(@number()) else fail Problem.bad_size
  height = Side.of(@number()) else fail Problem.bad_size
  if @number() != 255 { fail Problem.bad_depth }
  (width, height)
}

// Also takes the one space that follows the number, but no more, since a cell may look like one.
fn Stream.number(edit self) -> Int {
  spec from = (old self).position()
  claim @is_further_than(old self)
  claim every input: List<u8> {
    if (old self).reads(input) {
      (if succeeds {
        number_at(input, from) is :read(value, end) and result == value and @position() == end
      }) and (if fails Problem(problem) { number_at(input, from) == :bad(problem) })
    }
  }

  var byte = @header_byte(), value = 0
  while byte.is_space() {
    invariant @is_further_than(old self)
    invariant every input: List<u8> {
      if (old self).reads(input) {
        @has_just_read(input, byte)
          and number_at(input, from) == number_from(input, @position() - 1)
      }
    }

    byte = @header_byte()
  }

  while not byte.is_space() {
    invariant @is_further_than(old self), value >= 0
    invariant every input: List<u8> {
      if (old self).reads(input) {
        @has_just_read(input, byte)
          and number_at(input, from) == digits_from(input, @position() - 1, value)
      }
    }

    digit = byte.to_digit(10) else fail Problem.bad_header
    value = value.checked_mul(10)?.checked_add(digit) else fail Problem.bad_header
    byte = @header_byte()
  }

  value
}

// A comment runs from # to the end of its line, and reads as that line break.
fn Stream.header_byte(edit self) -> u8 {
  spec from = (old self).position()
  claim @is_further_than(old self)
  claim every input: List<u8> {
    if (old self).reads(input) {
      (if succeeds {
        @has_just_read(input, result) and @position() == past_comment(input, from) + 1
      })
        and (if fails Problem(problem) {
          problem == :cut_short and past_comment(input, from) >= input.size
        })
    }
  }

  var byte = @byte()
  if byte == '#' {
    while byte is not ('\n' | '\r') {
      invariant every input: List<u8> {
        if (old self).reads(input) {
          @has_just_read(input, byte)
            and line_end(input, @position() - 1) == past_comment(input, from)
        }
      }

      byte = @byte()
    }
  }

  byte
}

fn Stream.byte(edit self) -> u8 {
  spec from = (old self).position()
  claim @is_further_than(old self)
  claim every input: List<u8> {
    if (old self).reads(input) {
      (if succeeds { @has_just_read(input, result) and @position() == from + 1 })
        and (if fails Problem(problem) { problem == :cut_short and from >= input.size })
    }
  }

  byte = @peek() else fail Problem.cut_short
  @reader.skip(1)
  byte
}

fn Stream.peek(edit self) -> u8? {
  claim @is_further_than(old self), @position() == (old self).position()
  claim if succeeds { result == @reader.buffered().first() }
  claim every input: List<u8> {
    if (old self).reads(input) and succeeds { result == input.get(@position()) }
  }

  _ = @reader.fill(1)
  @reader.buffered().first()
}

spec fn Stream.position(self) -> Int { @reader.position() }

// The input holds these bytes, as far as this call's reads have shown.
spec fn Stream.reads(self, input: [u8]) -> Bool {
  io.holds(@reader.name, input) and @position() <= input.size <= @reader.end
}

spec fn Stream.is_further_than(self, earlier: Stream) -> Bool {
  @reader.name == earlier.reader.name
    and @reader.end == earlier.reader.end
    and @position() >= earlier.position()
    and @size == earlier.size
    and @count == earlier.count
}

spec fn Stream.has_just_read(self, input: [u8], byte: u8) -> Bool {
  0 < @position() <= input.size and input[@position() - 1] == byte
}
