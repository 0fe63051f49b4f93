import system { FakeDisk }

with Fs, Disk, FileInfo, FileControl = FakeDisk.new()

fn frames_in(bytes: [u8]) -> List<Frame> {
  Fs.files["sky"] = copy bytes
  var stream = Stream(io.reader("sky")), frames = List<Frame>()
  while stream.next_frame() is some(frame) { frames.push(frame) }
  frames
}

test "frames read back as they were written" (levels: List<[u8; 6]>) {
  frames = levels.map(cells => Frame { width: 3, height: 2, cells: copy cells[..] })
  expect frames_in(frames.flat_map(frame => encode(frame))) == frames
}

test "a header may have comments and spaces, and cells may look like either" {
  expect frames_in("P5 # camera\n 2\t1#size\r\n255\n #\nP5 2 1 255 \n\n\n")
      .map(frame => frame.cells)
    == [[' ', '#'], ['\n', '\n']]
}

test "a frame that ends anywhere too soon is cut short" {
  whole = "P5\n# note\n2 2\n255\nabcd"
  for size in 1..whole.size { expect frames_in(whole[..size]) fails Problem.cut_short }
}

test "a frame that's cut anywhere is reported, whatever its one level and wherever it comes" {
  for level in 0..=255 {
    whole = concat(["P5 4 4 255 ", List.filled(16, u8(level))])
    for size in 1..whole.size {
      cut = whole[..size]
      expect frames_in(concat([cut, whole, whole])) fails Problem(_)
      expect frames_in(concat([whole, cut, whole])) fails Problem(_)
      expect frames_in(concat([whole, whole, cut])) fails Problem(_)
    }
  }
}

test "8 spaces may come before, between and after frames, and 9 may not" {
  (whole, eight) = ("P5          1 1 255 \n", " \t\r\n".repeat(2))
  expect frames_in(eight + whole + eight + whole + eight).size == 2
  for input in [" " + eight + whole, whole + eight + " " + whole, whole + eight + " "] {
    expect frames_in(input) fails Problem.too_many_spaces
  }
}

test "each fault in a header is named" {
  expect frames_in("P2 1 1 255 7") fails Problem.not_pgm
  expect frames_in("P51 1 255 a") fails Problem.not_pgm
  expect frames_in("P5 1 1 255 ab ") fails Problem.not_pgm
  expect frames_in("P5 -1 1 255 a") fails Problem.bad_header
  expect frames_in("P5 1x 1 255 a") fails Problem.bad_header
  expect frames_in("P5 99999999999999999999 1 255 a") fails Problem.bad_header
  expect frames_in("P5 0 1 255 ") fails Problem.bad_size
  expect frames_in("P5 1 4097 255 a") fails Problem.bad_size
  expect frames_in("P5 1 1 65535 ab") fails Problem.bad_depth
  expect frames_in("P5 2 1 255 abP5 1 2 255 ab") fails Problem.other_size
}

test "a damaged byte gives a problem, or frames that the input really holds" (at: u8, byte: u8) {
  var input = copy "P5\n#a\n2 2\n255\nabcdP5 2 2 255 efgh".bytes
  input[Int(at) % input.size] = byte
  frames = frames_in(input) catch Problem(_) { return }
  expect frames.size == 2 and frames[1].cells == input[input.size - 4..]
}
