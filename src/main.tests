// These tests run the real main on a simulated machine.
import server/scenarios { CommandResult, becomes_true, run_command, start_command }
import ./command/pictures {
  Ramp, Small, band, blank, encoded, gusty_frames, painted, ramp, tall_ramp, upright, wide_ramp,
  with_disc,
}

pub fn with_tool(scene: fn()) { scenarios.run(main, autostart: false, scene) }

pub fn failure(exit_code: Int, message: Str) -> CommandResult {
  CommandResult { exit_code, stderr: "cloudwarn: {message}\n" }
}

pub const too_many_spaces = "more than 8 spaces in a row are outside any picture"

// These options suit the levels of a ramp, and of a band.
pub const ramp_forecast = "forecast --threshold 70 --smoothing 1"
pub const band_forecast = "forecast --threshold 80 --smoothing 1"

// Writes the file "mask", with the size of `frame`.
pub fn write_mask(frame: Frame, is_hidden: fn(Int, Int) -> Bool) {
  picture =
    grid.filled_by(frame.width, frame.height, (x, y) => u8(if is_hidden(x, y) { 0 } else { 46 }))
  scenarios.write_file("mask", pgm.encode(picture))
}

// Runs `ramp_forecast` with this as the file for --sun-path.
pub fn run_on_path(path: [u8], arguments: Str, frames: [Frame]) -> CommandResult {
  scenarios.write_file("sun.txt", path)
  run_command("{ramp_forecast} --sun-path sun.txt {arguments}", input: encoded(frames))
}

test "make-sky writes the frames that were asked for" with scenarios {
  with_tool(() => {
    result = run_command("make-sky --frames 2 --width 3 --height 2")
    expect result.exit_code == 0 and result.stdout.count("P5\n3 2\n255\n") == 2
    expect run_command("make-sky --frames 0") == CommandResult {}
    expect run_command("make-sky --wind 1").exit_code == 2
    expect run_command("make-sky --wind 1e300,0").exit_code == 2
  })
}

test "velocities prints a grid for each pair" with scenarios {
  with_tool(() => {
    still = "P5 2 2 255 abcd".repeat(3)
    expected = CommandResult { stdout: "frame 2\n0,0 0,0\n0,0 0,0\nframe 3\n0,0 0,0\n0,0 0,0\n" }
    expect run_command("velocities", input: still) == expected
    expect run_command("velocities --plain", input: still) == expected
  })
}

test "the lanes can be chosen, and change no answer" with scenarios {
  input = encoded(wide_ramp.moved([0, 1]))
  with_tool(() => {
    for command in ["forecast --rounds 5", "velocities --rounds 5"] {
      usual = run_command(command, input: input)
      expect usual.exit_code == 0
      for lanes in ["eight", "sixteen"] {
        expect run_command("{command} --lanes {lanes}", input: input) == usual
      }

      expect run_command("{command} --lanes four").exit_code == 2
    }
  })
}

test "input that can't be used is reported" with scenarios {
  with_tool(() => {
    for command in ["forecast", "velocities"] {
      too_few = failure(1, "it takes at least two frames to see any drift")
      expect run_command(command, input: "") == too_few
      expect run_command(command, input: "P5 1 1 255 a") == too_few
      expect run_command(command, input: "P5 1 1 255 aP5 1 1 255 ")
        == failure(1, "frame 2: it's cut short")
      expect run_command(command, input: "P5 1 1 255 aP5 2 1 255 ab")
        == failure(1, "frame 2: its size differs from the first frame's")
      expect run_command("{command} missing") == failure(2, "missing: no such file or folder")
    }
  })
}

test "forecast warns of a front, as its options say" with scenarios {
  input = encoded(wide_ramp.moved([0, 1]))
  with_tool(() => {
    for (arguments, expected) in [
      ("", "clear now, shaded in 1m01s; looks 3m20s ahead (edge of picture)"),
      ("--sun 30,2 --interval 1", "clear now, shaded in 17s; looks 30s ahead (edge of picture)"),
      ("--threshold 144 --horizon 90", "clear now, shaded in 21s; looks 1m30s ahead"),
    ] {
      expect run_command("forecast --smoothing 1 {arguments}", input: input)
        == CommandResult { stdout: "frame 2: {expected}; drift 1.000,0.000\n" }
    }

    // One round gets 4 * 4 / (5 * 5 + 4 * 4) of the way.
    expect run_command("forecast --rounds 1", input: input).stdout.ends_with("drift 0.390,0.000\n")
    expect run_command("forecast", input: encoded(wide_ramp.moved([13, 13]))) == CommandResult {
      stdout: "frame 2: shaded now; looks 0s ahead (frame repeated); no drift\n",
    }
  })
}

test "a camera's frame is answered before the next one arrives" with scenarios {
  with_tool(() => {
    process = start_command("forecast", has_piped_output: true)
    process.type_bytes(encoded(wide_ramp.moved([0])))
    for number in 2..=3 {
      process.type_bytes(encoded(wide_ramp.moved([number - 1])))
      expect becomes_true(1s, () => process.stdout().contains("frame {number}: clear now, shaded"))
    }

    process.close_input()
    expect process.wait_for_exit(1s) == 0
  })
}

test "the frames before a damaged one still get their forecasts" with scenarios {
  with_tool(() => {
    scenarios.write_file(
      "sky",
      encoded(wide_ramp.moved([13, 13])) + encoded(wide_ramp.moved([13]))[..100],
    )
    expect run_command("forecast sky") == CommandResult {
      ..failure(1, "frame 3: it's cut short"),
      stdout: "frame 2: shaded now; looks 0s ahead (frame repeated); no drift\n",
    }
  })
}

test "a reader that goes away ends the tool quietly" with scenarios {
  with_tool(() => {
    process = start_command("make-sky")
    process.close_output()
    expect process.wait_for_exit(1m) == 141 and process.stderr() == ""
  })
}

type FrameCount = Int where 2 <= it <= 9

// What `forecast --rounds 3` prints, worked out one pair after another.
fn lines_for(frames: [Frame]) -> Text {
  setup = Setup { sun: :fixed(Cell { x: 9, y: 8 }), threshold: 128, interval: 10, horizon: 600 }
  var lines = ""
  for at in 1..frames.size {
    reading =
      drift.between(frames[at - 1], frames[at], Refinement { smoothing: 5, rounds: 3 }, :eight)
    lines.add("frame {at + 1}: {bulletin.line(frames[at], reading, setup)}\n")
  }

  lines
}

test "wherever the input ends, each whole pair gets its line in order, and no other does" (
  count: FrameCount,
  seed: u32,
  missing: u8,
) with scenarios {
  frames = gusty_frames(count, seed)
  input = encoded(frames)
  expected = if missing == 0 {
    CommandResult { stdout: lines_for(frames) }
  } else {
    CommandResult {
      ..failure(1, "frame {count}: it's cut short"),
      stdout: lines_for(frames[..count - 1]),
    }
  }

  with_tool(() => {
    expect run_command("forecast --rounds 3", input: input[..input.size - missing]) == expected
  })
}

test "frames may trickle in, in pieces of any size" (size: u8) with scenarios {
  frames = gusty_frames(3, 1)
  expect lines_for(frames).count("; drift ") == 2
  with_tool(() => {
    process = start_command("forecast --rounds 3", has_piped_output: true)
    for piece in encoded(frames).chunks(Int(size) + 1) {
      process.type_bytes(piece)
      scenarios.wait(10ms)
    }

    expect becomes_true(1s, () => process.stdout() == lines_for(frames))
    process.close_input()
    expect process.wait_for_exit(1s) == 0
  })
}

test "a frozen camera promises no sun, and the run goes on" with scenarios {
  with_tool(() => {
    input = encoded(ramp.moved([0, 1, 1, 2]))
    expect run_command("{ramp_forecast} --sun 14,6", input: input) == CommandResult {
      stdout: """
        frame 2: clear now, shaded in 56s; looks 2m20s ahead (edge of picture); drift 1.000,0.000
        frame 3: clear now; looks 0s ahead (frame repeated); no drift
        frame 4: clear now, shaded in 46s; looks 2m20s ahead (edge of picture); drift 1.000,0.000

        """,
    }
  })
}

type View = blank(u8) | cloudy(seed: u32, grain: u8)

fn View.frame(self, width: grid.Side, height: grid.Side) -> Frame {
  match self {
    :blank(level) => grid.filled_by(width, height, (_, _) => level)
    :cloudy(seed, grain) =>
      Sky { seed, wind: Wind { x: 0.0, y: 0.0 }, grain }.frame(width, height, 0)
  }
}

test "any frame that's repeated promises nothing, and one changed cell makes it a new frame" (
  view: View,
  width: Small,
  height: Small,
  changed: u8,
) with scenarios {
  frame = view.frame(width, height)
  var next = copy frame
  next.cells[Int(changed) % frame.cells.size] ^= 1
  now = if frame.at(width / 2, height / 2) < 128 { "shaded" } else { "clear" }
  with_tool(() => {
    result = run_command("forecast --rounds 3", input: encoded([frame, frame, next]))
    lines = result.stdout.lines()
    expect result.exit_code == 0 and lines.size == 2
    expect lines[0] == "frame 2: {now} now; looks 0s ahead (frame repeated); no drift"
    expect not lines[1].contains("repeated")
  })
}

test "a dark roof doesn't hide a frame that's cut short" with scenarios {
  frames = band(24, 16, [1, 2, 3]).map(frame => pgm.encode(painted(frame, 10, (_, y) => y >= 13)))
  input = concat([frames[0][..40], frames[1], frames[2]])
  with_tool(() => {
    for command in ["{band_forecast} --sun 20,6", "velocities"] {
      expect run_command(command, input: input) == failure(1, "frame 2: {too_many_spaces}")
    }
  })
}

test "a ninth space between frames ends the run, after the earlier lines" with scenarios {
  frames = band(24, 13, [2, 3, 4]).map(frame => pgm.encode(frame))
  with_tool(() => {
    process = start_command("{band_forecast} --sun 20,6", has_piped_output: true)
    process.type_bytes(concat([
      frames[0],
      "\r\n",
      frames[1],
      " \t  \r\n\r\n",
      frames[2],
      "\n".repeat(9),
    ]))
    expect process.wait_for_exit(1s) == 1
    expect process.stderr() == "cloudwarn: frame 4: {too_many_spaces}\n"
    expect process.stdout() == """
      frame 2: clear now, shaded in 49s, clear in 2m26s; looks 3m14s ahead (edge of picture); drift 1.029,0.000
      frame 3: clear now, shaded in 39s, clear in 2m16s; looks 3m14s ahead (edge of picture); drift 1.030,0.000

      """
  })
}

test "clouds are too fast only above 3.5 cells a frame" with scenarios {
  input = encoded(Ramp { width: 21, height: 13, level: 60, slope: 3 }.dimmed([0, 10, 21]))
  with_tool(() => {
    expect run_command("{band_forecast} --sun 18,6", input: input) == CommandResult {
      stdout: """
        frame 2: clear now, shaded in 24s; looks 53s ahead (edge of picture); drift 3.334,0.000
        frame 3: clear now; looks 0s ahead (clouds too fast to follow)

        """,
    }
  })
}
