// These tests run the real main on a simulated machine.
import random
import server/scenarios { CommandResult, becomes_true, run_command, start_command }
import ./command/pictures {
  Ramp, Small, band, blank, encoded, gusty_frames, painted, ramp, tall_ramp, upright, wide_ramp,
  with_disc,
}

pub fn with_tool(scene: fn()) { scenarios.run(main, autostart: false, scene) }

pub fn failure(exit_code: Int, message: Str) -> CommandResult {
  CommandResult { exit_code, stderr: "cloudwarn: {message}\n" }
}

pub const too_many_spaces = "more than 8 spaces in a row are outside any picture"

// These options suit the levels of a ramp, and of a band.
pub const ramp_forecast = "forecast --threshold 70 --smoothing 1"
pub const band_forecast = "forecast --threshold 80 --smoothing 1"

// Writes the file "mask", with the size of `frame`.
pub fn write_mask(frame: Frame, is_hidden: fn(Int, Int) -> Bool) {
  picture =
    grid.filled_by(frame.width, frame.height, (x, y) => u8(if is_hidden(x, y) { 0 } else { 46 }))
  scenarios.write_file("mask", pgm.encode(picture))
}

// Runs `ramp_forecast` with this as the file for --sun-path.
pub fn run_on_path(path: [u8], arguments: Str, frames: [Frame]) -> CommandResult {
  scenarios.write_file("sun.txt", path)
  run_command("{ramp_forecast} --sun-path sun.txt {arguments}", input: encoded(frames))
}

test "make-sky writes the frames that were asked for" with scenarios {
  with_tool(() => {
    result = run_command("make-sky --frames 2 --width 3 --height 2")
    expect result.exit_code == 0 and result.stdout.count("P5\n3 2\n255\n") == 2
    expect run_command("make-sky --frames 0") == CommandResult {}
    expect run_command("make-sky --wind 1").exit_code == 2
    expect run_command("make-sky --wind 1e300,0").exit_code == 2
  })
}

test "velocities prints a grid for each pair" with scenarios {
  with_tool(() => {
    still = "P5 2 2 255 abcd".repeat(3)
    expected = CommandResult { stdout: "frame 2\n0,0 0,0\n0,0 0,0\nframe 3\n0,0 0,0\n0,0 0,0\n" }
    expect run_command("velocities", input: still) == expected
    expect run_command("velocities --plain", input: still) == expected
  })
}

test "the lanes can be chosen, and change no answer" with scenarios {
  input = encoded(wide_ramp.moved([0, 1]))
  with_tool(() => {
    for command in ["forecast --rounds 5", "velocities --rounds 5"] {
      usual = run_command(command, input: input)
      expect usual.exit_code == 0
      for lanes in ["eight", "sixteen"] {
        expect run_command("{command} --lanes {lanes}", input: input) == usual
      }

      expect run_command("{command} --lanes four").exit_code == 2
    }
  })
}

test "input that can't be used is reported" with scenarios {
  with_tool(() => {
    for command in ["forecast", "velocities"] {
      too_few = failure(1, "it takes at least two frames to see any drift")
      expect run_command(command, input: "") == too_few
      expect run_command(command, input: "P5 1 1 255 a") == too_few
      expect run_command(command, input: "P5 1 1 255 aP5 1 1 255 ")
        == failure(1, "frame 2: it's cut short")
      expect run_command(command, input: "P5 1 1 255 aP5 2 1 255 ab")
        == failure(1, "frame 2: its size differs from the first frame's")
      expect run_command("{command} missing") == failure(2, "missing: no such file or folder")
    }
  })
}

test "forecast warns of a front, as its options say" with scenarios {
  input = encoded(wide_ramp.moved([0, 1]))
  with_tool(() => {
    for (arguments, expected) in [
      ("", "clear now, shaded in 1m01s; looks 3m20s ahead (edge of picture)"),
      ("--sun 30,2 --interval 1", "clear now, shaded in 17s; looks 30s ahead (edge of picture)"),
      ("--threshold 144 --horizon 90", "clear now, shaded in 21s; looks 1m30s ahead"),
    ] {
      expect run_command("forecast --smoothing 1 {arguments}", input: input)
        == CommandResult { stdout: "frame 2: {expected}; drift 1.000,0.000\n" }
    }

    // One round gets 4 * 4 / (5 * 5 + 4 * 4) of the way.
    expect run_command("forecast --rounds 1", input: input).stdout.ends_with("drift 0.390,0.000\n")
    expect run_command("forecast", input: encoded(wide_ramp.moved([13, 13]))) == CommandResult {
      stdout: "frame 2: shaded now; looks 0s ahead (frame repeated); no drift\n",
    }
  })
}

test "the sun has to be in the picture" with scenarios {
  input = encoded(wide_ramp.moved([0, 1]))
  with_tool(() => {
    for sun in ["40,0", "0,12"] {
      expect run_command("forecast --sun {sun}", input: input)
        == failure(1, "the sun at {sun} is outside the picture")
    }

    for sun in ["1", "1,-1", "1,2,3"] { expect run_command("forecast --sun {sun}").exit_code == 2 }
  })
}

test "a camera's frame is answered before the next one arrives" with scenarios {
  with_tool(() => {
    process = start_command("forecast", has_piped_output: true)
    process.type_bytes(encoded(wide_ramp.moved([0])))
    for number in 2..=3 {
      process.type_bytes(encoded(wide_ramp.moved([number - 1])))
      expect becomes_true(1s, () => process.stdout().contains("frame {number}: clear now, shaded"))
    }

    process.close_input()
    expect process.wait_for_exit(1s) == 0
  })
}

test "the frames before a damaged one still get their forecasts" with scenarios {
  with_tool(() => {
    scenarios.write_file(
      "sky",
      encoded(wide_ramp.moved([13, 13])) + encoded(wide_ramp.moved([13]))[..100],
    )
    expect run_command("forecast sky") == CommandResult {
      ..failure(1, "frame 3: it's cut short"),
      stdout: "frame 2: shaded now; looks 0s ahead (frame repeated); no drift\n",
    }
  })
}

test "a reader that goes away ends the tool quietly" with scenarios {
  with_tool(() => {
    process = start_command("make-sky")
    process.close_output()
    expect process.wait_for_exit(1m) == 141 and process.stderr() == ""
  })
}

type FrameCount = Int where 2 <= it <= 9

// What `forecast --rounds 3` prints, worked out one pair after another.
fn lines_for(frames: [Frame]) -> Text {
  setup = Setup { sun: :fixed(Cell { x: 9, y: 8 }), threshold: 128, interval: 10, horizon: 600 }
  var lines = ""
  for at in 1..frames.size {
    reading =
      drift.between(frames[at - 1], frames[at], Refinement { smoothing: 5, rounds: 3 }, :eight)
    lines.add("frame {at + 1}: {bulletin.line(frames[at], reading, setup)}\n")
  }

  lines
}

test "wherever the input ends, each whole pair gets its line in order, and no other does" (
  count: FrameCount,
  seed: u32,
  missing: u8,
) with scenarios {
  frames = gusty_frames(count, seed)
  input = encoded(frames)
  expected = if missing == 0 {
    CommandResult { stdout: lines_for(frames) }
  } else {
    CommandResult {
      ..failure(1, "frame {count}: it's cut short"),
      stdout: lines_for(frames[..count - 1]),
    }
  }

  with_tool(() => {
    expect run_command("forecast --rounds 3", input: input[..input.size - missing]) == expected
  })
}

test "frames may trickle in, in pieces of any size" (size: u8) with scenarios {
  frames = gusty_frames(3, 1)
  expect lines_for(frames).count("; drift ") == 2
  with_tool(() => {
    process = start_command("forecast --rounds 3", has_piped_output: true)
    for piece in encoded(frames).chunks(Int(size) + 1) {
      process.type_bytes(piece)
      scenarios.wait(10ms)
    }

    expect becomes_true(1s, () => process.stdout() == lines_for(frames))
    process.close_input()
    expect process.wait_for_exit(1s) == 0
  })
}

test "a frozen camera promises no sun, and the run goes on" with scenarios {
  with_tool(() => {
    input = encoded(ramp.moved([0, 1, 1, 2]))
    expect run_command("{ramp_forecast} --sun 14,6", input: input) == CommandResult {
      stdout: """
        frame 2: clear now, shaded in 56s; looks 2m20s ahead (edge of picture); drift 1.000,0.000
        frame 3: clear now; looks 0s ahead (frame repeated); no drift
        frame 4: clear now, shaded in 46s; looks 2m20s ahead (edge of picture); drift 1.000,0.000

        """,
    }
  })
}

type View = blank(u8) | cloudy(seed: u32, grain: u8)

fn View.frame(self, width: grid.Side, height: grid.Side) -> Frame {
  match self {
    :blank(level) => grid.filled_by(width, height, (_, _) => level)
    :cloudy(seed, grain) =>
      Sky { seed, wind: Wind { x: 0.0, y: 0.0 }, grain }.frame(width, height, 0)
  }
}

test "any frame that's repeated promises nothing, and one changed cell makes it a new frame" (
  view: View,
  width: Small,
  height: Small,
  changed: u8,
) with scenarios {
  frame = view.frame(width, height)
  var next = copy frame
  next.cells[Int(changed) % frame.cells.size] ^= 1
  now = if frame.at(width / 2, height / 2) < 128 { "shaded" } else { "clear" }
  with_tool(() => {
    result = run_command("forecast --rounds 3", input: encoded([frame, frame, next]))
    lines = result.stdout.lines()
    expect result.exit_code == 0 and lines.size == 2
    expect lines[0] == "frame 2: {now} now; looks 0s ahead (frame repeated); no drift"
    expect not lines[1].contains("repeated")
  })
}

test "a forecast follows the sun around a turn in its path" with scenarios {
  path = "09:30:00 14,6\n09:30:40 12,5\n09:40:40 18,8\n"
  with_tool(() => {
    expect run_on_path(path, "--start 09:30:00", ramp.moved([0, 1, 2])) == CommandResult {
      stdout: """
        frame 2 at 09:30:10: clear now, shaded in 36s; looks 2m10s ahead (edge of picture); drift 1.000,0.000
        frame 3 at 09:30:20: clear now, shaded in 26s; looks 2m11s ahead (edge of picture); drift 1.000,0.000

        """,
    }
  })
}

test "nothing is promised outside the path, even of a repeat, and the run goes on" with scenarios {
  path = "23:59:30 9,6\n23:59:50 9,6\n"
  with_tool(() => {
    expect run_on_path(path, "--start 23:59:10", ramp.moved([0, 1, 2, 3, 4, 5])) == CommandResult {
      stdout: """
        frame 2 at 23:59:20: sun unknown; looks 0s ahead (outside sun path)
        frame 3 at 23:59:30: shaded now; looks 20s ahead (end of sun path); drift 1.000,0.000
        frame 4 at 23:59:40: shaded now; looks 10s ahead (end of sun path); drift 1.000,0.000
        frame 5 at 23:59:50: shaded now; looks 0s ahead (end of sun path); drift 1.000,0.000
        frame 6 at 24:00:00: sun unknown; looks 0s ahead (outside sun path)

        """,
    }

    expect run_on_path(path, "--start 23:59:40 --interval 86400", ramp.moved([0, 0])).stdout
      == "frame 2 at 47:59:40: sun unknown; looks 0s ahead (outside sun path)\n"
  })
}

test "the sun is blocked while its path is behind the mask" with scenarios {
  path = "09:30:00 16,18\n09:31:00 16,24\n09:40:00 16,24\n"
  frames = tall_ramp.moved([0, 1, 2, 2])
  with_tool(() => {
    write_mask(frames[0], (x, y) => x >= 14 and y is 20 | 21)
    expect run_on_path(path, "--start 09:30:00 --mask mask", frames) == CommandResult {
      stdout: """
        frame 2 at 09:30:10: clear now, blocked in 1s, clear in 30s, shaded in 1m16s; looks 2m40s ahead (edge of picture); drift 1.000,0.000
        frame 3 at 09:30:20: blocked now, clear in 20s, shaded in 1m06s; looks 2m40s ahead (edge of picture); drift 1.000,0.000
        frame 4 at 09:30:30: blocked now; looks 0s ahead (frame repeated); no drift

        """,
    }

    // The entries may be hidden, and so may the middle, where a fixed sun would be.
    write_mask(frames[0], (_, y) => y > 0)
    expect run_on_path(path, "--start 09:30:00 --mask mask", frames[..2]).stdout
      == "frame 2 at 09:30:10: blocked now; looks 0s ahead (no cloud edges to follow)\n"
  })
}

test "a path that can't be used is reported, and nothing is printed" with scenarios {
  frames = blank(2, 2, [0, 1])
  with_tool(() => {
    for (path, message) in [
      ("09:30:00 0,0\n\n09:30:00 1,1\n", "the time on line 3 isn't after the one before it"),
      ("09:00:00 0,0\n12:00:00 1,1\n17:00:00 2,1\n", "the cell on line 3 is outside the picture"),
      ("09:30:00 0,0\n", "it takes at least two entries"),
    ] {
      expect run_on_path(path, "--start 09:30:00", frames) == failure(1, "the sun path: {message}")
    }

    expect run_on_path(['\n', 0xff], "--start 09:30:00", frames)
      == failure(1, "the sun path: line 2 isn't a time and a cell, such as 09:30:00 62,118")
    expect run_command("forecast --sun-path missing --start 09:30:00")
      == failure(2, "missing: no such file or folder")
  })
}

test "a path and a good start go together, and not with a fixed sun" with scenarios {
  with_tool(() => {
    scenarios.write_file("sun.txt", "09:30:00 0,0\n09:40:00 1,1\n")
    for arguments in [
      "--sun-path sun.txt",
      "--start 09:30:00",
      "--sun 1,1 --sun-path sun.txt",
      "--sun 1,1 --start 09:30:00",
      "--sun 1,1 --sun-path sun.txt --start 09:30:00",
      "--sun-path sun.txt --start 9:30",
      "--sun-path sun.txt --start 24:00:00",
    ] {
      result = run_command("forecast {arguments}", input: encoded(ramp.moved([0, 1])))
      expect result.exit_code == 2 and result.stdout == ""
    }
  })
}

test "a disc within the glare doesn't slow the drift, and isn't a cloud's edge" with scenarios {
  ramps = tall_ramp.moved([0, 1]).map(frame => with_disc(frame, 14, 20, 2))
  blanks = blank(22, 22, [80, 81]).map(frame => with_disc(frame, 11, 11, 3))
  with_tool(() => {
    expect run_command("{ramp_forecast} --sun 14,20 --glare 2", input: encoded(ramps))
      == CommandResult {
        stdout: "frame 2: clear now, shaded in 56s; looks 2m20s ahead (edge of picture); drift 1.000,0.000\n",
      }

    expect run_command("{ramp_forecast} --sun 11,11 --glare 3", input: encoded(blanks))
      == CommandResult { stdout: "frame 2: clear now; looks 0s ahead (no cloud edges to follow)\n" }
  })
}

test "glare cells count in telling a repeated frame" with scenarios {
  var frames = tall_ramp.moved([0, 0, 0])
  frames[0] = with_disc(frames[0], 14, 20, 0)
  path = "09:30:00 14,20\n09:31:40 4,20\n"
  with_tool(() => {
    expect run_on_path(path, "--start 09:30:00 --glare 1", frames) == CommandResult {
      stdout: """
        frame 2 at 09:30:10: clear now, shaded in 56s; looks 1m30s ahead (end of sun path); no drift
        frame 3 at 09:30:20: clear now; looks 0s ahead (frame repeated); no drift

        """,
    }
  })
}

test "the glare's radius is a whole number from 1 to 4096" with scenarios {
  input = encoded(ramp.moved([0, 1]))
  with_tool(() => {
    for radius in ["0", "4097", "1.5", "-1"] {
      expect run_command("forecast --glare {radius}", input: input).exit_code == 2
    }

    // Shade is still read from a cell that's glare.
    expect run_command("forecast --glare 4096", input: input).stdout
      == "frame 2: shaded now; looks 0s ahead (no cloud edges to follow)\n"
  })
}

type Short = Int where 1 <= it <= 4

test "whatever both frames' glare holds, the drift is as if it were masked" (
  seed: u32,
  from_x: Small,
  to_x: Small,
  radius: Short,
) with scenarios {
  sky = Sky { seed, wind: Wind { x: 0.8, y: 0.3 }, grain: 2 }
  glare = grid.filled_by(32, 24, (x, y) => {
    [from_x, to_x].any(sun_x => (x - sun_x).pow(2) + (y - 5).pow(2) <= radius * radius)
  })

  frames = [0, 1].map(index => sky.frame(32, 24, index))
  var rng = random.new(seed)
  scribbled = frames.map(frame => grid.filled_by(32, 24, (x, y) => {
    if glare.at(x, y) { u8(rng.below(256)) } else { frame.at(x, y) }
  }))

  path = "09:00:00 {from_x},5\n09:00:10 {to_x},5"
  with_tool(() => {
    write_mask(frames[0], (x, y) => glare.at(x, y))
    dazzled = run_on_path(path, "--start 09:00:00 --rounds 3 --glare {radius}", scribbled)
    masked = run_on_path(path, "--start 09:00:00 --rounds 3 --mask mask", frames)
    expect dazzled.exit_code == 0 and dazzled.stdout.cut(';').1 == masked.stdout.cut(';').1
  })
}

// Three frames of upright bands of cloud, which move right by a cell in each.
fn run_on_bands(arguments: Str) -> CommandResult {
  levels = "HR]hrxzxri]RG>979>EMTY[ZUNE<4/,.4=IUakrutoh^UMGDEHOV]cffbZ"
  frames = upright(56, 12, [0, 1, 2], (x, moved) => levels[x + 2 - moved])
  run_command("forecast --threshold 80 --smoothing 2 {arguments}", input: encoded(frames))
}

test "a load starts now if it ends before the shade comes" with scenarios {
  with_tool(() => {
    for (need, advice) in [(37, "start now"), (38, "start in 1m31s")] {
      expect run_on_bands("--sun 54,6 --need {need}") == CommandResult {
        stdout: """
          frame 2: clear now, shaded in 47s, clear in 1m41s, shaded in 3m18s, clear in 4m53s, shaded in 5m44s, clear in 7m03s; looks 8m41s ahead (edge of picture); drift 1.036,0.000; start now
          frame 3: clear now, shaded in 38s, clear in 1m31s, shaded in 3m08s, clear in 4m43s, shaded in 5m34s, clear in 6m54s, shaded in 8m34s; looks 8m41s ahead (edge of picture); drift 1.036,0.000; {advice}

          """,
      }
    }
  })
}

test "a load gets the first clear spell that's long enough, or else waits" with scenarios {
  with_tool(() => {
    expect run_on_bands("--sun 50,6 --need 90") == CommandResult {
      stdout: """
        frame 2: clear now, shaded in 9s, clear in 1m02s, shaded in 2m39s, clear in 4m14s, shaded in 5m05s, clear in 6m25s; looks 8m02s ahead (edge of picture); drift 1.036,0.000; start in 1m02s
        frame 3: shaded now, clear in 52s, shaded in 2m29s, clear in 4m05s, shaded in 4m56s, clear in 6m15s, shaded in 7m55s; looks 8m02s ahead (edge of picture); drift 1.036,0.000; start in 52s

        """,
    }

    expect run_on_bands("--horizon 240 --sun 54,6 --need 120") == CommandResult {
      stdout: """
        frame 2: clear now, shaded in 47s, clear in 1m41s, shaded in 3m18s; looks 4m00s ahead; drift 1.036,0.000; wait
        frame 3: clear now, shaded in 38s, clear in 1m31s, shaded in 3m08s; looks 4m00s ahead; drift 1.036,0.000; wait

        """,
    }
  })
}

test "a load isn't started into shade that's just beyond the horizon" with scenarios {
  with_tool(() => {
    for (need, advice) in [(46, "start now"), (47, "wait")] {
      expect run_on_bands("--horizon 46 --sun 54,6 --need {need}").stdout.lines()[0]
        == "frame 2: clear now; looks 46s ahead; drift 1.036,0.000; {advice}"
    }
  })
}

test "a load waits out a blocked sun, and an unknown one" with scenarios {
  path = "09:30:00 16,18\n09:31:00 16,24\n09:40:00 16,24\n"
  frames = tall_ramp.moved([0, 1])
  with_tool(() => {
    write_mask(frames[0], (_, y) => y == 21)
    for (need, advice) in [(45, "start in 30s"), (46, "wait")] {
      expect run_on_path(path, "--start 09:30:00 --mask mask --need {need}", frames)
        == CommandResult {
          stdout: "frame 2 at 09:30:10: clear now, blocked in 11s, clear in 30s, shaded in 1m16s; looks 2m40s ahead (edge of picture); drift 1.000,0.000; {advice}\n",
        }
    }

    expect run_on_path(path, "--start 09:26:40 --need 10", frames) == CommandResult {
      stdout: "frame 2 at 09:26:50: sun unknown; looks 0s ahead (outside sun path); wait\n",
    }
  })
}

test "a load's need is a whole number from 1 to 86400" with scenarios {
  input = "P5 2 2 255 abcdP5 2 2 255 abce"
  with_tool(() => {
    for need in ["0", "86401", "1.5", "-1", "90s", "99999999999999999999", ""] {
      result = run_command("forecast --need {need}", input: input)
      expect result.exit_code == 2 and result.stdout == "" and result.stderr.contains("need")
    }

    for need in [1, 86400] {
      expect run_command("forecast --need {need}", input: input) == CommandResult {
        stdout: "frame 2: shaded now; looks 0s ahead (no cloud edges to follow); wait\n",
      }
    }
  })
}

// The sun is in row 20, and its disc whites out its whole glare.
fn run_with_disc(bands: [Frame], sun_x: Int, arguments: Str = "") -> CommandResult {
  input = encoded(bands.map(frame => with_disc(frame, sun_x, 20, 3)))
  run_command("{band_forecast} --sun {sun_x},20 --glare 3 --need 20 {arguments}", input: input)
}

test "with cloud on the glare's rim, a load starts at the next clearing" with scenarios {
  with_tool(() => {
    expect run_with_disc(band(42, 26, [17, 18, 19]), 34) == CommandResult {
      stdout: """
        frame 2: clear now, shaded in 39s, clear in 2m17s; looks 5m31s ahead (edge of picture); drift 1.027,0.000; start now
        frame 3: clear now, shaded in 38s, clear in 2m07s; looks 5m31s ahead (edge of picture); drift 1.027,0.000; start in 2m07s

        """,
    }
  })
}

test "a load waits for a cloud to leave the rim, unless that cell is masked" with scenarios {
  bands = band(36, 26, [12, 13, 14])
  said = "clear now; looks 1m56s ahead (edge of picture); drift 1.027,0.000"
  with_tool(() => {
    expect run_with_disc(bands, 12)
      == CommandResult { stdout: "frame 2: {said}; wait\nframe 3: {said}; start now\n" }
    write_mask(bands[0], (x, y) => (x, y) == (16, 20))
    expect run_with_disc(bands[..2], 12, "--mask mask")
      == CommandResult { stdout: "frame 2: {said}; start now\n" }
  })
}

test "a load waits on a drift under 0.2, or on none, but exactly 0.2 is enough" with scenarios {
  command = "forecast --threshold 50 --smoothing 1 --need 30"
  slow = Ramp { width: 14, height: 13, slope: 6 }.dimmed([0, 1, 3])
  var frozen = copy slow[2]
  frozen.cells[6 * 14] += 1
  frozen.cells[6 * 14 + 13] -= 1
  with_tool(() => {
    expect run_command("{command} --sun 11,6", input: encoded(slow + [frozen])) == CommandResult {
      stdout: """
        frame 2: clear now, shaded in 9m09s; looks 10m00s ahead; drift 0.167,0.000; wait
        frame 3: clear now, shaded in 4m26s; looks 5m30s ahead (edge of picture); drift 0.333,0.000; start now
        frame 4: clear now; looks 10m00s ahead; no drift; wait

        """,
    }

    input = encoded(Ramp { width: 17, height: 13, slope: 5 }.dimmed([0, 1]))
    expect run_command("{command} --sun 14,6", input: input) == CommandResult {
      stdout: "frame 2: clear now, shaded in 9m51s; looks 10m00s ahead; drift 0.200,0.000; start now\n",
    }
  })
}

test "a dark roof doesn't hide a frame that's cut short" with scenarios {
  frames = band(24, 16, [1, 2, 3]).map(frame => pgm.encode(painted(frame, 10, (_, y) => y >= 13)))
  input = concat([frames[0][..40], frames[1], frames[2]])
  with_tool(() => {
    for command in ["{band_forecast} --sun 20,6", "velocities"] {
      expect run_command(command, input: input) == failure(1, "frame 2: {too_many_spaces}")
    }
  })
}

test "a ninth space between frames ends the run, after the earlier lines" with scenarios {
  frames = band(24, 13, [2, 3, 4]).map(frame => pgm.encode(frame))
  with_tool(() => {
    process = start_command("{band_forecast} --sun 20,6", has_piped_output: true)
    process.type_bytes(concat([
      frames[0],
      "\r\n",
      frames[1],
      " \t  \r\n\r\n",
      frames[2],
      "\n".repeat(9),
    ]))
    expect process.wait_for_exit(1s) == 1
    expect process.stderr() == "cloudwarn: frame 4: {too_many_spaces}\n"
    expect process.stdout() == """
      frame 2: clear now, shaded in 49s, clear in 2m26s; looks 3m14s ahead (edge of picture); drift 1.029,0.000
      frame 3: clear now, shaded in 39s, clear in 2m16s; looks 3m14s ahead (edge of picture); drift 1.030,0.000

      """
  })
}

test "clouds are too fast only above 3.5 cells a frame" with scenarios {
  input = encoded(Ramp { width: 21, height: 13, level: 60, slope: 3 }.dimmed([0, 10, 21]))
  with_tool(() => {
    expect run_command("{band_forecast} --sun 18,6", input: input) == CommandResult {
      stdout: """
        frame 2: clear now, shaded in 24s; looks 53s ahead (edge of picture); drift 3.334,0.000
        frame 3: clear now; looks 0s ahead (clouds too fast to follow)

        """,
    }
  })
}
