// What `forecast` says of a sky, with no mask, path, glare or load.
import server/scenarios { CommandResult, run_command }
import ../grid { Frame }
import ../made_up { Sky, Wind }
import ../main { band_forecast, ramp_forecast, with_tool }
import ./pictures { Ramp, Small, encoded, ramp, wide_ramp }

test "forecast warns of a front, as its options say" with scenarios {
  input = encoded(wide_ramp.moved([0, 1]))
  with_tool(() => {
    for (arguments, expected) in [
      ("", "clear now, shaded in 1m01s; looks 3m20s ahead (edge of picture)"),
      ("--sun 30,2 --interval 1", "clear now, shaded in 17s; looks 30s ahead (edge of picture)"),
      ("--threshold 144 --horizon 90", "clear now, shaded in 21s; looks 1m30s ahead"),
    ] {
      expect run_command("forecast --smoothing 1 {arguments}", input: input)
        == CommandResult { stdout: "frame 2: {expected}; drift 1.000,0.000\n" }
    }

    // One round gets 4 * 4 / (5 * 5 + 4 * 4) of the way.
    expect run_command("forecast --rounds 1", input: input).stdout.ends_with("drift 0.390,0.000\n")
    expect run_command("forecast", input: encoded(wide_ramp.moved([13, 13]))) == CommandResult {
      stdout: "frame 2: shaded now; looks 0s ahead (frame repeated); no drift\n",
    }
  })
}

test "a slanted front drifts straight ahead" with scenarios {
  frames = [36, 32].map(level => grid.filled_by(18, 14, (x, y) => u8(level + 2 * x + 4 * y)))
  command = "forecast --threshold 80 --smoothing 1 --sun 12,11 --interval 30"
  with_tool(() => {
    expect run_command(command, input: encoded(frames)) == CommandResult {
      stdout: "frame 2: clear now, shaded in 2m31s; looks 6m52s ahead (edge of picture); drift 0.400,0.800\n",
    }
  })
}

test "a front that rises is followed, from a camera that comments its headers" with scenarios {
  frames = [120, 116].map(level => grid.filled_by(13, 20, (_, y) => u8(level - 4 * y)))
  input = frames.flat_map(frame => concat(["P5\n# roof camera\n13\t20\n255\n", frame.cells]))
  with_tool(() => {
    expect run_command("forecast --threshold 60 --rounds 2 --lanes eight", input: input)
      == CommandResult {
        stdout: "frame 2: clear now, shaded in 1m04s; looks 2m23s ahead (edge of picture); drift 0.000,-0.628\n",
      }
  })
}

test "the lanes can be chosen, and change no answer" with scenarios {
  input = encoded(wide_ramp.moved([0, 1]))
  with_tool(() => {
    for command in ["forecast --rounds 5", "velocities --rounds 5"] {
      usual = run_command(command, input: input)
      expect usual.exit_code == 0
      for lanes in ["eight", "sixteen"] {
        expect run_command("{command} --lanes {lanes}", input: input) == usual
      }

      expect run_command("{command} --lanes four").exit_code == 2
    }
  })
}

test "clouds are too fast only above 3.5 cells a frame" with scenarios {
  input = encoded(Ramp { width: 21, height: 13, level: 60, slope: 3 }.dimmed([0, 10, 21]))
  with_tool(() => {
    expect run_command("{band_forecast} --sun 18,6", input: input) == CommandResult {
      stdout: """
        frame 2: clear now, shaded in 24s; looks 53s ahead (edge of picture); drift 3.334,0.000
        frame 3: clear now; looks 0s ahead (clouds too fast to follow)

        """,
    }
  })
}

test "a frozen camera promises no sun, and the run goes on" with scenarios {
  with_tool(() => {
    input = encoded(ramp.moved([0, 1, 1, 2]))
    expect run_command("{ramp_forecast} --sun 14,6", input: input) == CommandResult {
      stdout: """
        frame 2: clear now, shaded in 56s; looks 2m20s ahead (edge of picture); drift 1.000,0.000
        frame 3: clear now; looks 0s ahead (frame repeated); no drift
        frame 4: clear now, shaded in 46s; looks 2m20s ahead (edge of picture); drift 1.000,0.000

        """,
    }
  })
}

type View = blank(u8) | cloudy(seed: u32, grain: u8)

fn View.frame(self, width: grid.Side, height: grid.Side) -> Frame {
  match self {
    :blank(level) => grid.filled_by(width, height, (_, _) => level)
    :cloudy(seed, grain) =>
      Sky { seed, wind: Wind { x: 0.0, y: 0.0 }, grain }.frame(width, height, 0)
  }
}

test "any frame that's repeated promises nothing, and one changed cell makes it a new frame" (
  view: View,
  width: Small,
  height: Small,
  changed: u8,
) with scenarios {
  frame = view.frame(width, height)
  var next = copy frame
  next.cells[Int(changed) % frame.cells.size] ^= 1
  now = if frame.at(width / 2, height / 2) < 128 { "shaded" } else { "clear" }
  with_tool(() => {
    result = run_command("forecast --rounds 3", input: encoded([frame, frame, next]))
    lines = result.stdout.lines()
    expect result.exit_code == 0 and lines.size == 2
    expect lines[0] == "frame 2: {now} now; looks 0s ahead (frame repeated); no drift"
    expect not lines[1].contains("repeated")
  })
}
