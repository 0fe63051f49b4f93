// --glare. What it means for a load is tested in need.tests.
import random
import server/scenarios { CommandResult, run_command }
import ../grid
import ../made_up { Sky, Wind }
import ../main { ramp_forecast, run_on_path, with_tool, write_mask }
import ./pictures { Small, blank, encoded, ramp, tall_ramp, with_disc }

test "a disc within the glare doesn't slow the drift, and isn't a cloud's edge" with scenarios {
  ramps = tall_ramp.moved([0, 1]).map(frame => with_disc(frame, 14, 20, 2))
  blanks = blank(22, 22, [80, 81]).map(frame => with_disc(frame, 11, 11, 3))
  with_tool(() => {
    expect run_command("{ramp_forecast} --sun 14,20 --glare 2", input: encoded(ramps))
      == CommandResult {
        stdout: "frame 2: clear now, shaded in 56s; looks 2m20s ahead (edge of picture); drift 1.000,0.000\n",
      }

    expect run_command("{ramp_forecast} --sun 11,11 --glare 3", input: encoded(blanks))
      == CommandResult { stdout: "frame 2: clear now; looks 0s ahead (no cloud edges to follow)\n" }
  })
}

test "glare cells count in telling a repeated frame" with scenarios {
  var frames = tall_ramp.moved([0, 0, 0])
  frames[0] = with_disc(frames[0], 14, 20, 0)
  path = "09:30:00 14,20\n09:31:40 4,20\n"
  with_tool(() => {
    expect run_on_path(path, "--start 09:30:00 --glare 1", frames) == CommandResult {
      stdout: """
        frame 2 at 09:30:10: clear now, shaded in 56s; looks 1m30s ahead (end of sun path); no drift
        frame 3 at 09:30:20: clear now; looks 0s ahead (frame repeated); no drift

        """,
    }
  })
}

test "the glare's radius is a whole number from 1 to 4096" with scenarios {
  input = encoded(ramp.moved([0, 1]))
  with_tool(() => {
    for radius in ["0", "4097", "1.5", "-1"] {
      expect run_command("forecast --glare {radius}", input: input).exit_code == 2
    }

    // Shade is still read from a cell that's glare.
    expect run_command("forecast --glare 4096", input: input).stdout
      == "frame 2: shaded now; looks 0s ahead (no cloud edges to follow)\n"
  })
}

type Short = Int where 1 <= it <= 4

test "whatever both frames' glare holds, the drift is as if it were masked" (
  seed: u32,
  from_x: Small,
  to_x: Small,
  radius: Short,
) with scenarios {
  sky = Sky { seed, wind: Wind { x: 0.8, y: 0.3 }, grain: 2 }
  glare = grid.filled_by(32, 24, (x, y) => {
    [from_x, to_x].any(sun_x => (x - sun_x).pow(2) + (y - 5).pow(2) <= radius * radius)
  })

  frames = [0, 1].map(index => sky.frame(32, 24, index))
  var rng = random.new(seed)
  scribbled = frames.map(frame => grid.filled_by(32, 24, (x, y) => {
    if glare.at(x, y) { u8(rng.below(256)) } else { frame.at(x, y) }
  }))

  path = "09:00:00 {from_x},5\n09:00:10 {to_x},5"
  with_tool(() => {
    write_mask(frames[0], (x, y) => glare.at(x, y))
    dazzled = run_on_path(path, "--start 09:00:00 --rounds 3 --glare {radius}", scribbled)
    masked = run_on_path(path, "--start 09:00:00 --rounds 3 --mask mask", frames)
    expect dazzled.exit_code == 0 and dazzled.stdout.cut(';').1 == masked.stdout.cut(';').1
  })
}
