// --need
import server/scenarios { CommandResult, run_command }
import ../grid { Frame }
import ../main { band_forecast, run_on_path, with_tool, write_mask }
import ./pictures { Ramp, band, encoded, tall_ramp, upright, with_disc }

test "a load's need is a whole number from 1 to 86400" with scenarios {
  input = "P5 2 2 255 abcdP5 2 2 255 abce"
  with_tool(() => {
    for need in ["0", "86401", "1.5", "-1", "90s", "99999999999999999999", ""] {
      result = run_command("forecast --need {need}", input: input)
      expect result.exit_code == 2 and result.stdout == "" and result.stderr.contains("need")
    }

    for need in [1, 86400] {
      expect run_command("forecast --need {need}", input: input) == CommandResult {
        stdout: "frame 2: shaded now; looks 0s ahead (no cloud edges to follow); wait\n",
      }
    }
  })
}

// Three frames of upright bands of cloud, which move right by a cell in each.
fn run_on_bands(arguments: Str) -> CommandResult {
  levels = "HR]hrxzxri]RG>979>EMTY[ZUNE<4/,.4=IUakrutoh^UMGDEHOV]cffbZ"
  frames = upright(56, 12, [0, 1, 2], (x, moved) => levels[x + 2 - moved])
  run_command("forecast --threshold 80 --smoothing 2 {arguments}", input: encoded(frames))
}

test "a load starts now if it ends before the shade comes" with scenarios {
  with_tool(() => {
    for (need, advice) in [(37, "start now"), (38, "start in 1m31s")] {
      expect run_on_bands("--sun 54,6 --need {need}") == CommandResult {
        stdout: """
          frame 2: clear now, shaded in 47s, clear in 1m41s, shaded in 3m18s, clear in 4m53s, shaded in 5m44s, clear in 7m03s; looks 8m41s ahead (edge of picture); drift 1.036,0.000; start now
          frame 3: clear now, shaded in 38s, clear in 1m31s, shaded in 3m08s, clear in 4m43s, shaded in 5m34s, clear in 6m54s, shaded in 8m34s; looks 8m41s ahead (edge of picture); drift 1.036,0.000; {advice}

          """,
      }
    }
  })
}

test "a load gets the first clear spell that's long enough, or else waits" with scenarios {
  with_tool(() => {
    expect run_on_bands("--sun 50,6 --need 90") == CommandResult {
      stdout: """
        frame 2: clear now, shaded in 9s, clear in 1m02s, shaded in 2m39s, clear in 4m14s, shaded in 5m05s, clear in 6m25s; looks 8m02s ahead (edge of picture); drift 1.036,0.000; start in 1m02s
        frame 3: shaded now, clear in 52s, shaded in 2m29s, clear in 4m05s, shaded in 4m56s, clear in 6m15s, shaded in 7m55s; looks 8m02s ahead (edge of picture); drift 1.036,0.000; start in 52s

        """,
    }

    expect run_on_bands("--horizon 240 --sun 54,6 --need 120") == CommandResult {
      stdout: """
        frame 2: clear now, shaded in 47s, clear in 1m41s, shaded in 3m18s; looks 4m00s ahead; drift 1.036,0.000; wait
        frame 3: clear now, shaded in 38s, clear in 1m31s, shaded in 3m08s; looks 4m00s ahead; drift 1.036,0.000; wait

        """,
    }
  })
}

test "a load isn't started into shade that's just beyond the horizon" with scenarios {
  with_tool(() => {
    for (need, advice) in [(46, "start now"), (47, "wait")] {
      expect run_on_bands("--horizon 46 --sun 54,6 --need {need}").stdout.lines()[0]
        == "frame 2: clear now; looks 46s ahead; drift 1.036,0.000; {advice}"
    }
  })
}

test "a load waits out a blocked sun, and an unknown one" with scenarios {
  path = "09:30:00 16,18\n09:31:00 16,24\n09:40:00 16,24\n"
  frames = tall_ramp.moved([0, 1])
  with_tool(() => {
    write_mask(frames[0], (_, y) => y == 21)
    for (need, advice) in [(45, "start in 30s"), (46, "wait")] {
      expect run_on_path(path, "--start 09:30:00 --mask mask --need {need}", frames)
        == CommandResult {
          stdout: "frame 2 at 09:30:10: clear now, blocked in 11s, clear in 30s, shaded in 1m16s; looks 2m40s ahead (edge of picture); drift 1.000,0.000; {advice}\n",
        }
    }

    expect run_on_path(path, "--start 09:26:40 --need 10", frames) == CommandResult {
      stdout: "frame 2 at 09:26:50: sun unknown; looks 0s ahead (outside sun path); wait\n",
    }
  })
}

test "a load waits on a drift under 0.2, or on none, but exactly 0.2 is enough" with scenarios {
  command = "forecast --threshold 50 --smoothing 1 --need 30"
  slow = Ramp { width: 14, height: 13, slope: 6 }.dimmed([0, 1, 3])
  var frozen = copy slow[2]
  frozen.cells[6 * 14] += 1
  frozen.cells[6 * 14 + 13] -= 1
  with_tool(() => {
    expect run_command("{command} --sun 11,6", input: encoded(slow + [frozen])) == CommandResult {
      stdout: """
        frame 2: clear now, shaded in 9m09s; looks 10m00s ahead; drift 0.167,0.000; wait
        frame 3: clear now, shaded in 4m26s; looks 5m30s ahead (edge of picture); drift 0.333,0.000; start now
        frame 4: clear now; looks 10m00s ahead; no drift; wait

        """,
    }

    input = encoded(Ramp { width: 17, height: 13, slope: 5 }.dimmed([0, 1]))
    expect run_command("{command} --sun 14,6", input: input) == CommandResult {
      stdout: "frame 2: clear now, shaded in 9m51s; looks 10m00s ahead; drift 0.200,0.000; start now\n",
    }
  })
}

test "a load waits while a cloud spreads both ways" with scenarios {
  frames = upright(30, 12, [0, 8], (x, drop) => 50 + 2 * (2 * x - 29).abs() - drop)
  command = "forecast --threshold 60 --smoothing 1 --sun 26,6 --need 5"
  with_tool(() => {
    expect run_command(command, input: encoded(frames)) == CommandResult {
      stdout: "frame 2: clear now; looks 0s ahead (clouds not moving together); wait\n",
    }
  })
}

// The sun is in row 20, and its disc whites out its whole glare.
fn run_with_disc(bands: [Frame], sun_x: Int, arguments: Str = "") -> CommandResult {
  input = encoded(bands.map(frame => with_disc(frame, sun_x, 20, 3)))
  run_command("{band_forecast} --sun {sun_x},20 --glare 3 --need 20 {arguments}", input: input)
}

test "with cloud on the glare's rim, a load starts at the next clearing" with scenarios {
  with_tool(() => {
    expect run_with_disc(band(42, 26, [17, 18, 19]), 34) == CommandResult {
      stdout: """
        frame 2: clear now, shaded in 39s, clear in 2m17s; looks 5m31s ahead (edge of picture); drift 1.027,0.000; start now
        frame 3: clear now, shaded in 38s, clear in 2m07s; looks 5m31s ahead (edge of picture); drift 1.027,0.000; start in 2m07s

        """,
    }
  })
}

test "a load waits for a cloud to leave the rim, unless that cell is masked" with scenarios {
  bands = band(36, 26, [12, 13, 14])
  said = "clear now; looks 1m56s ahead (edge of picture); drift 1.027,0.000"
  with_tool(() => {
    expect run_with_disc(bands, 12)
      == CommandResult { stdout: "frame 2: {said}; wait\nframe 3: {said}; start now\n" }
    write_mask(bands[0], (x, y) => (x, y) == (16, 20))
    expect run_with_disc(bands[..2], 12, "--mask mask")
      == CommandResult { stdout: "frame 2: {said}; start now\n" }
  })
}

test "the rim goes with the sun along its path" with scenarios {
  options = "--sun-path sun.txt --start 09:30:00 --glare 3 --need 20"
  with_tool(() => {
    scenarios.write_file("sun.txt", "\r\n09:30:00 36,20\r\n09:30:20 31,20\r\n09:40:00 31,20\r\n")
    expect run_command("{band_forecast} {options}", input: encoded(band(42, 26, [14, 15, 16])))
      == CommandResult {
        stdout: """
          frame 2 at 09:30:10: clear now, shaded in 39s, clear in 2m17s; looks 5m01s ahead (edge of picture); drift 1.027,0.000; start now
          frame 3 at 09:30:20: clear now, shaded in 30s, clear in 2m07s; looks 5m01s ahead (edge of picture); drift 1.027,0.000; start in 2m07s

          """,
      }
  })
}
