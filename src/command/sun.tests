// --sun, --sun-path and --start
import server/scenarios { CommandResult, run_command }
import ../main { failure, run_on_path, with_tool, write_mask }
import ./pictures { blank, encoded, ramp, tall_ramp, wide_ramp }

test "the sun has to be in the picture" with scenarios {
  input = encoded(wide_ramp.moved([0, 1]))
  with_tool(() => {
    for sun in ["40,0", "0,12"] {
      expect run_command("forecast --sun {sun}", input: input)
        == failure(1, "the sun at {sun} is outside the picture")
    }

    for sun in ["1", "1,-1", "1,2,3"] { expect run_command("forecast --sun {sun}").exit_code == 2 }
  })
}

test "a forecast follows the sun around a turn in its path" with scenarios {
  path = "09:30:00 14,6\n09:30:40 12,5\n09:40:40 18,8\n"
  with_tool(() => {
    expect run_on_path(path, "--start 09:30:00", ramp.moved([0, 1, 2])) == CommandResult {
      stdout: """
        frame 2 at 09:30:10: clear now, shaded in 36s; looks 2m10s ahead (edge of picture); drift 1.000,0.000
        frame 3 at 09:30:20: clear now, shaded in 26s; looks 2m11s ahead (edge of picture); drift 1.000,0.000

        """,
    }
  })
}

test "nothing is promised outside the path, even of a repeat, and the run goes on" with scenarios {
  path = "23:59:30 9,6\n23:59:50 9,6\n"
  with_tool(() => {
    expect run_on_path(path, "--start 23:59:10", ramp.moved([0, 1, 2, 3, 4, 5])) == CommandResult {
      stdout: """
        frame 2 at 23:59:20: sun unknown; looks 0s ahead (outside sun path)
        frame 3 at 23:59:30: shaded now; looks 20s ahead (end of sun path); drift 1.000,0.000
        frame 4 at 23:59:40: shaded now; looks 10s ahead (end of sun path); drift 1.000,0.000
        frame 5 at 23:59:50: shaded now; looks 0s ahead (end of sun path); drift 1.000,0.000
        frame 6 at 24:00:00: sun unknown; looks 0s ahead (outside sun path)

        """,
    }

    expect run_on_path(path, "--start 23:59:40 --interval 86400", ramp.moved([0, 0])).stdout
      == "frame 2 at 47:59:40: sun unknown; looks 0s ahead (outside sun path)\n"
  })
}

test "the sun is blocked while its path is behind the mask" with scenarios {
  path = "09:30:00 16,18\n09:31:00 16,24\n09:40:00 16,24\n"
  frames = tall_ramp.moved([0, 1, 2, 2])
  with_tool(() => {
    write_mask(frames[0], (x, y) => x >= 14 and y is 20 | 21)
    expect run_on_path(path, "--start 09:30:00 --mask mask", frames) == CommandResult {
      stdout: """
        frame 2 at 09:30:10: clear now, blocked in 1s, clear in 30s, shaded in 1m16s; looks 2m40s ahead (edge of picture); drift 1.000,0.000
        frame 3 at 09:30:20: blocked now, clear in 20s, shaded in 1m06s; looks 2m40s ahead (edge of picture); drift 1.000,0.000
        frame 4 at 09:30:30: blocked now; looks 0s ahead (frame repeated); no drift

        """,
    }

    // The entries may be hidden, and so may the middle, where a fixed sun would be.
    write_mask(frames[0], (_, y) => y > 0)
    expect run_on_path(path, "--start 09:30:00 --mask mask", frames[..2]).stdout
      == "frame 2 at 09:30:10: blocked now; looks 0s ahead (no cloud edges to follow)\n"
  })
}

test "a path that can't be used is reported, and nothing is printed" with scenarios {
  frames = blank(2, 2, [0, 1])
  with_tool(() => {
    for (path, message) in [
      ("09:30:00 0,0\n\n09:30:00 1,1\n", "the time on line 3 isn't after the one before it"),
      ("09:00:00 0,0\n12:00:00 1,1\n17:00:00 2,1\n", "the cell on line 3 is outside the picture"),
      ("09:30:00 0,0\n", "it takes at least two entries"),
    ] {
      expect run_on_path(path, "--start 09:30:00", frames) == failure(1, "the sun path: {message}")
    }

    expect run_on_path(['\n', 0xff], "--start 09:30:00", frames)
      == failure(1, "the sun path: line 2 isn't a time and a cell, such as 09:30:00 62,118")
    expect run_command("forecast --sun-path missing --start 09:30:00")
      == failure(2, "missing: no such file or folder")
  })
}

test "a path and a good start go together, and not with a fixed sun" with scenarios {
  with_tool(() => {
    scenarios.write_file("sun.txt", "09:30:00 0,0\n09:40:00 1,1\n")
    for arguments in [
      "--sun-path sun.txt",
      "--start 09:30:00",
      "--sun 1,1 --sun-path sun.txt",
      "--sun 1,1 --start 09:30:00",
      "--sun 1,1 --sun-path sun.txt --start 09:30:00",
      "--sun-path sun.txt --start 9:30",
      "--sun-path sun.txt --start 24:00:00",
    ] {
      result = run_command("forecast {arguments}", input: encoded(ramp.moved([0, 1])))
      expect result.exit_code == 2 and result.stdout == ""
    }
  })
}
