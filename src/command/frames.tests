// Frames that arrive slowly, end early or can't be used.
import server/scenarios { CommandResult, becomes_true, run_command, start_command }
import ../bulletin
import ../drift
import ../forecast { Setup }
import ../grid { Cell, Frame }
import ../main { band_forecast, failure, too_many_spaces, with_tool }
import ../motion { Refinement }
import ../pgm
import ./pictures { band, encoded, gusty_frames, painted, wide_ramp }

test "input that can't be used is reported" with scenarios {
  with_tool(() => {
    for command in ["forecast", "velocities"] {
      too_few = failure(1, "it takes at least two frames to see any drift")
      expect run_command(command, input: "") == too_few
      expect run_command(command, input: "P5 1 1 255 a") == too_few
      expect run_command(command, input: "P5 2 2 255 abcd\n") == too_few
      expect run_command(command, input: "P5 1 1 255 aP5 1 1 255 ")
        == failure(1, "frame 2: it's cut short")
      expect run_command(command, input: "P5 1 1 255 aP5 2 1 255 ab")
        == failure(1, "frame 2: its size differs from the first frame's")
      expect run_command("{command} missing") == failure(2, "missing: no such file or folder")
    }
  })
}

test "the frames before a damaged one still get their forecasts" with scenarios {
  with_tool(() => {
    scenarios.write_file(
      "sky",
      encoded(wide_ramp.moved([13, 13])) + encoded(wide_ramp.moved([13]))[..100],
    )
    expect run_command("forecast sky") == CommandResult {
      ..failure(1, "frame 3: it's cut short"),
      stdout: "frame 2: shaded now; looks 0s ahead (frame repeated); no drift\n",
    }
  })
}

test "so do those before one of another shape, though it has as many cells" with scenarios {
  input = "P5 2 2 255 abcdP5 2 2 255 abceP5 4 1 255 abcd"
  with_tool(() => {
    expect run_command("forecast --threshold 90", input: input) == CommandResult {
      ..failure(1, "frame 3: its size differs from the first frame's"),
      stdout: "frame 2: clear now; looks 0s ahead (no cloud edges to follow)\n",
    }
  })
}

test "a dark roof doesn't hide a frame that's cut short" with scenarios {
  frames = band(24, 16, [1, 2, 3]).map(frame => pgm.encode(painted(frame, 10, (_, y) => y >= 13)))
  input = concat([frames[0][..40], frames[1], frames[2]])
  with_tool(() => {
    for command in ["{band_forecast} --sun 20,6", "velocities"] {
      expect run_command(command, input: input) == failure(1, "frame 2: {too_many_spaces}")
    }
  })
}

test "a ninth space between frames ends the run, after the earlier lines" with scenarios {
  frames = band(24, 13, [2, 3, 4]).map(frame => pgm.encode(frame))
  with_tool(() => {
    process = start_command("{band_forecast} --sun 20,6", has_piped_output: true)
    process.type_bytes(concat([
      frames[0],
      "\r\n",
      frames[1],
      " \t  \r\n\r\n",
      frames[2],
      "\n".repeat(9),
    ]))
    expect process.wait_for_exit(1s) == 1
    expect process.stderr() == "cloudwarn: frame 4: {too_many_spaces}\n"
    expect process.stdout() == """
      frame 2: clear now, shaded in 49s, clear in 2m26s; looks 3m14s ahead (edge of picture); drift 1.029,0.000
      frame 3: clear now, shaded in 39s, clear in 2m16s; looks 3m14s ahead (edge of picture); drift 1.030,0.000

      """
  })
}

test "a camera's frame is answered before the next one arrives" with scenarios {
  with_tool(() => {
    process = start_command("forecast", has_piped_output: true)
    process.type_bytes(encoded(wide_ramp.moved([0])))
    for number in 2..=3 {
      process.type_bytes(encoded(wide_ramp.moved([number - 1])))
      expect becomes_true(1s, () => process.stdout().contains("frame {number}: clear now, shaded"))
    }

    process.close_input()
    expect process.wait_for_exit(1s) == 0
  })
}

// What `forecast --rounds 3` prints, worked out one pair after another.
fn lines_for(frames: [Frame]) -> Text {
  setup = Setup { sun: :fixed(Cell { x: 9, y: 8 }), threshold: 128, interval: 10, horizon: 600 }
  var lines = ""
  for at in 1..frames.size {
    reading =
      drift.between(frames[at - 1], frames[at], Refinement { smoothing: 5, rounds: 3 }, :eight)
    lines.add("frame {at + 1}: {bulletin.line(frames[at], reading, setup)}\n")
  }

  lines
}

type FrameCount = Int where 2 <= it <= 9

test "wherever the input ends, each whole pair gets its line in order, and no other does" (
  count: FrameCount,
  seed: u32,
  missing: u8,
) with scenarios {
  frames = gusty_frames(count, seed)
  input = encoded(frames)
  expected = if missing == 0 {
    CommandResult { stdout: lines_for(frames) }
  } else {
    CommandResult {
      ..failure(1, "frame {count}: it's cut short"),
      stdout: lines_for(frames[..count - 1]),
    }
  }

  with_tool(() => {
    expect run_command("forecast --rounds 3", input: input[..input.size - missing]) == expected
  })
}

test "frames may trickle in, in pieces of any size" (size: u8) with scenarios {
  frames = gusty_frames(3, 1)
  expect lines_for(frames).count("; drift ") == 2
  with_tool(() => {
    process = start_command("forecast --rounds 3", has_piped_output: true)
    for piece in encoded(frames).chunks(Int(size) + 1) {
      process.type_bytes(piece)
      scenarios.wait(10ms)
    }

    expect becomes_true(1s, () => process.stdout() == lines_for(frames))
    process.close_input()
    expect process.wait_for_exit(1s) == 0
  })
}
