// --mask
import random
import server/scenarios { CommandResult, run_command }
import ../grid { Frame }
import ../made_up { Sky, Wind }
import ../main { failure, ramp_forecast, too_many_spaces, with_tool, write_mask }
import ./pictures { Small, blank, encoded, gusty_frames, painted, ramp }

test "a mask that can't be used is reported, and nothing is printed" with scenarios {
  input = encoded(ramp.moved([0, 1]))
  whole = encoded(ramp.moved([0]))
  turned = encoded(blank(12, 22, [46]))
  with_tool(() => {
    for command in ["forecast", "velocities"] {
      for (contents, message) in [
        (concat(["P2"]), "the mask: it isn't a binary PGM picture, which starts with P5"),
        (concat([whole[..100]]), "the mask: it's cut short"),
        (concat([""]), "the mask must be exactly one picture"),
        (concat([whole, whole]), "the mask must be exactly one picture"),
        (concat([whole, turned]), "the mask must be exactly one picture"),
        (concat([whole, "x"]), "the mask must be exactly one picture"),
        (concat([" ".repeat(9), whole]), "the mask: {too_many_spaces}"),
        (concat([whole, " ".repeat(9)]), "the mask: {too_many_spaces}"),
        (concat(["P5 2 2 255 aaaa", "\n".repeat(9)]), "the mask: {too_many_spaces}"),
        (concat([turned]), "the mask's size differs from the first frame's"),
      ] {
        scenarios.write_file("mask", contents)
        expect run_command("{command} --mask mask", input: input) == failure(1, message)
      }

      expect run_command("{command} --mask missing", input: input)
        == failure(2, "missing: no such file or folder")
    }
  })
}

test "the sun can't be on a hidden cell" with scenarios {
  frames = ramp.moved([0, 1])
  input = encoded(frames)
  with_tool(() => {
    write_mask(frames[0], (x, _) => x is 2 | 3 | 11)
    expect run_command("forecast --mask mask --sun 3,6", input: input)
      == failure(1, "the sun at 3,6 is on a hidden cell")
    expect run_command("forecast --mask mask", input: input)
      == failure(1, "the sun at 11,6 is on a hidden cell")
    expect run_command("velocities --mask mask --rounds 1", input: input).exit_code == 0
  })
}

test "a mask that hides nothing changes nothing" with scenarios {
  frames = gusty_frames(3, 1)
  with_tool(() => {
    write_mask(frames[0], (_, _) => false)
    for command in ["forecast", "velocities", "velocities --plain"] {
      expect run_command("{command} --rounds 3 --mask mask", input: encoded(frames))
        == run_command("{command} --rounds 3", input: encoded(frames))
    }
  })
}

// Paints the hidden cells of each frame with its level.
fn expect_masked_line(
  sun: Str,
  frames: [Frame],
  levels: [u8],
  is_hidden: fn(Int, Int) -> Bool,
  expected: Str,
) {
  with_tool(() => {
    write_mask(frames[0], is_hidden)
    input = encoded(List.filled_by(frames.size, at => painted(frames[at], levels[at], is_hidden)))
    expect run_command("{ramp_forecast} --sun {sun} --mask mask", input: input)
      == CommandResult { stdout: "frame 2: {expected}\n" }
  })
}

test "a masked mast doesn't slow the drift, and the forecast stops at it" with scenarios {
  expect_masked_line(
    "14,6",
    ramp.moved([0, 1]),
    [120, 120],
    (x, _) => x is 2 | 3,
    "clear now, shaded in 56s; looks 1m40s ahead (hidden sky); drift 1.000,0.000",
  )
}

test "a forecast may pass right along a masked roof" with scenarios {
  expect_masked_line(
    "14,9",
    ramp.moved([0, 1]),
    [33, 33],
    (_, y) => y >= 10,
    "clear now, shaded in 56s; looks 2m20s ahead (edge of picture); drift 1.000,0.000",
  )
}

test "a masked clock that ticks on doesn't hide a frozen camera" with scenarios {
  expect_masked_line(
    "5,6",
    ramp.moved([1, 1]),
    [48, 120],
    (x, y) => x < 4 and y == 0,
    "shaded now; looks 0s ahead (frame repeated); no drift",
  )
}

test "a masked mast isn't a cloud's edge" with scenarios {
  expect_masked_line(
    "14,6",
    blank(22, 12, [120, 121]),
    [33, 33],
    (x, _) => x is 9 | 10,
    "clear now; looks 0s ahead (no cloud edges to follow)",
  )
}

// A rectangle, which may reach out of the picture.
data Thing { left: Small, top: Small, width: Small, height: Small }

fn Thing.covers(self, x: Int, y: Int) -> Bool {
  0 <= x + 2 - @left < @width and 0 <= y + 2 - @top < @height
}

test "what the frames hold in hidden cells never changes anything that's printed" (
  things: [Thing; 2],
  seed: u32,
  sun_x: Small,
  sun_y: Small,
) with scenarios {
  sky = Sky { seed, wind: Wind { x: 0.8, y: 0.3 } }
  frames = [0, 1, 1].map(index => sky.frame(26, 20, index))
  var rng = random.new(seed)
  scribbled = frames.map(frame => grid.filled_by(26, 20, (x, y) => {
    if things.any(thing => thing.covers(x, y)) { u8(rng.below(256)) } else { frame.at(x, y) }
  }))

  with_tool(() => {
    write_mask(frames[0], (x, y) => things.any(thing => thing.covers(x, y)))
    for command in ["forecast --sun {sun_x + 9},{sun_y + 3}", "velocities", "velocities --plain"] {
      expect run_command("{command} --rounds 3 --mask mask", input: encoded(scribbled))
        == run_command("{command} --rounds 3 --mask mask", input: encoded(frames))
    }
  })
}
