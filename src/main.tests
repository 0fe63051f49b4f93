// These tests run the real main on a simulated machine. So do those in command/, which has a file
// for each option or topic of `forecast`, and shares the helpers here.
import server/scenarios { CommandResult, run_command, start_command }
import ./command/pictures { encoded }
import ./grid { Frame }

pub fn with_tool(scene: fn()) { scenarios.run(main, autostart: false, scene) }

pub fn failure(exit_code: Int, message: Str) -> CommandResult {
  CommandResult { exit_code, stderr: "cloudwarn: {message}\n" }
}

pub const too_many_spaces = "more than 8 spaces in a row are outside any picture"

// These options suit the levels of a ramp, and of a band.
pub const ramp_forecast = "forecast --threshold 70 --smoothing 1"
pub const band_forecast = "forecast --threshold 80 --smoothing 1"

// Writes the file "mask", with the size of `frame`.
pub fn write_mask(frame: Frame, is_hidden: fn(Int, Int) -> Bool) {
  picture =
    grid.filled_by(frame.width, frame.height, (x, y) => u8(if is_hidden(x, y) { 0 } else { 46 }))
  scenarios.write_file("mask", pgm.encode(picture))
}

// Runs `ramp_forecast` with this as the file for --sun-path.
pub fn run_on_path(path: [u8], arguments: Str, frames: [Frame]) -> CommandResult {
  scenarios.write_file("sun.txt", path)
  run_command("{ramp_forecast} --sun-path sun.txt {arguments}", input: encoded(frames))
}

test "make-sky writes the frames that were asked for" with scenarios {
  with_tool(() => {
    result = run_command("make-sky --frames 2 --width 3 --height 2")
    expect result.exit_code == 0 and result.stdout.count("P5\n3 2\n255\n") == 2
    expect run_command("make-sky --frames 0") == CommandResult {}
    expect run_command("make-sky --wind 1").exit_code == 2
    expect run_command("make-sky --wind 1e300,0").exit_code == 2
  })
}

test "velocities prints a grid for each pair" with scenarios {
  with_tool(() => {
    still = "P5 2 2 255 abcd".repeat(3)
    expected = CommandResult { stdout: "frame 2\n0,0 0,0\n0,0 0,0\nframe 3\n0,0 0,0\n0,0 0,0\n" }
    expect run_command("velocities", input: still) == expected
    expect run_command("velocities --plain", input: still) == expected
  })
}

test "velocities gives each cell's velocity in full, and starts each pair from rest"
    with scenarios {
  input = "P5 4 2 255\nFNV^V^fn" + "P5 4 2 255\n@HPXPX`h".repeat(2)
  row = "0.39699253,0.4330828 0.5132592,0.2463644 0.5132592,0.2463644 0.39699253,0.4330828\n"
  still = "0,0 0,0 0,0 0,0\n"
  with_tool(() => {
    expect run_command("velocities --rounds 1", input: input)
      == CommandResult { stdout: "frame 2\n{row}{row}frame 3\n{still}{still}" }
  })
}

test "a reader that goes away ends the tool quietly" with scenarios {
  with_tool(() => {
    process = start_command("make-sky")
    process.close_output()
    expect process.wait_for_exit(1m) == 141 and process.stderr() == ""
  })
}
