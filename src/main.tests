// These tests run the real main on a simulated machine.
import server/scenarios { CommandResult, run_command }

fn with_tool(scene: fn()) { scenarios.run(main, autostart: false, scene) }

test "make-sky writes the frames that were asked for" with scenarios {
  with_tool(() => {
    result = run_command("make-sky --frames 2 --width 3 --height 2")
    expect result.exit_code == 0 and result.stdout.count("P5\n3 2\n255\n") == 2
    expect run_command("make-sky --frames 0") == CommandResult {}
    expect run_command("make-sky --wind 1").exit_code == 2
    expect run_command("make-sky --wind 1e300,0").exit_code == 2
  })
}

test "velocities prints a grid for each pair" with scenarios {
  with_tool(() => {
    still = "P5 2 2 255 abcd".repeat(3)
    expected = CommandResult { stdout: "frame 2\n0,0 0,0\n0,0 0,0\nframe 3\n0,0 0,0\n0,0 0,0\n" }
    expect run_command("velocities", input: still) == expected
    expect run_command("velocities --plain", input: still) == expected
  })
}

fn failure(exit_code: Int, message: Str) -> CommandResult {
  CommandResult { exit_code, stderr: "cloudwarn: {message}\n" }
}

test "input that can't be used is reported" with scenarios {
  with_tool(() => {
    for command in ["velocities"] {
      too_few = failure(1, "it takes at least two frames to see any drift")
      expect run_command(command, input: "") == too_few
      expect run_command(command, input: "P5 1 1 255 a") == too_few
      expect run_command(command, input: "P5 1 1 255 aP5 1 1 255 ")
        == failure(1, "frame 2: it's cut short")
      expect run_command(command, input: "P5 1 1 255 aP5 2 1 255 ab")
        == failure(1, "frame 2: its size differs from the first frame's")
      expect run_command("{command} missing") == failure(2, "missing: no such file or folder")
    }
  })
}
