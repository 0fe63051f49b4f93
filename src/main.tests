// These tests run the real main on a simulated machine.
import server/scenarios { CommandResult, run_command }

fn with_tool(scene: fn()) { scenarios.run(main, autostart: false, scene) }

test "make-sky writes the frames that were asked for" with scenarios {
  with_tool(() => {
    result = run_command("make-sky --frames 2 --width 3 --height 2")
    expect result.exit_code == 0 and result.stdout.count("P5\n3 2\n255\n") == 2
    expect run_command("make-sky --frames 0") == CommandResult {}
    expect run_command("make-sky --wind 1").exit_code == 2
    expect run_command("make-sky --wind 1e300,0").exit_code == 2
  })
}
