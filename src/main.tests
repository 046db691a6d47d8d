// These tests run the real main on a simulated machine.
import server/scenarios { CommandResult, run_command }

fn with_tool(scene: fn()) { scenarios.run(main, autostart: false, scene) }

const ada_heading =
  "Pendulum of ada\n  angle'' + 0.503833 angle' + sin(angle) = push cos(0.666382 t)\n"

test "pendulum prints the student's equation" with scenarios {
  with_tool(() => {
    expect run_command("pendulum ada") == CommandResult { stdout: ada_heading }
  })
}
