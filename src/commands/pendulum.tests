import server/scenarios { CommandResult, run_command }
import ../main { ada_heading, with_tool }

test "pendulum prints the student's equation" with scenarios {
  with_tool(() => {
    expect run_command("pendulum ada") == CommandResult { stdout: ada_heading }
  })
}

test "a name with a curly apostrophe is shown with its own pendulum" with scenarios {
  heading = "Pendulum of O’Brien\n  angle'' + 0.500440 angle' + sin(angle) = push cos(0.666416 t)\n"
  with_tool(() => {
    expect run_command("pendulum O’Brien") == CommandResult { stdout: heading }
  })
}
