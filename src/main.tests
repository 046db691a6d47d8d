// These tests run the real main on a simulated machine.
import server/scenarios { CommandResult, run_command, start_command, write_file }

fn with_tool(scene: fn()) { scenarios.run(main, autostart: false, scene) }

const ada_heading =
  "Pendulum of ada\n  angle'' + 0.503833 angle' + sin(angle) = push cos(0.666382 t)\n"

test "pendulum prints the student's equation" with scenarios {
  with_tool(() => {
    expect run_command("pendulum ada") == CommandResult { stdout: ada_heading }
  })
}

test "every command shows the pendulum of the account that's named" with scenarios {
  heading = "Pendulum of Grace\n  angle'' + 0.504420 angle' + sin(angle) = push cos(0.668698 t)\n"
  with_tool(() => {
    expect run_command("pendulum Grace").stdout == heading

    // At this push, ada's pendulum has period 4.
    for command in ["probe Grace 1.087", "diagram Grace --from 1.087 --to 1.087"] {
      output = run_command(command).stdout
      expect output.starts_with(heading) and output.contains(" period 2")
    }
  })
}

test "probe prints the verdict and its evidence" with scenarios {
  evidence = """
    Push 1.08000: period 2

    steps per push  pushes discarded  period  separation rate  slowest stretch
                64               256       2           -1.053           -1.053
               128               256       2           -1.053           -1.053

    after push      angle     speed
           257  -0.356555  2.003898
           258  -0.106687  1.906885

    """

  with_tool(() => {
    expect run_command("probe ada 1.08") == CommandResult { stdout: "{ada_heading}\n{evidence}" }
    expect run_command("probe ada 1.105").stdout.contains("Push 1.10500: chaotic\n")
  })
}

fn refusal(message: Str) -> CommandResult {
  CommandResult { exit_code: 2, stderr: "chaoslab: {message}\n" }
}

test "a push that can't be simulated as it's written is refused" with scenarios {
  with_tool(() => {
    for push in ["-0.1", "3.00001"] {
      expect run_command("probe ada {push}") == refusal("PUSH: must be from 0 to 3 (see --help)")
    }

    for push in ["1.000001", "nan", "hard"] {
      expect run_command("probe ada {push}")
        == refusal("PUSH has to be a number with at most 5 decimal places (see --help)")
    }
  })
}

test "diagram draws the range that's asked for" with scenarios {
  with_tool(() => {
    run = run_command("diagram ada --from 1.07 --to 1.09 --step 0.01 --width 30")
    expect run.exit_code == 0 and run.stdout.starts_with(ada_heading)
    rows = run.stdout.lines().filter(line => line.starts_with("1."))
    expect rows.map(row => "{row[..7]} {row[41..]}")
      == ["1.07000 period 1   -0.090", "1.08000 period 2   -1.053", "1.09000 chaotic    +0.185"]
  })
}

fn pushes_drawn(arguments: Str) -> List<Text> {
  run = run_command("diagram ada {arguments}")
  expect run.exit_code == 0
  run.stdout.lines().filter(line => line.get(1) == '.').map(line => copy line[..7])
}

test "a range with no step gets a round one" with scenarios {
  with_tool(() => {
    pushes = pushes_drawn("--from 0.1 --to 0.133")
    expect pushes.size == 67 and pushes[..2] == ["0.10000", "0.10050"] and pushes[66] == "0.13300"
  })
}

test "a sweep can reach the strongest push, and a step can be longer than the range"
    with scenarios {
  with_tool(() => {
    expect pushes_drawn("--from 0 --to 3 --step 3") == ["0.00000", "3.00000"]
    expect pushes_drawn("--from 3 --to 3 --step 92233720368547") == ["3.00000"]
  })
}

test "a long, wide diagram is drawn in full" with scenarios {
  with_tool(() => {
    run = run_command("diagram ada --from 0 --to 0.1 --step 0.001 --width 1000")
    rows = run.stdout.lines().filter(line => line.starts_with("0."))
    expect rows.size == 101
    expect rows.all(row => row[1011..].starts_with("period 1 "))
    expect rows[0][9] == 'o' and rows[100][1008] == 'o'
  })
}

test "a sweep that makes no sense is refused" with scenarios {
  with_tool(() => {
    expect run_command("diagram ada --from 1.1 --to 1")
      == refusal("--from is above --to (see --help)")
    expect run_command("diagram ada --from 1")
      == refusal("give both --from and --to, or neither (see --help)")
    expect run_command("diagram ada --step 0") == refusal("--step: must be above 0 (see --help)")
    expect run_command("diagram ada --width 23")
      == refusal("--width: must be from 24 to 1000 (see --help)")
  })
}

test "a roster that can't be used is refused before any work is done" with scenarios {
  with_tool(() => {
    expect run_command("answers class") == refusal("\"class\": no such file or folder")

    write_file("class", [0xff, '\n'])
    expect run_command("answers class") == refusal("the roster isn't UTF-8 text")

    expect run_command("answers -", input: "") == refusal("the roster has no account names")
    expect run_command("answers -", input: "ada\nAda\n")
      == refusal("lines 1 and 2 of the roster are the same account")
    expect run_command("answers -", input: "ada\t12\n")
      == refusal("line 1 of the roster has a tab or another control character")
  })
}

test "a reader that goes away ends the tool quietly" with scenarios {
  with_tool(() => {
    process = start_command("pendulum ada")
    process.close_output()
    expect process.wait_for_exit(1m) == 141
  })
}
