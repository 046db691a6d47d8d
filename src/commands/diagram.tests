import server/scenarios { run_command }
import ../main { ada_heading, expect_ada_output, refused_with, with_tool }

fn pushes_drawn(arguments: Str) -> List<Text> {
  run = run_command("diagram ada {arguments}")
  expect run.exit_code == 0
  run.stdout.lines().filter(line => line.get(1) == '.').map(line => copy line[..7])
}

test "diagram draws the range that's asked for" with scenarios {
  with_tool(() => {
    run = run_command("diagram ada --from 1.07 --to 1.09 --step 0.01 --width 30")
    expect run.exit_code == 0 and run.stdout.starts_with(ada_heading)
    rows = run.stdout.lines().filter(line => line.starts_with("1."))
    expect rows.map(row => "{row[..7]} {row[41..]}")
      == ["1.07000 period 1   -0.090", "1.08000 period 2   -1.053", "1.09000 chaotic    +0.185"]
  })
}

test "a range with no step gets a round one" with scenarios {
  with_tool(() => {
    pushes = pushes_drawn("--from 0.1 --to 0.133")
    expect pushes.size == 67 and pushes[..2] == ["0.10000", "0.10050"] and pushes[66] == "0.13300"
  })
}

test "a sweep can reach the strongest push, and a step can be longer than the range"
    with scenarios {
  with_tool(() => {
    expect pushes_drawn("--from 0 --to 3 --step 3") == ["0.00000", "3.00000"]
    expect pushes_drawn("--from 3 --to 3 --step 92233720368547") == ["3.00000"]
  })
}

test "the narrowest diagram shows an undecided push among the cycles" with scenarios {
  drawn = """
             angle after a push (rad)
             -0.524   -0.295   -0.066
    push     +-----------+----------+  motion       rate
    1.07240                  ?         undecided  -0.001
    1.07640             o        o     period 2   -0.428
    1.08040          o            o    period 2   -0.845
    1.08440        o               o   period 2   -0.096
    1.08840  oo       o o         ooo  period 8   -0.082

    o repeating   . : # chaotic, from rare to frequent   ? undecided
    rate: nearby starts separate by a factor of e^rate with each push

    """

  expect_ada_output("diagram ada --from 1.0724 --to 1.0895 --step 0.004 --width 24", drawn)
}

test "a long, wide diagram is drawn in full" with scenarios {
  with_tool(() => {
    run = run_command("diagram ada --from 0 --to 0.1 --step 0.001 --width 1000")
    rows = run.stdout.lines().filter(line => line.starts_with("0."))
    expect rows.size == 101
    expect rows.all(row => row[1011..].starts_with("period 1 "))
    expect rows[0][9] == 'o' and rows[100][1008] == 'o'
  })
}

test "the rate of period 3 climbs steadily to zero before it doubles" with scenarios {
  drawn = """
             angle after a push (rad)
             -0.892      -0.464      -0.037
    push     +--------------+-------------+  motion       rate
    1.09641  o                 o          o  period 3   -0.044
    1.09642  o                 o          o  period 3   -0.036
    1.09643  o                 o          o  period 3   -0.029
    1.09644  o                 o          o  period 3   -0.021
    1.09645  o                 o          o  period 3   -0.014
    1.09646  o                 o          o  period 3   -0.007

    o repeating   . : # chaotic, from rare to frequent   ? undecided
    rate: nearby starts separate by a factor of e^rate with each push

    """

  expect_ada_output("diagram ada --from 1.09641 --to 1.09646 --step 0.00001 --width 30", drawn)
}

test "a sweep that makes no sense is refused" with scenarios {
  with_tool(() => {
    expect run_command("diagram ada --from 1.1 --to 1")
      == refused_with("--from is above --to (see --help)")
    expect run_command("diagram ada --from 1")
      == refused_with("give both --from and --to, or neither (see --help)")
    expect run_command("diagram ada --step 0")
      == refused_with("--step: must be above 0 (see --help)")
    expect run_command("diagram ada --width 23")
      == refused_with("--width: must be from 24 to 1000 (see --help)")
  })
}
