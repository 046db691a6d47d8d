// These tests run the real main on a simulated machine.
import shlex
import server/scenarios { CommandResult, run_command, start_command, write_file }
import ./helpers

fn with_tool(scene: fn()) { scenarios.run(main, autostart: false, scene) }

const ada_heading =
  "Pendulum of ada\n  angle'' + 0.503833 angle' + sin(angle) = push cos(0.666382 t)\n"

test "pendulum prints the student's equation" with scenarios {
  with_tool(() => {
    expect run_command("pendulum ada") == CommandResult { stdout: ada_heading }
  })
}

test "a name with a curly apostrophe is shown with its own pendulum" with scenarios {
  heading = "Pendulum of O’Brien\n  angle'' + 0.500440 angle' + sin(angle) = push cos(0.666416 t)\n"
  with_tool(() => {
    expect run_command("pendulum O’Brien") == CommandResult { stdout: heading }
  })
}

test "every command shows the pendulum of the account that's named" with scenarios {
  heading = "Pendulum of Grace\n  angle'' + 0.504420 angle' + sin(angle) = push cos(0.668698 t)\n"
  with_tool(() => {
    expect run_command("pendulum Grace").stdout == heading

    // At this push, ada's pendulum has period 4.
    for command in ["probe Grace 1.087", "diagram Grace --from 1.087 --to 1.087"] {
      output = run_command(command).stdout
      expect output.starts_with(heading) and output.contains(" period 2")
    }
  })
}

test "probe prints the verdict and its evidence" with scenarios {
  evidence = """
    Push 1.08000: period 2

    steps per push  pushes discarded  period  separation rate  slowest stretch
                64               256       2           -1.053           -1.053
               128               256       2           -1.053           -1.053

    after push      angle     speed
           257  -0.356555  2.003898
           258  -0.106687  1.906885

    """

  with_tool(() => {
    expect run_command("probe ada 1.08") == CommandResult { stdout: "{ada_heading}\n{evidence}" }
    expect run_command("probe ada 1.105").stdout.contains("Push 1.10500: chaotic\n")
  })
}

fn expect_ada_output(command: Str, below_heading: Str) {
  with_tool(() => {
    expect run_command(command) == CommandResult { stdout: "{ada_heading}\n{below_heading}" }
  })
}

test "the rate of period 3 climbs steadily to zero before it doubles" with scenarios {
  drawn = """
             angle after a push (rad)
             -0.892      -0.464      -0.037
    push     +--------------+-------------+  motion       rate
    1.09641  o                 o          o  period 3   -0.044
    1.09642  o                 o          o  period 3   -0.036
    1.09643  o                 o          o  period 3   -0.029
    1.09644  o                 o          o  period 3   -0.021
    1.09645  o                 o          o  period 3   -0.014
    1.09646  o                 o          o  period 3   -0.007

    o repeating   . : # chaotic, from rare to frequent   ? undecided
    rate: nearby starts separate by a factor of e^rate with each push

    """

  expect_ada_output("diagram ada --from 1.09641 --to 1.09646 --step 0.00001 --width 30", drawn)
}

test "both of probe's columns give a cycle's rate over whole cycles" with scenarios {
  evidence = """
    Push 1.09394: period 5

    steps per push  pushes discarded  period  separation rate  slowest stretch
                64               256       5           -0.044           -0.044
               128               256       5           -0.039           -0.039

    after push      angle     speed
           257  -0.045851  1.842304
           258  -0.724506  2.016859
           259  -0.189906  1.963666
           260  -0.082041  1.890873
           261  -0.348840  2.010086

    """

  expect_ada_output("probe ada 1.09394", evidence)
}

test "a cycle that settles late gets the rate of its last stretch's whole cycles" with scenarios {
  evidence = """
    Push 1.09648: period 6

    steps per push  pushes discarded  period  separation rate  slowest stretch
                64               768       6           -0.011           -0.011
               128               768       6           -0.013           -0.013

    after push      angle     speed
           769  -0.896087  1.989739
           770  -0.364767  2.015273
           771  -0.036920  1.824215
           772  -0.888703  1.991306
           773  -0.354479  2.013512
           774  -0.036675  1.823545

    """

  expect_ada_output("probe ada 1.09648", evidence)
}

test "step sizes that disagree each get the rate of their own cycle" with scenarios {
  evidence = """
    Push 1.09690: undecided

    steps per push  pushes discarded  period  separation rate  slowest stretch
                64               256      15           -0.051           -0.051
               128               256      30           -0.079           -0.079

    after push      angle     speed
           257  -0.362077  2.015058
           258  -0.035779  1.821455
           259  -0.915602  1.985690
           260  -0.389354  2.019255
           261  -0.036981  1.824684
           262  -0.879984  1.993354
           263  -0.339177  2.010901
           264  -0.035526  1.820665

    """

  expect_ada_output("probe ada 1.09690", evidence)
}

test "a cycle far from a doubling gets its rate over whole cycles too" with scenarios {
  evidence = """
    Push 1.09070: period 6

    steps per push  pushes discarded  period  separation rate  slowest stretch
                64               256       6           -0.489           -0.489
               128               256       6           -0.427           -0.427

    after push      angle     speed
           257  -0.121107  1.923272
           258  -0.209465  1.969297
           259  -0.088532  1.895815
           260  -0.342997  2.007231
           261  -0.057112  1.859478
           262  -0.596829  2.024699

    """

  expect_ada_output("probe ada 1.09070", evidence)
}

test "a period that divides 256 has the rate of its whole stretch" with scenarios {
  evidence = """
    Push 1.08860: period 8

    steps per push  pushes discarded  period  separation rate  slowest stretch
                64               256       8           -0.248           -0.248
               128               256       8           -0.244           -0.244

    after push      angle     speed
           257  -0.295038  1.995580
           258  -0.068810  1.873955
           259  -0.500255  2.023321
           260  -0.090751  1.897632
           261  -0.345976  2.006649
           262  -0.065410  1.869882
           263  -0.530312  2.024138
           264  -0.101559  1.907173

    """

  expect_ada_output("probe ada 1.08860", evidence)
}

fn refusal(message: Str) -> CommandResult {
  CommandResult { exit_code: 2, stderr: "chaoslab: {message}\n" }
}

test "a push that can't be simulated as it's written is refused" with scenarios {
  with_tool(() => {
    for push in ["-0.1", "3.00001"] {
      expect run_command("probe ada {push}") == refusal("PUSH: must be from 0 to 3 (see --help)")
    }

    for push in ["1.000001", "nan", "hard"] {
      expect run_command("probe ada {push}")
        == refusal("PUSH has to be a number with at most 5 decimal places (see --help)")
    }
  })
}

test "diagram draws the range that's asked for" with scenarios {
  with_tool(() => {
    run = run_command("diagram ada --from 1.07 --to 1.09 --step 0.01 --width 30")
    expect run.exit_code == 0 and run.stdout.starts_with(ada_heading)
    rows = run.stdout.lines().filter(line => line.starts_with("1."))
    expect rows.map(row => "{row[..7]} {row[41..]}")
      == ["1.07000 period 1   -0.090", "1.08000 period 2   -1.053", "1.09000 chaotic    +0.185"]
  })
}

fn pushes_drawn(arguments: Str) -> List<Text> {
  run = run_command("diagram ada {arguments}")
  expect run.exit_code == 0
  run.stdout.lines().filter(line => line.get(1) == '.').map(line => copy line[..7])
}

test "a range with no step gets a round one" with scenarios {
  with_tool(() => {
    pushes = pushes_drawn("--from 0.1 --to 0.133")
    expect pushes.size == 67 and pushes[..2] == ["0.10000", "0.10050"] and pushes[66] == "0.13300"
  })
}

test "a sweep can reach the strongest push, and a step can be longer than the range"
    with scenarios {
  with_tool(() => {
    expect pushes_drawn("--from 0 --to 3 --step 3") == ["0.00000", "3.00000"]
    expect pushes_drawn("--from 3 --to 3 --step 92233720368547") == ["3.00000"]
  })
}

test "a long, wide diagram is drawn in full" with scenarios {
  with_tool(() => {
    run = run_command("diagram ada --from 0 --to 0.1 --step 0.001 --width 1000")
    rows = run.stdout.lines().filter(line => line.starts_with("0."))
    expect rows.size == 101
    expect rows.all(row => row[1011..].starts_with("period 1 "))
    expect rows[0][9] == 'o' and rows[100][1008] == 'o'
  })
}

test "a sweep that makes no sense is refused" with scenarios {
  with_tool(() => {
    expect run_command("diagram ada --from 1.1 --to 1")
      == refusal("--from is above --to (see --help)")
    expect run_command("diagram ada --from 1")
      == refusal("give both --from and --to, or neither (see --help)")
    expect run_command("diagram ada --step 0") == refusal("--step: must be above 0 (see --help)")
    expect run_command("diagram ada --width 23")
      == refusal("--width: must be from 24 to 1000 (see --help)")
  })
}

test "a roster that can't be used is refused before any work is done" with scenarios {
  answers = each("answers", "answers --brief")
  with_tool(() => {
    expect run_command("{answers} class") == refusal("\"class\": no such file or folder")

    write_file("class", [0xff, '\n'])
    expect run_command("{answers} class") == refusal("the roster isn't UTF-8 text")

    for input in ["", "\"\"\n \u{200b}\n\" \"\n"] {
      expect run_command("{answers} -", input: input) == refusal("the roster has no account names")
    }

    expect run_command("{answers} -", input: "ada\nAda\n")
      == refusal("lines 1 and 2 of the roster are the same account")
    expect run_command("{answers} -", input: "ada\t12\n")
      == refusal("line 1 of the roster has the control character U+0009")
  })
}

test "answers --brief prints only the answers, to four decimal places" with scenarios {
  set_time_limit(120s)
  stdout = """
    account  1 -> 2         2 -> 4         4 -> 8         8 -> 16        chaos
    emmy175  1.0701-1.0702  1.0832-1.0833  1.0860-1.0861  1.0866-1.0867  1.0870

    """

  with_tool(() => {
    expect run_command("answers - --brief", input: "emmy175\n") == CommandResult { stdout }
  })
}

test "--brief may come before the roster, whose blank lines are skipped" with scenarios {
  set_time_limit(120s)
  stdout = """
    account  1 -> 2         2 -> 4         4 -> 8         8 -> 16        chaos
    max77    1.0643-1.0644  1.0773-1.0774  1.0801-1.0802  1.0807-1.0808  1.0815

    """

  with_tool(() => {
    write_file("roster.txt", "\nmax77\n\n")
    expect run_command("answers --brief roster.txt") == CommandResult { stdout }
  })
}

test "a long name widens the brief table's first column" with scenarios {
  set_time_limit(120s)
  stdout = """
    account             1 -> 2         2 -> 4         4 -> 8         8 -> 16        chaos
    Edward Lorenz 4189  1.0723-1.0724  1.0854-1.0855  1.0882-1.0883  1.0888-1.0889  1.0900

    """

  with_tool(() => {
    write_file("roster.txt", "Edward Lorenz 4189\r\n")
    expect run_command("answers roster.txt --brief") == CommandResult { stdout }
  })
}

test "the brief table measures a name in columns, not bytes" with scenarios {
  set_time_limit(120s)
  stdout = """
    account    1 -> 2         2 -> 4         4 -> 8         8 -> 16        chaos
    Émilie389  1.0640-1.0641  1.0770-1.0771  1.0798-1.0799  1.0804-1.0805  1.0815

    """

  with_tool(() => {
    expect run_command("answers --brief -", input: "Émilie389") == CommandResult { stdout }
  })
}

test "the brief table rounds outward, even where the nearest value is inside" with scenarios {
  set_time_limit(120s)

  // In the full table, grace's first bracket is 1.07866-1.07874, and ada's is 1.07239-1.07246.
  stdout = """
    account  1 -> 2         2 -> 4         4 -> 8         8 -> 16        chaos
    Grace    1.0786-1.0788  1.0919-1.0920  1.0947-1.0948  1.0953-1.0954  1.0960
    ada      1.0723-1.0725  1.0854-1.0855  1.0882-1.0883  1.0888-1.0889  1.0900

    """

  with_tool(() => {
    expect run_command("answers - --brief", input: "Grace\nada\n") == CommandResult { stdout }
  })
}

test "--brief refuses a repeated account, and only answers takes it" with scenarios {
  with_tool(() => {
    expect run_command("answers - --brief", input: "max77\nMAX77\n")
      == refusal("lines 1 and 2 of the roster are the same account")

    expect run_command("answers --help").stdout.contains("--brief")
    for command in ["pendulum max77", "diagram max77", "probe max77 1", "mark roster sheet"] {
      expect run_command("{command} --brief") == refusal("unknown option --brief (see --help)")
    }
  })
}

const every_heading = "account,1 -> 2,2 -> 4,4 -> 8,8 -> 16,chaos\n"

test "mark gives every student a line, and says whose bracket was borrowed" with scenarios {
  set_time_limit(120s)
  rows = """
    grace,1.078-1.079,1.08544-1.08547,1.0945-1.095,,1.09000
    ada,1.07239-1.07246,1.08544-1.08547,1.08824-1.08826,1.08884-1.08885,1.09000

    """

  stdout = """
    account  1 -> 2  2 -> 4  4 -> 8  8 -> 16  chaos  score
    ada      right   right   right   right    right  5
    grace    right   wrong   right   blank    wrong  2
    alan     blank   blank   blank   blank    blank  0

    grace, 2 -> 4, wrong: 1.08544 is period 2, 1.08547 is period 2; right for ada
    grace, chaos, wrong: 1.09000 is period 2

    """

  with_tool(() => {
    write_file("roster.txt", "ada\ngrace\nalan\n")
    write_file("sheet.csv", "{every_heading}{rows}")
    expect run_command("mark roster.txt sheet.csv") == CommandResult { stdout }
  })
}

test "mark reads a spreadsheet's CSV, and warns of a row that names nobody" with scenarios {
  set_time_limit(120s)
  rows = [
    "\u{feff}Time,Chaos,Account,1->2",
    "9:00,1.09,ada,1.07-1.071",
    "9:05,,GRACE ,\" 1.078 – 1.079\"",
    ",,,",
    "9:10,1.09,adda,1.072-1.073",
    "\"9:15, sorry\",,ADA,1.0723-1.0725",
  ]

  stdout = """
    account  1 -> 2  chaos  score
    Ada      right   blank  1
    grace    right   blank  1

    """

  stderr = """
    chaoslab: column 1 is ignored, since it isn't a question: Time
    chaoslab: row 5 is left out, since adda isn't on the roster

    """

  with_tool(() => {
    write_file("roster.txt", "Ada\ngrace\n")
    expect run_command("mark roster.txt -", input: "{rows.join("\r\n")}\r\n")
      == CommandResult { stdout, stderr }
  })
}

fn expect_ada_marks(options: Str, cells: Str, stdout: Str) {
  with_tool(() => {
    write_file("sheet.csv", "{every_heading}ada,{cells}\n")
    expect run_command("mark - sheet.csv {options}", input: "ada\n") == CommandResult { stdout }
  })
}

test "the needed verdicts aren't enough if an answer is far or wide" with scenarios {
  set_time_limit(120s)
  stdout = """
    account  1 -> 2  2 -> 4  4 -> 8  8 -> 16     chaos  score
    ada      right   far     wide    unreadable  far    1

    ada, 2 -> 4, far: 1.46000 is period 2, 1.47000 is period 4
    ada, 4 -> 8, wide: 1.08750 is period 4, 1.08851 is period 8
    ada, chaos, far: 1.09101 is chaotic

    """

  expect_ada_marks("", "1.072-1.073,1.46-1.47,1.0875-1.08851,1.0889-1.0888,1.09101", stdout)
}

test "mark takes a tolerance, and accepts chaos before the table's" with scenarios {
  set_time_limit(120s)
  stdout = """
    account  1 -> 2     2 -> 4  4 -> 8  8 -> 16  chaos  score
    ada      undecided  wide    wrong   right    right  2

    ada, 1 -> 2, undecided: 1.07240 is undecided, 1.07250 is period 2
    ada, 2 -> 4, wide: 1.08500 is period 2, 1.08600 is period 4
    ada, 4 -> 8, wrong: 1.08825 is undecided, 1.08900 is period 32

    """

  cells = "1.0724-1.0725,1.085-1.086,1.08825-1.089,1.0888-1.0889,1.0892"
  expect_ada_marks("--within 0.0002", cells, stdout)
}

test "mark prints CSV for a gradebook" with scenarios {
  set_time_limit(120s)
  written = """
    chaos,account,1 -> 2
    1.091,ada,1.072-1.072391
    "1,083","lovelace,  ada",1.066-1.0665

    """

  stdout = """
    account,1 -> 2,chaos,score
    "Lovelace, Ada",right,unreadable,1
    ada,unreadable,right,1

    """

  with_tool(() => {
    write_file("roster.txt", "Lovelace, Ada\nada\n")
    write_file("sheet.csv", written)
    expect run_command("mark roster.txt sheet.csv --csv") == CommandResult { stdout }
  })
}

test "a roster's quoted name gets its own answers" with scenarios {
  set_time_limit(120s)
  stdout = """
    account        1 -> 2         2 -> 4         4 -> 8         8 -> 16        chaos
    Lovelace, Ada  1.0660-1.0662  1.0791-1.0792  1.0819-1.0820  1.0825-1.0826  1.0830

    """

  with_tool(() => {
    write_file("roster.csv", "\u{feff}\"Lovelace, Ada\"\r\n\"\"\r\n")
    expect run_command("answers roster.csv --brief") == CommandResult { stdout }
  })
}

test "a roster's quoted names are matched with the sheet's rows" with scenarios {
  set_time_limit(120s)
  names: List<Text> = [`"Lovelace, Ada"`, ` "grace" `, `"Ada ""Countess"" King"`, `"Doc" Brown`]
  rows: List<Text> = [
    "account,1 -> 2",
    `"Lovelace, Ada",1.066-1.0665`,
    "grace,1.078-1.079",
    `"ada ""countess"" king",1.04-1.041`,
    `"""Doc"" Brown",?`,
  ]

  marked: List<Text> = [
    "account,1 -> 2,score",
    `"Lovelace, Ada",right,1`,
    "grace,right,1",
    `"Ada ""Countess"" King",wrong,0`,
    `"""Doc"" Brown",unreadable,0`,
  ]

  with_tool(() => {
    write_file("roster.txt", "{names.join("\n")}\n")
    write_file("sheet.csv", "{rows.join("\n")}\n")
    expect run_command("mark roster.txt sheet.csv --csv")
      == CommandResult { stdout: "{marked.join("\n")}\n" }
  })
}

test "a heading may have any arrow, and one that's ignored gets a warning" with scenarios {
  set_time_limit(120s)
  stdout = """
    account  1 -> 2  2 -> 4  4 -> 8  score
    ada      right   right   right   3

    """

  stderr = "chaoslab: column 5 is ignored, since it isn't a question: caos\n"
  with_tool(() => {
    write_file("roster.txt", "ada\n")
    write_file(
      "sheet.csv",
      "account,1 → 2,2 –> 4,4—>8,caos\nada,1.072-1.073,1.085-1.086,1.088-1.0885,1.09\n",
    )

    expect run_command("mark roster.txt sheet.csv") == CommandResult { stdout, stderr }
  })
}

test "a pasted name with a direction mark keeps its row, and is shown without the mark"
    with scenarios {
  set_time_limit(120s)
  with_tool(() => {
    for name in ["Ada", "Ada\u{200f}"] {
      write_file("roster.txt", "{name}\n")
      write_file("sheet.csv", "account,chaos\nada,1.08\nada\u{200e},1.09\n")
      expect run_command("mark roster.txt sheet.csv")
        == CommandResult { stdout: "account  chaos  score\nAda      right  1\n" }
    }
  })
}

test "a roster's refusal names the pasted character" with scenarios {
  with_tool(() => {
    expect run_command("answers -", input: "ada\ngra\u{202e}ce\n")
      == refusal("line 2 of the roster has the control character U+202E")
  })
}

test "a pasted name that looks blank is refused as blank" with scenarios {
  with_tool(() => {
    expect run_command("pendulum \u{200b}") == refusal("ACCOUNT: is blank (see --help)")
  })
}

test "a doubling in a window of chaos is far, even within the tolerance" with scenarios {
  set_time_limit(120s)
  stdout = """
    account  4 -> 8  8 -> 16  chaos  score
    rv176    right   far      right  2

    rv176, 8 -> 16, far: 1.08327 is period 8, 1.08328 is period 16

    """

  with_tool(() => {
    write_file("roster.txt", "rv176\n")
    write_file(
      "sheet.csv",
      "account,4 -> 8,8 -> 16,chaos\nrv176,1.079-1.0802,1.08327-1.08328,1.083\n",
    )
    expect run_command("mark roster.txt sheet.csv --within 0.002") == CommandResult { stdout }
  })
}

test "invisible characters in an answer don't make it unreadable" with scenarios {
  set_time_limit(120s)
  stdout = """
    account  1 -> 2  chaos  score
    Ada      right   right  2

    """

  rows = "ada,,1.08\nada\u{200e},\u{200e}1.072\u{2060}-1.0\u{200b}73,1.09\u{200b}\n"
  with_tool(() => {
    write_file("roster.txt", "Ada\u{200f}\n")
    write_file("sheet.csv", "account,1 -> 2,chaos\n{rows}")
    expect run_command("mark roster.txt sheet.csv") == CommandResult { stdout }
  })
}

const commands_with_a_name: [Str] = ["pendulum #", "probe # 1", "diagram # --from 1 --to 1"]

fn run_named(command: Str, name: Str) -> CommandResult {
  run_command(command.replace("#", shlex.join([name])))
}

test "a direction mark on the command line changes nothing that's printed" with scenarios {
  command = each(commands_with_a_name)
  with_tool(() => {
    plain = run_named(command, "ada")
    expect plain.stdout.starts_with(ada_heading)
    for mark in helpers.direction_marks {
      expect run_named(command, "{mark}a{mark}da{mark}") == plain
    }
  })
}

test "a name on the command line that has nothing to see is called blank" with scenarios {
  command = each(commands_with_a_name)
  with_tool(() => {
    for name in ["", " ", "\t", "\u{a0}\u{feff}", "\u{200e}", "\u{202e}"] {
      expect run_named(command, name) == refusal("ACCOUNT: is blank (see --help)")
    }
  })
}

test "wherever a name is refused, the message gives its first barred character" with scenarios {
  set_time_limit(120s)
  barred = (
    helpers.chars_with("Cc") + helpers.chars_with("White_Space") + helpers.invisible_chars()
  ).filter(c => helpers.is_barred(c))

  with_tool(() => {
    var rows = "account,chaos\n", endings = List<Text>()
    for c in barred + ['\u{10fe80}'] {
      name: Text = "\u{200e}a{c}d\u{7}a"
      reason = "has the control character U+{Int(c).hex(4).upper_ascii()}"
      rows.add("\"{name}\",1\n")
      endings.push("isn't on the roster, and {reason}")

      // In a simulated argument, U+10FE80 stands for the byte 0x80, and there can be no U+0000.
      if c == '\u{10fe80}' {
        expect run_named("pendulum #", name) == refusal("ACCOUNT: isn't UTF-8 text (see --help)")
      } else if c != '\u{0}' {
        expect run_named("pendulum #", name) == refusal("ACCOUNT: {reason} (see --help)")
      }

      if c != '\n' {
        expect run_command("answers -", input: name) == refusal("line 1 of the roster {reason}")
      }
    }

    write_file("sheet.csv", rows)
    run = run_command("mark - sheet.csv", input: "ada")
    expect run.exit_code == 0 and run.stderr.lines().size == endings.size
    for i, warning in run.stderr.lines() { expect warning.ends_with(endings[i]) }
  })
}

test "a sheet that can't be used is refused, with no marks and no warnings" with scenarios {
  cases: List<(List<u8>, Text)> = [
    (concat(["name,chaos\nada,1.09\n"]), "the sheet's first row has no account heading"),
    (concat(["account,notes\n"]), "the sheet's first row has no question, such as 1 -> 2 or chaos"),
    (concat(["account,chaos,Chaos\n"]), "the sheet has the heading chaos twice"),
    (
      concat(["account,chaos\nada,1.09\ngrace,1,096\n"]),
      "row 3 of the sheet should have 2 cells, like the headings, but has 3",
    ),
    (
      concat(["account,chaos\nnobody,1.09\nada,\"1.09\n"]),
      "line 3 of the sheet isn't CSV: a quote isn't closed",
    ),
    (concat(["account,notes,1 → 2,1 -> 2\n"]), `the sheet has the heading "1 -> 2" twice`),
    (
      concat(["account,chaos,notes\nada,1.09\n"]),
      "row 2 of the sheet should have 3 cells, like the headings, but has 2",
    ),
    (concat(["account,chaos\nada,1.09", [0x96]]), "the sheet isn't UTF-8 text"),
  ]

  with_tool(() => {
    write_file("roster.txt", "ada\ngrace\n")
    for (contents, message) in cases {
      write_file("sheet.csv", contents)
      expect run_command("mark roster.txt sheet.csv") == refusal(message)
    }
  })
}

test "mark refuses a bad command line or roster" with scenarios {
  with_tool(() => {
    write_file("roster.txt", "ada\n")
    expect run_command("mark roster.txt sheet.csv")
      == refusal("\"sheet.csv\": no such file or folder")

    write_file("sheet.csv", "account,chaos\nada,1.09\n")
    for within in ["0.0001", "0.00019", "0.01001"] {
      expect run_command("mark roster.txt sheet.csv --within {within}")
        == refusal("--within: must be from 0.0002 to 0.01 (see --help)")
    }

    expect run_command("mark - -", input: "ada\n")
      == refusal("the roster and the sheet can't both be standard input")
    expect run_command("mark - sheet.csv", input: "ada\nAda\n")
      == refusal("lines 1 and 2 of the roster are the same account")
  })
}

test "answers prints the full table and its legend" with scenarios {
  set_time_limit(120s)
  stdout = """
    account  damping   rhythm    1 -> 2           2 -> 4           4 -> 8           8 -> 16          ratio  chaos    rates
    ada      0.503833  0.666382  1.07239-1.07246  1.08544-1.08547  1.08824-1.08826  1.08884-1.08885  4.7    1.09000  +0.189 +0.185

    1 -> 2   the period is 1 at the first push and 2 at the second, and undecided in between
    ratio    how many times longer period 2 lasts than period 4 (Feigenbaum's constant is 4.669)
    chaos    the first chaotic push in the student's diagram. A finer sweep may find an earlier one
    rates    how quickly nearby starts separate there, per push, at the coarse and fine step sizes

    """

  with_tool(() => {
    expect run_command("answers -", input: "ada\n") == CommandResult { stdout }
  })
}

test "the narrowest diagram shows an undecided push among the cycles" with scenarios {
  drawn = """
             angle after a push (rad)
             -0.524   -0.295   -0.066
    push     +-----------+----------+  motion       rate
    1.07240                  ?         undecided  -0.001
    1.07640             o        o     period 2   -0.428
    1.08040          o            o    period 2   -0.845
    1.08440        o               o   period 2   -0.096
    1.08840  oo       o o         ooo  period 8   -0.082

    o repeating   . : # chaotic, from rare to frequent   ? undecided
    rate: nearby starts separate by a factor of e^rate with each push

    """

  expect_ada_output("diagram ada --from 1.0724 --to 1.0895 --step 0.004 --width 24", drawn)
}

test "a run that never settles shows the mean and the least of its stretches" with scenarios {
  evidence = """
    Push 1.07240: undecided

    steps per push  pushes discarded  period  separation rate  slowest stretch
                64              5888       -           -0.002           -0.002
               128              5888       -           -0.001           -0.001

    after push      angle     speed
          5889  -0.206957  1.959017
          5890  -0.206954  1.959015
          5891  -0.206957  1.959017
          5892  -0.206954  1.959015
          5893  -0.206957  1.959017
          5894  -0.206954  1.959015
          5895  -0.206957  1.959017
          5896  -0.206954  1.959015

    """

  expect_ada_output("probe ada 1.0724", evidence)
}

test "a name on the command line keeps its quotes" with scenarios {
  heading = "Pendulum of \"Ada\"\n  angle'' + 0.495931 angle' + sin(angle) = push cos(0.666125 t)\n"
  with_tool(() => {
    expect run_named("pendulum #", "\u{200e}\"Ada\"\u{200f}") == CommandResult { stdout: heading }
  })
}

test "a row with a refused name doesn't replace the student's own" with scenarios {
  set_time_limit(120s)
  stdout = "account  1 -> 2  score\nada      right   1\n"
  stderr = """
    chaoslab: column 3 is ignored, since it isn't a question: Notes
    chaoslab: row 3 is left out, since "\\xe2\\x80\\xaeada" isn't on the roster, and has the control character U+202E

    """

  with_tool(() => {
    write_file("roster.txt", "ada\n")
    write_file(
      "sheet.csv",
      "account,1 -> 2,Notes\nada,1.072-1.073,\n\u{202e}ada,1.07-1.071,again\n",
    )
    expect run_command("mark roster.txt sheet.csv") == CommandResult { stdout, stderr }
  })
}

test "a reader that goes away ends the tool quietly" with scenarios {
  with_tool(() => {
    process = start_command("pendulum ada")
    process.close_output()
    expect process.wait_for_exit(1m) == 141
  })
}
