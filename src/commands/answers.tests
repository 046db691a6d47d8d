import server/scenarios { CommandResult, run_command, write_file }
import ../main { refused_with, with_tool }

test "answers prints the full table and its legend" with scenarios {
  set_time_limit(120s)
  stdout = """
    account  damping   rhythm    1 -> 2           2 -> 4           4 -> 8           8 -> 16          ratio  chaos    rates
    ada      0.503833  0.666382  1.07239-1.07246  1.08544-1.08547  1.08824-1.08826  1.08884-1.08885  4.7    1.09000  +0.189 +0.185

    1 -> 2   the period is 1 at the first push and 2 at the second, and undecided in between
    ratio    how many times longer period 2 lasts than period 4 (Feigenbaum's constant is 4.669)
    chaos    the first chaotic push in the student's diagram. A finer sweep may find an earlier one
    rates    how quickly nearby starts separate there, per push, at the coarse and fine step sizes

    """

  with_tool(() => {
    expect run_command("answers -", input: "ada\n") == CommandResult { stdout }
  })
}

test "answers --brief prints only the answers, to four decimal places" with scenarios {
  set_time_limit(120s)
  stdout = """
    account  1 -> 2         2 -> 4         4 -> 8         8 -> 16        chaos
    emmy175  1.0701-1.0702  1.0832-1.0833  1.0860-1.0861  1.0866-1.0867  1.0870

    """

  with_tool(() => {
    expect run_command("answers - --brief", input: "emmy175\n") == CommandResult { stdout }
  })
}

test "the brief table rounds outward, even where the nearest value is inside" with scenarios {
  set_time_limit(120s)

  // In the full table, grace's first bracket is 1.07866-1.07874, and ada's is 1.07239-1.07246.
  stdout = """
    account  1 -> 2         2 -> 4         4 -> 8         8 -> 16        chaos
    Grace    1.0786-1.0788  1.0919-1.0920  1.0947-1.0948  1.0953-1.0954  1.0960
    ada      1.0723-1.0725  1.0854-1.0855  1.0882-1.0883  1.0888-1.0889  1.0900

    """

  with_tool(() => {
    expect run_command("answers - --brief", input: "Grace\nada\n") == CommandResult { stdout }
  })
}

test "a long name widens the brief table's first column" with scenarios {
  set_time_limit(120s)
  stdout = """
    account             1 -> 2         2 -> 4         4 -> 8         8 -> 16        chaos
    Edward Lorenz 4189  1.0723-1.0724  1.0854-1.0855  1.0882-1.0883  1.0888-1.0889  1.0900

    """

  with_tool(() => {
    write_file("roster.txt", "Edward Lorenz 4189\r\n")
    expect run_command("answers roster.txt --brief") == CommandResult { stdout }
  })
}

test "the brief table measures a name in columns, not bytes" with scenarios {
  set_time_limit(120s)
  stdout = """
    account    1 -> 2         2 -> 4         4 -> 8         8 -> 16        chaos
    Émilie389  1.0640-1.0641  1.0770-1.0771  1.0798-1.0799  1.0804-1.0805  1.0815

    """

  with_tool(() => {
    expect run_command("answers --brief -", input: "Émilie389") == CommandResult { stdout }
  })
}

test "--brief may come before the roster, whose blank lines are skipped" with scenarios {
  set_time_limit(120s)
  stdout = """
    account  1 -> 2         2 -> 4         4 -> 8         8 -> 16        chaos
    max77    1.0643-1.0644  1.0773-1.0774  1.0801-1.0802  1.0807-1.0808  1.0815

    """

  with_tool(() => {
    write_file("roster.txt", "\nmax77\n\n")
    expect run_command("answers --brief roster.txt") == CommandResult { stdout }
  })
}

test "a roster's quoted name gets its own answers" with scenarios {
  set_time_limit(120s)
  stdout = """
    account        1 -> 2         2 -> 4         4 -> 8         8 -> 16        chaos
    Lovelace, Ada  1.0660-1.0662  1.0791-1.0792  1.0819-1.0820  1.0825-1.0826  1.0830

    """

  with_tool(() => {
    write_file("roster.csv", "\u{feff}\"Lovelace, Ada\"\r\n\"\"\r\n")
    expect run_command("answers roster.csv --brief") == CommandResult { stdout }
  })
}

test "a roster that can't be used is refused before any work is done" with scenarios {
  answers = each("answers", "answers --brief")
  with_tool(() => {
    expect run_command("{answers} class") == refused_with("\"class\": no such file or folder")

    write_file("class", [0xff, '\n'])
    expect run_command("{answers} class") == refused_with("the roster isn't UTF-8 text")

    for input in ["", "\"\"\n \u{200b}\n\" \"\n"] {
      expect run_command("{answers} -", input: input)
        == refused_with("the roster has no account names")
    }

    expect run_command("{answers} -", input: "ada\nAda\n")
      == refused_with("lines 1 and 2 of the roster are the same account")
    expect run_command("{answers} -", input: "ada\t12\n")
      == refused_with("line 1 of the roster has the control character U+0009")
  })
}

test "a roster's refusal names the pasted character" with scenarios {
  with_tool(() => {
    expect run_command("answers -", input: "ada\ngra\u{202e}ce\n")
      == refused_with("line 2 of the roster has the control character U+202E")
  })
}

test "--brief refuses a repeated account, and only answers takes it" with scenarios {
  with_tool(() => {
    expect run_command("answers - --brief", input: "max77\nMAX77\n")
      == refused_with("lines 1 and 2 of the roster are the same account")

    expect run_command("answers --help").stdout.contains("--brief")
    for command in ["pendulum max77", "diagram max77", "probe max77 1", "mark roster sheet"] {
      expect run_command("{command} --brief") == refused_with("unknown option --brief (see --help)")
    }
  })
}
