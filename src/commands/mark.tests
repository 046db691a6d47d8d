import server/scenarios { CommandResult, run_command, write_file }
import ../main { refused_with, with_tool }

const every_heading = "account,1 -> 2,2 -> 4,4 -> 8,8 -> 16,chaos\n"

// A roster and a sheet, which `mark` is given as files unless `piped` names one.
data Class { roster: Text, sheet: Text, piped: Piped = :neither }

type Piped = neither | roster | sheet

fn Class.expect_marks(self, stdout: Str, stderr: Str = "", options: Str = "") {
  with_tool(() => {
    write_file("roster.txt", @roster)
    write_file("sheet.csv", @sheet)
    run = match @piped {
      :neither => run_command("mark roster.txt sheet.csv {options}")
      :roster => run_command("mark - sheet.csv {options}", input: @roster)
      :sheet => run_command("mark roster.txt - {options}", input: @sheet)
    }

    expect run == CommandResult { stdout, stderr }
  })
}

fn ada_alone(cells: Str) -> Class {
  Class { roster: "ada\n", sheet: "{every_heading}ada,{cells}\n", piped: :roster }
}

test "mark gives every student a line, and says whose bracket was borrowed" with scenarios {
  set_time_limit(120s)
  rows = """
    grace,1.078-1.079,1.08544-1.08547,1.0945-1.095,,1.09000
    ada,1.07239-1.07246,1.08544-1.08547,1.08824-1.08826,1.08884-1.08885,1.09000

    """

  stdout = """
    account  1 -> 2  2 -> 4  4 -> 8  8 -> 16  chaos  score
    ada      right   right   right   right    right  5
    grace    right   wrong   right   blank    wrong  2
    alan     blank   blank   blank   blank    blank  0

    grace, 2 -> 4, wrong: 1.08544 is period 2, 1.08547 is period 2; right for ada
    grace, chaos, wrong: 1.09000 is period 2

    """

  class = Class { roster: "ada\ngrace\nalan\n", sheet: "{every_heading}{rows}" }
  class.expect_marks(stdout)
}

test "the needed verdicts aren't enough if an answer is far or wide" with scenarios {
  set_time_limit(120s)
  stdout = """
    account  1 -> 2  2 -> 4  4 -> 8  8 -> 16     chaos  score
    ada      right   far     wide    unreadable  far    1

    ada, 2 -> 4, far: 1.46000 is period 2, 1.47000 is period 4
    ada, 4 -> 8, wide: 1.08750 is period 4, 1.08851 is period 8
    ada, chaos, far: 1.09101 is chaotic

    """

  ada_alone("1.072-1.073,1.46-1.47,1.0875-1.08851,1.0889-1.0888,1.09101").expect_marks(stdout)
}

test "mark takes a tolerance, and accepts chaos before the table's" with scenarios {
  set_time_limit(120s)
  stdout = """
    account  1 -> 2     2 -> 4  4 -> 8  8 -> 16  chaos  score
    ada      undecided  wide    wrong   right    right  2

    ada, 1 -> 2, undecided: 1.07240 is undecided, 1.07250 is period 2
    ada, 2 -> 4, wide: 1.08500 is period 2, 1.08600 is period 4
    ada, 4 -> 8, wrong: 1.08825 is undecided, 1.08900 is period 32

    """

  cells = "1.0724-1.0725,1.085-1.086,1.08825-1.089,1.0888-1.0889,1.0892"
  ada_alone(cells).expect_marks(stdout, options: "--within 0.0002")
}

test "a doubling in a window of chaos is far, even within the tolerance" with scenarios {
  set_time_limit(120s)
  stdout = """
    account  4 -> 8  8 -> 16  chaos  score
    rv176    right   far      right  2

    rv176, 8 -> 16, far: 1.08327 is period 8, 1.08328 is period 16

    """

  class = Class {
    roster: "rv176\n",
    sheet: "account,4 -> 8,8 -> 16,chaos\nrv176,1.079-1.0802,1.08327-1.08328,1.083\n",
  }

  class.expect_marks(stdout, options: "--within 0.002")
}

test "invisible characters in an answer don't make it unreadable" with scenarios {
  set_time_limit(120s)
  stdout = """
    account  1 -> 2  chaos  score
    Ada      right   right  2

    """

  rows = "ada,,1.08\nada\u{200e},\u{200e}1.072\u{2060}-1.0\u{200b}73,1.09\u{200b}\n"
  class = Class { roster: "Ada\u{200f}\n", sheet: "account,1 -> 2,chaos\n{rows}" }
  class.expect_marks(stdout)
}

test "mark prints CSV for a gradebook" with scenarios {
  set_time_limit(120s)
  written = """
    chaos,account,1 -> 2
    1.091,ada,1.072-1.072391
    "1,083","lovelace,  ada",1.066-1.0665

    """

  stdout = """
    account,1 -> 2,chaos,score
    "Lovelace, Ada",right,unreadable,1
    ada,unreadable,right,1

    """

  class = Class { roster: "Lovelace, Ada\nada\n", sheet: written }
  class.expect_marks(stdout, options: "--csv")
}

test "mark reads a spreadsheet's CSV, and warns of a row that names nobody" with scenarios {
  set_time_limit(120s)
  rows = [
    "\u{feff}Time,Chaos,Account,1->2",
    "9:00,1.09,ada,1.07-1.071",
    "9:05,,GRACE ,\" 1.078 – 1.079\"",
    ",,,",
    "9:10,1.09,adda,1.072-1.073",
    "\"9:15, sorry\",,ADA,1.0723-1.0725",
  ]

  stdout = """
    account  1 -> 2  chaos  score
    Ada      right   blank  1
    grace    right   blank  1

    """

  stderr = """
    chaoslab: column 1 is ignored, since it isn't a question: Time
    chaoslab: row 5 is left out, since adda isn't on the roster

    """

  class = Class { roster: "Ada\ngrace\n", sheet: "{rows.join("\r\n")}\r\n", piped: :sheet }
  class.expect_marks(stdout, stderr)
}

test "a heading may have any arrow, and one that's ignored gets a warning" with scenarios {
  set_time_limit(120s)
  stdout = """
    account  1 -> 2  2 -> 4  4 -> 8  score
    ada      right   right   right   3

    """

  stderr = "chaoslab: column 5 is ignored, since it isn't a question: caos\n"
  class = Class {
    roster: "ada\n",
    sheet: "account,1 → 2,2 –> 4,4—>8,caos\nada,1.072-1.073,1.085-1.086,1.088-1.0885,1.09\n",
  }

  class.expect_marks(stdout, stderr)
}

test "a roster's quoted names are matched with the sheet's rows" with scenarios {
  set_time_limit(120s)
  names: List<Text> = [`"Lovelace, Ada"`, ` "grace" `, `"Ada ""Countess"" King"`, `"Doc" Brown`]
  rows: List<Text> = [
    "account,1 -> 2",
    `"Lovelace, Ada",1.066-1.0665`,
    "grace,1.078-1.079",
    `"ada ""countess"" king",1.04-1.041`,
    `"""Doc"" Brown",?`,
  ]

  marked: List<Text> = [
    "account,1 -> 2,score",
    `"Lovelace, Ada",right,1`,
    "grace,right,1",
    `"Ada ""Countess"" King",wrong,0`,
    `"""Doc"" Brown",unreadable,0`,
  ]

  class = Class { roster: "{names.join("\n")}\n", sheet: "{rows.join("\n")}\n" }
  class.expect_marks("{marked.join("\n")}\n", options: "--csv")
}

test "a pasted name with a direction mark keeps its row, and is shown without the mark"
    with scenarios {
  set_time_limit(120s)
  class = Class {
    roster: each("Ada\n", "Ada\u{200f}\n"),
    sheet: "account,chaos\nada,1.08\nada\u{200e},1.09\n",
  }

  class.expect_marks("account  chaos  score\nAda      right  1\n")
}

test "a row with a refused name doesn't replace the student's own" with scenarios {
  set_time_limit(120s)
  stdout = "account  1 -> 2  score\nada      right   1\n"
  stderr = """
    chaoslab: column 3 is ignored, since it isn't a question: Notes
    chaoslab: row 3 is left out, since "\\xe2\\x80\\xaeada" isn't on the roster, and has the control character U+202E

    """

  class = Class {
    roster: "ada\n",
    sheet: "account,1 -> 2,Notes\nada,1.072-1.073,\n\u{202e}ada,1.07-1.071,again\n",
  }

  class.expect_marks(stdout, stderr)
}

test "a sheet that can't be used is refused, with no marks and no warnings" with scenarios {
  cases: List<(List<u8>, Text)> = [
    (concat(["name,chaos\nada,1.09\n"]), "the sheet's first row has no account heading"),
    (concat(["account,notes\n"]), "the sheet's first row has no question, such as 1 -> 2 or chaos"),
    (concat(["account,chaos,Chaos\n"]), "the sheet has the heading chaos twice"),
    (
      concat(["account,chaos\nada,1.09\ngrace,1,096\n"]),
      "row 3 of the sheet should have 2 cells, like the headings, but has 3",
    ),
    (
      concat(["account,chaos\nnobody,1.09\nada,\"1.09\n"]),
      "line 3 of the sheet isn't CSV: a quote isn't closed",
    ),
    (concat(["account,notes,1 → 2,1 -> 2\n"]), `the sheet has the heading "1 -> 2" twice`),
    (
      concat(["account,chaos,notes\nada,1.09\n"]),
      "row 2 of the sheet should have 3 cells, like the headings, but has 2",
    ),
    (concat(["account,chaos\nada,1.09", [0x96]]), "the sheet isn't UTF-8 text"),
  ]

  with_tool(() => {
    write_file("roster.txt", "ada\ngrace\n")
    for (contents, message) in cases {
      write_file("sheet.csv", contents)
      expect run_command("mark roster.txt sheet.csv") == refused_with(message)
    }
  })
}

test "mark refuses a bad command line or roster" with scenarios {
  with_tool(() => {
    write_file("roster.txt", "ada\n")
    expect run_command("mark roster.txt sheet.csv")
      == refused_with("\"sheet.csv\": no such file or folder")

    write_file("sheet.csv", "account,chaos\nada,1.09\n")
    for within in ["0.0001", "0.00019", "0.01001"] {
      expect run_command("mark roster.txt sheet.csv --within {within}")
        == refused_with("--within: must be from 0.0002 to 0.01 (see --help)")
    }

    expect run_command("mark - -", input: "ada\n")
      == refused_with("the roster and the sheet can't both be standard input")
    expect run_command("mark - sheet.csv", input: "ada\nAda\n")
      == refused_with("lines 1 and 2 of the roster are the same account")
  })
}
