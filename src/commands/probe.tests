import server/scenarios { CommandResult, run_command }
import ../main { ada_heading, expect_ada_output, refused_with, with_tool }

test "probe prints the verdict and its evidence" with scenarios {
  evidence = """
    Push 1.08000: period 2

    steps per push  pushes discarded  period  separation rate  slowest stretch
                64               256       2           -1.053           -1.053
               128               256       2           -1.053           -1.053

    after push      angle     speed
           257  -0.356555  2.003898
           258  -0.106687  1.906885

    """

  with_tool(() => {
    expect run_command("probe ada 1.08") == CommandResult { stdout: "{ada_heading}\n{evidence}" }
    expect run_command("probe ada 1.105").stdout.contains("Push 1.10500: chaotic\n")
  })
}

test "a period that divides 256 has the rate of its whole stretch" with scenarios {
  evidence = """
    Push 1.08860: period 8

    steps per push  pushes discarded  period  separation rate  slowest stretch
                64               256       8           -0.248           -0.248
               128               256       8           -0.244           -0.244

    after push      angle     speed
           257  -0.295038  1.995580
           258  -0.068810  1.873955
           259  -0.500255  2.023321
           260  -0.090751  1.897632
           261  -0.345976  2.006649
           262  -0.065410  1.869882
           263  -0.530312  2.024138
           264  -0.101559  1.907173

    """

  expect_ada_output("probe ada 1.08860", evidence)
}

test "both of probe's columns give a cycle's rate over whole cycles" with scenarios {
  evidence = """
    Push 1.09394: period 5

    steps per push  pushes discarded  period  separation rate  slowest stretch
                64               256       5           -0.044           -0.044
               128               256       5           -0.039           -0.039

    after push      angle     speed
           257  -0.045851  1.842304
           258  -0.724506  2.016859
           259  -0.189906  1.963666
           260  -0.082041  1.890873
           261  -0.348840  2.010086

    """

  expect_ada_output("probe ada 1.09394", evidence)
}

test "a cycle far from a doubling gets its rate over whole cycles too" with scenarios {
  evidence = """
    Push 1.09070: period 6

    steps per push  pushes discarded  period  separation rate  slowest stretch
                64               256       6           -0.489           -0.489
               128               256       6           -0.427           -0.427

    after push      angle     speed
           257  -0.121107  1.923272
           258  -0.209465  1.969297
           259  -0.088532  1.895815
           260  -0.342997  2.007231
           261  -0.057112  1.859478
           262  -0.596829  2.024699

    """

  expect_ada_output("probe ada 1.09070", evidence)
}

test "a cycle that settles late gets the rate of its last stretch's whole cycles" with scenarios {
  evidence = """
    Push 1.09648: period 6

    steps per push  pushes discarded  period  separation rate  slowest stretch
                64               768       6           -0.011           -0.011
               128               768       6           -0.013           -0.013

    after push      angle     speed
           769  -0.896087  1.989739
           770  -0.364767  2.015273
           771  -0.036920  1.824215
           772  -0.888703  1.991306
           773  -0.354479  2.013512
           774  -0.036675  1.823545

    """

  expect_ada_output("probe ada 1.09648", evidence)
}

test "step sizes that disagree each get the rate of their own cycle" with scenarios {
  evidence = """
    Push 1.09690: undecided

    steps per push  pushes discarded  period  separation rate  slowest stretch
                64               256      15           -0.051           -0.051
               128               256      30           -0.079           -0.079

    after push      angle     speed
           257  -0.362077  2.015058
           258  -0.035779  1.821455
           259  -0.915602  1.985690
           260  -0.389354  2.019255
           261  -0.036981  1.824684
           262  -0.879984  1.993354
           263  -0.339177  2.010901
           264  -0.035526  1.820665

    """

  expect_ada_output("probe ada 1.09690", evidence)
}

test "a run that never settles shows the mean and the least of its stretches" with scenarios {
  evidence = """
    Push 1.07240: undecided

    steps per push  pushes discarded  period  separation rate  slowest stretch
                64              5888       -           -0.002           -0.002
               128              5888       -           -0.001           -0.001

    after push      angle     speed
          5889  -0.206957  1.959017
          5890  -0.206954  1.959015
          5891  -0.206957  1.959017
          5892  -0.206954  1.959015
          5893  -0.206957  1.959017
          5894  -0.206954  1.959015
          5895  -0.206957  1.959017
          5896  -0.206954  1.959015

    """

  expect_ada_output("probe ada 1.0724", evidence)
}

test "a push that can't be simulated as it's written is refused" with scenarios {
  with_tool(() => {
    for push in ["-0.1", "3.00001"] {
      expect run_command("probe ada {push}")
        == refused_with("PUSH: must be from 0 to 3 (see --help)")
    }

    for push in ["1.000001", "nan", "hard"] {
      expect run_command("probe ada {push}")
        == refused_with("PUSH has to be a number with at most 5 decimal places (see --help)")
    }
  })
}
