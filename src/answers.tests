test "what wasn't found is shown as undecided" {
  answer = Answer {
    account: "ann",
    variant: Pendulum { damping: 0.5, rhythm: 0.665 },
    cascade: [Doubling { period: 1, low: 1.06, high: 1.0601 }],
    first_chaos: none,
  }

  expect format([answer]).lines()[..2] == [
    "account  damping   rhythm    1 -> 2           2 -> 4     4 -> 8     8 -> 16    ratio  chaos      rates",
    "ann      0.500000  0.665000  1.06000-1.06010  undecided  undecided  undecided  -      undecided  -",
  ]
}

test "a full row has each bracket under its own heading, and the coarse rate before the fine" {
  variant = pendulum.for_account("ada")
  chaos = motions.observe(variant, 1.09)
  expect report.rate(chaos.coarse.mean_growth()) == "+0.189"
  expect report.rate(chaos.fine.mean_growth()) == "+0.185"

  cascade = [
    Doubling { period: 1, low: 1.0, high: 1.002 },
    Doubling { period: 2, low: 1.03, high: 1.032 },
    Doubling { period: 4, low: 1.04, high: 1.042 },
    Doubling { period: 8, low: 1.045, high: 1.047 },
  ]

  expect format([Answer { account: "ada", variant, cascade, first_chaos: chaos }]) == """
    account  damping   rhythm    1 -> 2           2 -> 4           4 -> 8           8 -> 16          ratio  chaos    rates
    ada      0.503833  0.666382  1.00000-1.00200  1.03000-1.03200  1.04000-1.04200  1.04500-1.04700  3.0    1.09000  +0.189 +0.185

    1 -> 2   the period is 1 at the first push and 2 at the second, and undecided in between
    ratio    how many times longer period 2 lasts than period 4 (Feigenbaum's constant is 4.669)
    chaos    the first chaotic push in the student's diagram. A finer sweep may find an earlier one
    rates    how quickly nearby starts separate there, per push, at the coarse and fine step sizes

    """
}

test "a large class has a row for each student, in order" {
  answers = List.filled_by(300, i => {
    account: Account = "student{300 - i}"
    Answer { account, variant: pendulum.for_account(account), cascade: [], first_chaos: none }
  })

  lines = format(answers).lines()
  for i, answer in answers { expect lines[i + 1].starts_with("{answer.account} ") }
}
