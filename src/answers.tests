fn made_up(account: Account, brackets: [Doubling], chaos: Push?) -> Answer {
  first_chaos = chaos.map(push => Chaos { push, coarse_rate: 0.2, fine_rate: 0.2 })
  Answer { account, variant: pendulum.for_account(account), brackets, first_chaos }
}

test "what wasn't found is shown as undecided" {
  answer = Answer {
    account: "ann",
    variant: Pendulum { damping: 0.5, rhythm: 0.665 },
    brackets: [Doubling { period: 1, low: 1.06, high: 1.0601 }],
    first_chaos: none,
  }

  expect format([answer], :full).lines()[..2] == [
    "account  damping   rhythm    1 -> 2           2 -> 4     4 -> 8     8 -> 16    ratio  chaos      rates",
    "ann      0.500000  0.665000  1.06000-1.06010  undecided  undecided  undecided  -      undecided  -",
  ]
}

test "a full row has each bracket under its own heading, and the coarse rate before the fine" {
  variant = pendulum.for_account("ada")
  observation = motions.observe(variant, 1.09)
  chaos = Chaos {
    push: 1.09,
    coarse_rate: observation.coarse.rate(),
    fine_rate: observation.fine.rate(),
  }

  expect report.rate(chaos.coarse_rate) == "+0.189"
  expect report.rate(chaos.fine_rate) == "+0.185"

  brackets = [
    Doubling { period: 1, low: 1.0, high: 1.002 },
    Doubling { period: 2, low: 1.03, high: 1.032 },
    Doubling { period: 4, low: 1.04, high: 1.042 },
    Doubling { period: 8, low: 1.045, high: 1.047 },
  ]

  expect format([Answer { account: "ada", variant, brackets, first_chaos: chaos }], :full) == """
    account  damping   rhythm    1 -> 2           2 -> 4           4 -> 8           8 -> 16          ratio  chaos    rates
    ada      0.503833  0.666382  1.00000-1.00200  1.03000-1.03200  1.04000-1.04200  1.04500-1.04700  3.0    1.09000  +0.189 +0.185

    1 -> 2   the period is 1 at the first push and 2 at the second, and undecided in between
    ratio    how many times longer period 2 lasts than period 4 (Feigenbaum's constant is 4.669)
    chaos    the first chaotic push in the student's diagram. A finer sweep may find an earlier one
    rates    how quickly nearby starts separate there, per push, at the coarse and fine step sizes

    """
}

test "a large class has a row for each student, in order" {
  answers = List.filled_by(300, i => made_up("student{300 - i}", [], none))
  lines = format(answers, each(Form.all)).lines()
  for i, answer in answers { expect lines[i + 1].starts_with("{answer.account} ") }
}

test "the brief table shows what's missing as undecided, and is 80 columns at its widest" {
  first = Doubling { period: 1, low: 1.06, high: 1.0601 }
  second = Doubling { period: 2, low: 1.0799, high: 1.08 }
  third = Doubling { period: 4, low: 1.0999, high: 1.1 }
  fourth = Doubling { period: 8, low: 1.1098, high: 1.11 }
  answers = [
    made_up("zoe", [first, third, fourth], none),
    made_up("Émilie389", [first, second], 1.1),
    made_up("山田太郎", [], 1.0875),
  ]

  printed = format(answers, :brief)
  expect printed == """
    account    1 -> 2         2 -> 4         4 -> 8         8 -> 16        chaos
    zoe        1.0600-1.0601  undecided      1.0999-1.1000  1.1098-1.1100  undecided
    Émilie389  1.0600-1.0601  1.0799-1.0800  undecided      undecided      1.1000
    山田太郎   undecided      undecided      undecided      undecided      1.0875

    """

  expect unicode.display_width(printed.lines()[1]) == 80
}

type ShortName = Account where unicode.display_width(it) <= 9
type TenThousandths = Int where 0 <= it <= 30_000

fn push_at(count: TenThousandths) -> Push { swing.Strength.units(10 * count) }

test "with names of up to nine columns, no line of the brief table is wider than 80" (
  rows: [(ShortName, [(TenThousandths, TenThousandths)?; 4], TenThousandths?)],
) {
  answers = rows.map(((account, ends, chaos)) => {
    var brackets = List<Doubling>()
    for i, pair in ends {
      (low, high) = pair else continue
      brackets.push(Doubling {
        period: doublings.periods[i],
        low: push_at(low),
        high: push_at(high),
      })
    }

    made_up(account, brackets, chaos.map(count => push_at(count)))
  })

  lines = format(answers, :brief).lines()
  expect lines.size == answers.size + 1
  for line in lines { expect unicode.display_width(line) <= 80 }
}
