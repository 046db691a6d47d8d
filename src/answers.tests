test "what wasn't found is shown as undecided" {
  answer = Answer {
    account: "ann",
    variant: Pendulum { damping: 0.5, rhythm: 0.665 },
    cascade: [Doubling { period: 1, low: 1.06, high: 1.0601 }],
    first_chaos: none,
  }

  expect format([answer]).lines()[..2] == [
    "account  damping   rhythm    1 -> 2           2 -> 4     4 -> 8     8 -> 16    ratio  chaos      rates",
    "ann      0.500000  0.665000  1.06000-1.06010  undecided  undecided  undecided  -      undecided  -",
  ]
}
