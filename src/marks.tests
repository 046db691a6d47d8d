import ./doublings
import ./helpers

// The answer table gives ada the chaotic push 1.09.
const ada_marker = Marker { variant: helpers.ada, first_chaos: 1.09, within: 0.001 }

fn Marker.mark_of(self, question: Question, cell: Str) -> Mark {
  @mark(Reply { question, cell }).mark
}

fn Marker.is_far_alone(self, push: Push) -> Bool { @is_far([Probe { push, motion: :chaotic }]) }

expect ada_marker.mark_of(each(Question.all), each("", " \u{a0}\u{200b}")) == :blank
expect ada_marker.mark_of(each(Question.all), each("?", "1.08-1.07", "1.09e0")) == :unreadable

test "an answer gets the first mark that applies" {
  cases: List<(Question, Text, Mark)> = [
    (:one_to_two, "1.072-1.073", :right),  // Its ends are just the tolerance apart.
    (:one_to_two, "1.072-1.07301", :wide),
    (:one_to_two, "1.0724-1.0725", :undecided),
    (:one_to_two, "1.072-1.0724", :undecided),
    (:one_to_two, "1.07-1.0724", :wide),  // It's undecided too.
    (:one_to_two, "1.04-1.073", :wide),
    (:one_to_two, "1.03999-1.073", :far),       // It's wide too.
    (:one_to_two, "0-0.5", :wrong),             // It's far and wide too.
    (:two_to_four, "1.072-1.073", :wrong),      // It's another doubling's bracket.
    (:two_to_four, "1.46-1.47", :far),          // It's a doubling, but of another cycle.
    (:four_to_eight, "1.08825-1.089", :wrong),  // Its first push is undecided.
    (:eight_to_sixteen, "1.0888-1.0889", :right),
    (:chaos, "1.0892", :right),  // It's earlier than the table's.
    (:chaos, "1.091", :right),
    (:chaos, "1.09101", :far),
    (:chaos, "1.08902", :undecided),
    (:chaos, "1.0969", :far),   // It's undecided too.
    (:chaos, "1.094", :wrong),  // It's in a window of period 10.
  ]

  (question, cell, mark) = each(cases)
  expect ada_marker.mark_of(question, cell) == mark
}

test "the tolerance sets how wide a bracket may be, and how far past chaos" {
  (strict, lenient) =
    (Marker { ..ada_marker, within: 0.0002 }, Marker { ..ada_marker, within: 0.01 })
  expect strict.mark_of(:one_to_two, "1.0723-1.0725") == :right
  expect strict.mark_of(:one_to_two, "1.0723-1.07251") == :wide
  expect lenient.mark_of(:one_to_two, "1.07-1.08") == :right
  expect not strict.is_far_alone(1.0902) and strict.is_far_alone(1.09021)
  expect not lenient.is_far_alone(1.1) and lenient.is_far_alone(1.10001)
}

test "with no chaotic push in the table, the road ends at 1.11" {
  marker = Marker { ..ada_marker, first_chaos: none }
  expect not marker.is_far_alone(1.111) and marker.is_far_alone(1.11101)
}

// The verdicts are made up, so that a bracket can be anywhere.
test "a bracket is far once it begins past chaos, unless it's wrong" (
  within: Tolerance,
  has_chaos: Bool,
) {
  marker = Marker { ..ada_marker, first_chaos: if has_chaos { 1.09 } else { none }, within }
  end: Push = if has_chaos { 1.09 } else { 1.11 }
  needed = Question.eight_to_sixteen.needed()
  cases: List<(Push, Motion, Mark)> = [
    (end - 0.00001, :repeating(8), :right),
    (end, :repeating(8), :right),
    (end + 0.00001, :repeating(8), :far),
    (end + 0.00001, :undecided, :far),
    (end + 0.00001, :repeating(4), :wrong),
  ]

  for (low, motion, mark) in cases {
    probes = [Probe { push: low, motion }, Probe { push: low + 0.0001, motion: :repeating(16) }]
    expect marker.judge(probes, needed) == mark
  }

  // An answer to chaos may still be as far past it as the tolerance.
  expect marker.judge([Probe { push: end + within, motion: :chaotic }], [:chaotic]) == :right
}

test "even the most unusual pendulums' table answers are right, at either extreme of tolerance" {
  set_time_limit(120s)
  variant = Pendulum { damping: each(0.495, 0.505), rhythm: each(0.664, 0.669) }
  cascade = doublings.cascade(variant)
  chaos = sweeps.first_chaos(variant) else panic("each of these has a chaotic push")
  cells: List<Text> = cascade.map(doubling => "{doubling.low}-{doubling.high}") + ["{chaos}"]
  brief = cascade.filter_map(found => found.rounded(push => motions.observe(variant, push).motion))
  expect brief.size == 4

  tolerances: List<Tolerance> = [0.0002, 0.01]
  for within in tolerances {
    marker = Marker { variant, first_chaos: chaos, within }
    for i, question in Question.all { expect marker.mark_of(question, cells[i]) == :right }
    for i, bracket in brief {
      expect marker.mark_of(Question.all[i], "{bracket.low}-{bracket.high}") == :right
    }
  }
}

test "the same answer is marked on each student's own pendulum, in the roster's order" {
  set_time_limit(120s)
  handed_in = sheet.parse("account,chaos\nada,1.09\ngrace,1.09\n")
  papers = for_class(["Grace", "ada"], handed_in, 0.001)
  expect papers.map(paper => "{paper.account} {paper.score()}") == ["Grace 0", "ada 1"]
  expect papers[0].answers == [
    Marked {
      question: :chaos,
      mark: :wrong,
      probes: [Probe { push: 1.09, motion: :repeating(2) }],
    },
  ]
}
