import ./doublings
import ./helpers

expect Question.four_to_eight.needed() == [:repeating(4), :repeating(8)]
expect Question.chaos.needed() == [:chaotic]

test "four doublings are looked for, and each one's heading gives its periods" {
  expect doublings.periods == [1, 2, 4, 8]
  for i, period in doublings.periods {
    expect Question.all[i].heading == "{period} -> {2 * period}"
  }
}

test "a bracket is two pushes joined by a hyphen or an en dash" {
  cell = each(
    "1.07-1.08",
    "1.07–1.08",
    " 1.07 – 1.08 ",
    "\u{a0}1.07\u{202f}-\t1.08\n",
    "+1.07-+1.08",
    "01.07000-1.0800000",
  )

  expect Question.one_to_two.read(cell) == [1.07, 1.08]
}

expect Question.one_to_two.read("-0-3") == [0, 3]
expect Question.one_to_two.read(".5-1.") == [0.5, 1]

test "anything else isn't a bracket" {
  cell = each(
    "1.07",
    "1.07-",
    "-1.07",
    "-",
    "1.08-1.07",
    "1.07-1.070",
    "1.07-1.08-1.09",
    "1.07--1.08",
    "1.07—1.08",
    "1.07−1.08",
    "1.07 to 1.08",
    "1.07 1.08",
    "1,07-1,08",
    "1. 07-1.08",
    "–0-1",
    "1.07-1.080001",
    "1.07-3.00001",
    "-1-1.07",
    "1e0-1.08",
    "1.07-2E0",
    "107e-2-1.08",
    "1-inf",
  )

  expect Question.one_to_two.read(cell) is none
}

expect Question.chaos.read(each("1.09", " 1.09\u{a0}", "+1.090000")) == [1.09]

test "anything else isn't one push" {
  cell = each("", "1.09-1.1", "1,09", "1.090001", "109e-2", "1E0", "3.1", "-1", "nan", "about 1.09")
  expect Question.chaos.read(cell) is none
  expect Question.chaos.read("9".repeat(100_000)) is none
}

test "pushes are read back as the answer table writes them" (a: Push, b: Push) {
  expect Question.chaos.read("{a}") == [a]
  if a < b {
    expect Question.two_to_four.read("{a}-{b}") == [a, b]
  } else {
    expect Question.two_to_four.read("{a}-{b}") is none
  }
}

test "no invisible character changes how an answer is read, wherever it is" {
  (question, cell) = each(
    (Question.chaos, " +1.09 "),
    (Question.chaos, "1. 09"),
    (Question.one_to_two, "1.07-1.08"),
    (Question.one_to_two, "-0 – 3"),
    (Question.one_to_two, "1.07 1.08"),
  )

  (chars, plain) = (cell.char_list(), question.read(cell))
  for at in 0..=chars.size {
    before = chars[..at].map(c => "{c}").join("")
    for invisible in helpers.invisible_chars() {
      expect question.read("{before}{invisible}{cell[before.size..]}") == plain
    }
  }
}
