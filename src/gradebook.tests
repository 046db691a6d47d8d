import ./marks { Mark, Probe }
import ./swing { Push }

// The verdicts are made up, since they're only printed.
fn marked(question: Question, mark: Mark, pushes: [Push]) -> Marked {
  Marked { question, mark, probes: pushes.map(push => Probe { push, motion: :undecided }) }
}

fn paper(account: Account, answers: [Marked]) -> Paper { Paper { account, answers } }

test "only four of the marks get a reason, and only one scores" {
  mark = each(Mark.all)
  lines = as_text([:chaos], [paper("ada", [marked(:chaos, mark, [1.09])])]).lines()
  expect lines[1].words().list() == ["ada", mark.name, if mark is :right { "1" } else { "0" }]
  if mark is :blank | :unreadable | :right {
    expect lines.size == 2
  } else {
    expect lines[2..] == ["", "ada, chaos, {mark.name}: 1.09000 is undecided"]
  }
}

test "reasons go by student and then question, and name the first classmate who was right" {
  (wrong, right) = (marked(:one_to_two, :wrong, [1, 2]), marked(:one_to_two, :right, [1, 2]))
  papers = [
    paper("zoë", [wrong, marked(:chaos, :far, [3])]),
    paper("bo", [right, marked(:chaos, :right, [3])]),
    paper("al", [right, marked(:chaos, :blank, [])]),
    paper("ada", [wrong, marked(:chaos, :wrong, [3])]),
  ]

  expect as_text([:one_to_two, :chaos], papers) == """
    account  1 -> 2  chaos  score
    zoë      wrong   far    0
    bo       right   right  2
    al       right   blank  1
    ada      wrong   wrong  0

    zoë, 1 -> 2, wrong: 1.00000 is undecided, 2.00000 is undecided; right for bo
    zoë, chaos, far: 3.00000 is undecided
    ada, 1 -> 2, wrong: 1.00000 is undecided, 2.00000 is undecided; right for bo
    ada, chaos, wrong: 3.00000 is undecided

    """
}

test "a classmate is named only if a wrong bracket is their right one, for the same question" {
  (mine, theirs) = (each(Mark.all), each(Mark.all))
  question: Question = each(:one_to_two, :two_to_four)
  low: Push = each(1, 1.00001)
  high: Push = each(2, 2.00001)
  papers = [paper("bo", [marked(question, theirs, [low, high])])]
  is_named = right_for(marked(:one_to_two, mine, [1, 2]), papers) is not none
  expect is_named
    == (mine is :wrong and theirs is :right and question is :one_to_two and low == 1 and high == 2)
}

test "CSV has only the table, with each name as it is and quotes only where they're needed" {
  names: List<Account> = ["Ada Lovelace", "Hopper, Grace", "Al \"T\"", "@zoë"]
  papers = names.map(name => paper(name, [marked(:one_to_two, :wrong, [1, 2])]))
  expect as_csv([:one_to_two], papers).split('\n').list() == [
    "account,1 -> 2,score",
    "Ada Lovelace,wrong,0",
    `"Hopper, Grace",wrong,0`,
    `"Al ""T""",wrong,0`,
    "@zoë,wrong,0",
    "",
  ]
}
