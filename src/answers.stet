// The teacher's answer table.
import parallel
import unicode
import ./doublings { Doubling }
import ./motions { Motion }
import ./names { Account }
import ./pendulum { Pendulum }
import ./questions { Question }
import ./report
import ./sweeps
import ./swing { Push }

// The brief table has only the answers to the questions, to four decimal places.
pub type Form = full | brief

data Answer {
  account: Account,
  variant: Pendulum,
  brackets: List<Doubling>,  // One that wasn't found, or couldn't be rounded, is left out.
  first_chaos: Chaos?,
}

data Chaos { push: Push, coarse_rate: F64, fine_rate: F64 }

pub fn for_class(accounts: [Account], form: Form) -> Text {
  // The table is made from each student's own answer, in the roster's order.
  claim result == format(accounts.map(account => solve(account, form)), form)

  format(parallel.map(accounts, account => solve(account, form)), form)
}

fn solve(account: Account, form: Form) -> Answer {
  spec own = pendulum.for_account(account)
  claim result.account == account and result.variant == own
  claim result.first_chaos?.push == sweeps.first_chaos(own)
  claim if result.first_chaos is some(chaos) {
    identical(chaos.coarse_rate, motions.observe(own, chaos.push).coarse.rate())
      and identical(chaos.fine_rate, motions.observe(own, chaos.push).fine.rate())
  }

  claim result.brackets == if form is :full { doublings.cascade(own) } else { rounded_cascade(own) }

  // A student who probes their own answers sees what the teacher's table says.
  claim every bracket in result.brackets {
    probed(account, bracket.low) == :repeating(bracket.period)
      and probed(account, bracket.high) is :repeating(doubled)
      and doubled == 2 * bracket.period
  }

  // Chaos is looked for by steps of 0.0005, so its push needs no rounding.
  claim if result.first_chaos is some(chaos) {
    probed(account, chaos.push) is :chaotic and chaos.push.units % 10 == 0
  }

  variant = pendulum.for_account(account)
  brackets = if form is :full { doublings.cascade(variant) } else { rounded_cascade(variant) }
  first_chaos = sweeps.observe_first_chaos(variant).map(seen => Chaos {
    push: seen.push,
    coarse_rate: seen.coarse.rate(),
    fine_rate: seen.fine.rate(),
  })

  Answer { account, variant, brackets, first_chaos }
}

fn rounded_cascade(variant: Pendulum) -> List<Doubling> {
  // It has each of the full table's brackets that can be rounded outward, and no other.
  claim every found in doublings.cascade(variant) {
    if rounded(variant, found) is some(bracket) { result.has(bracket) }
  }

  claim every bracket in result {
    any found in doublings.cascade(variant) { rounded(variant, found) == bracket }
  }

  doublings.cascade(variant).filter_map(found => rounded(variant, found))
}

fn rounded(variant: Pendulum, found: Doubling) -> Doubling? {
  claim result == found.rounded(push => motions.observe(variant, push).motion)

  found.rounded(push => motions.observe(variant, push).motion)
}

spec fn probed(account: Account, push: Push) -> Motion {
  motions.observe(pendulum.for_account(account), push).motion
}

fn Answer.bracket_for(self, question: Question) -> Doubling? {
  // A bracket is shown under the heading for its own period, and none is withheld.
  claim if result is some(bracket) {
    @brackets.has(bracket) and question.doubling_from == bracket.period
  } else {
    every bracket in @brackets { question.doubling_from != bracket.period }
  }

  @brackets.first_where(bracket => question.doubling_from == bracket.period)
}

const legend = """
  1 -> 2   the period is 1 at the first push and 2 at the second, and undecided in between
  ratio    how many times longer period 2 lasts than period 4 (Feigenbaum's constant is 4.669)
  chaos    the first chaotic push in the student's diagram. A finer sweep may find an earlier one
  rates    how quickly nearby starts separate there, per push, at the coarse and fine step sizes

  """

fn format(answers: [Answer], form: Form) -> Text {
  columns = form.columns()
  header = columns.map(column => column.heading())
  rows = answers.map(answer => columns.map(column => answer.cell(column, form)))
  grid = unicode.format_table([header] + rows, [])
  if form is :full { "{grid}\n{legend}" } else { grid }
}

type Column = account | damping | rhythm | answer(Question) | ratio | rates

fn Form.columns(self) -> List<Column> {
  var columns: List<Column> = [:account, :damping, :rhythm]
  for question in Question.all {
    if question is :chaos { columns.push(:ratio) }
    columns.push(:answer(question))
  }

  columns.push(:rates)
  columns.filter(column => self is :full or column is :account | :answer(_))
}

fn Column.heading(self) -> Text {
  match self {
    :account => "account"
    :damping => "damping"
    :rhythm => "rhythm"
    :answer(question) => question.heading
    :ratio => "ratio"
    :rates => "rates"
  }
}

fn Answer.cell(self, column: Column, form: Form) -> Text {
  match column {
    :account => @account
    :damping => "{@variant.damping}"
    :rhythm => "{@variant.rhythm}"
    :answer(question) => @written(question, form) else "undecided"
    :ratio => doublings.ratio(@brackets).map(ratio => ratio.to_fixed(1)) else "-"
    :rates => @first_chaos.map(chaos => chaos.rates()) else "-"
  }
}

// Returns the answer to a question as a student would hand it in, or none if it wasn't found.
fn Answer.written(self, question: Question, form: Form) -> Text? {
  if question is :chaos { return form.show(try @first_chaos?.push) }
  bracket = try @bracket_for(question)
  "{form.show(bracket.low)}-{form.show(bracket.high)}"
}

fn Chaos.rates(self) -> Text { "{report.rate(@coarse_rate)} {report.rate(@fine_rate)}" }

fn Form.show(self, push: Push) -> Text {
  match self {
    :full => "{push}"
    :brief => "{four_places(push)}"
  }
}

type BriefPush = Decimal(4)

// This never rounds, so the push that's printed is the one that was probed.
fn four_places(push: Push) -> BriefPush {
  require push.units % 10 == 0

  claim 10 * result.units == push.units

  BriefPush.units(push.units / 10)
}
