// The teacher's answer table.
import parallel
import unicode
import ./doublings { Doubling }
import ./motions { Motion, Observation }
import ./names { Account }
import ./pendulum { Pendulum }
import ./report
import ./sweeps
import ./swing { Push }

data Answer {
  account: Account,
  variant: Pendulum,
  cascade: List<Doubling>,
  first_chaos: Observation?,
}

pub fn for_class(accounts: [Account]) -> Text {
  // The table is made from each student's own answer, in the roster's order.
  claim result == format(accounts.map(account => solve(account)))

  format(parallel.map(accounts, account => solve(account)))
}

fn solve(account: Account) -> Answer {
  claim result.account == account and result.variant == pendulum.for_account(account)
  claim result.cascade == doublings.cascade(result.variant)
  claim result.first_chaos?.push == sweeps.first_chaos(result.variant)
  claim if result.first_chaos is some(chaos) {
    identical(chaos, motions.observe(result.variant, chaos.push))
  }

  // A student who probes their own answers sees what the teacher's table says.
  claim every doubling in result.cascade {
    probed(account, doubling.low) == :repeating(doubling.period)
      and probed(account, doubling.high) is :repeating(doubled)
      and doubled == 2 * doubling.period
  }

  claim if result.first_chaos is some(chaos) { probed(account, chaos.push) is :chaotic }

  variant = pendulum.for_account(account)
  Answer {
    account,
    variant,
    cascade: doublings.cascade(variant),
    first_chaos: sweeps.first_chaos(variant).map(push => motions.observe(variant, push)),
  }
}

spec fn probed(account: Account, push: Push) -> Motion {
  motions.observe(pendulum.for_account(account), push).motion
}

const legend = """
  1 -> 2   the period is 1 at the first push and 2 at the second, and undecided in between
  ratio    how many times longer period 2 lasts than period 4 (Feigenbaum's constant is 4.669)
  chaos    the first chaotic push in the student's diagram. A finer sweep may find an earlier one
  rates    how quickly nearby starts separate there, per push, at the coarse and fine step sizes

  """

fn format(answers: [Answer]) -> Text {
  var header: List<Text> = ["account", "damping", "rhythm"]
  header.append(doubling_headings())
  header.append(["ratio", "chaos", "rates"])

  rows = [header] + answers.map(answer => answer.cells())
  "{unicode.format_table(rows, [])}\n{legend}"
}

fn doubling_headings() -> List<Text> { doublings.periods.map(period => "{period} -> {2 * period}") }

fn Answer.cells(self) -> List<Text> {
  var cells: List<Text> = [@account, "{@variant.damping}", "{@variant.rhythm}"]
  for i in 0..doublings.periods.size {
    cells.push(@cascade.get(i).map(found => "{found.low}-{found.high}") else "undecided")
  }

  cells.push(doublings.ratio(@cascade).map(ratio => ratio.to_fixed(1)) else "-")
  if @first_chaos is some(chaos) {
    rates = [chaos.coarse, chaos.fine].map(run => report.rate(run.mean_growth()))
    cells.append(["{chaos.push}", rates.join(" ")])
  } else {
    cells.append(["undecided", "-"])
  }

  cells
}

// A row of the brief table. A bracket is none if its rounded ends don't have the two periods.
data BriefAnswer { account: Account, brackets: List<Doubling?>, chaos: Push? }

pub fn brief_for_class(accounts: [Account]) -> Text {
  // The table is made from each student's own answer, in the roster's order.
  claim result == format_brief(accounts.map(account => solve_brief(account)))

  format_brief(parallel.map(accounts, account => solve_brief(account)))
}

fn solve_brief(account: Account) -> BriefAnswer {
  // It has the full table's chaotic push, and its brackets rounded outward.
  spec own = pendulum.for_account(account)
  claim result.account == account and result.chaos == sweeps.first_chaos(own)
  claim result.brackets.size == doublings.cascade(own).size
  claim every i, found in doublings.cascade(own) {
    result.brackets[i] == found.rounded(push => motions.observe(own, push).motion)
  }

  // A student who probes the rounded answers sees what their headings say.
  claim every i, rounded in result.brackets {
    if rounded is some(bracket) {
      probed(account, bracket.low) == :repeating(doublings.periods[i])
        and probed(account, bracket.high) is :repeating(doubled)
        and doubled == 2 * doublings.periods[i]
    }
  }

  claim if result.chaos is some(push) { probed(account, push) is :chaotic and push.units % 10 == 0 }

  variant = pendulum.for_account(account)
  brackets = doublings.cascade(variant)
    .map(found => { found.rounded(push => motions.observe(variant, push).motion) })

  // Chaos is looked for by steps of 0.0005, so its push needs no rounding.
  BriefAnswer { account, brackets, chaos: sweeps.first_chaos(variant) }
}

fn format_brief(answers: [BriefAnswer]) -> Text {
  var header: List<Text> = ["account"]
  header.append(doubling_headings())
  header.push("chaos")

  unicode.format_table([header] + answers.map(answer => answer.cells()), [])
}

fn BriefAnswer.cells(self) -> List<Text> {
  var cells: List<Text> = [@account]
  for i in 0..doublings.periods.size {
    if @brackets.get(i) is some(some(bracket)) {
      cells.push("{four_places(bracket.low)}-{four_places(bracket.high)}")
    } else {
      cells.push("undecided")
    }
  }

  cells.push(@chaos.map(push => "{four_places(push)}") else "undecided")
  cells
}

type BriefPush = Decimal(4)

// This never rounds, so the push that's printed is the one that was probed.
fn four_places(push: Push) -> BriefPush {
  require push.units % 10 == 0

  claim 10 * result.units == push.units

  BriefPush.units(push.units / 10)
}
