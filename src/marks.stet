// Marks each student's answers against their own pendulum.
import parallel
import ./doublings
import ./motions { Motion }
import ./names { Account }
import ./pendulum { Pendulum }
import ./questions { Question }
import ./sheet { Reply, Sheet }
import ./sweeps
import ./swing { Push, Strength }
import ./visible

pub type Tolerance = Strength where 0.0002 <= it <= 0.01, "must be from 0.0002 to 0.01"

pub type Mark = blank | unreadable | wrong | far | wide | undecided | right

// One of an answer's pushes, with the verdict that `probe` gives it.
pub data Probe { push: Push, motion: Motion }

// An answer that's blank or unreadable has no probes.
pub data Marked { question: Question, mark: Mark, probes: List<Probe> }

pub data Paper { account: Account, answers: List<Marked> }

pub fn for_class(accounts: [Account], sheet: Sheet, within: Tolerance) -> List<Paper> {
  // Every student has a paper, in the roster's order, that's made from their own row alone.
  claim result.size == accounts.size
  claim every i, paper in result {
    paper == for_student(accounts[i], sheet.replies_of(accounts[i]), within)
  }

  parallel.map(accounts, account => for_student(account, sheet.replies_of(account), within))
}

fn for_student(account: Account, replies: [Reply], within: Tolerance) -> Paper {
  spec own = pendulum.for_account(account)
  claim result.account == account and result.answers.size == replies.size
  claim every i, answer in result.answers {
    answer.question == replies[i].question
      and answer.mark == mark_due(own, sweeps.first_chaos(own), within, replies[i])
  }

  // An answer is right only if the student would see the needed verdicts by probing what they
  // wrote.
  claim every i, answer in result.answers {
    if answer.mark is :right {
      replies[i].question.read(replies[i].cell) is some(pushes)
        and pushes.size == asked_for(answer.question).size
        and every k, push in pushes {
          motions.observe(own, push).motion == asked_for(answer.question)[k]
        }
    }
  }

  // The verdicts that a student is shown are their own too.
  claim every answer in result.answers {
    every probe in answer.probes { probe.motion == motions.observe(own, probe.push).motion }
  }

  marker = Marker.new(account, within)
  Paper { account, answers: replies.map(reply => marker.mark(reply)) }
}

// All that one student's marks depend on, apart from their answers.
type Marker { variant: Pendulum, first_chaos: Push?, within: Tolerance }

// The answer table's brackets aren't needed, and finding them is most of its work.
fn Marker.new(account: Account, within: Tolerance) -> Marker {
  variant = pendulum.for_account(account)
  Marker { variant, first_chaos: sweeps.first_chaos(variant), within }
}

fn Marker.mark(self, reply: Reply) -> Marked {
  claim result.mark == mark_due(@variant, @first_chaos, @within, reply)

  question = reply.question
  if visible.looks_blank(reply.cell) { return Marked { question, mark: :blank, probes: [] } }
  pushes = question.read(reply.cell) else return Marked { question, mark: :unreadable, probes: [] }
  probes = pushes.map(push => Probe { push, motion: motions.observe(@variant, push).motion })
  Marked { question, mark: @judge(probes, question.needed()), probes }
}

fn Marker.judge(self, probes: [Probe], needed: [Motion]) -> Mark {
  require probes.size == needed.size

  for i, probe in probes {
    if probe.motion is not :undecided and probe.motion != needed[i] { return :wrong }
  }

  if @is_far(probes) { return :far }
  if probes is [low, high] and high.push - low.push > @within { return :wide }
  if probes.any(probe => probe.motion is :undecided) { :undecided } else { :right }
}

// The same verdicts turn up again beyond the road to chaos, so they aren't enough.
fn Marker.is_far(self, probes: [Probe]) -> Bool {
  road_end = @first_chaos else sweeps.class_range.to

  // A doubling past the end of the road is another cycle's, in a window of chaos.
  if probes is [low, _] and low.push > road_end { return true }
  probes.any(probe => probe.push < sweeps.class_range.from or probe.push > road_end + @within)
}

pub fn Paper.score(self) -> Int { @answers.count(answer => answer.mark is :right) }

pub fn Marked.pushes(self) -> List<Push> { @probes.map(probe => probe.push) }

// The specs spell out the verdicts and the limits, so that a change to one is noticed.
spec fn asked_for(question: Question) -> [Motion] {
  match question {
    :one_to_two => [:repeating(1), :repeating(2)]
    :two_to_four => [:repeating(2), :repeating(4)]
    :four_to_eight => [:repeating(4), :repeating(8)]
    :eight_to_sixteen => [:repeating(8), :repeating(16)]
    :chaos => [:chaotic]
  }
}

// A single push is treated as a bracket whose ends are the same.
spec fn mark_due(variant: Pendulum, chaos: Push?, within: Tolerance, reply: Reply) -> Mark {
  if visible.looks_blank(reply.cell) { return :blank }
  pushes = reply.question.read(reply.cell) else return :unreadable
  asked = asked_for(reply.question)
  (low, high) = (pushes[0], pushes[pushes.size - 1])
  (at_low, at_high) = (motions.observe(variant, low).motion, motions.observe(variant, high).motion)
  if at_low is not :undecided and at_low != asked[0] { return :wrong }
  if at_high is not :undecided and at_high != asked[asked.size - 1] { return :wrong }
  if low < 1.04 or high - (chaos else 1.11) > within { return :far }
  if reply.question is not :chaos and low > (chaos else 1.11) { return :far }
  if high - low > within { return :wide }
  if at_low is :undecided or at_high is :undecided { :undecided } else { :right }
}

// A student's marks are the same in any class, whatever the other rows hold.
pub proof fn classmates_are_ignored(
  class: [Account],
  sheet: Sheet,
  at: Int,
  other_class: [Account],
  other_sheet: Sheet,
  other_at: Int,
  within: Tolerance,
) {
  require 0 <= at < class.size and other_class.get(other_at) == class[at]
  require sheet.questions == other_sheet.questions
  require sheet.handed_in_by(class[at]) == other_sheet.handed_in_by(class[at])

  claim for_class(class, sheet, within)[at] == for_class(other_class, other_sheet, within)[other_at]
}

// A bracket that begins above the table's chaotic push is never right, whatever the tolerance.
pub proof fn bracket_past_chaos_is_never_right(
  account: Account,
  replies: [Reply],
  at: Int,
  within: Tolerance,
) {
  require 0 <= at < replies.size
  require replies[at].question.read(replies[at].cell) is some([low, _])
    and low > (sweeps.first_chaos(pendulum.for_account(account)) else 1.11)

  claim for_student(account, replies, within).answers[at].mark is not :right
}

pub proof fn table_chaos_is_right(account: Account, cell: Text, within: Tolerance) {
  require sweeps.first_chaos(pendulum.for_account(account)) is some(chaos)
    and Question.chaos.read(cell) == [chaos]
  require not visible.looks_blank(cell)

  claim for_student(account, [Reply { question: :chaos, cell }], within).answers[0].mark is :right
}

// That the table's brackets are this narrow, and come before chaos, depends on the simulation.
pub proof fn table_bracket_is_right(
  account: Account,
  found: doublings.Doubling,
  reply: Reply,
  within: Tolerance,
) {
  require doublings.cascade(pendulum.for_account(account)).has(found)
  require found.high - found.low <= 0.0002
  require if sweeps.first_chaos(pendulum.for_account(account)) is some(chaos) {
    found.high <= chaos
  }

  require reply.question.doubling_from == found.period
  require reply.question.read(reply.cell) == [found.low, found.high]
  require not visible.looks_blank(reply.cell)

  claim for_student(account, [reply], within).answers[0].mark is :right
}

// Rounding outward keeps a bracket this narrow within the least tolerance.
pub proof fn brief_bracket_is_right(
  account: Account,
  found: doublings.Doubling,
  bracket: doublings.Doubling,
  reply: Reply,
  within: Tolerance,
) {
  require doublings.cascade(pendulum.for_account(account)).has(found)
  require found.high - found.low <= 0.0001
  require if sweeps.first_chaos(pendulum.for_account(account)) is some(chaos) {
    found.high <= chaos
  }

  require found.rounded(push => motions.observe(pendulum.for_account(account), push).motion)
    == bracket

  require reply.question.doubling_from == found.period
  require reply.question.read(reply.cell) == [bracket.low, bracket.high]
  require not visible.looks_blank(reply.cell)

  claim for_student(account, [reply], within).answers[0].mark is :right
}
