// Marks each student's answers against their own pendulum.
import parallel
import ./motions { Motion }
import ./pendulum { Account, Pendulum }
import ./questions { Question }
import ./sheet { Reply, Sheet }
import ./sweeps
import ./swing { Push, Strength }

pub type Tolerance = Strength where 0.0002 <= it <= 0.01, "must be from 0.0002 to 0.01"

pub type Mark = blank | unreadable | wrong | far | wide | undecided | right

// One of an answer's pushes, with the verdict that `probe` gives it.
pub data Probe { push: Push, motion: Motion }

// An answer that's blank or unreadable has no probes.
pub data Marked { question: Question, mark: Mark, probes: List<Probe> }

pub data Paper { account: Account, answers: List<Marked> }

pub fn for_class(accounts: [Account], sheet: Sheet, within: Tolerance) -> List<Paper> {
  parallel.map(accounts, account => for_student(account, sheet.replies_of(account), within))
}

fn for_student(account: Account, replies: [Reply], within: Tolerance) -> Paper {
  marker = Marker.new(account, within)
  Paper { account, answers: replies.map(reply => marker.mark(reply)) }
}

// All that one student's marks depend on, apart from their answers.
type Marker { variant: Pendulum, first_chaos: Push?, within: Tolerance }

// The answer table's brackets aren't needed, and finding them is most of its work.
fn Marker.new(account: Account, within: Tolerance) -> Marker {
  variant = pendulum.for_account(account)
  Marker { variant, first_chaos: sweeps.first_chaos(variant), within }
}

fn Marker.mark(self, reply: Reply) -> Marked {
  question = reply.question
  if pendulum.looks_blank(reply.cell) { return Marked { question, mark: :blank, probes: [] } }
  pushes = question.read(reply.cell) else return Marked { question, mark: :unreadable, probes: [] }
  probes = pushes.map(push => Probe { push, motion: motions.observe(@variant, push).motion })
  Marked { question, mark: @judge(probes, question.needed()), probes }
}

fn Marker.judge(self, probes: [Probe], needed: [Motion]) -> Mark {
  require probes.size == needed.size

  for i, probe in probes {
    if probe.motion is not :undecided and probe.motion != needed[i] { return :wrong }
  }

  if probes.any(probe => @is_far(probe.push)) { return :far }
  if probes is [low, high] and high.push - low.push > @within { return :wide }
  if probes.any(probe => probe.motion is :undecided) { :undecided } else { :right }
}

// The same verdicts turn up again beyond the road to chaos, so they aren't enough.
fn Marker.is_far(self, push: Push) -> Bool {
  road_end = @first_chaos else sweeps.class_range.to
  push < sweeps.class_range.from or push > road_end + @within
}

pub fn Paper.score(self) -> Int { @answers.count(answer => answer.mark is :right) }

pub fn Marked.pushes(self) -> List<Push> { @probes.map(probe => probe.push) }
