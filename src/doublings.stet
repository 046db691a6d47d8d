// Narrows down the pushes at which the period doubles.
import ./cycles { Period }
import ./motions { Motion }
import ./pendulum { Pendulum }
import ./questions { Question }
import ./sweeps { Range }
import ./swing { Push, Strength }

// The motion has `period` at the push `low`, and twice that at `high`. Motion settles ever more
// slowly near a doubling, so there are usually some undecided pushes between the two.
pub data Doubling { period: Period, low: Push, high: Push }

// The periods whose doublings are looked for.
pub const periods: List<Period> = Question.all.filter_map(question => question.doubling_from)

const finest_step: Strength = 0.00001

// Returns the doublings in order, and stops at the first one that can't be found.
pub fn cascade(pendulum: Pendulum) -> List<Doubling> {
  claim every i, doubling in result { i < periods.size and doubling.period == periods[i] }
  claim every doubling in result {
    motions.observe(pendulum, doubling.low).motion == :repeating(doubling.period)
      and motions.observe(pendulum, doubling.high).motion is :repeating(doubled)
      and doubled == 2 * doubling.period
      and doubling.low < doubling.high
  }

  claim every doubling in result { 1.04 <= doubling.low and doubling.high <= 1.11 }

  // Every push inside a bracket is undecided, as the answer table's legend says.
  claim every doubling in result {
    every between: Push {
      if doubling.low < between < doubling.high {
        motions.observe(pendulum, between).motion is :undecided
      }
    }
  }

  // Each doubling comes at a stronger push than the one before.
  claim every i in 1..result.size { result[i - 1].high <= result[i].low }

  var found = List<Doubling>(), range = sweeps.class_range
  for period in periods {
    doubling = find(period, range, push => motions.observe(pendulum, push).motion) else break
    found.push(doubling)
    range.from = doubling.high
  }

  found
}

// Follows a cycle up from the start of the range. Returns none unless it ends by doubling.
fn find(period: Period, range: Range, motion_at: pure fn(Push) -> Motion) -> Doubling? {
  claim if result is some(doubling) {
    doubling.period == period
      and range.from <= doubling.low < doubling.high <= range.to
      and motion_at(doubling.low) == :repeating(period)
      and motion_at(doubling.high) is :repeating(doubled)
      and doubled == 2 * period
  }

  // The bracket can't be made any narrower.
  claim if result is some(doubling) {
    every between: Push {
      if doubling.low < between < doubling.high { motion_at(between) is :undecided }
    }
  }

  var low = try end_of_cycle(period, range, motion_at)
  var high = low
  while high < range.to {
    high += finest_step
    match motion_at(high) {
      :undecided => {}
      :repeating(seen) if seen == period => low = high
      :repeating(seen) if seen == 2 * period => return Doubling { period, low, high }
      :repeating(_) | :chaotic => return none
    }
  }

  none
}

// Strides up the range until the cycle is lost, and then bisects the last stride. Returns the
// strongest push at which it saw the cycle, or none if the range doesn't begin with it.
fn end_of_cycle(period: Period, range: Range, motion_at: pure fn(Push) -> Motion) -> Push? {
  claim if result is some(push) {
    range.from <= push <= range.to and motion_at(push) == :repeating(period)
  }

  if motion_at(range.from) != :repeating(period) { return none }

  var low = range.from, high = range.to
  while high - low > finest_step {
    next: Push = low + min(range.step, (high - low).div(2, :down))
    if motion_at(next) == :repeating(period) { low = next } else { high = next }
  }

  low
}

// Returns the bracket with its ends rounded outward to four decimal places, since the pushes inside
// it are undecided. Returns none unless the new ends still have the two periods.
pub fn Doubling.rounded(self, motion_at: pure fn(Push) -> Motion) -> Doubling? {
  claim if result is some(bracket) {
    bracket.period == @period
      and motion_at(bracket.low) == :repeating(@period)
      and motion_at(bracket.high) is :repeating(doubled)
      and doubled == 2 * @period
  }

  // Each end moves by less than 0.0001, and no bracket that would do is withheld.
  claim if result is some(bracket) { is_rounded_outward(self, bracket.low, bracket.high) }
  claim every low: Push, high: Push {
    if is_rounded_outward(self, low, high)
        and motion_at(low) == :repeating(@period)
        and motion_at(high) is :repeating(doubled)
        and doubled == 2 * @period {
      result is not none
    }
  }

  low: Push = @low.round(4, :floor) else panic("a push is at least 0")
  high: Push = @high.round(4, :ceiling) else panic("a push is at most 3")
  if motion_at(low) == :repeating(@period)
      and motion_at(high) is :repeating(doubled)
      and doubled == 2 * @period {
    return Doubling { period: @period, low, high }
  }

  none
}

pub spec fn is_rounded_outward(found: Doubling, low: Push, high: Push) -> Bool {
  low.units % 10 == 0
    and high.units % 10 == 0
    and 0 <= found.low.units - low.units < 10
    and 0 <= high.units - found.high.units < 10
}

// Returns how many times longer period 2 lasts than period 4. The same ratio for ever longer
// periods approaches Feigenbaum's constant, 4.669.
pub fn ratio(cascade: [Doubling]) -> F64? {
  [first, second, third, ..] = cascade else return none
  (second.middle() - first.middle()) / (third.middle() - second.middle())
}

fn Doubling.middle(self) -> F64 { F64(@low + @high) / 2.0 }
