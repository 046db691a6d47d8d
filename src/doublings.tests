import ./helpers { textbook }

const wide = Range { from: 1, to: 1.1, step: 0.001 }

// Has period 2 up to `last`, then `gap` undecided pushes, and then `next`.
fn made_up(push: Push, last: Push, gap: Int, next: Motion) -> Motion {
  if push <= last { return :repeating(2) }
  if push <= last + finest_step * gap { :undecided } else { next }
}

type Offset = Int where 0 <= it <= 9979
type Gap = Int where 0 <= it <= 20

test "a doubling is found wherever it is" (offset: Offset, gap: Gap) {
  low: Push = wide.from + finest_step * offset
  expect find(2, wide, push => made_up(push, low, gap, :repeating(4)))
    == Doubling { period: 2, low, high: low + finest_step * (gap + 1) }
}

test "a cycle that ends in any other way hasn't doubled" {
  next: Motion = each(:repeating(1), :repeating(3), :repeating(8), :chaotic, :undecided)
  gap = each(0, 5)
  expect find(2, wide, push => made_up(push, 1.05, gap, next)) is none
}

test "a doubling outside the range isn't reported" {
  last: Push = each(0.9, 1.1, 1.2)
  expect find(2, wide, push => made_up(push, last, 0, :repeating(4))) is none
}

test "a stray undecided push isn't taken for the end of the cycle" {
  found = find(2, wide, push => {
    if push == 1.01 { :undecided } else { made_up(push, 1.05, 0, :repeating(4)) }
  })

  expect found == Doubling { period: 2, low: 1.05, high: 1.05001 }
}

test "a bracket is rounded outward, and no further than it has to be" (offset: Offset, gap: Gap) {
  low: Push = wide.from + finest_step * offset
  found = Doubling { period: 2, low, high: low + finest_step * (gap + 1) }
  expect found.rounded(push => made_up(push, low, gap, :repeating(4))) is some(rounded)
    and rounded.period == 2
    and rounded.low % 0.0001 == 0
    and rounded.high % 0.0001 == 0
    and found.low - 0.0001 < rounded.low <= found.low
    and found.high <= rounded.high < found.high + 0.0001
}

test "a bracket isn't rounded to a push that has another verdict" {
  stray: Push = each(1.05, 1.0501)
  other: Motion = each(:repeating(1), :repeating(8), :chaotic, :undecided)
  found = Doubling { period: 2, low: 1.05004, high: 1.05006 }
  rounded = found.rounded(push => {
    if push == stray { other } else { made_up(push, found.low, 1, :repeating(4)) }
  })

  expect rounded is none
}

test "the ratio compares periods 2 and 4, from the middles of their brackets" {
  found = [
    Doubling { period: 1, low: 0.99, high: 1.01 },
    Doubling { period: 2, low: 1.28, high: 1.32 },
    Doubling { period: 4, low: 1.37, high: 1.43 },
    Doubling { period: 8, low: 1.44, high: 1.46 },
  ]

  expect ratio(found[..each(3, 4)]) is some(measured) and measured.is_near(3.0, 1e-9)
}

test "the textbook pendulum's brackets hold the pushes where its cycles lose stability" {
  set_time_limit(120s)

  // A separate program found each cycle by Newton's method, with 400 steps per push, and solved for
  // a Floquet multiplier of -1. Taylor gives 1.0663, 1.0793, 1.0821 and 1.0827.
  exact = [1.066374, 1.079315, 1.082085, 1.082679]
  found = cascade(textbook)
  expect found.map(doubling => doubling.period) == [1, 2, 4, 8]
  for i, doubling in found {
    expect F64(doubling.low) < exact[i] < F64(doubling.high)
    expect doubling.high - doubling.low <= 0.0001
  }

  expect ratio(found) is some(measured) and measured.is_near(4.67, 0.05)
  expect ratio(found[..2]) is none
}

test "even the most unusual pendulums show the whole road in their default diagram" {
  set_time_limit(120s)
  variant = Pendulum { damping: each(0.495, 0.505), rhythm: each(0.664, 0.669) }
  found = cascade(variant)
  road = sweeps.road_to_chaos(variant)
  expect found.size == 4
  expect road != sweeps.class_range
  expect road.from >= 1.04  // Weaker pushes aren't searched for the first chaotic one.
  expect road.from < found[0].low and found[3].high < road.to
}
