// Finds repeating cycles in samples that were taken once per push.
import ./swing { State }

// Longer cycles aren't looked for.
pub const longest_period = 64

pub type Period = Int where 1 <= it <= longest_period

// Every sample is within tolerance of its counterpart in the first cycle, and that cycle is seen at
// least twice. Comparing each cycle only with the one before would let a slow drift through.
pub spec fn repeats(samples: [State], period: Int, tolerance: F64) -> Bool {
  period >= 1 and 2 * period <= samples.size and every i in period..samples.size {
    swing.distance(samples[i], samples[i % period]) <= tolerance
  }
}

pub fn smallest_period(samples: [State], tolerance: F64) -> Period? {
  claim if result is some(period) {
    repeats(samples, period, tolerance)
      and every shorter in 1..period { not repeats(samples, shorter, tolerance) }
  }

  claim if result is none {
    every period in 1..=longest_period { not repeats(samples, period, tolerance) }
  }

  for period in 1..longest_period + 1 {
    if has_period(samples, period, tolerance) { return period }
  }

  none
}

fn has_period(samples: [State], period: Period, tolerance: F64) -> Bool {
  claim result == repeats(samples, period, tolerance)

  if samples.size < 2 * period { return false }
  for i in period..samples.size {
    // A sample that isn't a number is never near.
    is_near = swing.distance(samples[i], samples[i % period]) <= tolerance
    if not is_near { return false }
  }

  true
}
