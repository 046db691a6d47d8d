fn with_speeds(count: Int, speed: fn(Int) -> F64) -> List<State> {
  List.filled_by(count, i => State { angle: 0.0, speed: speed(i) })
}

test "a cycle gets its own length, and not a multiple" {
  period = each(1..=64)
  expect smallest_period(with_speeds(256, i => F64(i % period)), 1e-6) == period
}

test "a cycle that's too long, or isn't seen twice, has no period" {
  expect smallest_period(with_speeds(256, i => F64(i % 65)), 1e-6) is none
  expect smallest_period(with_speeds(5, i => F64(i % 3)), 1e-6) is none
  expect smallest_period(with_speeds(each(0, 1), _ => 0.0), 1e-6) is none
}

test "a difference counts only if it's beyond the tolerance" {
  samples = with_speeds(256, i => F64(i % 2) * 0.25)
  expect smallest_period(samples, 0.25) == 1
  expect smallest_period(samples, 0.24) == 2
}

test "a slow drift isn't a cycle" {
  expect smallest_period(with_speeds(256, i => F64(i) * 1e-7), 1e-6) is none
}

test "one stray sample spoils a cycle, wherever it is" {
  stray_at = each(0, 100, 255)
  stray = each(1.0, F64.nan())
  expect smallest_period(with_speeds(256, i => if i == stray_at { stray } else { 0.0 }), 1e-6)
    is none
}
