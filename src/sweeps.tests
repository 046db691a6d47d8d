import ./helpers { textbook }

expect Range { from: 1.0, to: 1.2, step: 0.1 }.pushes() == [1.0, 1.1, 1.2]
expect Range { from: 1.0, to: 1.25, step: 0.1 }.pushes() == [1.0, 1.1, 1.2]
expect Range { from: 3, to: 3, step: 1000 }.pushes() == [3]
expect Range { from: 0, to: 3, step: 0.00001 }.pushes().size == 300_001

expect round_step(1.04, 1.11) == 0.001
expect round_step(1.08, 1.084) == 0.00005

test "a round step gives from 32 to 81 rows, unless the range is too narrow" (a: Push, b: Push) {
  (from, to) = (min(a, b), max(a, b))
  step = round_step(from, to)
  rows = Range { from, to, step }.pushes().size
  expect rows <= 81
  expect rows >= 32 or step == 0.00001
}

test "a push gets the same row in any sweep, and the same verdict as when it's probed" {
  rows = sweep(textbook, Range { from: 1.055, to: 1.105, step: 0.025 })
  expect rows.map(row => row.motion) == [:repeating(1), :repeating(4), :chaotic]
  expect rows.map(row => row.angles.size) == [1, 4, 256]
  for row in rows {
    expect sweep(textbook, Range { from: row.push, to: row.push, step: 1 }) == [row]
    expect motions.observe(textbook, row.push).motion == row.motion
  }
}

test "the road to chaos runs from period 1 to just past the first chaotic push" {
  set_time_limit(120s)
  road = road_to_chaos(textbook)  // Its chaos begins at 1.0829.
  expect road == Range { from: 1.061, to: 1.089, step: 0.0005 }
  expect motions.observe(textbook, road.from).motion == :repeating(1)
}
