test "each kind of motion has its own marks, at its angles" {
  band = List.filled(4, -1.0) + List.filled(5, -0.5) + List.filled(10, 1.0)
  rows = [
    Row { push: 1.0, motion: :repeating(1), rate: -2.0, angles: [0.0] },
    Row { push: 1.1, motion: :repeating(2), rate: -0.25, angles: [-0.5, 0.5] },
    Row { push: 1.2, motion: :undecided, rate: 0.0, angles: [-0.75, 0.25, 0.25] },
    Row { push: 1.3, motion: :chaotic, rate: 0.5, angles: band },
  ]

  expect draw(rows, 25) == """
             angle after a push (rad)
             -1.000    0.000     1.000
    push     +-----------+-----------+  motion       rate
    1.00000              o              period 1   -2.000
    1.10000        o           o        period 2   -0.250
    1.20000     ?           ?           undecided  +0.000
    1.30000  .     :                 #  chaotic    +0.500

    o repeating   . : # chaotic, from rare to frequent   ? undecided
    rate: nearby starts separate by a factor of e^rate with each push

    """
}

test "a lone point is drawn in the middle" {
  row = Row { push: 0, motion: :repeating(1), rate: -2.0, angles: [0.0] }
  expect plot(row, Axis.fitting([row], 25)) == "{" ".repeat(12)}o{" ".repeat(12)}"
}

test "the axis holds any angles, at any width" (first: i16, others: List<i16>, width: Width) {
  angles = (others + [first]).map(n => F64(n) / 10_000.0)
  axis = Axis.fitting([Row { push: 1, motion: :chaotic, rate: 0.5, angles }], width)
  expect axis.ruler().size == width and axis.labels().size == width
  expect axis.labels().words().count() == 3
  for angle in angles {
    column_width = (axis.high - axis.low) / F64(width - 1)
    expect (axis.low + F64(axis.column(angle)) * column_width).is_near(angle, 0.51 * column_width)
  }
}
