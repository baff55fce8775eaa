test "a pressure is rounded to the nearest psi, and a loss like the gain of its size" {
  expect [2600, 580, 2390, 600, 300, 3400].map(it => Unit.psi.whole(it))
    == [377, 84, 347, 87, 44, 493]
  expect [0, 3, 4, 6895].map(it => Unit.psi.whole(it)) == [0, 0, 1, 1000]
  expect [-3, -4, -80, -300, -1400].map(it => Unit.psi.whole(it)) == [0, -1, -12, -44, -203]
}

test "the rise between two pressures in psi is the difference of their figures" {
  // These are 43.5 and 43.4 psi, and the others are 493.1 and 493.3.
  expect Unit.psi.nearest().rise(300, 299) == -1 and Unit.psi.nearest().rise(3400, 3401) == 0
}

test "a total is spread by rounding the last amounts the other way, if it has to be" {
  // These are 23.2, 7.3, 29.0 and 0 psi.
  losses = [-160, -50, -200, 0]
  expect Unit.psi.spread(-59, losses) == [-23, -7, -29, 0]
  expect Unit.psi.spread(-60, losses) == [-23, -7, -30, 0]
  expect Unit.psi.spread(-61, losses) == [-23, -8, -30, 0]
  expect Unit.psi.spread(0, []).is_empty()
}

test "spreading a total keeps the nearest figures if they add up, as they always do in kPa" (
  amounts: List<i16>,
) {
  parts = amounts.map(it => Int(it))
  nearest = parts.map(it => (F64(it) / 6.895).round().to_int() else panic("it's small"))
  expect Unit.psi.spread(nearest.sum(), parts) == nearest
  expect Unit.kpa.spread(parts.sum(), parts) == parts
}
