import ./samples { in_psi }

test "a pressure is rounded to the nearest psi, and a loss like the gain of its size" {
  expect [2600, 580, 2390, 600, 300, 3400].map(it => in_psi.figure(it))
    == [377, 84, 347, 87, 44, 493]
  expect [0, 3, 4, 6895].map(it => in_psi.figure(it)) == [0, 0, 1, 1000]
  expect [-3, -4, -80, -300, -1400].map(it => in_psi.figure(it)) == [0, -1, -12, -44, -203]
}

test "the rise between two pressures in psi is the difference of their figures" {
  // These are 43.5 and 43.4 psi, and the others are 493.1 and 493.3.
  expect in_psi.rise(300, 299) == -1 and in_psi.rise(3400, 3401) == 0
}

test "a rounding is changed no more than it takes to send one pressure up, or down" {
  // 2,320 kPa is 3,615 pascals short of 337 psi, and 2,900 kPa is 2,795 short of 421.
  expect in_psi.up_at(2320).lift == 3615 and in_psi.down_at(2900).lift == 2794
  expect in_psi.down_at(2320) == in_psi and in_psi.up_at(2900) == in_psi
}
