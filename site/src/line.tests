import ./samples { hand_worked_line }

test "the pressure falls on a climb, comes back in a valley and jumps at a pump" {
  line = hand_worked_line()
  expect [0, 3, 6, 7, 10, 12].map(km => line.pressure(km)) == [2000, 380, 2020, 2710, 990, 1590]
  expect line.changes(10) == Changes { height: -1300, friction: -310, pumping: 600 }
}

test "with the flow stopped, only height and pumps count" {
  line = hand_worked_line().with_flow(false)
  expect [0, 3, 6, 7, 12].map(km => line.pressure(km)) == [2000, 500, 2200, 2900, 2100]
  expect [0, 6, 7, 12].map(km => line.grade(km)) == [2500, 2500, 3100, 3100]
}

test "a lighter liquid loses less on a climb, and a heavier flow loses more to friction" {
  line = Line { ..hand_worked_line(), liquid: :diesel, duty: :heavy }
  expect line.changes(3) == Changes { height: -1200, friction: -240, pumping: 0 }
}

test "of kilometers that tie for lowest or highest, the nearest to the inlet is named" {
  var line = hand_worked_line().with_flow(false)
  expect (line.lowest_km(), line.highest_km()) == (3, 7)
  line.legs[1].height = 200
  line.legs[11].height = 20
  expect line.pressure(2) == line.pressure(3) and line.pressure(7) == line.pressure(12)
  expect (line.lowest_km(), line.highest_km()) == (2, 7)
}
