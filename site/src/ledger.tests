import ./samples { hand_worked_line }

test "a point's ledger lists what lies before it, and nothing beyond" {
  expect entries(hand_worked_line(), 10) == [
    Entry { cause: :climb(130), kpa: -1300 },
    Entry { cause: :pipe(:medium, 4), kpa: -160 },
    Entry { cause: :pipe(:wide, 5), kpa: -50 },
    Entry { cause: :pipe(:narrow, 1), kpa: -100 },
    Entry { cause: :pump(6), kpa: 600 },
  ]
  expect entries(hand_worked_line(), 6) == [
    Entry { cause: :climb(-20), kpa: 200 },
    Entry { cause: :pipe(:medium, 4), kpa: -160 },
    Entry { cause: :pipe(:wide, 2), kpa: -20 },
  ]
}

test "at the inlet nothing has been gained or lost" {
  expect entries(hand_worked_line(), 0) == [Entry { cause: :climb(0), kpa: 0 }]
}

test "with the flow stopped, each pipe is listed at nothing" {
  expect entries(hand_worked_line().with_flow(false), 6).map(it => it.kpa) == [200, 0, 0]
}
