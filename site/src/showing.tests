import ./samples { attempt, first_estimate, first_range }
import ./stock

const all_off = Switches {
  is_stopped: false,
  shows_psi: false,
  is_at_greatest: false,
  shows_expected: false,
}

test "a ranking's highest and lowest are only named with the flow as it was asked" {
  answered = attempt(stock.opener, :order([3, 6, 9, 11]))
  expect showing(answered, all_off).gauges == [
    Gauge { km: 3, letter: "A", extreme: "lowest" },
    Gauge { km: 6, letter: "B", extreme: "highest" },
    Gauge { km: 9, letter: "C" },
    Gauge { km: 11, letter: "D" },
  ]
  stopped = showing(answered, Switches { ..all_off, is_stopped: true })
  expect not stopped.is_as_asked and stopped.gauges.all(gauge => gauge.extreme is none)
}

test "an estimate is only shown with the flow as it was asked" {
  answered = attempt(first_estimate, :reading(2400))
  expect showing(answered, Switches { ..all_off, shows_psi: true }).guess
    == Guess { km: 8, kpa: 2400, figure: 348 }
  expect showing(answered, Switches { ..all_off, is_stopped: true }).guess is none
}

test "a range's line has the chosen end at its inlet, and is as asked with either flow" {
  (is_at_greatest, inlet) = each((false, 2320), (true, 2900))
  is_stopped = each(false, true)
  shown =
    showing(attempt(first_range, :range(0, 0)), Switches { ..all_off, is_stopped, is_at_greatest })
  expect shown.line == first_range.line.with_inlet(inlet).with_flow(not is_stopped)
  expect shown.is_as_asked and shown.gauges == [Gauge { km: 3 }, Gauge { km: 12 }]
}
