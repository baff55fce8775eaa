import ./dealer { Kind }
import ./line { Effect, Liquid }
import ./player { pressures_in }
import ./samples { dealt }
import ./walks { walked_pressure }

test "the lowest and highest hold of the whole pipe, or else the words say where they don't" (
  kind: Kind,
  effect: Effect,
  is_flowing: Bool,
  seed: Int,
) {
  line = dealt(kind, effect, seed).line
  said = at_km_marks(line.with_flow(is_flowing), Unit.kpa.nearest())
  at_marks = List.filled_by(13, km => walked_pressure(line, km, is_flowing))
  [lowest, highest] = pressures_in(said) else panic("it has two pressures")
  expect at_marks.min() == lowest and at_marks.max() == highest

  // A pump is halfway along its leg.
  for km, leg in line.legs {
    intake = (at_marks[km] + at_marks[km + 1] - leg.pump) / 2
    if intake < lowest {
      expect said.starts_with("At the km marks:") and said.contains("intake can be lower")
    }

    if intake + leg.pump > highest {
      expect said.starts_with("At the km marks:") and said.contains("outlet higher")
    }
  }
}

test "a rate is whole in kPa, and has decimals in psi" {
  expect Liquid.all.map(it => per_meter(it.weight, :kpa)) == ["8", "9", "10", "12"]
  expect Liquid.all.map(it => per_meter(it.weight, :psi)) == ["1.16", "1.305", "1.45", "1.74"]
  losses = [5, 10, 20, 40, 50, 80, 100, 200]
  expect losses.map(it => per_km(it, :kpa)) == losses.map(it => "{it}")
  expect losses.map(it => per_km(it, :psi))
    == ["0.73", "1.45", "2.9", "5.8", "7.25", "11.6", "14.5", "29.01"]
}
