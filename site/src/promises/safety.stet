// What a safe inlet pressure is, and that the true range has just those.
part of promises

// What it means for an inlet pressure to be safe.
spec fn is_safe(line: Line, rating: Int, inlet: Kpa) -> Bool {
  every km in 0..=length {
    300 <= line.with_inlet(inlet).with_flow(true).pressure(km) <= rating
      and 300 <= line.with_inlet(inlet).with_flow(false).pressure(km) <= rating
  }
}

pub proof fn the_range_has_just_the_safe_pressures(line: Line, rating: Rating, inlet: Kpa) {
  spec safe = safe_range(line, rating)
  claim is_safe(line, rating, inlet) == (safe.least <= inlet <= safe.greatest)
}

pub proof fn the_flowing_range_has_just_the_pressures_that_are_safe_flowing(
  line: Line,
  rating: Rating,
  inlet: Kpa,
) {
  spec flowing = flowing_range(line, rating)
  claim (flowing.least <= inlet <= flowing.greatest) == every km in 0..=length {
    300 <= line.with_inlet(inlet).with_flow(true).pressure(km) <= rating
  }
}

// The answer doesn't depend on the one figure that's hidden.
pub proof fn a_range_ignores_the_inlet(line: Line, rating: Rating, inlet: Kpa) {
  claim safe_range(line.with_inlet(inlet), rating) == safe_range(line, rating)
}

// The kilometers that a verdict names are the worst at any inlet pressure, and the nearest to the
// inlet of those that tie.
pub proof fn the_named_kilometers_are_the_worst(line: Line, inlet: Kpa, km: Km, is_flowing: Bool) {
  spec fed = line.with_inlet(inlet)
  spec (low, high) = (setting_km(line, :least), setting_km(line, :greatest))
  spec (lowest, highest) = (fed.with_flow(true).pressure(low), fed.with_flow(false).pressure(high))
  spec here = fed.with_flow(is_flowing).pressure(km)
  claim lowest <= here <= highest
  claim if km < low { lowest < here }
  claim if km < high { here < highest }
}
