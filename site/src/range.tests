import random
import ./line { Effect }
import ./stock
import ./terrain

const first_line = stock.opener.line

test "the first line's range is set by its crest, flowing, and its far end, stopped" {
  line = first_line.with_inlet(each(0, 2600, 5000)).with_flow(each(true, false))
  expect safe_range(line, 3400) == Range { least: 2320, greatest: 2900 }
  expect (setting_km(line, :least), setting_km(line, :greatest)) == (3, 12)
  expect (worst_pressure(line, :least, 2000), worst_pressure(line, :greatest, 3100)) == (-20, 3600)
}

// Walks down the pipe both ways, and shares no arithmetic with the page.
fn is_safe(line: Line, rating: Int, inlet: Int) -> Bool {
  for is_flowing in [true, false] {
    var pressures: List<Int> = [inlet], height = line.inlet_height
    for km, leg in line.legs {
      friction = if is_flowing { line.duty.drag * leg.bore.drag } else { 0 }
      pressures.push(
        pressures[km] + (height - leg.height) * line.liquid.weight + leg.pump - friction
      )
      height = leg.height
    }

    if pressures.any(kpa => kpa < 300 or kpa > rating) { return false }
  }

  true
}

test "the range has just the inlet pressures that a walk down the pipe finds safe" (
  seed: Int,
  effect: Effect,
) {
  var rng = random.new(seed)
  (line, rating) = (terrain.propose_line(edit rng, effect, true), Rating(100 * rng.between(20, 40)))
  Range { least, greatest } = safe_range(line, rating)
  for inlet in [least - 1, least, greatest, greatest + 1, rng.below(4001)] {
    expect is_safe(line, rating, inlet) == (least <= inlet <= greatest)
  }
}
