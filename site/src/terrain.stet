// Invents lines and points to ask about. Nothing here has to be fair, since `Question.of` judges
// each proposal. It only has to be varied, and to pass often enough.
import random { Rng }
import ./line {
  Bore, Duty, Effect, Km, Kpa, Leg, Line, Liquid, Meters, least_pressure, length, most_pressure,
}
import ./range { Rating, least_width, safe_range }

const full_turn = 6.283185307179586

// Labels would collide on a phone if sections were shorter than this, or pumps closer.
const least_km_apart = 3

// Proposes a line on which this effect is likely to be large.
pub fn propose_line(edit rng: Rng, effect: Effect, is_flowing: Bool) -> Line {
  heights =
    hills(edit rng, if effect == :height { rng.between(170, 250) } else { rng.between(110, 200) })
  bores = pipe_sizes(edit rng)
  boosts = pumps(edit rng, if effect == :pumping { 14 } else { 10 })
  line = Line {
    liquid: Liquid.all[rng.below(Liquid.all.size)],
    duty: Duty.all[rng.between(if effect == :friction { 1 } else { 0 }, 2)],
    inlet_pressure: 0,
    inlet_height: heights[0],
    legs: List.filled_by(length, i => Leg {
      height: heights[i + 1],
      bore: bores[i],
      pump: boosts[i],
    }),
  }

  inlet_pressure = pressure_needed(line) + 100 * rng.below(4)
  Line { ..line, inlet_pressure: inlet_pressure.clamp(0, 5000), is_flowing }
}

// A long wave with a short one on it, stretched to this many meters from valley to peak. Heights
// are multiples of ten, so that the sums can be done in the head.
fn hills(edit rng: Rng, relief: Int) -> List<Meters> {
  (long, short) = (6.0 + 4.0 * rng.float(), 3.5 + 1.5 * rng.float())
  (long_phase, short_phase) = (rng.float(), rng.float())
  tilt = 0.3 * (rng.float() - 0.5)
  shape = List.filled_by(length + 1, km => {
    x = F64(km)
    wave(x / long + long_phase) + 0.3 * wave(x / short + short_phase) + tilt * x
  })

  lowest = shape.min() else panic("a line has points")
  highest = shape.max() else panic("a line has points")
  floor = 10 * rng.between(1, 4)
  shape.map(y => {
    tens = ((y - lowest) / (highest - lowest) * F64(relief / 10)).round().to_int_clamped(0, 25)
    Meters(floor + 10 * tens)
  })
}

fn wave(turns: F64) -> F64 { (turns * full_turn).sin() }

// Gives each kilometer a size, in two or three sections.
fn pipe_sizes(edit rng: Rng) -> List<Bore> {
  sizes = rng.sample(Bore.all, 3)
  first_end = rng.between(least_km_apart, length - 2 * least_km_apart)
  second_end = if rng.chance(0.7) {
    rng.between(first_end + least_km_apart, length - least_km_apart)
  } else {
    length
  }

  List.filled_by(
    length,
    km => sizes[if km < first_end { 0 } else if km < second_end { 1 } else { 2 }],
  )
}

// Gives each kilometer its boost, which is nothing except at one or two pumps.
fn pumps(edit rng: Rng, most_hundreds: Int) -> List<Kpa> {
  var boosts = List.filled(length, Kpa(0))
  first = rng.between(2, 8)
  boosts[first] = 100 * rng.between(4, most_hundreds)
  second = first + rng.between(least_km_apart, 6)
  if second < length - 1 { boosts[second] = 100 * rng.between(4, most_hundreds) }
  boosts
}

// The round figure to add at the inlet, so that the liquid gets over every hill and to each pump.
fn pressure_needed(line: Line) -> Int {
  var shortfall = least_pressure
  for km, leg in line.legs {
    shortfall = max(shortfall, least_pressure + leg.pump - line.pressure(km + 1))
  }

  shortfall.ceil_div(100) * 100
}

// Proposes four points, at least 2 km from the inlet and from each other, so their labels have
// room.
pub fn propose_marks(edit rng: Rng) -> List<Km> {
  slots = rng.sample([2, 3, 4, 5, 6, 7, 8], 4).sorted()
  List.filled_by(slots.size, i => Km(slots[i] + i))
}

// Proposes a point that's far enough along for every effect to have had a chance.
pub fn propose_mark(edit rng: Rng) -> Km { rng.between(4, length - 1) }

// Proposes a rating that leaves a wide enough range. The width varies, so that one end doesn't tell
// the other.
pub fn propose_rating(edit rng: Rng, line: Line) -> Rating? {
  widest = safe_range(line, most_pressure)
  needed = most_pressure - (widest.greatest - widest.least) + least_width
  Rating.of(100 * (needed.ceil_div(100) + rng.below(10)))
}
