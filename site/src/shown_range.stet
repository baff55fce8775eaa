// How a range and the pressures around it are rounded, so that nothing unsafe looks safe.
import ./line { least_pressure }
import ./range { End, Range, Rating, least_width, limits }
import ./units { Rounding, Unit }

// A range as it's shown, with a figure for each end.
pub data ShownRange { unit: Unit, least: Int, greatest: Int }

pub fn ShownRange.of(self, end: End) -> Int {
  match end {
    :least => @least
    :greatest => @greatest
  }
}

// How far inside this end a figure is. It's negative if the figure is outside.
pub fn ShownRange.inset(self, end: End, figure: Int) -> Int {
  match end {
    :least => figure - @least
    :greatest => @greatest - figure
  }
}

// Nothing between these figures is outside the range.
pub fn round_inward(range: Range, unit: Unit) -> ShownRange {
  claim result.unit == unit
  claim unit.is_near(result.least, range.least) and unit.is_near(result.greatest, range.greatest)
  claim unit.pascals * result.least >= 1000 * range.least
  claim unit.pascals * result.greatest <= 1000 * range.greatest

  ShownRange {
    unit,
    least: unit.upward().figure(range.least),
    greatest: unit.downward().figure(range.greatest),
  }
}

// The key has less room for a name than the list above the picture.
pub table LimitKind | label: Str      | short_label: Str {
  minimum           | "Minimum"       | "Minimum"
  rating            | "Pipe's rating" | "Rating"
}

// A limit that's drawn along the pipe at this pressure, and written as this figure.
pub data Limit { key kind: LimitKind, kpa: Int, figure: Int }

pub fn shown_limits(rating: Rating, unit: Unit) -> List<Limit> {
  exact = limits(rating)
  shown = round_inward(exact, unit)
  [
    Limit { kind: :minimum, kpa: exact.least, figure: shown.least },
    Limit { kind: :rating, kpa: exact.greatest, figure: shown.greatest },
  ]
}

// The figure for a pressure that may be outside the range. It reads as past an end just if it is.
pub fn round_keeping_side(range: Range, kpa: Int, rounding: Rounding) -> Int {
  spec shown = round_inward(range, rounding.unit)

  require range.least + least_width <= range.greatest

  claim rounding.unit.is_near(result, kpa)
  claim (result < shown.least) == (kpa < range.least)
    and (result > shown.greatest) == (kpa > range.greatest)

  (ends, figure) = (round_inward(range, rounding.unit), rounding.figure(kpa))
  if kpa < range.least { return min(figure, ends.least - 1) }
  if kpa > range.greatest { return max(figure, ends.greatest + 1) }
  figure.clamp(ends.least, ends.greatest)
}

// How to round a line's pressures while its inlet is at this end. The end and the limit that sets
// it both go inward, and the rest are the nearest figures that fit with those.
pub fn rounding_at(safe: Range, rating: Rating, end: End, unit: Unit) -> Rounding {
  claim result.unit == unit
  claim result.figure(safe.of(end)) == round_inward(safe, unit).of(end)
  claim result.figure(limits(rating).of(end)) == round_inward(limits(rating), unit).of(end)

  match end {
    :least => unit.nearest().up_at(safe.least).up_at(least_pressure)
    :greatest => unit.nearest().down_at(safe.greatest).down_at(rating)
  }
}

// The figures for a learner's answer. Each is rounded like the end that it's compared with, unless
// that would put the least above the greatest.
pub fn round_answer(safe: Range, rating: Rating, given: Range, unit: Unit) -> ShownRange {
  claim result.unit == unit
  claim unit.is_near(result.least, given.least) and unit.is_near(result.greatest, given.greatest)
  claim if given.least <= given.greatest { result.least <= result.greatest }
  claim if given.least >= given.greatest { result.least >= result.greatest }

  least = round_keeping_side(safe, given.least, rounding_at(safe, rating, :least, unit))
  greatest = round_keeping_side(safe, given.greatest, rounding_at(safe, rating, :greatest, unit))
  ShownRange {
    unit,
    least: if given.least <= given.greatest { min(least, greatest) } else { least },
    greatest,
  }
}
