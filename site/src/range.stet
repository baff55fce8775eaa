// The inlet pressures that are safe on a line, and how near to them two figures are. Nothing here
// depends on the pressure that the line's inlet happens to have.
import ./line { Km, Kpa, Line, least_pressure, most_pressure }
import ./units { Rounding, Unit }

// A figure is right at its true end, or up to this many kPa inside it.
pub const margin = 200

// A safe range is at least this many kPa wide, so that the margins at its ends don't cross.
pub const least_width = 400

// The most pressure that the pipe may hold.
pub type Rating = Int where 0 < it <= most_pressure and it % 100 == 0

// Friction only takes pressure away, so the flowing line sets one end and the stopped line the
// other.
pub table End | is_flowing: Bool {
  least       | true
  greatest    | false
}

// The pressures from one end to the other, in kPa.
pub data Range { least: Int, greatest: Int }

pub fn Range.of(self, end: End) -> Int {
  match end {
    :least => @least
    :greatest => @greatest
  }
}

// The kilometer that's the first to pass its limit, as the inlet's pressure goes past this end.
pub fn setting_km(line: Line, end: End) -> Km {
  match end {
    :least => line.with_flow(true).lowest_km()
    :greatest => line.with_flow(false).highest_km()
  }
}

// The pressure at that kilometer, flowing or stopped as is worse, if the inlet had this much.
pub fn worst_pressure(line: Line, end: End, inlet: Kpa) -> Int {
  line.with_inlet(inlet).with_flow(end.is_flowing).pressure(setting_km(line, end))
}

// If no inlet pressure is safe, the least is above the greatest.
pub fn safe_range(line: Line, rating: Rating) -> Range {
  claim result.least >= 300 and result.greatest <= rating

  Range {
    least: least_pressure - worst_pressure(line, :least, 0),
    greatest: rating - worst_pressure(line, :greatest, 0),
  }
}

// What would be safe if the flow never stopped. The least is the same, since the flow sets it.
pub fn flowing_range(line: Line, rating: Rating) -> Range {
  flowing = line.with_inlet(0).with_flow(true)
  Range { ..safe_range(line, rating), greatest: rating - flowing.pressure(flowing.highest_km()) }
}

// How far inside this end a figure is. It's negative if the figure is outside.
pub inline fn Range.inset(self, end: End, kpa: Int) -> Int {
  match end {
    :least => kpa - @least
    :greatest => @greatest - kpa
  }
}

pub fn Range.is_right_at(self, end: End, kpa: Int) -> Bool { 0 <= @inset(end, kpa) <= margin }

// The pressures that any kilometer may have.
pub fn limits(rating: Rating) -> Range { Range { least: least_pressure, greatest: rating } }

// The figures for the ends. They're rounded inward, so nothing between them is outside the range.
pub fn Range.figures(self, unit: Unit) -> Range {
  claim unit.is_near(result.least, @least) and unit.is_near(result.greatest, @greatest)
  claim unit.pascals * result.least >= 1000 * @least
  claim unit.pascals * result.greatest <= 1000 * @greatest

  Range { least: unit.above(@least), greatest: unit.below(@greatest) }
}

// The figure for a pressure that may be outside this range. It reads as past an end just if it is.
pub fn Range.figure_for(self, kpa: Int, rounding: Rounding) -> Int {
  spec shown = @figures(rounding.unit)

  require @least + least_width <= @greatest

  claim rounding.unit.is_near(result, kpa)
  claim (result < shown.least) == (kpa < @least) and (result > shown.greatest) == (kpa > @greatest)

  (ends, figure) = (@figures(rounding.unit), rounding.figure(kpa))
  if kpa < @least { return min(figure, ends.least - 1) }
  if kpa > @greatest { return max(figure, ends.greatest + 1) }
  figure.clamp(ends.least, ends.greatest)
}

// How to round a line's pressures while its inlet is at this end. The end and the limit that sets
// it both go inward, and the rest are the nearest figures that fit with those.
pub fn rounding_at(line: Line, rating: Rating, end: End, unit: Unit) -> Rounding {
  claim result.unit == unit
  claim result.figure(safe_range(line, rating).of(end))
    == safe_range(line, rating).figures(unit).of(end)
  claim result.figure(limits(rating).of(end)) == limits(rating).figures(unit).of(end)

  safe = safe_range(line, rating)
  match end {
    :least => unit.nearest().up_at(safe.least).up_at(least_pressure)
    :greatest => unit.nearest().down_at(safe.greatest).down_at(rating)
  }
}

// The figures for a learner's answer. Each is rounded like the end that it's compared with, unless
// that would put the least above the greatest.
pub fn answer_figures(line: Line, rating: Rating, given: Range, unit: Unit) -> Range {
  claim unit.is_near(result.least, given.least) and unit.is_near(result.greatest, given.greatest)
  claim if given.least <= given.greatest { result.least <= result.greatest }
  claim if given.least >= given.greatest { result.least >= result.greatest }

  safe = safe_range(line, rating)
  least = safe.figure_for(given.least, rounding_at(line, rating, :least, unit))
  greatest = safe.figure_for(given.greatest, rounding_at(line, rating, :greatest, unit))
  Range {
    least: if given.least <= given.greatest { min(least, greatest) } else { least },
    greatest,
  }
}
