// The inlet pressures that are safe on a line, and how near to them two figures are. Nothing here
// depends on the pressure that the line's inlet happens to have.
import ./line { Changes, Effect, Km, Kpa, Line, length }
import ./question { least_pressure, least_width, most_pressure, tolerance }
import ./units { Rounding, Unit }
import ./weights { Percent }

// A figure is right at its true end, or up to this many kPa inside it.
pub const margin = 200

// The most pressure that the pipe may hold.
pub type Rating = Int where 0 < it <= most_pressure and it % 100 == 0

// Friction only takes pressure away, so the flowing line sets one end and the stopped line the
// other.
pub table End | is_flowing: Bool {
  least       | true
  greatest    | false
}

pub data Range { least: Int, greatest: Int }

pub fn Range.of(self, end: End) -> Int {
  match end {
    :least => @least
    :greatest => @greatest
  }
}

// The kilometer that's the first to pass its limit, as the inlet's pressure goes past this end.
pub fn setting_km(line: Line, end: End) -> Km {
  match end {
    :least => line.with_flow(true).lowest_km()
    :greatest => line.with_flow(false).highest_km()
  }
}

// The pressure at that kilometer, flowing or stopped as is worse, if the inlet had this much.
pub fn worst_pressure(line: Line, end: End, inlet: Kpa) -> Int {
  line.with_inlet(inlet).with_flow(end.is_flowing).pressure(setting_km(line, end))
}

// If no inlet pressure is safe, the least is above the greatest.
pub fn safe_range(line: Line, rating: Rating) -> Range {
  claim result.least >= 300 and result.greatest <= rating

  Range {
    least: least_pressure - worst_pressure(line, :least, 0),
    greatest: rating - worst_pressure(line, :greatest, 0),
  }
}

// What would be safe if the flow never stopped. The least is the same, since the flow sets it.
pub fn flowing_range(line: Line, rating: Rating) -> Range {
  flowing = line.with_inlet(0).with_flow(true)
  Range { ..safe_range(line, rating), greatest: rating - flowing.pressure(flowing.highest_km()) }
}

// How far inside this end a figure is. It's negative if the figure is outside.
pub inline fn Range.inset(self, end: End, kpa: Int) -> Int {
  match end {
    :least => kpa - @least
    :greatest => @greatest - kpa
  }
}

pub fn Range.is_right_at(self, end: End, kpa: Int) -> Bool { 0 <= @inset(end, kpa) <= margin }

// The pressures that any kilometer may have.
pub fn limits(rating: Rating) -> Range { Range { least: least_pressure, greatest: rating } }

// The figures for the ends. They're rounded inward, so nothing between them is outside the range.
pub fn Range.figures(self, unit: Unit) -> Range {
  claim unit.is_near(result.least, @least) and unit.is_near(result.greatest, @greatest)
  claim unit.pascals * result.least >= 1000 * @least
  claim unit.pascals * result.greatest <= 1000 * @greatest

  Range { least: unit.above(@least), greatest: unit.below(@greatest) }
}

// The figure for a pressure that may be outside this range. It reads as past an end just if it is.
pub fn Range.figure_for(self, kpa: Int, rounding: Rounding) -> Int {
  spec shown = @figures(rounding.unit)

  require @least + least_width <= @greatest

  claim rounding.unit.is_near(result, kpa)
  claim (result < shown.least) == (kpa < @least) and (result > shown.greatest) == (kpa > @greatest)

  (ends, figure) = (@figures(rounding.unit), rounding.figure(kpa))
  if kpa < @least { return min(figure, ends.least - 1) }
  if kpa > @greatest { return max(figure, ends.greatest + 1) }
  figure.clamp(ends.least, ends.greatest)
}

// How to round a line's pressures while its inlet is at this end. The end and the limit that sets
// it both go inward, and the rest are the nearest figures that fit with those.
pub fn rounding_at(line: Line, rating: Rating, end: End, unit: Unit) -> Rounding {
  claim result.unit == unit
  claim result.figure(safe_range(line, rating).of(end))
    == safe_range(line, rating).figures(unit).of(end)
  claim result.figure(limits(rating).of(end)) == limits(rating).figures(unit).of(end)

  safe = safe_range(line, rating)
  match end {
    :least => unit.nearest().up_at(safe.least).up_at(least_pressure)
    :greatest => unit.nearest().down_at(safe.greatest).down_at(rating)
  }
}

// The figures for a learner's answer. Each is rounded like the end that it's compared with, unless
// that would put the least above the greatest.
pub fn answer_figures(line: Line, rating: Rating, given: Range, unit: Unit) -> Range {
  claim unit.is_near(result.least, given.least) and unit.is_near(result.greatest, given.greatest)
  claim if given.least <= given.greatest { result.least <= result.greatest }
  claim if given.least >= given.greatest { result.least >= result.greatest }

  safe = safe_range(line, rating)
  least = safe.figure_for(given.least, rounding_at(line, rating, :least, unit))
  greatest = safe.figure_for(given.greatest, rounding_at(line, rating, :greatest, unit))
  Range {
    least: if given.least <= given.greatest { min(least, greatest) } else { least },
    greatest,
  }
}

// The percent of each effect that someone counts.
pub data Percents { height: Percent = 100, friction: Percent = 100, pumping: Percent = 100 }

// One effect at this percent, and the others in full.
pub fn Percents.counting(effect: Effect, percent: Percent) -> Percents {
  match effect {
    :height => Percents { height: percent }
    :friction => Percents { friction: percent }
    :pumping => Percents { pumping: percent }
  }
}

// The changes up to every kilometer, flowing and then stopped. Someone who miscounts an effect may
// take any of these for the worst.
pub fn all_changes(line: Line) -> List<Changes> {
  claim result.size == 26 and result.all(is_in_reach)

  (flowing, stopped) = (line.with_flow(true), line.with_flow(false))
  List.filled_by(length + 1, km => flowing.changes(km))
    + List.filled_by(length + 1, km => stopped.changes(km))
}

// No line changes the pressure by more than this, so sums of such changes can't overflow.
spec fn is_in_reach(changes: Changes) -> Bool {
  -3600 <= changes.height <= 3600
    and -2400 <= changes.friction <= 0
    and 0 <= changes.pumping <= 60_000
}

// The range that seems safe to someone who counts these percents. It's in hundredths of a kPa, so
// that nothing is rounded.
pub fn expected_range(changes: [Changes], rating: Rating, percents: Percents) -> Range {
  proved require changes.size > 0 and changes.all(is_in_reach)

  Percents { height, friction, pumping } = percents
  gains = changes.map(it => height * it.height + friction * it.friction + pumping * it.pumping)
  Range {
    least: 100 * least_pressure - (gains.min() else panic("a line has points")),
    greatest: 100 * rating - (gains.max() else panic("a line has points")),
  }
}

// Whether the figure that's expected at this end, in hundredths of a kPa, is more than the
// tolerance from any right one.
pub fn Range.is_far_at(self, end: End, expected: Range) -> Bool {
  exact = Range { least: 100 * @least, greatest: 100 * @greatest }
  not (-100 * tolerance <= exact.inset(end, expected.of(end)) <= 100 * (margin + tolerance))
}

pub fn Range.is_far_from(self, expected: Range) -> Bool {
  @is_far_at(:least, expected) or @is_far_at(:greatest, expected)
}
