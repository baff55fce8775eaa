// The inlet pressures that are safe on a line, and how near to them two figures are. Nothing here
// depends on the pressure that the line's inlet happens to have.
import ./line { Km, Kpa, Line, least_pressure, most_pressure }

// A figure is right at its true end, or up to this many kPa inside it.
pub const margin = 200

// A safe range is at least this many kPa wide, so that the margins at its ends don't cross.
pub const least_width = 400

// The most pressure that the pipe may hold.
pub type Rating = Int where 0 < it <= most_pressure and it % 100 == 0

// Friction only takes pressure away, so the flowing line sets one end and the stopped line the
// other.
pub table End | is_flowing: Bool {
  least       | true
  greatest    | false
}

// The pressures from one end to the other, in kPa.
pub data Range { least: Int, greatest: Int }

pub fn Range.of(self, end: End) -> Int {
  match end {
    :least => @least
    :greatest => @greatest
  }
}

// The kilometer that's the first to pass its limit, as the inlet's pressure goes past this end.
pub fn setting_km(line: Line, end: End) -> Km {
  match end {
    :least => line.with_flow(true).lowest_km()
    :greatest => line.with_flow(false).highest_km()
  }
}

// The pressure at that kilometer, flowing or stopped as is worse, if the inlet had this much.
pub fn worst_pressure(line: Line, end: End, inlet: Kpa) -> Int {
  line.with_inlet(inlet).with_flow(end.is_flowing).pressure(setting_km(line, end))
}

// If no inlet pressure is safe, the least is above the greatest.
pub fn safe_range(line: Line, rating: Rating) -> Range {
  claim result.least >= 300 and result.greatest <= rating

  Range {
    least: least_pressure - worst_pressure(line, :least, 0),
    greatest: rating - worst_pressure(line, :greatest, 0),
  }
}

// What would be safe if the flow never stopped. The least is the same, since the flow sets it.
pub fn flowing_range(line: Line, rating: Rating) -> Range {
  flowing = line.with_inlet(0).with_flow(true)
  Range { ..safe_range(line, rating), greatest: rating - flowing.pressure(flowing.highest_km()) }
}

// How far inside this end a figure is. It's negative if the figure is outside.
pub inline fn Range.inset(self, end: End, kpa: Int) -> Int {
  match end {
    :least => kpa - @least
    :greatest => @greatest - kpa
  }
}

pub fn Range.is_right_at(self, end: End, kpa: Int) -> Bool { 0 <= @inset(end, kpa) <= margin }

pub fn Range.is_met_by(self, given: Range) -> Bool {
  @is_right_at(:least, given.least) and @is_right_at(:greatest, given.greatest)
}

// The pressures that any kilometer may have.
pub fn limits(rating: Rating) -> Range { Range { least: least_pressure, greatest: rating } }
