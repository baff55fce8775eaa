// Finds what's wrong with a learner's range, in the figures that are shown. verdict.stet words it.
import ./line { Km, Kpa, Line }
import ./range { End, Range, Rating, limits, safe_range, setting_km, worst_pressure }
import ./shown_range { ShownRange, round_inward, round_keeping_side, rounding_at }
import ./units { Unit }

pub type Fault = cautious(Caution) | dangerous(Danger)

// A figure that's safe, but too far inside its end. What it gives away is the difference of the two
// figures shown. If they had to be rounded toward each other, that can be a whole psi short.
pub data Caution { figure: Int, given_away: Int, is_short: Bool }

// A figure that's past an end, with what the worst kilometer would have, and how far that is past
// its limit.
pub data Danger { figure: Int, passed: End, km: Km, pressure: Int, excess: Int }

// This takes the learner's range in kPa and as it's shown. Two faults that read the same are one.
pub fn find_faults(line: Line, rating: Rating, given: Range, said: ShownRange) -> List<Fault> {
  safe = safe_range(line, rating)
  var found = List<Fault>()
  for end in End.all {
    (kpa, figure) = (given.of(end), said.of(end))
    if safe.is_right_at(end, kpa) { continue }

    // A figure can be unsafe by passing the other end too.
    fault: Fault = match End.all.first_where(it => safe.inset(it, kpa) < 0) {
      some(passed) => :dangerous(danger(line, rating, passed, kpa, figure, said.unit))
      none => :cautious(caution(safe, end, kpa, figure, said.unit))
    }

    if not found.has(fault) { found.push(fault) }
  }

  found
}

fn caution(safe: Range, end: End, kpa: Int, figure: Int, unit: Unit) -> Caution {
  given_away = round_inward(safe, unit).inset(end, figure)
  is_short = given_away < unit.downward().figure(safe.inset(end, kpa))
  Caution { figure, given_away, is_short }
}

fn danger(line: Line, rating: Rating, passed: End, kpa: Kpa, figure: Int, unit: Unit) -> Danger {
  rounding = rounding_at(safe_range(line, rating), rating, passed, unit)
  pressure = round_keeping_side(limits(rating), worst_pressure(line, passed, kpa), rounding)
  excess = -round_inward(limits(rating), unit).inset(passed, pressure)
  Danger { figure, passed, km: setting_km(line, passed), pressure, excess }
}
