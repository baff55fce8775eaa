// Every question can be answered from its figures, and is about a line that could really run.
part of promises

pub proof fn ranked_points_can_be_told_apart(question: Question, a: Km, b: Km) {
  require question.marks().has(a) and question.marks().has(b) and a != b
  claim (question.line.pressure(a) - question.line.pressure(b)).abs() >= 150
}

// A stopped line has no friction to underrate, so no such question says that friction decides it.
pub proof fn friction_only_decides_a_flowing_line(question: Question) {
  claim if question.focus.effect == :friction { question.line.is_flowing }
}

// No question shows a pipe that couldn't run, or has an answer that's off the end of the gauge.
pub proof fn pressure_stays_on_the_gauge(question: Question, km: Km, is_flowing: Bool) {
  claim 300 <= question.line.with_flow(is_flowing).pressure(km) <= 4000
}

// A pump can't draw on an empty pipe. Its intake is halfway along its leg, so this bounds the
// pressure at both ends of that leg as it would be without the boost.
pub proof fn pumps_have_pressure_to_draw_on(question: Question, km: Km, is_flowing: Bool) {
  require km < length

  spec line = question.line.with_flow(is_flowing)
  claim line.pressure(km) >= 300 and line.pressure(km + 1) - line.legs[km].pump >= 300
}

// The liquid would stand no higher than 460 m above sea level, which scene.tests shows is in the
// picture.
pub proof fn the_pressure_line_stays_under_the_ceiling(
  question: Question,
  km: Km,
  is_flowing: Bool,
) {
  spec line = question.line.with_flow(is_flowing)
  claim line.pressure(km) <= (460 - line.height(km)) * line.liquid.weight
}

// Whichever safe pressure the inlet has, the line keeps the limits of any other question, and its
// pumps are safe at both ends of their kilometers.
pub proof fn a_range_works_throughout(
  question: Question,
  rating: Rating,
  inlet: Kpa,
  km: Km,
  is_flowing: Bool,
) {
  spec line = question.line.with_inlet(inlet).with_flow(is_flowing)

  require question.ask == :range(rating) and is_safe(question.line, rating, inlet)

  claim 300 <= line.pressure(km) <= 4000
  claim line.pressure(km) <= (460 - line.height(km)) * line.liquid.weight
  claim if km < length {
    line.pressure(km + 1) - line.legs[km].pump >= 300
      and line.pressure(km) + line.legs[km].pump <= rating
  }

  // Every pressure lies between the flowing one at the least and the stopped one at the greatest.
  spec safe = safe_range(question.line, rating)
  the_range_has_just_the_safe_pressures(question.line, rating, inlet)
  the_true_range_is_right(question, rating)
  pressure_lies_between(question.line, safe.least, inlet, safe.greatest, km, is_flowing)
  if km < length {
    pressure_lies_between(question.line, safe.least, inlet, safe.greatest, km + 1, is_flowing)
  }
}

proof fn pressure_lies_between(
  line: Line,
  low: Kpa,
  inlet: Kpa,
  high: Kpa,
  km: Km,
  is_flowing: Bool,
) {
  require low <= inlet <= high
  claim line.with_inlet(low).with_flow(true).pressure(km)
    <= line.with_inlet(inlet).with_flow(is_flowing).pressure(km)
    <= line.with_inlet(high).with_flow(false).pressure(km)
}
