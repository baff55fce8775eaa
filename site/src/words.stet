// How figures and findings are put into words.
import ./drill { Attempt }
import ./expectation { Percents, all_changes }
import ./ledger
import ./line { Km, Line, length }
import ./question { Question, is_far_at, is_swapped }
import ./range { End, Range, Rating, safe_range, setting_km }
import ./shown_range { rounding_at }
import ./units { Rounding, Unit }

const letters = ["A", "B", "C", "D"]
pub const places = ["1st", "2nd", "3rd", "4th"]

// A marked point is known by its letter, and any other by its distance.
pub fn point_name(question: Question, km: Km) -> Text {
  if question.marks().find(km) is some(at) { letters[at] } else { "km {km}" }
}

pub fn pressure(kpa: Int, rounding: Rounding) -> Text {
  labeled(rounding.figure(kpa), rounding.unit)
}

// A pressure without the unit's name.
pub fn reading(kpa: Int, rounding: Rounding) -> Text { rounding.figure(kpa).with_commas() }

pub fn labeled(figure: Int, unit: Unit) -> Text {
  "{if figure < 0 { signed(figure) } else { figure.with_commas() }} {unit.label}"
}

// What a meter of height or a kilometer of pipe takes. A ledger multiplies these by up to 300 m or
// 12 km, so they have enough decimals to keep the product within 0.2 psi.
pub fn per_meter(kpa: Int, unit: Unit) -> Text { "{unit.exact(kpa).round_to(3)}" }

pub fn per_km(kpa: Int, unit: Unit) -> Text { "{unit.exact(kpa).round_to(2)}" }

pub fn signed(amount: Int) -> Text {
  sign = if amount > 0 { "+" } else if amount < 0 { "−" } else { "" }
  "{sign}{amount.abs().with_commas()}"
}

pub fn prompt(question: Question) -> Str {
  match question.ask {
    :rank(_) => "Where is the pressure highest, and where lowest?"
    :estimate(_) => "What does the gauge at A read?"
    :range(_) => "What inlet pressures are safe?"
  }
}

// A pump stands between two km marks, so these figures leave it out.
pub fn whole_line(line: Line, rounding: Rounding) -> Text {
  (low, high) = (line.lowest_km(), line.highest_km())
  "At the km marks: lowest {pressure(line.pressure(low), rounding)} at km {low}, highest {pressure(line.pressure(high), rounding)} at km {high}. A pump's intake can be lower, and its outlet higher."
}

pub fn flow_at(end: End) -> Str {
  if end.is_flowing { "flowing" } else { "stopped" }
}

// No weight stands for counting friction on a stopped line, or for forgetting that a line stops, so
// only this can tell the learner.
pub fn lesson(attempt: Attempt, unit: Unit = :kpa) -> Text {
  decider = what_decides(attempt, unit)
  if attempt.question.is_right_only_without_stopping(attempt.reply) {
    return "That would be right if the flow never stopped. Stopped, friction takes nothing, so the pressure is higher. {decider}"
  }

  if not attempt.question.is_right_only_with_flow(attempt.reply) { return decider }
  "That would be right with the flow on. It's stopped, so friction takes nothing. {decider}"
}

// Says how the effect that a question was built around decides it.
fn what_decides(attempt: Attempt, unit: Unit) -> Text {
  question = attempt.question
  (line, effect) = (question.line, question.focus.effect)
  opening = "{effect.label} decides this one."
  match attempt.response() {
    :ranking(given) => {
      (from, to) = telling_pair(question, given)
      (own, rest) = ledger.split(line, from, to, effect, unit.nearest())
      span = "From {point_name(question, from)} to {point_name(question, to)}"
      "{opening} {span} it {change(own, unit)}, while everything else {change(rest, unit)}."
    }
    :estimate(mark, _) => {
      listed = ledger.subtotals(line, mark, unit.nearest()).of(effect)
      "{opening} From the inlet to A it {change(listed, unit)}."
    }
    :range(rating, given) => "{opening} {how_it_sets_an_end(question, rating, given, unit)}"
  }
}

// This is about an end that neglecting the effect gets wrong, and prefers one that the learner did.
fn how_it_sets_an_end(question: Question, rating: Rating, given: Range, unit: Unit) -> Text {
  (effect, percents) = (question.focus.effect, question.focus.percents())
  safe = safe_range(question.line, rating)
  expected = percents.expected_range(all_changes(question.line), rating)
  spoiled = End.all.filter(it => is_far_at(expected, safe, it))
  end = spoiled.min_by(it => safe.is_right_at(it, given.of(it)))
    else panic("every range has an end that its effect decides")

  // An effect that narrows the range does so at the kilometer that sets the end. One that widens it
  // may do nothing there, and helps at the kilometer that would otherwise be the worst.
  line = question.line.with_inlet(safe.of(end)).with_flow(end.is_flowing)
  narrows = expected.inset_hundredths(safe, end) < 0
  km = if narrows { setting_km(line, end) } else { seems_worst(line, end, percents) }
  rounding = rounding_at(question.line, rating, end, unit)
  (own, rest) = ledger.split(line, 0, km, effect, rounding)
  inlet = pressure(safe.of(end), rounding)
  outcome = match (end, narrows) {
    (:least, true) => "So the inlet needs at least {inlet} to leave the minimum there."
    (:greatest, true) => "So the inlet can have at most {inlet} before the rating is passed there."
    (:least, false) => "That keeps the minimum there with as little as {inlet} at the inlet."
    (:greatest, false) => "That keeps within the rating there with as much as {inlet} at the inlet."
  }

  "From the inlet to km {km}, {flow_at(end)}, it {change(own, unit)}, while everything else {change(rest, unit)}. {outcome}"
}

fn seems_worst(line: Line, end: End, percents: Percents) -> Km {
  felt = List.filled_by(length + 1, km => percents.expected_hundredths(line, km))
  felt.find_min_by(it => if end == :least { it } else { -it }) else panic("a line has points")
}

fn change(figure: Int, unit: Unit) -> Text {
  if figure < 0 { "takes away {labeled(-figure, unit)}" } else { "adds {labeled(figure, unit)}" }
}

// Finds two points that would change places without the effect, and gives the nearer one first. It
// prefers a pair that the learner had the wrong way round, and then the widest gap in pressure.
fn telling_pair(question: Question, given: [Km]) -> (Km, Km) {
  (line, ignoring) = (question.line, Percents.counting(question.focus.effect, 0))
  var pairs = List<(Bool, Int, Km, Km)>()
  for high_place, high in given {
    for low_place, low in given {
      if not is_swapped(line, high, low, ignoring) { continue }
      pairs.push((low_place < high_place, line.pressure(high) - line.pressure(low), high, low))
    }
  }

  (_, _, high, low) =
    pairs.max() else panic("every ranking has a pair that its effect turns around")
  (min(high, low), max(high, low))
}
