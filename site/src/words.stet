// How figures and findings are put into words.
import ./drill { Attempt }
import ./line { Km, Kpa, Line, length }
import ./question { Focus, Question, expected_hundredths, is_swapped, least_pressure }
import ./range {
  End, Percents, Range, Rating, all_changes, expected_range, safe_range, setting_km, worst_pressure,
}

const letters = ["A", "B", "C", "D"]
pub const places = ["1st", "2nd", "3rd", "4th"]

// A marked point is known by its letter, and any other by its distance.
pub fn point_name(question: Question, km: Km) -> Text {
  if question.marks().find(km) is some(at) { letters[at] } else { "km {km}" }
}

pub fn kpa(amount: Int) -> Text {
  "{if amount < 0 { signed(amount) } else { amount.with_commas() }} kPa"
}

pub fn signed(amount: Int) -> Text {
  sign = if amount > 0 { "+" } else if amount < 0 { "−" } else { "" }
  "{sign}{amount.abs().with_commas()}"
}

// The spaces don't break, so an order stays on one line.
pub fn order(question: Question, points: [Km]) -> Text {
  points.map(km => point_name(question, km)).join("\u{a0}>\u{a0}")
}

pub fn prompt(question: Question) -> Str {
  match question.ask {
    :rank(_) => "Where is the pressure highest, and where lowest?"
    :estimate(_) => "What does the gauge at A read?"
    :range(_) => "What inlet pressures are safe?"
  }
}

pub fn whole_line(line: Line) -> Text {
  (low, high) = (line.lowest_km(), line.highest_km())
  "Whole line: lowest {kpa(line.pressure(low))} at km {low}, highest {kpa(line.pressure(high))} at km {high}"
}

// Gives the right answer, and the learner's if it differs.
pub fn verdict(attempt: Attempt) -> Text {
  question = attempt.question
  match attempt.reply {
    :order(given) => {
      truth = "From highest to lowest, it's {order(question, question.true_order())}."
      if attempt.is_right() { truth } else { "{truth} You said {order(question, given)}." }
    }
    :reading(given) => {
      truth = question.line.pressure(question.marks()[0])
      if given == truth { return "The gauge reads {kpa(truth)}, exactly as you said." }
      way = if given > truth { "high" } else { "low" }
      "The gauge reads {kpa(truth)}. You said {given.with_commas()}, which is {(given - truth).abs().with_commas()} too {way}."
    }
    :range(least, greatest) => range_verdict(question, Range { least, greatest })
  }
}

fn rating_of(question: Question) -> Rating {
  question.rating() else panic("only a range accepts two figures")
}

fn from_to(range: Range) -> Text { "{range.least.with_commas()} to {kpa(range.greatest)}" }

fn flow_at(end: End) -> Str {
  if end.is_flowing { "flowing" } else { "stopped" }
}

fn range_verdict(question: Question, given: Range) -> Text {
  (line, rating) = (question.line, rating_of(question))
  safe = safe_range(line, rating)
  var sentences: List<Text> = [
    "The safe range is {from_to(safe)}.",
    "Km {setting_km(line, :least)} sets the least, flowing, and km {setting_km(line, :greatest)} sets the greatest, stopped.",
  ]
  if given != safe { sentences.push("You said {from_to(given)}.") }
  if given.least > given.greatest { sentences.push("Your least is above your greatest.") }
  for end in End.all {
    if safe.is_right_at(end, given.of(end)) { continue }
    said = fault(line, rating, end, given.of(end))
    if not sentences.has(said) { sentences.push(said) }
  }

  sentences.join(" ")
}

// What's wrong with the figure for this end. It can be unsafe by passing the other end too.
fn fault(line: Line, rating: Rating, end: End, figure: Kpa) -> Text {
  safe = safe_range(line, rating)
  passed = End.all.first_where(it => safe.inset(it, figure) < 0)
    else return "{figure.with_commas()} is safe, but gives away {kpa(safe.inset(end, figure))}."

  worst = worst_pressure(line, passed, figure)
  past = match passed {
    :least => "{(least_pressure - worst).with_commas()} under the minimum"
    :greatest => "{(worst - rating).with_commas()} over the rating"
  }

  "At {kpa(figure)}, {flow_at(passed)}, km {setting_km(line, passed)} would have {kpa(worst)}, which is {past}."
}

// No weight stands for counting friction on a stopped line, so only this can tell the learner.
pub fn lesson(attempt: Attempt) -> Text {
  decider = what_decides(attempt)
  if not attempt.question.is_right_only_with_flow(attempt.reply) { return decider }
  "That would be right with the flow on. It's stopped, so friction takes nothing. {decider}"
}

// Says how the effect that a question was built around decides it.
fn what_decides(attempt: Attempt) -> Text {
  question = attempt.question
  (line, effect) = (question.line, question.focus.effect)
  opening = "{effect.label} decides this one."
  if attempt.reply is :range(least, greatest) {
    return "{opening} {how_it_sets_an_end(question, Range { least, greatest })}"
  }

  :order(given) = attempt.reply
    else return "{opening} From the inlet to A it {change(line.changes(question.marks()[0]).of(effect))}."

  (from, to) = telling_pair(question, given)
  own = line.changes(to).of(effect) - line.changes(from).of(effect)
  rest = line.pressure(to) - line.pressure(from) - own
  span = "From {point_name(question, from)} to {point_name(question, to)}"
  "{opening} {span} it {change(own)}, while everything else {change(rest)}."
}

// This is about an end that neglecting the effect gets wrong, and prefers one that the learner did.
fn how_it_sets_an_end(question: Question, given: Range) -> Text {
  (rating, Focus { effect, percent }) = (rating_of(question), question.focus)
  safe = safe_range(question.line, rating)
  expected = expected_range(all_changes(question.line), rating, Percents.counting(effect, percent))
  spoiled = End.all.filter(it => safe.is_far_at(it, expected))
  end = spoiled.min_by(it => safe.is_right_at(it, given.of(it)))
    else panic("every range has an end that its effect decides")

  // An effect that narrows the range does so at the kilometer that sets the end. One that widens it
  // may do nothing there, and helps at the kilometer that would otherwise be the worst.
  line = question.line.with_flow(end.is_flowing)
  narrows = safe.inset(end, expected.of(end) / 100) < 0
  km = if narrows { setting_km(line, end) } else { seems_worst(line, end, question.focus) }
  own = line.changes(km).of(effect)
  rest = line.pressure(km) - line.inlet_pressure - own
  inlet = kpa(safe.of(end))
  outcome = match (end, narrows) {
    (:least, true) => "So the inlet needs at least {inlet} to leave the minimum there."
    (:greatest, true) => "So the inlet can have at most {inlet} before the rating is passed there."
    (:least, false) => "That keeps the minimum there with as little as {inlet} at the inlet."
    (:greatest, false) => "That keeps within the rating there with as much as {inlet} at the inlet."
  }

  "From the inlet to km {km}, {flow_at(end)}, it {change(own)}, while everything else {change(rest)}. {outcome}"
}

fn seems_worst(line: Line, end: End, focus: Focus) -> Km {
  felt =
    List.filled_by(length + 1, km => expected_hundredths(line, km, focus.effect, focus.percent))
  felt.find_min_by(it => if end == :least { it } else { -it }) else panic("a line has points")
}

fn change(amount: Int) -> Text {
  if amount < 0 { "takes away {kpa(-amount)}" } else { "adds {kpa(amount)}" }
}

// Finds two points that would change places without the effect, and gives the nearer one first. It
// prefers a pair that the learner had the wrong way round, and then the widest gap in pressure.
fn telling_pair(question: Question, given: [Km]) -> (Km, Km) {
  (line, ignoring) = (question.line, Focus { ..question.focus, percent: 0 })
  var pairs = List<(Bool, Int, Km, Km)>()
  for high_place, high in given {
    for low_place, low in given {
      if not is_swapped(line, high, low, ignoring) { continue }
      pairs.push((low_place < high_place, line.pressure(high) - line.pressure(low), high, low))
    }
  }

  (_, _, high, low) =
    pairs.max() else panic("every ranking has a pair that its effect turns around")
  (min(high, low), max(high, low))
}
