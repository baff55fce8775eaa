// How figures and findings are put into words.
import ./drill { Attempt }
import ./line { Km, Line }
import ./question { Focus, Question, is_swapped }
import ./range { safe_range, setting_km }

const letters = ["A", "B", "C", "D"]
pub const places = ["1st", "2nd", "3rd", "4th"]

// A marked point is known by its letter, and any other by its distance.
pub fn point_name(question: Question, km: Km) -> Text {
  if question.marks().find(km) is some(at) { letters[at] } else { "km {km}" }
}

pub fn kpa(amount: Int) -> Text {
  "{if amount < 0 { signed(amount) } else { amount.with_commas() }} kPa"
}

pub fn signed(amount: Int) -> Text {
  sign = if amount > 0 { "+" } else if amount < 0 { "−" } else { "" }
  "{sign}{amount.abs().with_commas()}"
}

// The spaces don't break, so an order stays on one line.
pub fn order(question: Question, points: [Km]) -> Text {
  points.map(km => point_name(question, km)).join("\u{a0}>\u{a0}")
}

pub fn prompt(question: Question) -> Str {
  match question.ask {
    :rank(_) => "Where is the pressure highest, and where lowest?"
    :estimate(_) => "What does the gauge at A read?"
    :range(_) => "What inlet pressures are safe?"
  }
}

pub fn whole_line(line: Line) -> Text {
  (low, high) = (line.lowest_km(), line.highest_km())
  "Whole line: lowest {kpa(line.pressure(low))} at km {low}, highest {kpa(line.pressure(high))} at km {high}"
}

// Gives the right answer, and the learner's if it differs.
pub fn verdict(attempt: Attempt) -> Text {
  question = attempt.question
  match attempt.reply {
    :order(given) => {
      truth = "From highest to lowest, it's {order(question, question.true_order())}."
      if attempt.is_right() { truth } else { "{truth} You said {order(question, given)}." }
    }
    :reading(given) => {
      truth = question.line.pressure(question.marks()[0])
      if given == truth { return "The gauge reads {kpa(truth)}, exactly as you said." }
      way = if given > truth { "high" } else { "low" }
      "The gauge reads {kpa(truth)}. You said {given.with_commas()}, which is {(given - truth).abs().with_commas()} too {way}."
    }
    :range(_, _) => {
      line = question.line
      safe = safe_range(line, question.rating() else panic("only a range accepts two figures"))
      "The safe range is {safe.least.with_commas()} to {kpa(safe.greatest)}. Km {setting_km(line, :least)} sets the least, flowing, and km {setting_km(line, :greatest)} sets the greatest, stopped."
    }
  }
}

// No weight stands for counting friction on a stopped line, so only this can tell the learner.
pub fn lesson(attempt: Attempt) -> Text {
  decider = what_decides(attempt)
  if not attempt.question.is_right_only_with_flow(attempt.reply) { return decider }
  "That would be right with the flow on. It's stopped, so friction takes nothing. {decider}"
}

// Says how the effect that a question was built around decides it.
fn what_decides(attempt: Attempt) -> Text {
  question = attempt.question
  (line, effect) = (question.line, question.focus.effect)
  opening = "{effect.label} decides this one."
  if question.ask is :range(_) { return opening }
  :order(given) = attempt.reply
    else return "{opening} From the inlet to A it {change(line.changes(question.marks()[0]).of(effect))}."

  (from, to) = telling_pair(question, given)
  own = line.changes(to).of(effect) - line.changes(from).of(effect)
  rest = line.pressure(to) - line.pressure(from) - own
  span = "From {point_name(question, from)} to {point_name(question, to)}"
  "{opening} {span} it {change(own)}, while everything else {change(rest)}."
}

fn change(amount: Int) -> Text {
  if amount < 0 { "takes away {kpa(-amount)}" } else { "adds {kpa(amount)}" }
}

// Finds two points that would change places without the effect, and gives the nearer one first. It
// prefers a pair that the learner had the wrong way round, and then the widest gap in pressure.
fn telling_pair(question: Question, given: [Km]) -> (Km, Km) {
  (line, ignoring) = (question.line, Focus { ..question.focus, percent: 0 })
  var pairs = List<(Bool, Int, Km, Km)>()
  for high_place, high in given {
    for low_place, low in given {
      if not is_swapped(line, high, low, ignoring) { continue }
      pairs.push((low_place < high_place, line.pressure(high) - line.pressure(low), high, low))
    }
  }

  (_, _, high, low) =
    pairs.max() else panic("every ranking has a pair that its effect turns around")
  (min(high, low), max(high, low))
}
