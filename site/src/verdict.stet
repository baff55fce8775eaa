// The sentences that give the right answer, and the learner's if it differs.
import ./drill { Attempt }
import ./faults { Caution, Danger, Fault, find_faults }
import ./line { Km, Line }
import ./question { Question }
import ./range { Range, Rating, safe_range, setting_km }
import ./shown_range { ShownRange, round_answer, round_inward }
import ./units { Unit }
import ./words

pub fn verdict(attempt: Attempt, unit: Unit = :kpa) -> Text {
  question = attempt.question
  match attempt.response() {
    :ranking(given) => ranking_verdict(question, given)
    :estimate(mark, given) => estimate_verdict(question.line.pressure(mark), given, unit)
    :range(rating, given) => range_verdict(question.line, rating, given, unit)
  }
}

fn ranking_verdict(question: Question, given: List<Km>) -> Text {
  truth = "From highest to lowest, it's {order(question, question.true_order())}."
  if question.is_right(:order(given)) {
    truth
  } else {
    "{truth} You said {order(question, given)}."
  }
}

// The spaces don't break, so an order stays on one line.
fn order(question: Question, points: [Km]) -> Text {
  points.map(km => words.point_name(question, km)).join("\u{a0}>\u{a0}")
}

fn estimate_verdict(truth: Int, given: Int, unit: Unit) -> Text {
  rounding = unit.nearest()
  opening = "The gauge reads {words.pressure(truth, rounding)}"
  if given == truth { return "{opening}, exactly as you said." }

  // Two different pressures can have the same figure in psi.
  apart = rounding.rise(given, truth).abs()
  gap = if apart == 0 { "less than 1" } else { apart.with_commas() }
  way = if given > truth { "high" } else { "low" }
  "{opening}. You said {words.reading(given, rounding)}, which is {gap} too {way}."
}

fn range_verdict(line: Line, rating: Rating, given: Range, unit: Unit) -> Text {
  safe = safe_range(line, rating)
  said = round_answer(safe, rating, given, unit)
  var sentences: List<Text> = [
    "The safe range is {from_to(round_inward(safe, unit))}.",
    "Km {setting_km(line, :least)} sets the least, flowing, and km {setting_km(line, :greatest)} sets the greatest, stopped.",
  ]
  if given != safe { sentences.push("You said {from_to(said)}.") }
  if given.least > given.greatest { sentences.push("Your least is above your greatest.") }
  for fault in find_faults(line, rating, given, said) { sentences.push(describe(fault, unit)) }

  sentences.join(" ")
}

fn from_to(shown: ShownRange) -> Text {
  "{shown.least.with_commas()} to {words.labeled(shown.greatest, shown.unit)}"
}

fn describe(fault: Fault, unit: Unit) -> Text {
  match fault {
    :cautious(Caution { figure, given_away, is_short }) => {
      more = if is_short { "more than " } else { "" }
      "{figure.with_commas()} is safe, but gives away {more}{words.labeled(given_away, unit)}."
    }
    :dangerous(Danger { figure, passed, km, pressure, excess }) => {
      past = match passed {
        :least => "under the minimum"
        :greatest => "over the rating"
      }

      "At {words.labeled(figure, unit)}, {words.flow_at(passed)}, km {km} would have {words.labeled(pressure, unit)}, which is {excess.with_commas()} {past}."
    }
  }
}
