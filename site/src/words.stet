// How figures and findings are put into words.
import ./drill { Attempt }
import ./line { Km }
import ./question { Question }

const letters = ["A", "B", "C", "D"]
pub const places = ["1st", "2nd", "3rd", "4th"]

// A marked point is known by its letter, and any other by its distance.
pub fn point_name(question: Question, km: Km) -> Text {
  if question.marks().find(km) is some(at) { letters[at] } else { "km {km}" }
}

pub fn kpa(amount: Int) -> Text { "{amount.with_commas()} kPa" }

pub fn order(question: Question, points: [Km]) -> Text {
  points.map(km => point_name(question, km)).join(" > ")
}

pub fn prompt(question: Question) -> Str {
  match question.ask {
    :rank(_) => "Where is the pressure highest, and where lowest?"
    :estimate(_) => "What does the gauge at A read?"
  }
}

// Gives the right answer, and the learner's if it differs.
pub fn verdict(attempt: Attempt) -> Text {
  question = attempt.question
  match attempt.reply {
    :order(given) => {
      truth = "From highest to lowest, it's {order(question, question.true_order())}."
      if attempt.is_right() { truth } else { "{truth} You said {order(question, given)}." }
    }
    :reading(given) => {
      truth = question.line.pressure(question.marks()[0])
      if given == truth { return "The gauge reads {kpa(truth)}, exactly as you said." }
      way = if given > truth { "high" } else { "low" }
      "The gauge reads {kpa(truth)}. You said {given.with_commas()}, which is {(given - truth).abs().with_commas()} too {way}."
    }
  }
}
