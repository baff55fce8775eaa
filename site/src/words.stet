// How figures and points are written, and the page's shorter sentences.
import ./line { Km, Line }
import ./question { Question }
import ./range { End }
import ./units { Rounding, Unit }

const letters = ["A", "B", "C", "D"]
pub const places = ["1st", "2nd", "3rd", "4th"]

// A marked point is known by its letter, and any other by its distance.
pub fn point_name(question: Question, km: Km) -> Text {
  if question.marks().find(km) is some(at) { letters[at] } else { "km {km}" }
}

pub fn pressure(kpa: Int, rounding: Rounding) -> Text {
  labeled(rounding.figure(kpa), rounding.unit)
}

// A pressure without the unit's name.
pub fn reading(kpa: Int, rounding: Rounding) -> Text { rounding.figure(kpa).with_commas() }

pub fn labeled(figure: Int, unit: Unit) -> Text {
  "{if figure < 0 { signed(figure) } else { figure.with_commas() }} {unit.label}"
}

// What a meter of height or a kilometer of pipe takes. A ledger multiplies these by up to 300 m or
// 12 km, so they have enough decimals to keep the product within 0.2 psi.
pub fn per_meter(kpa: Int, unit: Unit) -> Text { "{unit.exact(kpa).round_to(3)}" }

pub fn per_km(kpa: Int, unit: Unit) -> Text { "{unit.exact(kpa).round_to(2)}" }

pub fn signed(amount: Int) -> Text {
  sign = if amount > 0 { "+" } else if amount < 0 { "−" } else { "" }
  "{sign}{amount.abs().with_commas()}"
}

pub fn prompt(question: Question) -> Str {
  match question.ask {
    :rank(_) => "Where is the pressure highest, and where lowest?"
    :estimate(_) => "What does the gauge at A read?"
    :range(_) => "What inlet pressures are safe?"
  }
}

// The lowest and highest pressure. A pump stands between two km marks, so these leave it out.
pub fn at_km_marks(line: Line, rounding: Rounding) -> Text {
  (low, high) = (line.lowest_km(), line.highest_km())
  "At the km marks: lowest {pressure(line.pressure(low), rounding)} at km {low}, highest {pressure(line.pressure(high), rounding)} at km {high}. A pump's intake can be lower, and its outlet higher."
}

pub fn flow_at(end: End) -> Str {
  if end.is_flowing { "flowing" } else { "stopped" }
}
