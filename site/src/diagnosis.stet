// What the fitted weights say about the learner, in words.
import ./line { Effect }
import ./question { underrated_percent }
import ./weights { Weight, Weights }

pub table advice(effect: Effect) -> Str {
  :height   => "Every meter up costs pressure, and every meter down gives it back."
  :friction => "Each km of moving liquid loses pressure for good, and far more in narrow pipe."
  :pumping  => "A pump adds its boost to everything after it, and to nothing before it."
}

pub fn diagnosis(weights: Weights) -> Text {
  blind_spots = weights.underrated().map(effect => blind_spot(effect, weights.of(effect)))
  if not blind_spots.is_empty() { return blind_spots.join(" ") }
  if weights.are_settled() { return "You're giving all three their full weight." }
  if Effect.all.first_where(it => weights.of(it).low > 110) is some(effect) {
    return "You're making too much of {effect.name}."
  }

  "No blind spot has shown up so far."
}

// Nothing is stated as a fact unless it fits the whole likely range.
fn blind_spot(effect: Effect, weight: Weight) -> Text {
  name = effect.name
  if weight.high > underrated_percent { return "You may be {likeliest_fault(weight, name)}." }
  is_sure = match weight.percent {
    -100..=-1 => weight.high < 0
    0..=10 => 0 <= weight.low and weight.high <= 20
    else => true
  }

  if is_sure { return "You're {likeliest_fault(weight, name)}." }
  "You're underrating {name}, and may be {likeliest_fault(weight, "it")}."
}

fn likeliest_fault(weight: Weight, name: Str) -> Text {
  match weight.percent {
    -100..=-1 => "counting {name} backward"
    0..=10 => "ignoring {name}"
    else => "underrating {name}"
  }
}

pub fn percent(amount: Int) -> Text {
  if amount < 0 { "−{-amount}%" } else { "{amount}%" }
}
