// What the fitted weights say about the learner, in words.
import ./line { Effect }
import ./question { underrated_percent }
import ./weights { Weight, Weights }

pub table advice(effect: Effect) -> Str {
  :height   => "Every meter up costs pressure, and every meter down gives it back."
  :friction => "Each km of moving liquid loses pressure for good, and far more in narrow pipe."
  :pumping  => "A pump adds its boost to everything after it, and to nothing before it."
}

pub fn diagnosis(weights: Weights) -> Text {
  if weights.most_underrated() is some(effect) { return blind_spot(effect, weights.of(effect)) }
  if weights.are_settled() { return "You're giving all three their full weight." }
  if Effect.all.first_where(it => weights.of(it).low > 110) is some(effect) {
    return "You're making too much of {effect.name}."
  }

  "No blind spot has shown up so far."
}

// It's only stated as a fact once the whole likely range is too low.
fn blind_spot(effect: Effect, weight: Weight) -> Text {
  opening = if weight.high <= underrated_percent { "You're" } else { "You may be" }
  match weight.percent {
    -100..=-1 => "{opening} counting {effect.name} backward."
    0..=10 => "{opening} ignoring {effect.name}."
    else => "{opening} underrating {effect.name}."
  }
}

pub fn percent(amount: Int) -> Text {
  if amount < 0 { "−{-amount}%" } else { "{amount}%" }
}
