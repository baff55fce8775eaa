// How much of each effect a learner counts, and which ones need work.
import json { Json }
import ./expectation { Percent, Percents, all_changes }
import ./line { Effect, most_pressure }
import ./question { Question, is_far_from, slider_step, tolerance, underrated_percent }
import ./range { safe_range }

// The best guess at a weight, and the range that it's likely to be in.
pub data Weight { percent: Percent, low: Percent, high: Percent }

pub data Weights { height: Weight, friction: Weight, pumping: Weight }

pub Weights is Json

// How wide the likely range is.
pub fn Weight.doubt(self) -> Int {
  claim @low + result == @high

  @high - @low
}

pub fn Weights.of(self, effect: Effect) -> Weight {
  match effect {
    :height => @height
    :friction => @friction
    :pumping => @pumping
  }
}

// The best guesses, without their doubt.
pub fn Weights.percents(self) -> Percents {
  claim result.height == @height.percent
  claim result.friction == @friction.percent
  claim result.pumping == @pumping.percent

  Percents { height: @height.percent, friction: @friction.percent, pumping: @pumping.percent }
}

// The effects that are counted too little, with the least counted first. Those that tie keep the
// order height, friction, pumping.
pub fn Weights.underrated(self) -> List<Effect> {
  claim every effect: Effect { result.has(effect) == (@of(effect).percent <= 80) }
  claim every i in 1..result.size {
    (@of(result[i - 1]).percent, Int(result[i - 1])) < (@of(result[i]).percent, Int(result[i]))
  }

  Effect.all
    .filter(effect => @of(effect).percent <= underrated_percent)
    .sorted_by(effect => @of(effect).percent)
}

// The underrated effects that are counted least. There's more than one if they tie.
pub fn Weights.least_counted(self) -> List<Effect> {
  claim every effect: Effect {
    result.has(effect)
      == (@of(effect).percent <= 80
        and every other: Effect { @of(effect).percent <= @of(other).percent })
  }

  underrated = @underrated()
  underrated.filter(effect => @of(effect).percent == @of(underrated[0]).percent)
}

// Whether every effect is very likely counted at close to its true size.
pub fn Weights.are_settled(self) -> Bool {
  Effect.all.all(effect => @of(effect).low >= 90 and @of(effect).high <= 110)
}

// Whether someone with all three of these weights gets the question wrong, even if they round each
// pressure that they expect to the slider's step.
pub fn Weights.are_caught_by(self, question: Question) -> Bool {
  (line, percents) = (question.line, @percents())
  match question.ask {
    :rank(marks) => marks.any(high => marks.any(low => {
      line.pressure(high) > line.pressure(low)
        and percents.expected_kpa(line, low) - percents.expected_kpa(line, high) >= 2 * slider_step
    }))
    :estimate(mark) => {
      miss = percents.expected_kpa(line, mark).clamp(0, most_pressure) - line.pressure(mark)
      miss.abs() >= tolerance + slider_step
    }
    :range(rating) =>
      is_far_from(percents.expected_range(all_changes(line), rating), safe_range(line, rating))
  }
}
