// Someone who miscounts an effect gets wrong the question that's built to catch them. This begins
// with what they expect, goes on to one underrated effect, and ends with all three weights.
part of promises

// The claims below rest on `expected_hundredths`, so this checks it against what neglect means.
pub proof fn neglect_scales_one_effect(line: Line, km: Km, effect: Effect, percent: Share) {
  spec changes = line.changes(km)
  claim Percents.counting(effect, percent).expected_hundredths(line, km)
    == 100 * line.inlet_pressure + match effect {
      :height => percent * changes.height + 100 * (changes.friction + changes.pumping)
      :friction => percent * changes.friction + 100 * (changes.height + changes.pumping)
      :pumping => percent * changes.pumping + 100 * (changes.height + changes.friction)
    }
}

// What someone with these percents thinks has been gained by this kilometer, in hundredths of a
// kPa.
spec fn felt_gain(line: Line, km: Km, is_flowing: Bool, percents: Percents) -> Int {
  changes = line.with_flow(is_flowing).changes(km)
  percents.height * changes.height
    + percents.friction * changes.friction
    + percents.pumping * changes.pumping
}

spec fn seems_to_gain(line: Line, km: Km, percents: Percents, hundredths: Int) -> Bool {
  felt_gain(line, km, true, percents) == hundredths
    or felt_gain(line, km, false, percents) == hundredths
}

// The claims below rest on `expected_range`, so this checks it against what seeming safe means. At
// each end, no kilometer seems to pass that end's limit, and one seems just to reach it.
pub proof fn an_expected_range_is_what_seems_safe(line: Line, rating: Rating, percents: Percents) {
  spec expected = percents.expected_range(all_changes(line), rating)
  claim every km in 0..=length {
    every is_flowing: Bool {
      expected.least_hundredths + felt_gain(line, km, is_flowing, percents) >= 100 * 300
        and expected.greatest_hundredths + felt_gain(line, km, is_flowing, percents) <= 100 * rating
    }
  }

  claim any km in 0..=length {
    seems_to_gain(line, km, percents, 100 * 300 - expected.least_hundredths)
  }

  claim any km in 0..=length {
    seems_to_gain(line, km, percents, 100 * rating - expected.greatest_hundredths)
  }

  // The list has the 13 flowing kilometers and then the 13 stopped ones.
  spec all = all_changes(line)
  prove every km in 0..=length {
    all[km] == line.with_flow(true).changes(km)
      and all[13 + km] == line.with_flow(false).changes(km)
  }

  spec felt = all.map(
    it => percents.height * it.height
      + percents.friction * it.friction
      + percents.pumping * it.pumping
  )
  prove every i in 0..26 { felt[i] == felt_gain(line, i % 13, i < 13, percents) }

  prove every i in 0..26 {
    expected.least_hundredths + felt[i] >= 100 * 300
      and expected.greatest_hundredths + felt[i] <= 100 * rating
  }

  // The one that seems to lose the most sets the least.
  prove any i in 0..26 { expected.least_hundredths + felt[i] == 100 * 300 }

  // The one that seems to gain the most sets the greatest.
  prove any i in 0..26 { expected.greatest_hundredths + felt[i] == 100 * rating }
}

// Whether this is how someone ranks the points if they count the effect at this percent.
spec fn is_ranked_as_expected(line: Line, order: [Km], effect: Effect, percent: Share) -> Bool {
  percents = Percents.counting(effect, percent)
  every later in 0..order.size {
    every earlier in 0..later {
      percents.expected_hundredths(line, order[earlier])
        >= percents.expected_hundredths(line, order[later])
    }
  }
}

// Someone who underrates the effect can't rank the points as they see them and be marked right.
pub proof fn neglect_spoils_a_ranking(question: Question, percent: Share, order: List<Km>) {
  require percent <= question.focus.percent
  require is_ranked_as_expected(question.line, order, question.focus.effect, percent)
  claim not question.is_right(:order(order))

  // A right order that's also the expected one would leave no pair swapped, but some pair is.
  if question.is_right(:order(order)) {
    prove every high in order {
      every low in order {
        not is_swapped(question.line, high, low, question.focus.percents())
      }
    } by {
      more_neglect_keeps_a_swap(question.line, high, low, question.focus, percent)
    }
  }
}

proof fn more_neglect_keeps_a_swap(line: Line, high: Km, low: Km, focus: Focus, percent: Share) {
  spec percents = Percents.counting(focus.effect, percent)

  require percent <= focus.percent

  claim if is_swapped(line, high, low, focus.percents()) {
    percents.expected_hundredths(line, high) < percents.expected_hundredths(line, low)
  }

  // Each percent that's left out moves a point's pressure by the same amount.
  neglect_takes_off_a_share(line, high, focus.effect, percent)
  neglect_takes_off_a_share(line, low, focus.effect, percent)
  neglect_takes_off_a_share(line, high, focus.effect, focus.percent)
  neglect_takes_off_a_share(line, low, focus.effect, focus.percent)
}

proof fn neglect_takes_off_a_share(line: Line, km: Km, effect: Effect, percent: Share) {
  claim Percents.counting(effect, percent).expected_hundredths(line, km)
    == 100 * line.pressure(km) - (100 - percent) * line.changes(km).of(effect)
}

// Someone who underrates the effect can't give the reading that they expect and be marked right.
pub proof fn neglect_spoils_an_estimate(question: Question, percent: Share, mark: Km, kpa: Kpa) {
  require percent <= question.focus.percent and question.ask == :estimate(mark)
  require 100 * kpa
    == Percents.counting(question.focus.effect, percent).expected_hundredths(question.line, mark)
  claim not question.is_right(:reading(kpa))
}

// Nor can they give a reading that's rounded from it, up or down, to the slider's 10 kPa or
// anything finer. If they expect something off the gauge, they go by the end that's nearest to it.
pub proof fn neglect_spoils_a_rounded_estimate(
  question: Question,
  percent: Share,
  mark: Km,
  kpa: Kpa,
) {
  spec expected =
    Percents.counting(question.focus.effect, percent).expected_hundredths(question.line, mark)

  require question.survives_rounding()
  require percent <= question.focus.percent and question.ask == :estimate(mark)
  require (100 * kpa - max(0, min(expected, 100 * 4000))).abs() < 100 * 10

  claim not question.is_right(:reading(kpa))
}

// Whether someone with these percents has a figure more than 100 kPa from its like in this answer.
spec fn is_far_off(
  line: Line,
  rating: Rating,
  percents: Percents,
  least: Kpa,
  greatest: Kpa,
) -> Bool {
  expected = percents.expected_range(all_changes(line), rating)
  (expected.least_hundredths - 100 * least).abs() > 100 * 100
    or (expected.greatest_hundredths - 100 * greatest).abs() > 100 * 100
}

// Someone who underrates the effect is far from every right answer.
pub proof fn neglect_spoils_a_range(
  question: Question,
  rating: Rating,
  percent: Share,
  least: Kpa,
  greatest: Kpa,
) {
  spec effect = question.focus.effect
  spec percents = Percents {
    height: if effect == :height { percent } else { 100 },
    friction: if effect == :friction { percent } else { 100 },
    pumping: if effect == :pumping { percent } else { 100 },
  }

  require question.ask == :range(rating) and question.is_right(:range(least, greatest))
  require percent <= question.focus.percent

  claim is_far_off(question.line, rating, percents, least, greatest)

  // A question is only made once this percent has been tried on it.
  spec expected =
    Percents.counting(effect, percent).expected_range(all_changes(question.line), rating)
  prove is_far_from(expected, safe_range(question.line, rating))
}

// The dealer looks for a question that catches the learner's three weights together. If it finds
// one, they can't rank the points as they expect, even if they round each pressure by under 10 kPa.
pub proof fn a_caught_learner_misses_a_ranking(
  question: Question,
  weights: Weights,
  order: List<Km>,
) {
  require weights.are_caught_by(question)
  require every later in 0..order.size {
    every earlier in 0..later {
      weights.percents().expected_kpa(question.line, order[later])
        < weights.percents().expected_kpa(question.line, order[earlier]) + 20
    }
  }

  claim not question.is_right(:order(order))
}

pub proof fn a_caught_learner_misses_an_estimate(
  question: Question,
  weights: Weights,
  mark: Km,
  kpa: Kpa,
) {
  require weights.are_caught_by(question) and question.ask == :estimate(mark)
  require (kpa - max(0, min(weights.percents().expected_kpa(question.line, mark), 4000))).abs() < 10
  claim not question.is_right(:reading(kpa))
}

pub proof fn a_caught_learner_misses_a_range(
  question: Question,
  weights: Weights,
  rating: Rating,
  least: Kpa,
  greatest: Kpa,
) {
  spec percents = Percents {
    height: weights.height.percent,
    friction: weights.friction.percent,
    pumping: weights.pumping.percent,
  }

  require question.ask == :range(rating) and question.is_right(:range(least, greatest))
  require weights.are_caught_by(question)

  claim is_far_off(question.line, rating, percents, least, greatest)
}
