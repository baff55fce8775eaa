// What every question promises the learner. These are proved, and none of it runs.
import ./line { Effect, Km, Kpa, Line, length }
import ./question { Focus, Question, Share, expected_hundredths, is_swapped }
import ./weights { Weights }

pub proof fn ranked_points_can_be_told_apart(question: Question, a: Km, b: Km) {
  require question.marks().has(a) and question.marks().has(b) and a != b
  claim (question.line.pressure(a) - question.line.pressure(b)).abs() >= 150
}

// Nobody is asked a ranking that can't be got right, or is shown an answer that would be marked
// wrong.
pub proof fn the_shown_order_is_right(question: Question) {
  require question.ask is :rank(_)
  claim question.is_right(:order(question.true_order()))

  // Sorting keeps the points distinct, and distinct points differ in pressure, so there are no
  // ties.
  spec order = question.true_order()
  spec marks = question.marks()
  prove every later in 0..marks.size {
    every earlier in 0..later { marks[earlier] < marks[later] }
  }

  prove every km in marks { order.has(km) }
  prove every km in order { marks.has(km) }
  prove question.accepts(:order(order))
  prove every later in 0..order.size {
    every earlier in 0..later { order[earlier] != order[later] }
  }

  prove every later in 0..order.size {
    every earlier in 0..later {
      question.line.pressure(order[earlier]) >= question.line.pressure(order[later])
    }
  }

  prove every later in 0..order.size {
    every earlier in 0..later {
      question.line.pressure(order[earlier]) > question.line.pressure(order[later])
    }
  } by {
    ranked_points_can_be_told_apart(question, order[earlier], order[later])
  }
}

// The claims about marking rest on `accepts`, so this checks it against what a ranking has to be.
pub proof fn a_ranking_names_each_point_once(question: Question, order: List<Km>) {
  spec marks = question.marks()

  require question.ask is :rank(_)

  claim if is_permutation(order, marks) { question.accepts(:order(order)) }
  claim if question.accepts(:order(order)) {
    order.size == marks.size and every km in marks { order.has(km) }
  }
}

pub proof fn a_reply_of_the_wrong_kind_is_refused(question: Question, order: List<Km>, kpa: Kpa) {
  claim question.accepts(:reading(kpa)) == (question.ask is :estimate(_))
  claim if question.ask is :estimate(_) { not question.accepts(:order(order)) }
}

// No question shows a pipe that couldn't run, or has an answer that's off the end of the gauge.
pub proof fn pressure_stays_on_the_gauge(question: Question, km: Km, is_flowing: Bool) {
  claim 300 <= question.line.with_flow(is_flowing).pressure(km) <= 4000
}

// A pump can't draw on an empty pipe. Its intake is halfway along its leg, so this bounds the
// pressure at both ends of that leg as it would be without the boost.
pub proof fn pumps_have_pressure_to_draw_on(question: Question, km: Km, is_flowing: Bool) {
  require km < length

  spec line = question.line.with_flow(is_flowing)
  claim line.pressure(km) >= 300 and line.pressure(km + 1) - line.legs[km].pump >= 300
}

// The liquid would stand no higher than 460 m above sea level, which scene.tests shows is in the
// picture.
pub proof fn the_pressure_line_stays_under_the_ceiling(
  question: Question,
  km: Km,
  is_flowing: Bool,
) {
  spec line = question.line.with_flow(is_flowing)
  claim line.pressure(km) <= (460 - line.height(km)) * line.liquid.weight
}

// The claims below rest on `expected_hundredths`, so this checks it against what neglect means.
pub proof fn neglect_scales_one_effect(line: Line, km: Km, effect: Effect, percent: Share) {
  spec changes = line.changes(km)
  claim expected_hundredths(line, km, effect, percent)
    == 100 * line.inlet_pressure + match effect {
      :height => percent * changes.height + 100 * (changes.friction + changes.pumping)
      :friction => percent * changes.friction + 100 * (changes.height + changes.pumping)
      :pumping => percent * changes.pumping + 100 * (changes.height + changes.friction)
    }
}

// Whether this is how someone ranks the points if they count the effect at this percent.
spec fn is_ranked_as_expected(line: Line, order: [Km], effect: Effect, percent: Share) -> Bool {
  every later in 0..order.size {
    every earlier in 0..later {
      expected_hundredths(line, order[earlier], effect, percent)
        >= expected_hundredths(line, order[later], effect, percent)
    }
  }
}

// Someone who underrates the effect can't rank the points as they see them and be marked right.
pub proof fn neglect_spoils_a_ranking(question: Question, percent: Share, order: List<Km>) {
  require percent <= question.focus.percent
  require is_ranked_as_expected(question.line, order, question.focus.effect, percent)
  claim not question.is_right(:order(order))

  // A right order that's also the expected one would leave no pair swapped, but some pair is.
  if question.is_right(:order(order)) {
    prove every high in order {
      every low in order { not is_swapped(question.line, high, low, question.focus) }
    } by {
      more_neglect_keeps_a_swap(question.line, high, low, question.focus, percent)
    }
  }
}

proof fn more_neglect_keeps_a_swap(line: Line, high: Km, low: Km, focus: Focus, percent: Share) {
  require percent <= focus.percent
  claim if is_swapped(line, high, low, focus) {
    expected_hundredths(line, high, focus.effect, percent)
      < expected_hundredths(line, low, focus.effect, percent)
  }
}

// Nor can they give the reading that they expect.
pub proof fn neglect_spoils_an_estimate(question: Question, percent: Share, mark: Km, kpa: Kpa) {
  require percent <= question.focus.percent and question.ask == :estimate(mark)
  require 100 * kpa == expected_hundredths(question.line, mark, question.focus.effect, percent)
  claim not question.is_right(:reading(kpa))
}

// Nor can they give a reading that's rounded from it, up or down, to the slider's 10 kPa or
// anything finer. If they expect something off the gauge, they go by the end that's nearest to it.
pub proof fn neglect_spoils_a_rounded_estimate(
  question: Question,
  percent: Share,
  mark: Km,
  kpa: Kpa,
) {
  spec expected = expected_hundredths(question.line, mark, question.focus.effect, percent)

  require question.survives_rounding()
  require percent <= question.focus.percent and question.ask == :estimate(mark)
  require (100 * kpa - max(0, min(expected, 100 * 4000))).abs() < 100 * 10

  claim not question.is_right(:reading(kpa))
}

// The dealer looks for a question that catches the learner's three weights together. If it finds
// one, they can't rank the points as they expect, even if they round each pressure by under 10 kPa.
pub proof fn a_caught_learner_misses_a_ranking(
  question: Question,
  weights: Weights,
  order: List<Km>,
) {
  require weights.are_caught_by(question)
  require every later in 0..order.size {
    every earlier in 0..later {
      weights.expected(question.line, order[later])
        < weights.expected(question.line, order[earlier]) + 20
    }
  }

  claim not question.is_right(:order(order))
}

pub proof fn a_caught_learner_misses_an_estimate(
  question: Question,
  weights: Weights,
  mark: Km,
  kpa: Kpa,
) {
  require weights.are_caught_by(question) and question.ask == :estimate(mark)
  require (kpa - max(0, min(weights.expected(question.line, mark), 4000))).abs() < 10
  claim not question.is_right(:reading(kpa))
}

// A stopped line has no friction to underrate, so no such question says that friction decides it.
pub proof fn friction_only_decides_a_flowing_line(question: Question) {
  claim if question.focus.effect == :friction { question.line.is_flowing }
}
