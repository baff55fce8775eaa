// What every question promises the learner. These are proved, and none of it runs.
import ./expectation { Percents, all_changes }
import ./ledger
import ./line { Effect, Km, Kpa, Line, length }
import ./question { Focus, Question, Share, is_swapped }
import ./range { End, Range, Rating, flowing_range, limits, safe_range, setting_km }
import ./shown_range { round_answer, round_inward, rounding_at }
import ./units { Rounding, Unit }
import ./weights { Weights }

pub proof fn ranked_points_can_be_told_apart(question: Question, a: Km, b: Km) {
  require question.marks().has(a) and question.marks().has(b) and a != b
  claim (question.line.pressure(a) - question.line.pressure(b)).abs() >= 150
}

// Nobody is asked a ranking that can't be got right, or is shown an answer that would be marked
// wrong.
pub proof fn the_shown_order_is_right(question: Question) {
  require question.ask is :rank(_)
  claim question.is_right(:order(question.true_order()))

  // Sorting keeps the points distinct, and distinct points differ in pressure, so there are no
  // ties.
  spec order = question.true_order()
  spec marks = question.marks()
  prove every later in 0..marks.size {
    every earlier in 0..later { marks[earlier] < marks[later] }
  }

  prove every km in marks { order.has(km) }
  prove every km in order { marks.has(km) }
  prove question.accepts(:order(order))
  prove every later in 0..order.size {
    every earlier in 0..later { order[earlier] != order[later] }
  }

  prove every later in 0..order.size {
    every earlier in 0..later {
      question.line.pressure(order[earlier]) >= question.line.pressure(order[later])
    }
  }

  prove every later in 0..order.size {
    every earlier in 0..later {
      question.line.pressure(order[earlier]) > question.line.pressure(order[later])
    }
  } by {
    ranked_points_can_be_told_apart(question, order[earlier], order[later])
  }
}

// The claims about marking rest on `accepts`, so this checks it against what a ranking has to be.
pub proof fn a_ranking_names_each_point_once(question: Question, order: List<Km>) {
  spec marks = question.marks()

  require question.ask is :rank(_)

  claim if is_permutation(order, marks) { question.accepts(:order(order)) }
  claim if question.accepts(:order(order)) {
    order.size == marks.size and every km in marks { order.has(km) }
  }
}

pub proof fn a_reply_of_the_wrong_kind_is_refused(question: Question, order: List<Km>, kpa: Kpa) {
  claim question.accepts(:reading(kpa)) == (question.ask is :estimate(_))
  claim if question.ask is :estimate(_) { not question.accepts(:order(order)) }
  claim if question.ask is :range(_) { not question.accepts(:order(order)) }
  claim every greatest: Kpa {
    question.accepts(:range(kpa, greatest)) == (question.ask is :range(_))
  }
}

// No question shows a pipe that couldn't run, or has an answer that's off the end of the gauge.
pub proof fn pressure_stays_on_the_gauge(question: Question, km: Km, is_flowing: Bool) {
  claim 300 <= question.line.with_flow(is_flowing).pressure(km) <= 4000
}

// A pump can't draw on an empty pipe. Its intake is halfway along its leg, so this bounds the
// pressure at both ends of that leg as it would be without the boost.
pub proof fn pumps_have_pressure_to_draw_on(question: Question, km: Km, is_flowing: Bool) {
  require km < length

  spec line = question.line.with_flow(is_flowing)
  claim line.pressure(km) >= 300 and line.pressure(km + 1) - line.legs[km].pump >= 300
}

// The liquid would stand no higher than 460 m above sea level, which scene.tests shows is in the
// picture.
pub proof fn the_pressure_line_stays_under_the_ceiling(
  question: Question,
  km: Km,
  is_flowing: Bool,
) {
  spec line = question.line.with_flow(is_flowing)
  claim line.pressure(km) <= (460 - line.height(km)) * line.liquid.weight
}

// The claims below rest on `expected_hundredths`, so this checks it against what neglect means.
pub proof fn neglect_scales_one_effect(line: Line, km: Km, effect: Effect, percent: Share) {
  spec changes = line.changes(km)
  claim Percents.counting(effect, percent).expected_hundredths(line, km)
    == 100 * line.inlet_pressure + match effect {
      :height => percent * changes.height + 100 * (changes.friction + changes.pumping)
      :friction => percent * changes.friction + 100 * (changes.height + changes.pumping)
      :pumping => percent * changes.pumping + 100 * (changes.height + changes.friction)
    }
}

// Whether this is how someone ranks the points if they count the effect at this percent.
spec fn is_ranked_as_expected(line: Line, order: [Km], effect: Effect, percent: Share) -> Bool {
  percents = Percents.counting(effect, percent)
  every later in 0..order.size {
    every earlier in 0..later {
      percents.expected_hundredths(line, order[earlier])
        >= percents.expected_hundredths(line, order[later])
    }
  }
}

// Someone who underrates the effect can't rank the points as they see them and be marked right.
pub proof fn neglect_spoils_a_ranking(question: Question, percent: Share, order: List<Km>) {
  require percent <= question.focus.percent
  require is_ranked_as_expected(question.line, order, question.focus.effect, percent)
  claim not question.is_right(:order(order))

  // A right order that's also the expected one would leave no pair swapped, but some pair is.
  if question.is_right(:order(order)) {
    prove every high in order {
      every low in order {
        not is_swapped(question.line, high, low, question.focus.percents())
      }
    } by {
      more_neglect_keeps_a_swap(question.line, high, low, question.focus, percent)
    }
  }
}

proof fn more_neglect_keeps_a_swap(line: Line, high: Km, low: Km, focus: Focus, percent: Share) {
  spec percents = Percents.counting(focus.effect, percent)

  require percent <= focus.percent

  claim if is_swapped(line, high, low, focus.percents()) {
    percents.expected_hundredths(line, high) < percents.expected_hundredths(line, low)
  }
}

// Nor can they give the reading that they expect.
pub proof fn neglect_spoils_an_estimate(question: Question, percent: Share, mark: Km, kpa: Kpa) {
  require percent <= question.focus.percent and question.ask == :estimate(mark)
  require 100 * kpa
    == Percents.counting(question.focus.effect, percent).expected_hundredths(question.line, mark)
  claim not question.is_right(:reading(kpa))
}

// Nor can they give a reading that's rounded from it, up or down, to the slider's 10 kPa or
// anything finer. If they expect something off the gauge, they go by the end that's nearest to it.
pub proof fn neglect_spoils_a_rounded_estimate(
  question: Question,
  percent: Share,
  mark: Km,
  kpa: Kpa,
) {
  spec expected =
    Percents.counting(question.focus.effect, percent).expected_hundredths(question.line, mark)

  require question.survives_rounding()
  require percent <= question.focus.percent and question.ask == :estimate(mark)
  require (100 * kpa - max(0, min(expected, 100 * 4000))).abs() < 100 * 10

  claim not question.is_right(:reading(kpa))
}

// The dealer looks for a question that catches the learner's three weights together. If it finds
// one, they can't rank the points as they expect, even if they round each pressure by under 10 kPa.
pub proof fn a_caught_learner_misses_a_ranking(
  question: Question,
  weights: Weights,
  order: List<Km>,
) {
  require weights.are_caught_by(question)
  require every later in 0..order.size {
    every earlier in 0..later {
      weights.percents().expected_kpa(question.line, order[later])
        < weights.percents().expected_kpa(question.line, order[earlier]) + 20
    }
  }

  claim not question.is_right(:order(order))
}

pub proof fn a_caught_learner_misses_an_estimate(
  question: Question,
  weights: Weights,
  mark: Km,
  kpa: Kpa,
) {
  require weights.are_caught_by(question) and question.ask == :estimate(mark)
  require (kpa - max(0, min(weights.percents().expected_kpa(question.line, mark), 4000))).abs() < 10
  claim not question.is_right(:reading(kpa))
}

// A stopped line has no friction to underrate, so no such question says that friction decides it.
pub proof fn friction_only_decides_a_flowing_line(question: Question) {
  claim if question.focus.effect == :friction { question.line.is_flowing }
}

// What it means for an inlet pressure to be safe.
spec fn is_safe(line: Line, rating: Int, inlet: Kpa) -> Bool {
  every km in 0..=length {
    300 <= line.with_inlet(inlet).with_flow(true).pressure(km) <= rating
      and 300 <= line.with_inlet(inlet).with_flow(false).pressure(km) <= rating
  }
}

pub proof fn the_range_has_just_the_safe_pressures(line: Line, rating: Rating, inlet: Kpa) {
  spec safe = safe_range(line, rating)
  claim is_safe(line, rating, inlet) == (safe.least <= inlet <= safe.greatest)
}

pub proof fn the_flowing_range_has_just_the_pressures_that_are_safe_flowing(
  line: Line,
  rating: Rating,
  inlet: Kpa,
) {
  spec flowing = flowing_range(line, rating)
  claim (flowing.least <= inlet <= flowing.greatest) == every km in 0..=length {
    300 <= line.with_inlet(inlet).with_flow(true).pressure(km) <= rating
  }
}

// Nobody is told that they forgot the stopped line unless their greatest really would burst it.
pub proof fn stopping_is_only_blamed_for_an_unsafe_greatest(
  question: Question,
  rating: Rating,
  least: Kpa,
  greatest: Kpa,
) {
  require question.ask == :range(rating)
    and question.is_right_only_without_stopping(:range(least, greatest))
  claim question.line.with_inlet(greatest)
      .with_flow(false)
      .pressure(setting_km(question.line, :greatest))
    > rating
}

// Nobody is told that they're right about a pressure that would empty the pipe or burst it.
pub proof fn a_right_range_is_safe(question: Question, rating: Rating, least: Kpa, greatest: Kpa) {
  require question.ask == :range(rating) and question.is_right(:range(least, greatest))
  claim least <= greatest
  claim every inlet in least..=greatest { is_safe(question.line, rating, inlet) }
}

pub proof fn the_true_range_is_right(question: Question, rating: Rating) {
  spec safe = safe_range(question.line, rating)

  require question.ask == :range(rating)

  claim 300 <= safe.least and safe.least + 400 <= safe.greatest and safe.greatest <= 4000
  claim question.is_right(:range(safe.least, safe.greatest))
  claim question.line.is_flowing
}

// The answer doesn't depend on the one figure that's hidden.
pub proof fn a_range_ignores_the_inlet(line: Line, rating: Rating, inlet: Kpa) {
  claim safe_range(line.with_inlet(inlet), rating) == safe_range(line, rating)
}

// The kilometers that a verdict names are the worst at any inlet pressure, and the nearest to the
// inlet of those that tie.
pub proof fn the_named_kilometers_are_the_worst(line: Line, inlet: Kpa, km: Km, is_flowing: Bool) {
  spec fed = line.with_inlet(inlet)
  spec (low, high) = (setting_km(line, :least), setting_km(line, :greatest))
  spec (lowest, highest) = (fed.with_flow(true).pressure(low), fed.with_flow(false).pressure(high))
  spec here = fed.with_flow(is_flowing).pressure(km)
  claim lowest <= here <= highest
  claim if km < low { lowest < here }
  claim if km < high { here < highest }
}

// Whichever safe pressure the inlet has, the line keeps the limits of any other question, and its
// pumps are safe at both ends of their kilometers.
pub proof fn a_range_works_throughout(
  question: Question,
  rating: Rating,
  inlet: Kpa,
  km: Km,
  is_flowing: Bool,
) {
  spec line = question.line.with_inlet(inlet).with_flow(is_flowing)

  require question.ask == :range(rating) and is_safe(question.line, rating, inlet)

  claim 300 <= line.pressure(km) <= 4000
  claim line.pressure(km) <= (460 - line.height(km)) * line.liquid.weight
  claim if km < length {
    line.pressure(km + 1) - line.legs[km].pump >= 300
      and line.pressure(km) + line.legs[km].pump <= rating
  }

  // Every pressure lies between the flowing one at the least and the stopped one at the greatest.
  spec safe = safe_range(question.line, rating)
  the_range_has_just_the_safe_pressures(question.line, rating, inlet)
  the_true_range_is_right(question, rating)
  pressure_lies_between(question.line, safe.least, inlet, safe.greatest, km, is_flowing)
  if km < length {
    pressure_lies_between(question.line, safe.least, inlet, safe.greatest, km + 1, is_flowing)
  }
}

proof fn pressure_lies_between(
  line: Line,
  low: Kpa,
  inlet: Kpa,
  high: Kpa,
  km: Km,
  is_flowing: Bool,
) {
  require low <= inlet <= high
  claim line.with_inlet(low).with_flow(true).pressure(km)
    <= line.with_inlet(inlet).with_flow(is_flowing).pressure(km)
    <= line.with_inlet(high).with_flow(false).pressure(km)
}

// What someone with these percents thinks has been gained by this kilometer, in hundredths of a
// kPa.
spec fn felt_gain(line: Line, km: Km, is_flowing: Bool, percents: Percents) -> Int {
  changes = line.with_flow(is_flowing).changes(km)
  percents.height * changes.height
    + percents.friction * changes.friction
    + percents.pumping * changes.pumping
}

spec fn seems_to_gain(line: Line, km: Km, percents: Percents, hundredths: Int) -> Bool {
  felt_gain(line, km, true, percents) == hundredths
    or felt_gain(line, km, false, percents) == hundredths
}

// The claims below rest on `expected_range`, so this checks it against what seeming safe means. At
// each end, no kilometer seems to pass that end's limit, and one seems just to reach it.
pub proof fn an_expected_range_is_what_seems_safe(line: Line, rating: Rating, percents: Percents) {
  spec expected = percents.expected_range(all_changes(line), rating)
  claim every km in 0..=length {
    every is_flowing: Bool {
      expected.least_hundredths + felt_gain(line, km, is_flowing, percents) >= 100 * 300
        and expected.greatest_hundredths + felt_gain(line, km, is_flowing, percents) <= 100 * rating
    }
  }

  claim any km in 0..=length {
    seems_to_gain(line, km, percents, 100 * 300 - expected.least_hundredths)
  }

  claim any km in 0..=length {
    seems_to_gain(line, km, percents, 100 * rating - expected.greatest_hundredths)
  }

  spec all = all_changes(line)
  prove every km in 0..=length {
    all[km] == line.with_flow(true).changes(km)
      and all[13 + km] == line.with_flow(false).changes(km)
  }

  prove every i in 0..26 { all[i] == line.with_flow(i < 13).changes(i % 13) }
  prove any i in 0..26 {
    expected.least_hundredths + felt_gain(line, i % 13, i < 13, percents) == 100 * 300
  }

  prove any i in 0..26 {
    expected.greatest_hundredths + felt_gain(line, i % 13, i < 13, percents) == 100 * rating
  }

  prove any i in 0..26 {
    seems_to_gain(line, i % 13, percents, 100 * 300 - expected.least_hundredths)
  }

  prove any i in 0..26 {
    seems_to_gain(line, i % 13, percents, 100 * rating - expected.greatest_hundredths)
  }
}

// Whether someone with these percents has a figure more than 100 kPa from its like in this answer.
spec fn is_far_off(
  line: Line,
  rating: Rating,
  percents: Percents,
  least: Kpa,
  greatest: Kpa,
) -> Bool {
  expected = percents.expected_range(all_changes(line), rating)
  (expected.least_hundredths - 100 * least).abs() > 100 * 100
    or (expected.greatest_hundredths - 100 * greatest).abs() > 100 * 100
}

// Someone who underrates the effect is far from every right answer.
pub proof fn neglect_spoils_a_range(
  question: Question,
  rating: Rating,
  percent: Share,
  least: Kpa,
  greatest: Kpa,
) {
  spec effect = question.focus.effect
  spec percents = Percents {
    height: if effect == :height { percent } else { 100 },
    friction: if effect == :friction { percent } else { 100 },
    pumping: if effect == :pumping { percent } else { 100 },
  }

  require question.ask == :range(rating) and question.is_right(:range(least, greatest))
  require percent <= question.focus.percent

  claim is_far_off(question.line, rating, percents, least, greatest)
}

pub proof fn a_caught_learner_misses_a_range(
  question: Question,
  weights: Weights,
  rating: Rating,
  least: Kpa,
  greatest: Kpa,
) {
  spec percents = Percents {
    height: weights.height.percent,
    friction: weights.friction.percent,
    pumping: weights.pumping.percent,
  }

  require question.ask == :range(rating) and question.is_right(:range(least, greatest))
  require weights.are_caught_by(question)

  claim is_far_off(question.line, rating, percents, least, greatest)
}

// Rounding to psi mustn't make the order that's given as the answer look doubtful.
pub proof fn ranked_points_keep_their_order_in_psi(question: Question, high: Km, low: Km) {
  spec (above, below) = (question.line.pressure(high), question.line.pressure(low))
  spec in_psi = Unit.psi.nearest()

  require question.marks().has(high) and question.marks().has(low) and above > below

  claim in_psi.figure(above) - in_psi.figure(below) >= 21

  ranked_points_can_be_told_apart(question, high, low)
}

// Nor may a pressure that keeps a limit seem to pass it, or one that passes it seem to have room.
pub proof fn psi_never_turns_two_pressures_around(rounding: Rounding, lower: Int, higher: Int) {
  require lower <= higher
  claim rounding.figure(lower) <= rounding.figure(higher)
}

// Someone who set the inlet to any figure in the range that's shown would neither empty the pipe
// nor burst it. This is in pascals, since a psi isn't a whole number of kPa.
pub proof fn what_is_shown_as_safe_is_safe(
  line: Line,
  rating: Rating,
  unit: Unit,
  figure: Int,
  km: Km,
  is_flowing: Bool,
) {
  spec shown = round_inward(safe_range(line, rating), unit)
  spec gain = line.with_inlet(0).with_flow(is_flowing).pressure(km)

  require shown.least <= figure <= shown.greatest

  claim 1000 * 300 <= unit.pascals * figure + 1000 * gain <= 1000 * rating

  the_named_kilometers_are_the_worst(line, 0, km, is_flowing)
}

pub proof fn an_answer_reads_as_safe_just_when_it_is(
  question: Question,
  rating: Rating,
  least: Kpa,
  greatest: Kpa,
  unit: Unit,
) {
  spec shown = round_inward(safe_range(question.line, rating), unit)
  spec said =
    round_answer(safe_range(question.line, rating), rating, Range { least, greatest }, unit)

  require question.ask == :range(rating)

  claim (shown.least <= said.least <= shown.greatest) == is_safe(question.line, rating, least)
  claim (shown.least <= said.greatest <= shown.greatest) == is_safe(question.line, rating, greatest)

  // Each figure stays on its side of the ends, and between the ends is just what's safe.
  the_range_has_just_the_safe_pressures(question.line, rating, least)
  the_range_has_just_the_safe_pressures(question.line, rating, greatest)
}

// The page only shows a range's line with one of its ends at the inlet.
pub proof fn no_reading_is_past_a_limit(
  question: Question,
  rating: Rating,
  end: End,
  unit: Unit,
  km: Km,
  is_flowing: Bool,
) {
  spec inlet = safe_range(question.line, rating).of(end)
  spec shown = round_inward(limits(rating), unit)

  require question.ask == :range(rating)

  claim unit.pascals * shown.least >= 1000 * 300 and unit.pascals * shown.greatest <= 1000 * rating
  claim shown.least
    <= rounding_at(safe_range(question.line, rating), rating, end, unit)
      .figure(question.line.with_inlet(inlet).with_flow(is_flowing).pressure(km))
    <= shown.greatest

  // The worst kilometer reads as this end's limit, and the range is too wide for any to be near the
  // other limit.
  the_true_range_is_right(question, rating)
  the_named_kilometers_are_the_worst(question.line, inlet, km, is_flowing)
}

// Making the sums add up never turns a gain into a loss, or gives friction to a stopped line.
pub proof fn rounding_invents_no_gain_or_loss(line: Line, km: Km, rounding: Rounding) {
  spec figures = ledger.figures(line, km, rounding)
  claim every i, entry in ledger.entries(line, km) {
    (entry.kpa > 0 or figures[i] <= 0) and (entry.kpa < 0 or figures[i] >= 0)
  }

  claim if not line.is_flowing { ledger.subtotals(line, km, rounding).friction == 0 }
}
