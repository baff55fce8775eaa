// Rounding to psi doesn't mislead anyone about an order, a gain or what's safe.
part of promises

// Along one line, a higher pressure never reads lower, though two may read the same.
pub proof fn psi_never_turns_two_pressures_around(rounding: Rounding, lower: Int, higher: Int) {
  require lower <= higher
  claim rounding.figure(lower) <= rounding.figure(higher)
}

// Rounding to psi mustn't make the order that's given as the answer look doubtful.
pub proof fn ranked_points_keep_their_order_in_psi(question: Question, high: Km, low: Km) {
  spec (above, below) = (question.line.pressure(high), question.line.pressure(low))
  spec in_psi = Unit.psi.nearest()

  require question.marks().has(high) and question.marks().has(low) and above > below

  claim in_psi.figure(above) - in_psi.figure(below) >= 21

  ranked_points_can_be_told_apart(question, high, low)
}

// Making the sums add up never turns a gain into a loss, or gives friction to a stopped line.
pub proof fn rounding_invents_no_gain_or_loss(line: Line, km: Km, rounding: Rounding) {
  spec figures = ledger.figures(line, km, rounding)
  claim every i, entry in ledger.entries(line, km) {
    (entry.kpa > 0 or figures[i] <= 0) and (entry.kpa < 0 or figures[i] >= 0)
  }

  claim if not line.is_flowing { ledger.subtotals(line, km, rounding).friction == 0 }
}

// Someone who set the inlet to any figure in the range that's shown would neither empty the pipe
// nor burst it. This is in pascals, since a psi isn't a whole number of kPa.
pub proof fn what_is_shown_as_safe_is_safe(
  line: Line,
  rating: Rating,
  unit: Unit,
  figure: Int,
  km: Km,
  is_flowing: Bool,
) {
  spec shown = round_inward(safe_range(line, rating), unit)
  spec gain = line.with_inlet(0).with_flow(is_flowing).pressure(km)

  require shown.least <= figure <= shown.greatest

  claim 1000 * 300 <= unit.pascals * figure + 1000 * gain <= 1000 * rating

  the_named_kilometers_are_the_worst(line, 0, km, is_flowing)
}

pub proof fn an_answer_reads_as_safe_just_when_it_is(
  question: Question,
  rating: Rating,
  least: Kpa,
  greatest: Kpa,
  unit: Unit,
) {
  spec shown = round_inward(safe_range(question.line, rating), unit)
  spec said =
    round_answer(safe_range(question.line, rating), rating, Range { least, greatest }, unit)

  require question.ask == :range(rating)

  claim (shown.least <= said.least <= shown.greatest) == is_safe(question.line, rating, least)
  claim (shown.least <= said.greatest <= shown.greatest) == is_safe(question.line, rating, greatest)

  // Each figure stays on its side of the ends, and between the ends is just what's safe.
  the_range_has_just_the_safe_pressures(question.line, rating, least)
  the_range_has_just_the_safe_pressures(question.line, rating, greatest)
}

// The page only shows a range's line with one of its ends at the inlet.
pub proof fn no_reading_is_past_a_limit(
  question: Question,
  rating: Rating,
  end: End,
  unit: Unit,
  km: Km,
  is_flowing: Bool,
) {
  spec inlet = safe_range(question.line, rating).of(end)
  spec shown = round_inward(limits(rating), unit)

  require question.ask == :range(rating)

  claim unit.pascals * shown.least >= 1000 * 300 and unit.pascals * shown.greatest <= 1000 * rating
  claim shown.least
    <= rounding_at(safe_range(question.line, rating), rating, end, unit)
      .figure(question.line.with_inlet(inlet).with_flow(is_flowing).pressure(km))
    <= shown.greatest

  // The worst kilometer reads as this end's limit, and the range is too wide for any to be near the
  // other limit.
  the_true_range_is_right(question, rating)
  the_named_kilometers_are_the_worst(question.line, inlet, km, is_flowing)
}
