// Finds where the effect that a question was built around decides it, and the figures that show as
// much. lesson.stet words it.
import ./drill { Attempt }
import ./expectation { Percents, all_changes }
import ./ledger
import ./line { Km, Line, length }
import ./question { Question, is_far_at, is_swapped }
import ./range { End, Range, Rating, safe_range, setting_km }
import ./shown_range { rounding_at }
import ./units { Unit }

pub type Reason =
  // The two ends of this stretch would change places without the effect.
  | turns_a_pair(Stretch)
  // The effect adds this figure between the inlet and the gauge.
  | moves_the_gauge(own: Int)
  // The effect narrows or widens the range at this end, where the inlet has this figure.
  | moves_an_end(stretch: Stretch, end: End, narrows: Bool, inlet: Int)

// The figures for what the effect adds between two points, and for what everything else does.
pub data Stretch { from: Km, to: Km, own: Int, rest: Int }

pub fn find_reason(attempt: Attempt, unit: Unit) -> Reason {
  match attempt.response() {
    :ranking(given) => ranking_reason(attempt.question, given, unit)
    :estimate(mark, _) => estimate_reason(attempt.question, mark, unit)
    :range(rating, given) => range_reason(attempt.question, rating, given, unit)
  }
}

fn ranking_reason(question: Question, given: [Km], unit: Unit) -> Reason {
  (from, to) = telling_pair(question, given)
  (own, rest) = ledger.split(question.line, from, to, question.focus.effect, unit.nearest())
  :turns_a_pair(Stretch { from, to, own, rest })
}

// Finds two points that would change places without the effect, and gives the nearer one first. It
// prefers a pair that the learner had the wrong way round, and then the widest gap in pressure.
fn telling_pair(question: Question, given: [Km]) -> (Km, Km) {
  (line, ignoring) = (question.line, Percents.counting(question.focus.effect, 0))
  var pairs = List<(Bool, Int, Km, Km)>()
  for high_place, high in given {
    for low_place, low in given {
      if not is_swapped(line, high, low, ignoring) { continue }
      pairs.push((low_place < high_place, line.pressure(high) - line.pressure(low), high, low))
    }
  }

  (_, _, high, low) =
    pairs.max() else panic("every ranking has a pair that its effect turns around")
  (min(high, low), max(high, low))
}

fn estimate_reason(question: Question, mark: Km, unit: Unit) -> Reason {
  :moves_the_gauge(ledger.subtotals(question.line, mark, unit.nearest()).of(question.focus.effect))
}

// This is about an end that neglecting the effect gets wrong, and prefers one that the learner did.
fn range_reason(question: Question, rating: Rating, given: Range, unit: Unit) -> Reason {
  (safe, percents) = (safe_range(question.line, rating), question.focus.percents())
  expected = percents.expected_range(all_changes(question.line), rating)
  spoiled = End.all.filter(it => is_far_at(expected, safe, it))
  end = spoiled.min_by(it => safe.is_right_at(it, given.of(it)))
    else panic("every range has an end that its effect decides")

  // An effect that narrows the range does so at the kilometer that sets the end. One that widens it
  // may do nothing there, and helps at the kilometer that would otherwise be the worst.
  line = question.line.with_inlet(safe.of(end)).with_flow(end.is_flowing)
  narrows = expected.inset_hundredths(safe, end) < 0
  to = if narrows { setting_km(line, end) } else { seems_worst(line, end, percents) }
  rounding = rounding_at(safe, rating, end, unit)
  (own, rest) = ledger.split(line, 0, to, question.focus.effect, rounding)
  :moves_an_end(Stretch { from: 0, to, own, rest }, end, narrows, rounding.figure(safe.of(end)))
}

fn seems_worst(line: Line, end: End, percents: Percents) -> Km {
  felt = List.filled_by(length + 1, km => percents.expected_hundredths(line, km))
  felt.find_min_by(it => if end == :least { it } else { -it }) else panic("a line has points")
}
