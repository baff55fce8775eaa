// What an answered question shows, for each setting of the switches. The kinds of question differ
// only here, and debrief.stet draws whatever it's given.
import ./drill { Attempt }
import ./expectation { Percents }
import ./line { Km, Kpa, Line, length }
import ./range { End, Rating, limits, safe_range, setting_km }
import ./shown_range { Limit, round_keeping_side, rounding_at, shown_limits }
import ./units { Rounding, Unit }
import ./words

// "Stop the flow", "Show in psi", "Greatest safe inlet" and "As I see it".
pub data Switches { is_stopped: Bool, shows_psi: Bool, is_at_greatest: Bool, shows_expected: Bool }

fn Switches.unit(self) -> Unit {
  if @shows_psi { :psi } else { :kpa }
}

pub data Showing {
  line: Line,
  rounding: Rounding,
  // Whether the lesson is about this line, with its flow as it is.
  is_as_asked: Bool,
  gauges: List<Gauge>,
  // The sums begin here, at the lowest point that was asked about.
  first_probe: Km,
  expected: Expected?,
  guess: Guess? = none,
  limits: List<Limit> = [],
  lists_heights: Bool = false,
  can_switch_ends: Bool = false,
}

// A point that has a reading, with its letter and the word "highest" or "lowest" if it has those.
pub data Gauge { key km: Km, letter: Text? = none, extreme: Text? = none }

// The line that the learner's weights predict, and its figure at each kilometer.
pub data Expected { percents: Percents, figures: List<Int> }

// The learner's estimate.
pub data Guess { km: Km, kpa: Kpa, figure: Int }

pub fn showing(attempt: Attempt, switches: Switches) -> Showing {
  match attempt.response() {
    :ranking(_) => show_ranking(attempt, switches)
    :estimate(mark, given) => show_estimate(attempt, mark, given, switches)
    :range(rating, _) => show_range(attempt, rating, switches)
  }
}

fn show_ranking(attempt: Attempt, switches: Switches) -> Showing {
  question = attempt.question
  (line, rounding) = (question.line.with_flow(not switches.is_stopped), switches.unit().nearest())
  is_as_asked = line.is_flowing == question.line.is_flowing
  [highest, .., lowest] = question.true_order() else panic("a ranking has two points or more")
  Showing {
    line,
    rounding,
    is_as_asked,
    gauges: question.marks().map(km => Gauge {
      km,
      letter: words.point_name(question, km),
      extreme: if is_as_asked { extreme(km, highest, lowest) } else { none },
    }),
    first_probe: lowest,
    expected: as_i_see_it(attempt, line, switches, kpa => rounding.figure(kpa)),
  }
}

fn extreme(km: Km, highest: Km, lowest: Km) -> Text? {
  if km == highest { "highest" } else if km == lowest { "lowest" } else { none }
}

fn show_estimate(attempt: Attempt, mark: Km, given: Kpa, switches: Switches) -> Showing {
  question = attempt.question
  (line, rounding) = (question.line.with_flow(not switches.is_stopped), switches.unit().nearest())
  is_as_asked = line.is_flowing == question.line.is_flowing
  Showing {
    line,
    rounding,
    is_as_asked,
    gauges: [Gauge { km: mark, letter: words.point_name(question, mark) }],
    first_probe: mark,
    expected: as_i_see_it(attempt, line, switches, kpa => rounding.figure(kpa)),
    guess: if is_as_asked {
      Guess { km: mark, kpa: given, figure: rounding.figure(given) }
    } else {
      none
    },
  }
}

// The line has one end of the safe range at its inlet, and is rounded to fit that end.
fn show_range(attempt: Attempt, rating: Rating, switches: Switches) -> Showing {
  asked = attempt.question.line
  safe = safe_range(asked, rating)
  end: End = if switches.is_at_greatest { :greatest } else { :least }
  line = asked.with_inlet(safe.of(end)).with_flow(not switches.is_stopped)
  rounding = rounding_at(safe, rating, end, switches.unit())

  // There are no flags, so the points that set the ends have readings, if there's room for both.
  (low, high) = (setting_km(asked, :least), setting_km(asked, :greatest))
  gauged: List<Km> = if low == high or is_crowded_out(high, low) { [low] } else { [low, high] }
  Showing {
    line,
    rounding,
    // A range is asked about both flows.
    is_as_asked: true,
    gauges: gauged.map(km => Gauge { km }),
    first_probe: low,
    expected: as_i_see_it(
      attempt,
      line,
      switches,
      kpa => round_keeping_side(limits(rating), kpa, rounding),
    ),
    limits: shown_limits(rating, rounding.unit),
    lists_heights: true,
    can_switch_ends: true,
  }
}

fn as_i_see_it(
  attempt: Attempt,
  line: Line,
  switches: Switches,
  figure: fn(Int) -> Int,
) -> Expected? {
  if not switches.shows_expected { return none }
  percents = attempt.weights.percents()
  figures = List.filled_by(length + 1, km => figure(percents.expected_kpa(line, km)))
  Expected { percents, figures }
}

// Labels need 2 km between them, so a marked point gives up its own to a reading that's any nearer.
// Those of the far end are pushed in toward the kilometer before it.
pub fn is_crowded_out(mark: Km, probe: Km) -> Bool {
  mark != probe and (min(mark, length - 1) - min(probe, length - 1)).abs() < 2
}
