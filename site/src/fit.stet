// Fits a learner's answers to a weight for each effect.
//
// The learner is taken to expect the inlet's pressure plus each effect times its weight, give or
// take some error, and now and then to slip altogether. Every combination of weights on a grid is
// scored by how likely it makes the answers, which by Bayes' rule says how likely it is itself.
import ./expectation { Percent, all_changes }
import ./line { Changes, Effect, Line, least_pressure, most_pressure }
import ./question { Question, Reply }
import ./range { End, margin, setting_km }
import ./weights { Weight, Weights }

pub data Answer { question: Question, reply: Reply }

// People learn, so an answer counts a little less than the next one, and old ones are left out.
pub const remembered = 16
const fading = 0.87

// The share of answers that are a slip, and say nothing about the weights.
const slip_chance = 0.06

// Either end of the gauge is where people go when they give up, so it's far more often a slip.
const slip_chance_at_an_end = 0.5

const grid: List<Percent> = [-100, -50] + List.filled_by(16, i => Percent(10 * i))

// How likely a weight is before any answers. The benefit of the doubt goes to counting in full, so
// that nobody is told of a blind spot without evidence. Ignoring an effect is the next likeliest.
table prior(percent: Percent) -> F64 {
  100       => 0.52
  0         => 0.11
  -100..=-1 => 0.015
  1..=99    => 0.027
  else      => 0.02
}

// One combination of weights. It has fractions in place of `Percents`, since the odds are floats.
data Mind { height: F64, friction: F64, pumping: F64 }

fn Mind.feels(self, changes: Changes) -> F64 {
  @height * F64(changes.height)
    + @friction * F64(changes.friction)
    + @pumping * F64(changes.pumping)
}

// An answer boiled down to what the scoring needs, since that's done thousands of times.
type Evidence =
  | order(List<Changes>)
  | reading(changes: Changes, inlet: F64, kpa: F64)
  | range(changes: List<Changes>, rating: F64, least: Figure, greatest: Figure)

// One end of a range as the learner gave it, and how far out their sums are likely to be there.
data Figure { kpa: F64, blur: F64 }

fn Answer.evidence(self) -> Evidence {
  line = @question.line
  match @question.response(@reply) {
    :ranking(order) => :order(order.map(km => line.changes(km)))
    :estimate(mark, kpa) => :reading(line.changes(mark), F64(line.inlet_pressure), F64(kpa))
    :range(rating, given) => :range(
      all_changes(line),
      F64(rating),
      figure(line, :least, given.least),
      figure(line, :greatest, given.greatest),
    )
  }
}

fn figure(line: Line, end: End, kpa: Int) -> Figure {
  changes = line.with_flow(end.is_flowing).changes(setting_km(line, end))
  Figure { kpa: F64(kpa), blur: blur_of(changes) }
}

fn Evidence.is_at_an_end(self) -> Bool {
  match self {
    :order(_) => false
    :reading(_, _, kpa) => ends_the_gauge(kpa)
    :range(_, _, least, greatest) => ends_the_gauge(least.kpa) or ends_the_gauge(greatest.kpa)
  }
}

fn ends_the_gauge(kpa: F64) -> Bool { kpa == 0.0 or kpa >= F64(most_pressure) }

// The answers run from the oldest to the newest.
pub fn fit(answers: [Answer]) -> Weights {
  evidence = answers[max(0, answers.size - remembered)..].map(answer => answer.evidence())
  var height_odds = List.filled(grid.size, 0.0)
  var friction_odds = List.filled(grid.size, 0.0)
  var pumping_odds = List.filled(grid.size, 0.0)
  for i, height in grid {
    for j, friction in grid {
      for k, pumping in grid {
        mind = Mind {
          height: fraction(height),
          friction: fraction(friction),
          pumping: fraction(pumping),
        }

        odds = prior(height) * prior(friction) * prior(pumping) * likelihood(mind, evidence)
        height_odds[i] += odds
        friction_odds[j] += odds
        pumping_odds[k] += odds
      }
    }
  }

  Weights {
    height: summary(height_odds),
    friction: summary(friction_odds),
    pumping: summary(pumping_odds),
  }
}

// However long the logbook grows, an answer that's 17th from the end or older has no say.
pub proof fn old_answers_are_left_out(answers: [Answer]) {
  require answers.size > 16
  claim if fit(answers) returns all and fit(answers[answers.size - 16..]) returns recent {
    all == recent
  }
}

fn fraction(percent: Percent) -> F64 { F64(percent) / 100.0 }

fn likelihood(mind: Mind, evidence: [Evidence]) -> F64 {
  var total = 0.0
  for piece in evidence {
    times_chance = match piece {
      :order(points) => order_likelihood(mind, points)
      :reading(changes, inlet, kpa) => reading_likelihood(mind, changes, inlet, kpa)
      :range(changes, rating, least, greatest) =>
        range_likelihood(mind, changes, rating, least, greatest)
    }

    slip = if piece.is_at_an_end() { slip_chance_at_an_end } else { slip_chance }
    total = total * fading + (slip + (1.0 - slip) * times_chance).ln()
  }

  total.exp()
}

// How many times likelier this order is than a blind guess. The learner picks the highest of the
// points that are left, again and again, and is least sure between those that feel alike.
fn order_likelihood(mind: Mind, points: [Changes]) -> F64 {
  felt = points.map(changes => mind.feels(changes))
  lowest = felt.min() else panic("a ranking has points")
  highest = felt.max() else panic("a ranking has points")
  blur = 15.0 + 0.05 * (highest - lowest)
  var result = 1.0, left = 0.0
  for place, kpa in reverse felt {
    appeal = ((kpa - highest) / blur).exp()
    left += appeal
    result *= appeal / left * F64(felt.size - place)
  }

  result
}

// Bigger sums bring bigger errors.
fn blur_of(changes: Changes) -> F64 {
  50.0 + 0.025 * F64(Effect.all.sum(effect => changes.of(effect).abs()))
}

// How many times likelier this reading is than a blind guess.
fn reading_likelihood(mind: Mind, changes: Changes, inlet: F64, kpa: F64) -> F64 {
  gauge = F64(most_pressure)
  expected = (inlet + mind.feels(changes)).clamp(0.0, gauge)
  blur = blur_of(changes)
  miss = (kpa - expected) / blur
  gauge * (-0.5 * miss * miss).exp() / (blur * root_of_two_pi)
}

// How many times likelier these two figures are than two blind guesses. The learner goes by the
// kilometers that feel the worst to them, which needn't be those that are.
fn range_likelihood(
  mind: Mind,
  changes: [Changes],
  rating: F64,
  least: Figure,
  greatest: Figure,
) -> F64 {
  // Nothing has changed at the inlet itself.
  var lowest = 0.0, highest = 0.0
  for point in changes {
    felt = mind.feels(point)
    lowest = min(lowest, felt)
    highest = max(highest, felt)
  }

  least.likelihood(F64(least_pressure) - lowest)
    * greatest.likelihood(rating - highest - F64(margin))
}

// Leaving a margin says nothing about the weights, so every figure from this one to a margin above
// it is as likely as any other.
fn Figure.likelihood(self, from: F64) -> F64 {
  gauge = F64(most_pressure)
  nearest = @kpa.clamp(from, from + F64(margin)).clamp(0.0, gauge)
  miss = (@kpa - nearest) / @blur
  gauge * (-0.5 * miss * miss).exp() / (F64(margin) + @blur * root_of_two_pi)
}

const root_of_two_pi = 2.5066282746310002

// The middle of the odds, and the range that holds eight tenths of them.
fn summary(odds: [F64]) -> Weight {
  Weight { percent: quantile(odds, 0.5), low: quantile(odds, 0.1), high: quantile(odds, 0.9) }
}

fn quantile(odds: [F64], share: F64) -> Percent {
  var left = share * odds.sum()
  for i, it in odds {
    left -= it
    if left <= 0.0 { return grid[i] }
  }

  panic("the odds don't add up")
}
