// Fits a learner's answers to a weight for each effect.
//
// The learner is taken to expect the inlet's pressure plus each effect times its weight, give or
// take some error, and now and then to slip altogether. Every combination of weights on a grid is
// scored by how likely it makes the answers, which by Bayes' rule says how likely it is itself.
import ./line { Changes, Effect }
import ./question { Question, Reply, most_pressure }
import ./weights { Percent, Weight, Weights }

pub data Answer { question: Question, reply: Reply }

// People learn, so an answer counts a little less than the next one, and old ones are left out.
pub const remembered = 16
const fading = 0.87

// The share of answers that are a slip, and say nothing about the weights.
const slip_chance = 0.06

// Either end of the gauge is where people go when they give up, so it's far more often a slip.
const slip_chance_at_an_end = 0.5

const grid: List<Percent> = [-100, -50] + List.filled_by(16, i => Percent(10 * i))

// How likely a weight is before any answers. The benefit of the doubt goes to counting in full, so
// that nobody is told of a blind spot without evidence. Ignoring an effect is the next likeliest.
table prior(percent: Percent) -> F64 {
  100       => 0.52
  0         => 0.11
  -100..=-1 => 0.015
  1..=99    => 0.027
  else      => 0.02
}

// One combination of weights, as fractions.
data Mind { height: F64, friction: F64, pumping: F64 }

fn Mind.feels(self, changes: Changes) -> F64 {
  @height * F64(changes.height)
    + @friction * F64(changes.friction)
    + @pumping * F64(changes.pumping)
}

// An answer boiled down to what the scoring needs, since that's done thousands of times.
type Evidence = order(List<Changes>) | reading(changes: Changes, inlet: F64, kpa: F64)

fn Answer.evidence(self) -> Evidence {
  line = @question.line
  match @reply {
    :order(order) => :order(order.map(km => line.changes(km)))
    :reading(kpa) =>
      :reading(line.changes(@question.marks()[0]), F64(line.inlet_pressure), F64(kpa))
  }
}

// The answers run from the oldest to the newest.
pub fn fit(answers: [Answer]) -> Weights {
  evidence = answers[max(0, answers.size - remembered)..].map(answer => answer.evidence())
  var height_odds = List.filled(grid.size, 0.0)
  var friction_odds = List.filled(grid.size, 0.0)
  var pumping_odds = List.filled(grid.size, 0.0)
  for i, height in grid {
    for j, friction in grid {
      for k, pumping in grid {
        mind = Mind {
          height: fraction(height),
          friction: fraction(friction),
          pumping: fraction(pumping),
        }

        odds = prior(height) * prior(friction) * prior(pumping) * likelihood(mind, evidence)
        height_odds[i] += odds
        friction_odds[j] += odds
        pumping_odds[k] += odds
      }
    }
  }

  Weights {
    height: summary(height_odds),
    friction: summary(friction_odds),
    pumping: summary(pumping_odds),
  }
}

// However long the logbook grows, an answer that's 17th from the end or older has no say.
pub proof fn old_answers_are_left_out(answers: [Answer]) {
  require answers.size > 16
  claim if fit(answers) returns all and fit(answers[answers.size - 16..]) returns recent {
    all == recent
  }
}

fn fraction(percent: Percent) -> F64 { F64(percent) / 100.0 }

fn likelihood(mind: Mind, evidence: [Evidence]) -> F64 {
  var total = 0.0
  for piece in evidence {
    times_chance = match piece {
      :order(points) => order_likelihood(mind, points)
      :reading(changes, inlet, kpa) => reading_likelihood(mind, changes, inlet, kpa)
    }

    is_at_an_end = piece is :reading(_, _, kpa) and (kpa == 0.0 or kpa >= F64(most_pressure))
    slip = if is_at_an_end { slip_chance_at_an_end } else { slip_chance }
    total = total * fading + (slip + (1.0 - slip) * times_chance).ln()
  }

  total.exp()
}

// How many times likelier this order is than a blind guess. The learner picks the highest of the
// points that are left, again and again, and is least sure between those that feel alike.
fn order_likelihood(mind: Mind, points: [Changes]) -> F64 {
  felt = points.map(changes => mind.feels(changes))
  lowest = felt.min() else panic("a ranking has points")
  highest = felt.max() else panic("a ranking has points")
  blur = 15.0 + 0.05 * (highest - lowest)
  var result = 1.0, left = 0.0
  for place, kpa in reverse felt {
    appeal = ((kpa - highest) / blur).exp()
    left += appeal
    result *= appeal / left * F64(felt.size - place)
  }

  result
}

// How many times likelier this reading is than a blind guess. Bigger sums bring bigger errors.
fn reading_likelihood(mind: Mind, changes: Changes, inlet: F64, kpa: F64) -> F64 {
  gauge = F64(most_pressure)
  expected = (inlet + mind.feels(changes)).clamp(0.0, gauge)
  blur = 50.0 + 0.025 * F64(Effect.all.sum(effect => changes.of(effect).abs()))
  miss = (kpa - expected) / blur
  gauge * (-0.5 * miss * miss).exp() / (blur * root_of_two_pi)
}

const root_of_two_pi = 2.5066282746310002

// The middle of the odds, and the range that holds eight tenths of them.
fn summary(odds: [F64]) -> Weight {
  Weight { percent: quantile(odds, 0.5), low: quantile(odds, 0.1), high: quantile(odds, 0.9) }
}

fn quantile(odds: [F64], share: F64) -> Percent {
  var left = share * odds.sum()
  for i, it in odds {
    left -= it
    if left <= 0.0 { return grid[i] }
  }

  panic("the odds don't add up")
}
