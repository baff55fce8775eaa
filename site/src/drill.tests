import random
import ./expectation { Percent }
import ./samples { Learner, exactly, sure }
import ./weights { Weight }

fn played(learner: Learner, rounds: Int, seed: Int, error: Int = 0) -> Drill {
  var drill = Drill(), rng = random.new(seed)
  for _ in 0..rounds {
    drill.advance(rng.below(1_000_000))
    question = copy drill.question
    drill.answer(question, learner.reply(question, edit rng, error: error))
  }

  drill
}

test "someone who's always right is never accused, meets everything, and ends up settled" {
  // Without a margin, an error of 40 kPa could put the end of a range outside it.
  drill = played(Learner { margin: 100 }, 12, each(0..30), error: 40)
  expect drill.right_count == 12 and drill.answered_count() == 12
  expect drill.log.all(it => it.weights.underrated().is_empty())
  expect Effect.all.all(effect => drill.log.any(it => it.question.focus.effect == effect))
  expect drill.log[11].weights.are_settled()
}

test "a blind spot is found within six answers, and then every terrain turns on it" {
  (learner, effect) = each(
    (Learner { height: 0 }, Effect.height),
    (Learner { height: 60 }, Effect.height),
    (Learner { friction: 0 }, Effect.friction),
    (Learner { friction: 50 }, Effect.friction),
    (Learner { pumping: 0 }, Effect.pumping),
    (Learner { pumping: 50 }, Effect.pumping),
  )
  drill = played(learner, 10, each(0..10))
  for attempt in drill.log[6..] {
    expect attempt.question.focus.effect == effect and not attempt.is_right()
  }
}

test "a single weight of 0% or 50% is the least counted after six answers" {
  (percent, margin) = (each(0, 50), each(0, 100, 200))
  (learner, effect) = each(
    (Learner { height: percent, margin }, Effect.height),
    (Learner { friction: percent, margin }, Effect.friction),
    (Learner { pumping: percent, margin }, Effect.pumping),
  )
  expect played(learner, 6, each(0..8)).log[5].weights.least_counted() == [effect]
}

test "someone who's always right isn't accused for leaving a margin" {
  set_time_limit(120s)
  drill = played(Learner { margin: each(0, 100, 200) }, 20, each(0..8))
  expect drill.right_count == 20 and drill.log.all(it => it.weights.underrated().is_empty())
}

test "a second blind spot doesn't cancel the one that's being tried" {
  // The second learner thinks that pressure simply falls along the line.
  learner = each(Learner { friction: 0, pumping: 0 }, Learner { height: 0, pumping: 0 })
  drill = played(learner, 14, each(0..5))
  expect drill.log[10..].all(attempt => not attempt.is_right())
}

// Whether the weights are far enough from scaling everything alike, which no ranking can show.
fn show_in_a_ranking(learner: Learner, is_flowing: Bool) -> Bool {
  friction = if is_flowing { learner.friction } else { learner.height }
  least = min(friction, min(learner.height, learner.pumping))
  least <= 70 and max(friction, max(learner.height, learner.pumping)) - least >= 40
}

test "whoever answers by weights that underrate something gets the next terrain wrong" (
  height: Percent,
  friction: Percent,
  pumping: Percent,
  number: u8,
  seed: Int,
) {
  weights = exactly(height, friction, pumping)

  learner = Learner { height, friction, pumping }
  last = Attempt { number, question: stock.opener, reply: :order([3, 6, 9, 11]), weights }
  plan = last.next_plan()
  if min(height, min(friction, pumping)) > 80 { return }
  if plan.kind == :rank and not show_in_a_ranking(learner, plan.is_flowing) { return }

  question = deal(plan, seed)
  var rng = random.new(seed)
  for _ in 0..20 {
    expect not question.is_right(learner.reply(question, edit rng, error: 9))
  }
}

fn tried_after(number: Int, weights: Weights) -> Effect {
  reply: Reply = :order([6, 11, 9, 3])
  Attempt { number, question: stock.opener, reply, weights }.next_plan().focus.effect
}

test "with no blind spot, the next terrain tries the effect that's most in doubt" {
  // The widest range has neither the lowest end nor the highest.
  weights = Weights {
    height: Weight { percent: 90, low: 50, high: 100 },
    friction: Weight { percent: 100, low: 60, high: 130 },
    pumping: Weight { percent: 100, low: 100, high: 150 },
  }

  number = each(1..=6)
  expect tried_after(number, weights) == :friction
  expect tried_after(number, Weights { ..weights, friction: sure, pumping: sure }) == :height
  expect tried_after(number, Weights { ..weights, height: sure, friction: sure }) == :pumping
}

fn kind_of(question: Question) -> Kind {
  match question.ask {
    :rank(_) => :rank
    :estimate(_) => :estimate
    :range(_) => :range
  }
}

fn of_every_kind(effects: [Effect]) -> Set<(Effect, Kind)> {
  Set.of(effects.flat_map(effect => Kind.all.map(kind => (effect, kind))))
}

test "effects that are equally in doubt take turns, and each gets every kind in nine terrains" {
  unsure = Weight { percent: 100, low: 90, high: 110 }
  (friction, tied): (Weight, List<Effect>) =
    each((unsure, [:height, :friction, :pumping]), (sure, [:height, :pumping]))
  weights = Weights { height: unsure, friction, pumping: unsure }
  expect nine_terrains(each(1..=9), weights) == of_every_kind(tied)
}

// The effect and the kind of question that each of nine terrains in a row is built around.
fn nine_terrains(first: Int, weights: Weights) -> Set<(Effect, Kind)> {
  Set.of(List.filled_by(9, i => {
    last = Attempt {
      number: first + i,
      question: stock.opener,
      reply: :order([3, 6, 9, 11]),
      weights,
    }

    var drill = Drill { number: last.number, question: last.question, log: [last], right_count: 0 }
    drill.advance(first)
    expect drill.question.focus.effect == last.next_plan().focus.effect
    (drill.question.focus.effect, kind_of(drill.question))
  }))
}

test "in any nine terrains, each least counted effect decides a question of every kind" {
  set_time_limit(120s)
  (percents, least): (List<Percent>, List<Effect>) = each(
    ([0, 0, 100], [:height, :friction]),
    ([0, 0, 0], [:height, :friction, :pumping]),
    ([80, 100, 80], [:height, :pumping]),
    ([10, -50, -50], [:friction, :pumping]),
    ([50, 0, 80], [:friction]),
    ([50, 50, 40], [:pumping]),
  )
  weights = exactly(percents[0], percents[1], percents[2])

  expect nine_terrains(each(1..=9), weights) == of_every_kind(least)
}

test "someone who ignores height and friction is drilled on both, once their fitted weights tie" {
  set_time_limit(120s)
  later = played(Learner { height: 0, friction: 0 }, 30, each(0..5)).log[10..]
  for effect in [Effect.height, Effect.friction] {
    expect later.any(it => it.question.focus.effect == effect and not it.is_right())
  }
}

test "an estimate or a range is built for a weight of 80%, however low the fitted one is" {
  weights = exactly(each(-100, 0, 80, 100), 100, 100)
  last = Attempt {
    number: each(1, 2),
    question: stock.opener,
    reply: :order([3, 6, 9, 11]),
    weights,
  }

  expect last.next_plan().kind != :rank and last.next_plan().focus.percent == 80
}

test "terrains go ranking, estimate, range" {
  expect played(Learner {}, 6, each(0..3)).log.map(it => kind_of(it.question))
    == [Kind.rank, Kind.estimate, Kind.range, Kind.rank, Kind.estimate, Kind.range]
}

test "every fifth line is stopped, unless it's a range or friction has to decide it" {
  log = played(Learner { height: 0 }, 20, 1).log
  expect log.filter(it => not it.question.line.is_flowing).map(it => it.number) == [5, 10, 20]
  expect kind_of(log[14].question) == :range and not stock.ranges.has(log[14].question)
  expect played(Learner { friction: 0 }, 10, 1).log[9].question.line.is_flowing
}

test "only the first answer to the question that's showing counts" {
  var drill = Drill()
  drill.advance(1)
  drill.answer(stock.rankings[0], :order([4, 6, 9, 11]))
  drill.answer(stock.opener, :reading(500))
  expect drill == Drill()

  drill.answer(stock.opener, :order([3, 6, 9, 11]))
  drill.answer(stock.opener, :order([6, 11, 9, 3]))
  expect drill.log.size == 1 and drill.right_count == 0

  drill.advance(1)
  drill.advance(2)
  expect drill.number == 2
}

test "the logbook keeps the newest hundred answers, and the score counts them all" {
  set_time_limit(120s)
  drill = played(Learner {}, 103, 1)
  expect drill.log.size == 100 and drill.log[0].number == 4
  expect drill.right_count == 103 and drill.answered_count() == 103
  expect json.try_decode<Drill>(json.encode(drill)) == drill
}

test "the slider's rounding doesn't rescue someone who underrates friction" {
  // This seed once dealt a reading of 1,660 kPa, where 80% of the friction gives 1,764.
  var drill = Drill()
  drill.answer(stock.opener, :order([11, 6, 9, 3]))
  drill.advance(21)
  question = drill.question
  expect question.focus == Focus { effect: :friction, percent: 80 }
  expected = Learner { friction: 80 }.expects(question.line, question.marks()[0])
  expect not question.is_right(:reading((expected + 5) / 10 * 10))
}
