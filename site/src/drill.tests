import random
import ./samples { Learner }
import ./weights { Percent, Weight }

fn played(learner: Learner, rounds: Int, seed: Int, error: Int = 0) -> Drill {
  var drill = Drill(), rng = random.new(seed)
  for _ in 0..rounds {
    drill.advance(rng.below(1_000_000))
    question = copy drill.question
    drill.answer(question, learner.reply(question, edit rng, error: error))
  }

  drill
}

test "someone who's always right is never accused, meets everything, and ends up settled" {
  drill = played(Learner {}, 12, each(0..30), error: 40)
  expect drill.right_count == 12 and drill.answered_count() == 12
  expect drill.log.all(it => it.weights.underrated().is_empty())
  expect Effect.all.all(effect => drill.log.any(it => it.question.focus.effect == effect))
  expect drill.log[11].weights.are_settled()
}

test "a blind spot is found within six answers, and then every terrain turns on it" {
  (learner, effect) = each(
    (Learner { height: 0 }, Effect.height),
    (Learner { height: 60 }, Effect.height),
    (Learner { friction: 0 }, Effect.friction),
    (Learner { friction: 50 }, Effect.friction),
    (Learner { pumping: 0 }, Effect.pumping),
    (Learner { pumping: 50 }, Effect.pumping),
  )
  drill = played(learner, 10, each(0..10))
  for attempt in drill.log[6..] {
    expect attempt.question.focus.effect == effect and not attempt.is_right()
  }
}

test "a second blind spot doesn't cancel the one that's being tried" {
  // The second learner thinks that pressure simply falls along the line.
  learner = each(Learner { friction: 0, pumping: 0 }, Learner { height: 0, pumping: 0 })
  drill = played(learner, 14, each(0..5))
  expect drill.log[10..].all(attempt => not attempt.is_right())
}

fn exactly(percent: Percent) -> Weight { Weight { percent, low: percent, high: percent } }

// Whether the weights are far enough from scaling everything alike, which no ranking can show.
fn show_in_a_ranking(learner: Learner, is_flowing: Bool) -> Bool {
  friction = if is_flowing { learner.friction } else { learner.height }
  least = min(friction, min(learner.height, learner.pumping))
  least <= 70 and max(friction, max(learner.height, learner.pumping)) - least >= 40
}

test "whoever answers by weights that underrate something gets the next terrain wrong" (
  height: Percent,
  friction: Percent,
  pumping: Percent,
  number: u8,
  seed: Int,
) {
  weights = Weights {
    height: exactly(height),
    friction: exactly(friction),
    pumping: exactly(pumping),
  }

  learner = Learner { height, friction, pumping }
  last = Attempt { number, question: stock.opener, reply: :order([3, 6, 9, 11]), weights }
  plan = last.next_plan()
  if min(height, min(friction, pumping)) > 80 { return }
  if plan.kind == :rank and not show_in_a_ranking(learner, plan.is_flowing) { return }

  question = deal(plan, seed)
  var rng = random.new(seed)
  for _ in 0..20 {
    expect not question.is_right(learner.reply(question, edit rng, error: 9))
  }
}

const sure = Weight { percent: 100, low: 100, high: 100 }

fn tried_after(number: Int, weights: Weights) -> Effect {
  reply: Reply = :order([6, 11, 9, 3])
  Attempt { number, question: stock.opener, reply, weights }.next_plan().focus.effect
}

test "with no blind spot, the next terrain tries the effect that's most in doubt" {
  // The widest range has neither the lowest end nor the highest.
  weights = Weights {
    height: Weight { percent: 90, low: 50, high: 100 },
    friction: Weight { percent: 100, low: 60, high: 130 },
    pumping: Weight { percent: 100, low: 100, high: 150 },
  }

  number = each(1..=6)
  expect tried_after(number, weights) == :friction
  expect tried_after(number, Weights { ..weights, friction: sure, pumping: sure }) == :height
  expect tried_after(number, Weights { ..weights, height: sure, friction: sure }) == :pumping
}

test "effects that are equally in doubt take turns" {
  weights = Weights { height: sure, friction: sure, pumping: sure }
  first = each(1..=3)
  tried = List.filled_by(3, i => tried_after(first + i, weights))
  expect Effect.all.all(effect => tried.has(effect))
}

// The effect and the kind of question that each of six terrains in a row is built around.
fn six_terrains(first: Int, weights: Weights) -> Set<(Effect, Bool)> {
  Set.of(List.filled_by(6, i => {
    last = Attempt {
      number: first + i,
      question: stock.opener,
      reply: :order([3, 6, 9, 11]),
      weights,
    }

    var drill = Drill { number: last.number, question: last.question, log: [last], right_count: 0 }
    drill.advance(first)
    expect drill.question.focus.effect == last.next_plan().focus.effect
    (drill.question.focus.effect, drill.question.ask is :rank(_))
  }))
}

test "in any six terrains, each least counted effect decides a ranking and an estimate" {
  set_time_limit(120s)
  (percents, least): (List<Percent>, List<Effect>) = each(
    ([0, 0, 100], [:height, :friction]),
    ([0, 0, 0], [:height, :friction, :pumping]),
    ([80, 100, 80], [:height, :pumping]),
    ([10, -50, -50], [:friction, :pumping]),
    ([50, 0, 80], [:friction]),
    ([50, 50, 40], [:pumping]),
  )
  weights = Weights {
    height: exactly(percents[0]),
    friction: exactly(percents[1]),
    pumping: exactly(percents[2]),
  }

  asked = six_terrains(each(1..=6), weights)
  expect asked == Set.of(least.flat_map(effect => [(effect, true), (effect, false)]))
}

test "someone who ignores height and friction is drilled on both, once their fitted weights tie" {
  set_time_limit(120s)
  later = played(Learner { height: 0, friction: 0 }, 30, each(0..5)).log[10..]
  for effect in [Effect.height, Effect.friction] {
    expect later.any(it => it.question.focus.effect == effect and not it.is_right())
  }
}

test "every fifth line is stopped, unless friction has to decide it" {
  stopped = played(Learner { height: 0 }, 10, 1).log.filter(it => not it.question.line.is_flowing)
  expect stopped.map(it => it.number) == [5, 10]
  expect played(Learner { friction: 0 }, 10, 1).log[9].question.line.is_flowing
}

test "only the first answer to the question that's showing counts" {
  var drill = Drill()
  drill.advance(1)
  drill.answer(stock.rankings[0], :order([4, 6, 9, 11]))
  drill.answer(stock.opener, :reading(500))
  expect drill == Drill()

  drill.answer(stock.opener, :order([3, 6, 9, 11]))
  drill.answer(stock.opener, :order([6, 11, 9, 3]))
  expect drill.log.size == 1 and drill.right_count == 0

  drill.advance(1)
  drill.advance(2)
  expect drill.number == 2
}

test "the logbook keeps the newest hundred answers, and the score counts them all" {
  set_time_limit(120s)
  drill = played(Learner {}, 103, 1)
  expect drill.log.size == 100 and drill.log[0].number == 4
  expect drill.right_count == 103 and drill.answered_count() == 103
  expect json.try_decode<Drill>(json.encode(drill)) == drill
}

test "the slider's rounding doesn't rescue someone who underrates friction" {
  // This seed once dealt a reading of 1,660 kPa, where 80% of the friction gives 1,764.
  var drill = Drill()
  drill.answer(stock.opener, :order([11, 6, 9, 3]))
  drill.advance(21)
  question = drill.question
  expect question.focus == Focus { effect: :friction, percent: 80 }
  expected = Learner { friction: 80 }.expects(question.line, question.marks()[0])
  expect not question.is_right(:reading((expected + 5) / 10 * 10))
}
