import random
import ./dealer { Kind }
import ./line { Kpa, Leg, Line, length }
import ./question { Focus }
import ./samples { Learner, dealt, first_range, hand_worked_line }
import ./stock

// Asks about each effect in turn, and in each of these ways.
fn answers_of(
  learner: Learner,
  count: Int,
  seed: Int,
  error: Int = 0,
  kinds: [Kind] = [:rank, :estimate],
) -> List<Answer> {
  var rng = random.new(seed), answers = List<Answer>()
  for i in 0..count {
    question = dealt(kinds[i % kinds.size], Effect.all[i % 3], rng.below(1_000_000))
    answers.push(Answer { question, reply: learner.reply(question, edit rng, error: error) })
  }

  answers
}

fn percents(weights: Weights) -> List<Int> {
  Effect.all.map(effect => Int(weights.of(effect).percent))
}

test "with no answers, everything is counted in full but nothing is settled" {
  expect percents(fit([])) == [100, 100, 100]
  expect not fit([]).are_settled() and fit([]).underrated().is_empty()
}

test "assuming that pressure just falls along the line is put down to height and pumping" {
  weights = fit([Answer { question: stock.opener, reply: :order([3, 6, 9, 11]) }])
  expect weights.least_counted() == [Effect.height, Effect.pumping]
}

test "a learner's weights are recovered to within 20 points, despite errors of up to 60 kPa" {
  learner = each(
    Learner {},
    Learner { height: 0 },
    Learner { height: 50 },
    Learner { height: -100 },
    Learner { friction: 0 },
    Learner { friction: 40 },
    Learner { pumping: 30 },
    Learner { height: 60, friction: 20 },
  )
  kinds: List<Kind> = each([:rank, :estimate], [:rank, :range, :estimate, :range])
  fitted = percents(fit(answers_of(learner, 12, each(0..5), error: 60, kinds: kinds)))
  for i, percent in [learner.height, learner.friction, learner.pumping] {
    expect (fitted[i] - percent).abs() <= 20
  }
}

test "one wild guess among right answers isn't taken for a blind spot" {
  var answers = answers_of(Learner {}, 10, each(0..10))
  answers[9].reply = :reading(each(0, 4000))
  expect percents(fit(answers)) == [100, 100, 100]
}

test "a reading of nothing may stand for any pressure below the gauge" {
  // Km 11 has 1,000 kPa, so anyone who counts the pump at 58% or less expects nothing at all.
  var legs = List.filled(length, Leg { height: 0, bore: :narrow })
  legs[1].pump = 2400
  line = Line { liquid: :water, duty: :heavy, inlet_pressure: 800, inlet_height: 0, legs }
  question = Question.of(line, :estimate(11), Focus { effect: :pumping, percent: 80 })
    else panic("it's refused")
  pumping = fit(List.filled(4, Answer { question, reply: :reading(0) })).pumping
  expect pumping.low <= 0 and pumping.percent <= 50
}

test "a learner who mends their ways is soon given the credit" {
  seed = each(0..5)
  before = answers_of(Learner { height: 0 }, 12, seed)
  expect fit(before).height.percent == 0
  expect fit(before + answers_of(Learner {}, 8, seed + 100)).height.percent == 100
}

// On this line, friction takes 1,260 kPa from the reading.
fn counting_friction_at(percent: Int) -> Answer {
  question = stock.estimates[Int(Effect.friction)]
  Answer { question, reply: :reading(Learner { friction: percent }.expects(question.line, 9)) }
}

test "the 16th answer from the end still counts, and the 17th doesn't" {
  // A right answer about a stopped line says nothing about friction.
  stopped = hand_worked_line().with_flow(false)
  question = Question.of(stopped, :estimate(10), Focus { effect: :height, percent: 0 })
    else panic("it's refused")
  silent = List.filled(16, Answer { question, reply: :reading(1300) })
  answers = [counting_friction_at(150)] + silent
  expect fit(silent).friction == fit([]).friction
  expect fit(answers[..16]).friction.high > fit([]).friction.high
  expect fit(answers) == fit(silent)
}

test "of two answers that disagree, the newer counts for more" {
  (low, high) = (counting_friction_at(20), counting_friction_at(70))
  expect fit([low, high]).friction.percent > fit([high, low]).friction.percent
}

test "any replies at all give each weight a range that holds it" (
  seed: Int,
  learner: (i8, i8, i8),
) {
  wild = Learner { height: learner.0, friction: learner.1, pumping: learner.2 }
  weights = fit(answers_of(wild, 4, seed, error: 3000, kinds: Kind.all))
  for effect in Effect.all {
    expect weights.of(effect).low <= weights.of(effect).percent <= weights.of(effect).high
  }
}

fn ranged(least: Kpa, greatest: Kpa) -> Answer {
  Answer { question: first_range, reply: :range(least, greatest) }
}

test "one range that ignores height leaves it the least counted" {
  var rng = random.new(0)
  expect Learner { height: 0 }.reply(first_range, edit rng) == :range(490, 2800)
  expect not first_range.is_right(:range(490, 2800))
  expect fit([ranged(490, 2800)]).least_counted() == [Effect.height]
}

test "each figure of a range counts in the fit" {
  // Half of the height gives a least of 1,370, and ignoring the pump a greatest of 3,100.
  expect fit([ranged(1370, 2850)]).underrated() == [Effect.height]
  expect fit(List.filled(3, ranged(2320, 3100))).underrated() == [Effect.pumping]
}

test "a range is one of the 16 answers that count" {
  answers = [counting_friction_at(100)] + List.filled(16, ranged(2420, 2800))
  expect fit(answers[..16]) != fit(answers[1..16])
  expect fit(answers) == fit(answers[1..])
}

test "no right range is taken for a blind spot, however often it's given" {
  answer = ranged(each(2320, 2420, 2520), each(2700, 2800, 2900))
  expect fit(List.filled(each(1, 16), answer)).underrated().is_empty()
}

test "one wild range among right answers isn't taken for a blind spot" {
  var answers = answers_of(Learner {}, 10, each(0..10), kinds: [:rank, :range, :estimate, :range])
  answers[9].reply = each(:range(0, 4000), :range(4000, 0), :range(0, 0), :range(1500, 1500))
  expect percents(fit(answers)) == [100, 100, 100]
}
