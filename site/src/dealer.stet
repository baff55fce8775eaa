// Deals a question that a given effect decides.
import random
import ./question { Ask, Focus, Question, underrated_percent }
import ./stock
import ./terrain
import ./weights { Weights }

// A search seldom needs more than a few hundred tries, unless no question can catch the learner.
const most_tries = 5000

pub type Kind = rank | estimate | range

// The focus takes the other two effects to be counted in full, but a second blind spot can cancel
// the first. So a plan may also have the weights of a learner who ought to get the question wrong.
pub data Plan { kind: Kind, focus: Focus, is_flowing: Bool, to_catch: Weights? = none }
  where focus.percent <= underrated_percent

pub fn deal(plan: Plan, seed: Int, tries: Int = most_tries) -> Question {
  claim result.focus.effect == plan.focus.effect and result.focus.percent >= plan.focus.percent
  claim (result.ask is :rank(_)) == (plan.kind == :rank)
  claim (result.ask is :range(_)) == (plan.kind == :range)
  claim result.survives_rounding()

  // Someone who scales all three effects alike ranks every line rightly, so there's a second best.
  var rng = random.new(seed), second_best: Question? = none
  for _ in 0..tries {
    line = terrain.propose_line(edit rng, plan.focus.effect, plan.is_flowing)
    ask: Ask = match plan.kind {
      :rank => :rank(terrain.propose_marks(edit rng))
      :estimate => :estimate(terrain.propose_mark(edit rng))
      :range => :range(terrain.propose_rating(edit rng, line) else continue)
    }

    question = Question.of(line, ask, plan.focus) else continue
    if not question.survives_rounding() { continue }
    learner = plan.to_catch else return question
    if learner.are_caught_by(question) { return question }
    second_best = question
  }

  if second_best is some(question) { return question }
  match plan.kind {
    :rank => stock.rankings[Int(plan.focus.effect)]
    :estimate => stock.estimates[Int(plan.focus.effect)]
    :range => stock.ranges[Int(plan.focus.effect)]
  }
}
