// Deals a question that a given effect decides.
import random
import ./question { Ask, Focus, Question, underrated_percent }
import ./stock
import ./terrain

// A search seldom needs more than a few hundred tries, so this limit is only a backstop.
const most_tries = 5000

pub type Kind = rank | estimate

pub data Plan { kind: Kind, focus: Focus, is_flowing: Bool }
  where focus.percent <= underrated_percent

pub fn deal(plan: Plan, seed: Int, tries: Int = most_tries) -> Question {
  claim result.focus.effect == plan.focus.effect and result.focus.percent >= plan.focus.percent
  claim (result.ask is :rank(_)) == (plan.kind == :rank)
  claim result.survives_rounding()

  var rng = random.new(seed)
  for _ in 0..tries {
    line = terrain.propose_line(edit rng, plan.focus.effect, plan.is_flowing)
    ask: Ask = match plan.kind {
      :rank => :rank(terrain.propose_marks(edit rng))
      :estimate => :estimate(terrain.propose_mark(edit rng))
    }

    if Question.of(line, ask, plan.focus) is some(question) and question.survives_rounding() {
      return question
    }
  }

  match plan.kind {
    :rank => stock.rankings[Int(plan.focus.effect)]
    :estimate => stock.estimates[Int(plan.focus.effect)]
  }
}
