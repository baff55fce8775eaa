// The drill as a whole: the open question, the answers so far, and what to ask next.
import json { Json }
import ./dealer { Kind, Plan, deal }
import ./fit { Answer, fit }
import ./line { Effect }
import ./question { Focus, Question, Reply, Response, underrated_percent }
import ./stock
import ./weights { Weights }

// The logbook keeps this many answers, so that saving stays quick.
pub const log_limit = 100

// An answered question, with the weights as they were fitted just after it.
pub data Attempt { key number: Int, question: Question, reply: Reply, weights: Weights }

pub fn Attempt.is_right(self) -> Bool { @question.is_right(@reply) }

pub fn Attempt.response(self) -> Response { @question.response(@reply) }

fn Attempt.answer(self) -> Answer {
  claim result.question == @question and result.reply == @reply

  Answer { question: @question, reply: @reply }
}

pub type Drill {
  pub readonly number: Int,
  pub readonly question: Question,
  pub readonly log: List<Attempt>,
  pub readonly right_count: Int,
}
  claim @number >= 1 and @right_count >= 0
  claim every attempt in @log {
    attempt.number <= @number and attempt.question.accepts(attempt.reply)
  }
  // No question is counted twice.
  claim every i in 1..@log.size { @log[i - 1].number < @log[i].number }

pub Drill is Json

pub fn Drill.new() -> Drill {
  claim result.number == 1 and result.question.ask is :rank(_)
  claim result.log.is_empty() and result.right_count == 0

  Drill { number: 1, question: stock.opener, log: [], right_count: 0 }
}

// The answer to the question that's showing, once there is one.
pub fn Drill.answered(self) -> Attempt? {
  claim (result is none) == every attempt in @log { attempt.number != @number }
  claim result is none or result == @log.last()

  last = try @log.last()
  if last.number == @number { last } else { none }
}

pub fn Drill.answered_count(self) -> Int { @log.last()?.number else 0 }

pub fn Drill.weights(self) -> Weights? { @log.last()?.weights }

// Takes the question that the learner was looking at, since another tab may have moved on.
pub fn Drill.answer(edit self, seen: Question, reply: Reply) {
  spec is_open = old @answered() is none and seen == old @question and seen.accepts(reply)
  claim if not is_open { identical(self, old self) }
  claim if is_open {
    @answered() is some(it) and it.question == seen and it.reply == reply
  }

  claim if is_open {
    @right_count == old @right_count + if seen.is_right(reply) { 1 } else { 0 }
  }

  claim @number == old @number and @question == old @question

  // The earlier answers stay as they were, except that a full logbook drops its oldest.
  spec dropped = if old @log.size >= 100 { 1 } else { 0 }
  claim if is_open { @log[..@log.size - 1] == (old @log)[dropped..] }

  // The weights that go with the answer are fitted to the logbook, with this answer as its newest.
  claim if is_open { @weights() == fit(@log.map(it => it.answer())) }

  if @answered() is not none or seen != @question or not seen.accepts(reply) { return }
  if @log.size >= log_limit { _ = @log.remove(0) }
  var answers = @log.map(it => it.answer())
  answers.push(Answer { question: seen, reply })
  weights = fit(answers)
  if seen.is_right(reply) { @right_count += 1 }
  @log.push(Attempt { number: @number, question: seen, reply, weights })
}

// Moves on to new terrain, unless the question that's showing hasn't been answered.
pub fn Drill.advance(edit self, seed: Int) {
  claim if old @answered() is none { identical(self, old self) } else { @answered() is none }
  claim if old @answered() is not none { @number == old @number + 1 }
  claim @log == old @log and @right_count == old @right_count
  claim if old @answered() is some(last) and not last.weights.underrated().is_empty() {
    last.weights.least_counted().has(@question.focus.effect)
      and @question.focus.percent >= last.weights.of(@question.focus.effect).percent
  }

  // With no blind spot to work on, no effect is more in doubt than the one that's tried.
  claim if old @answered() is some(last) and last.weights.underrated().is_empty() {
    every effect: Effect {
      last.weights.of(effect).doubt() <= last.weights.of(@question.focus.effect).doubt()
    }
  }

  // The page announces the plan's effect before the terrain is dealt.
  claim if old @answered() is some(last) { @question.focus.effect == last.next_plan().focus.effect }
  claim if old @answered() is not none {
    @question.survives_rounding()
      and (@question.ask is :rank(_)) == (@number % 3 == 1)
      and (@question.ask is :range(_)) == (@number % 3 == 0)
  }

  last = @answered() else return
  @question = deal(last.next_plan(), seed)
  @number += 1
}

// The kinds take turns. A ranking only shows how the weights compare with each other, it takes an
// estimate to show their size, and a range leaves the learner to find the points that matter.
pub fn Attempt.next_plan(self) -> Plan {
  claim if @number >= 1 {
    result.is_flowing
      == (result.focus.effect == :friction or result.kind == :range or (@number + 1) % 5 != 0)
  }

  kind: Kind = match @number % 3 {
    0 => :rank
    1 => :estimate
    else => :range
  }

  blind_spot = @blind_spot()
  focus = match blind_spot {
    some(effect) if kind == :rank => Focus { effect, percent: max(@weights.of(effect).percent, 50) }
    some(effect) => Focus { effect, percent: underrated_percent }
    none => Focus {
      effect: @least_known(),
      percent: if kind == :rank { 60 } else { underrated_percent },
    }
  }

  Plan {
    kind,
    focus,
    is_flowing: focus.effect == :friction or kind == :range or @number % 5 != 4,
    to_catch: if blind_spot is none { none } else { @weights },
  }
}

// The underrated effect to work on next, if there is one. Those that tie take turns of three
// terrains, so that each gets a question of every kind.
fn Attempt.blind_spot(self) -> Effect? {
  tied = @weights.least_counted()
  if tied.is_empty() { none } else { tied[@number.floor_div(3).floor_mod(tied.size)] }
}

// While the same effects tie for least counted, none goes nine terrains without a question of each
// kind, whatever else the answers and the weights do.
pub proof fn tied_effects_take_turns(run: [Attempt], effect: Effect, kind: Kind) {
  require run.size == 9 and run[0].number >= 1 and run[0].weights.least_counted().has(effect)
  require every i in 1..9 {
    run[i].number == run[0].number + i
      and run[i].weights.least_counted() == run[0].weights.least_counted()
  }

  claim any attempt in run {
    attempt.next_plan().focus.effect == effect and attempt.next_plan().kind == kind
  }
}

// The effect whose weight is most in doubt. Those that tie take turns, which shift every three
// terrains, or each would always meet the same kind of question.
fn Attempt.least_known(self) -> Effect {
  turn = @number + @number / 3
  Effect.all.max_by(effect => (@weights.of(effect).doubt(), (Int(effect) + turn) % 3))
    else panic("there are three effects")
}
