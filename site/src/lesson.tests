import ./dealer { Plan, deal }
import ./line { Effect, Km, Leg, Line, length }
import ./question { Focus, Reply }
import ./range { Range, safe_range }
import ./samples { attempt, dealt, first_range, flow_sentence, question_about, stop_sentence }
import ./stock
import ./walks { walked_pressure, walked_range }

test "a ranking's lesson gives the figures of the effect that decides it" {
  expect lesson(attempt(stock.rankings[1], :order([7, 11, 9, 2])))
    == "Friction decides this one. From A to C it takes away 860 kPa, while everything else adds 700 kPa."
  expect lesson(attempt(stock.rankings[2], :order([4, 6, 11, 9])))
    == "Pumping decides this one. From B to D it adds 1,000 kPa, while everything else takes away 820 kPa."
}

test "an estimate's lesson gives the figure of the effect that decides it" {
  expect stock.estimates.map(question => lesson(attempt(question, :reading(0)))) == [
    "Height decides this one. From the inlet to A it takes away 600 kPa.",
    "Friction decides this one. From the inlet to A it takes away 1,260 kPa.",
    "Pumping decides this one. From the inlet to A it adds 1,000 kPa.",
  ]
}

fn would_be_right(question: Question, reply: Reply, is_flowing: Bool) -> Bool {
  match reply {
    :reading(kpa) =>
      (kpa - walked_pressure(question.line, question.marks()[0], is_flowing)).abs() <= 100
    :order(order) => {
      pressures = order.map(km => walked_pressure(question.line, km, is_flowing))
      pressures == pressures.sorted().reversed() and Set.of(pressures).size == order.size
    }
    :range(_, _) => panic("a range is about both flows")
  }
}

// Every reading on the slider, or every order of the points.
fn all_replies(question: Question) -> List<Reply> {
  :rank(marks) = question.ask else return List.filled_by(401, i => Reply.reading(10 * i))
  var orders: List<List<Km>> = [[]]
  for _ in marks {
    orders = orders.flat_map(order => marks.filter(km => not order.has(km)).map(km => order + [km]))
  }

  orders.map(order => Reply.order(order))
}

test "the flow is blamed for just those wrong answers on a stopped line that it would make right" (
  is_ranking: Bool,
  effect: Effect,
  is_stopped: Bool,
  seed: Int,
) {
  plan = Plan {
    kind: if is_ranking { :rank } else { :estimate },
    focus: Focus { effect, percent: 50 },
    is_flowing: effect == :friction or not is_stopped,
  }

  question = deal(plan, seed)
  for reply in all_replies(question) {
    is_blamed = not question.line.is_flowing
      and not would_be_right(question, reply, false)
      and would_be_right(question, reply, true)
    said = lesson(attempt(question, reply))
    usual = if is_blamed { said.strip_prefix(flow_sentence) } else { some(said[..]) }
    expect usual is some(it) and it.starts_with("{effect.label} decides this one. From ")
    expect said.contains("flow") == is_blamed
  }
}

test "stopping is blamed for just those wrong ranges that a line which only flowed would make right" (
  unit: Unit,
  effect: Effect,
  seed: Int,
) {
  question = dealt(:range, effect, seed)
  (safe, flowing) = (walked_range(question, [true, false]), walked_range(question, [true]))
  insets = [-1, 0, 200, 201]
  for least in insets.map(it => safe.least + it) {
    for greatest in insets.flat_map(it => [safe.greatest - it, flowing.greatest - it]) {
      is_right = [safe, flowing].map(
        it => 0 <= least - it.least <= 200 and 0 <= it.greatest - greatest <= 200
      )
      is_blamed = is_right == [false, true]
      said = lesson(attempt(question, :range(least, greatest)), unit: unit)
      usual = if is_blamed { said.strip_prefix(stop_sentence) } else { some(said[..]) }
      expect usual is some(it) and it.starts_with("{effect.label} decides this one. From ")
    }
  }
}

test "an order needn't be clear with the flow on to be right there, but a tie is never right" {
  // With the flow on, km 6 has 2,720 kPa. Km 12 has 2,710 if it's 58 m high, and 2,720 at 57 m.
  (height, is_blamed) = each((58, true), (57, false))
  var line = stock.opener.line.with_flow(false)
  line.legs[11].height = height
  said = lesson(attempt(question_about(line, :rank([6, 9, 12])), :order([6, 12, 9])))
  expect said.starts_with(flow_sentence) == is_blamed
}

test "a range's lesson is about the end that its effect sets" {
  line = first_range.line
  lessons =
    Effect.all.map(it => lesson(attempt(question_about(line, :range(3400), it), :range(0, 0))))
  expect lessons == [
    "Height decides this one. From the inlet to km 3, flowing, it takes away 1,900 kPa, while everything else takes away 120 kPa. So the inlet needs at least 2,320 kPa to leave the minimum there.",
    "Friction decides this one. From the inlet to km 3, flowing, it takes away 120 kPa, while everything else takes away 1,900 kPa. So the inlet needs at least 2,320 kPa to leave the minimum there.",
    "Pumping decides this one. From the inlet to km 12, stopped, it adds 600 kPa, while everything else takes away 100 kPa. So the inlet can have at most 2,900 kPa before the rating is passed there.",
  ]
}

test "a range's lesson prefers an end that the learner missed, even where the effect only helps" {
  // Level ground loses 100 kPa per km. Km 4 sets the least, before the pump at km 4.5 and its fall.
  var legs =
    List.filled_by(length, km => Leg { height: if km < 4 { 10 } else { 0 }, bore: :narrow })
  legs[4].pump = 1000
  line = Line { liquid: :water, duty: :normal, inlet_pressure: 1000, inlet_height: 10, legs }
  question = question_about(line, :range(3000), :pumping)
  expect safe_range(line, 3000) == Range { least: 700, greatest: 1900 }
  expect lesson(attempt(question, :range(700, 2900)))
    == "Pumping decides this one. From the inlet to km 5, stopped, it adds 1,000 kPa, while everything else adds 100 kPa. So the inlet can have at most 1,900 kPa before the rating is passed there."
  expect lesson(attempt(question, :range(1400, 1900)))
    == "Pumping decides this one. From the inlet to km 12, flowing, it adds 1,000 kPa, while everything else takes away 1,100 kPa. That keeps the minimum there with as little as 700 kPa at the inlet."
}

test "a range's lesson says when high ground after a pump is what lets the greatest be so high" {
  var legs = List.filled_by(length, km => Leg { height: if km < 3 { 0 } else { 100 }, bore: :wide })
  legs[3].height = 110
  legs[6].pump = 800
  line = Line { liquid: :water, duty: :light, inlet_pressure: 1500, inlet_height: 0, legs }
  expect lesson(attempt(question_about(line, :range(3000)), :range(1420, 2200)))
    == "Height decides this one. From the inlet to km 7, stopped, it takes away 1,000 kPa, while everything else adds 800 kPa. That keeps within the rating there with as much as 3,000 kPa at the inlet."
}

test "in psi, a range's lesson leads from the inlet to the limit, whatever pressure is hidden" {
  // From 336.48 psi, height takes 275.56 and friction 17.4, which leaves the minimum of 43.51.
  line = first_range.line.with_inlet(each(2400, 2500, 2600, 2700))
  expect lesson(attempt(question_about(line, :range(3400)), :range(0, 0)), unit: :psi)
    == "Height decides this one. From the inlet to km 3, flowing, it takes away 276 psi, while everything else takes away 17 psi. So the inlet needs at least 337 psi to leave the minimum there."
}

test "in psi, a lesson that begins with the stopped line goes on to the effect that decides" {
  question = question_about(first_range.line, :range(3400), :pumping)
  expect lesson(attempt(question, :range(2320, 3280)), unit: :psi)
    == "{stop_sentence}Pumping decides this one. From the inlet to km 12, stopped, it adds 87 psi, while everything else takes away 14 psi. So the inlet can have at most 420 psi before the rating is passed there."
}
