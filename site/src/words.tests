import ./dealer { Kind, Plan, deal }
import ./fit { fit }
import ./line { Effect, Line }
import ./question { Reply }
import ./staging { question_about }
import ./stock

fn attempt(question: Question, reply: Reply) -> Attempt {
  Attempt { number: 1, question, reply, weights: fit([]) }
}

test "a ranking's lesson gives the figures of the effect that decides it" {
  expect lesson(attempt(stock.rankings[1], :order([7, 11, 9, 2])))
    == "Friction decides this one. From A to C it takes away 860 kPa, while everything else adds 700 kPa."
  expect lesson(attempt(stock.rankings[2], :order([4, 6, 11, 9])))
    == "Pumping decides this one. From B to D it adds 1,000 kPa, while everything else takes away 820 kPa."
}

test "so does an estimate's" {
  expect stock.estimates.map(question => lesson(attempt(question, :reading(0)))) == [
    "Height decides this one. From the inlet to A it takes away 600 kPa.",
    "Friction decides this one. From the inlet to A it takes away 1,260 kPa.",
    "Pumping decides this one. From the inlet to A it adds 1,000 kPa.",
  ]
}

const flow_sentence =
  "That would be right with the flow on. It's stopped, so friction takes nothing. "

// Walks down the pipe, and shares no arithmetic with the page.
fn walked_pressure(line: Line, km: Km, is_flowing: Bool) -> Int {
  var pressure: Int = line.inlet_pressure, height = line.inlet_height
  for leg in line.legs[..km] {
    pressure += (height - leg.height) * line.liquid.weight + leg.pump
    if is_flowing { pressure -= line.duty.drag * leg.bore.drag }
    height = leg.height
  }

  pressure
}

fn would_be_right(question: Question, reply: Reply, is_flowing: Bool) -> Bool {
  match reply {
    :reading(kpa) =>
      (kpa - walked_pressure(question.line, question.marks()[0], is_flowing)).abs() <= 100
    :order(order) => {
      pressures = order.map(km => walked_pressure(question.line, km, is_flowing))
      pressures == pressures.sorted().reversed() and Set.of(pressures).size == order.size
    }
    :range(_, _) => panic("a range is about both flows")
  }
}

// Every reading on the slider, or every order of the points.
fn all_replies(question: Question) -> List<Reply> {
  :rank(marks) = question.ask else return List.filled_by(401, i => Reply.reading(10 * i))
  var orders: List<List<Km>> = [[]]
  for _ in marks {
    orders = orders.flat_map(order => marks.filter(km => not order.has(km)).map(km => order + [km]))
  }

  orders.map(order => Reply.order(order))
}

test "the flow is blamed for just those wrong answers on a stopped line that it would make right" (
  kind: Kind,
  effect: Effect,
  is_stopped: Bool,
  seed: Int,
) {
  plan = Plan {
    kind,
    focus: Focus { effect, percent: 50 },
    is_flowing: effect == :friction or not is_stopped,
  }

  (question, weights) = (deal(plan, seed), fit([]))
  for reply in all_replies(question) {
    is_blamed = not question.line.is_flowing
      and not would_be_right(question, reply, false)
      and would_be_right(question, reply, true)
    said = lesson(Attempt { number: 1, question, reply, weights })
    usual = if is_blamed { said.strip_prefix(flow_sentence) } else { some(said[..]) }
    expect usual is some(it) and it.starts_with("{effect.label} decides this one. From ")
    expect said.contains("flow") == is_blamed
  }
}

test "an order needn't be clear with the flow on to be right there, but a tie is never right" {
  // With the flow on, km 6 has 2,720 kPa. Km 12 has 2,710 if it's 58 m high, and 2,720 at 57 m.
  (height, is_blamed) = each((58, true), (57, false))
  var line = stock.opener.line.with_flow(false)
  line.legs[11].height = height
  said = lesson(attempt(question_about(line, :rank([6, 9, 12])), :order([6, 12, 9])))
  expect said.starts_with(flow_sentence) == is_blamed
}

test "an exact estimate isn't called too high or too low" {
  expect verdict(attempt(stock.estimates[0], :reading(1540)))
    == "The gauge reads 1,540 kPa, exactly as you said."
}
