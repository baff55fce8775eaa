import ./ledger
import ./line { Bore, Duty, Effect, Liquid, length }
import ./range { safe_range }
import ./samples { dealt, exactly, rating_of }

fn plan_for(kind: Kind, effect: Effect, percent: Int, is_flowing: Bool = true) -> Plan {
  Plan { kind, focus: Focus { effect, percent }, is_flowing }
}

test "every kind of plan gets fresh terrain, within a fraction of the tries allowed" {
  (kind, effect) = (
    each(Kind.rank, Kind.estimate, Kind.range),
    each(Effect.height, Effect.friction, Effect.pumping),
  )
  is_flowing = each(true, false) or effect == :friction or kind == :range
  plan = plan_for(kind, effect, each(50, 80), is_flowing)
  var hills = Set<List<Int>>()
  for seed in 0..20 {
    line = deal(plan, seed, tries: most_tries / 2).line
    expect line.is_flowing == is_flowing
    hills.add(line.legs.map(leg => Int(leg.height)))
  }

  expect hills.size == 20
}

test "a search that finds nothing still deals a question that the effect decides" {
  (kind, effect) = (
    each(Kind.rank, Kind.estimate, Kind.range),
    each(Effect.height, Effect.friction, Effect.pumping),
  )
  question = deal(plan_for(kind, effect, 80), 1, tries: 0)
  expect question.focus == Focus { effect, percent: 80 }
  expect (question.ask is :rank(_)) == (kind == :rank)
  expect (question.ask is :range(_)) == (kind == :range)
}

test "a learner whom no ranking can catch still gets fresh terrain, stopped if that's the plan" {
  alike = exactly(50, 50, 50)
  plan = Plan { ..plan_for(:rank, :height, 50, is_flowing: false), to_catch: alike }
  (first, second) = (deal(plan, 1), deal(plan, 2))
  expect not alike.are_caught_by(first) and first.focus == plan.focus
  expect first.line != second.line and not first.line.is_flowing
}

test "invented lines have round figures, and room for their labels" (seed: Int, effect: Effect) {
  question = deal(plan_for(:rank, effect, 50), seed)
  (line, marks) = (question.line, question.marks())
  expect line.inlet_pressure % 100 == 0
  expect line.legs.all(leg => leg.height % 10 == 0 and leg.pump % 100 == 0)
  expect 1 <= line.legs.count(leg => leg.pump > 0) <= 2
  sections = ledger.sections(line, length)
  expect 2 <= sections.size <= 3 and sections.all(it => it.to - it.from >= 3)
  expect marks.size == 4 and marks[0] >= 2 and marks[3] < length
  for i in 1..4 { expect marks[i] - marks[i - 1] >= 2 }
}

test "every liquid, flow and pipe size gets its turn" {
  lines = List.filled_by(40, seed => deal(plan_for(:rank, :height, 50), seed).line)
  expect Liquid.all.all(liquid => lines.any(line => line.liquid == liquid))
  expect Duty.all.all(duty => lines.any(line => line.duty == duty))
  expect Bore.all.all(bore => lines.any(line => line.legs[0].bore == bore))
}

test "the opening question's pressures are the ones worked out by hand" {
  expect stock.opener.marks().map(km => stock.opener.line.pressure(km)) == [580, 2720, 1490, 2390]
}

test "ranges differ in their liquid, their rating and their width" {
  effect = each(Effect.height, Effect.friction, Effect.pumping)
  var liquids = Set<Liquid>(), ratings = Set<Int>(), widths = Set<Int>()
  for seed in 0..40 {
    question = dealt(:range, effect, seed)
    rating = rating_of(question)
    safe = safe_range(question.line, rating)
    liquids.add(question.line.liquid)
    ratings.add(rating)
    widths.add((safe.greatest - safe.least) / 100)
  }

  expect liquids.size == 4 and ratings.size >= 6 and widths.size >= 6
}
