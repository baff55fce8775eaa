import ./dealer { Kind, Plan, deal }
import ./line { Effect, Leg, Liquid }
import ./player { numbers }
import ./question { Focus, Reply }
import ./samples {
  attempt, dealt, first_estimate, first_range, flow_sentence, gentler_range, question_about,
  rating_of, stop_sentence,
}
import ./stock

test "a ranking's lesson gives the figures of the effect that decides it" {
  expect lesson(attempt(stock.rankings[1], :order([7, 11, 9, 2])))
    == "Friction decides this one. From A to C it takes away 860 kPa, while everything else adds 700 kPa."
  expect lesson(attempt(stock.rankings[2], :order([4, 6, 11, 9])))
    == "Pumping decides this one. From B to D it adds 1,000 kPa, while everything else takes away 820 kPa."
}

test "an estimate's lesson gives the figure of the effect that decides it" {
  expect stock.estimates.map(question => lesson(attempt(question, :reading(0)))) == [
    "Height decides this one. From the inlet to A it takes away 600 kPa.",
    "Friction decides this one. From the inlet to A it takes away 1,260 kPa.",
    "Pumping decides this one. From the inlet to A it adds 1,000 kPa.",
  ]
}

// Walks down the pipe, and shares no arithmetic with the page.
fn walked_pressure(line: Line, km: Km, is_flowing: Bool) -> Int {
  var pressure: Int = line.inlet_pressure, height = line.inlet_height
  for leg in line.legs[..km] {
    pressure += (height - leg.height) * line.liquid.weight + leg.pump
    if is_flowing { pressure -= line.duty.drag * leg.bore.drag }
    height = leg.height
  }

  pressure
}

fn would_be_right(question: Question, reply: Reply, is_flowing: Bool) -> Bool {
  match reply {
    :reading(kpa) =>
      (kpa - walked_pressure(question.line, question.marks()[0], is_flowing)).abs() <= 100
    :order(order) => {
      pressures = order.map(km => walked_pressure(question.line, km, is_flowing))
      pressures == pressures.sorted().reversed() and Set.of(pressures).size == order.size
    }
    :range(_, _) => panic("a range is about both flows")
  }
}

// Every reading on the slider, or every order of the points.
fn all_replies(question: Question) -> List<Reply> {
  :rank(marks) = question.ask else return List.filled_by(401, i => Reply.reading(10 * i))
  var orders: List<List<Km>> = [[]]
  for _ in marks {
    orders = orders.flat_map(order => marks.filter(km => not order.has(km)).map(km => order + [km]))
  }

  orders.map(order => Reply.order(order))
}

test "the flow is blamed for just those wrong answers on a stopped line that it would make right" (
  is_ranking: Bool,
  effect: Effect,
  is_stopped: Bool,
  seed: Int,
) {
  plan = Plan {
    kind: if is_ranking { :rank } else { :estimate },
    focus: Focus { effect, percent: 50 },
    is_flowing: effect == :friction or not is_stopped,
  }

  question = deal(plan, seed)
  for reply in all_replies(question) {
    is_blamed = not question.line.is_flowing
      and not would_be_right(question, reply, false)
      and would_be_right(question, reply, true)
    said = lesson(attempt(question, reply))
    usual = if is_blamed { said.strip_prefix(flow_sentence) } else { some(said[..]) }
    expect usual is some(it) and it.starts_with("{effect.label} decides this one. From ")
    expect said.contains("flow") == is_blamed
  }
}

// The least and greatest inlet pressures that keep the limits with these flows.
fn walked_range(question: Question, flows: [Bool]) -> Range {
  line = question.line.with_inlet(0)
  gains = flows
    .flat_map(is_flowing => List.filled_by(13, km => walked_pressure(line, km, is_flowing)))
    .sorted()
  Range { least: 300 - gains[0], greatest: rating_of(question) - gains[gains.size - 1] }
}

test "stopping is blamed for just those wrong ranges that a line which only flowed would make right" (
  unit: Unit,
  effect: Effect,
  seed: Int,
) {
  question = dealt(:range, effect, seed)
  (safe, flowing) = (walked_range(question, [true, false]), walked_range(question, [true]))
  insets = [-1, 0, 200, 201]
  for least in insets.map(it => safe.least + it) {
    for greatest in insets.flat_map(it => [safe.greatest - it, flowing.greatest - it]) {
      is_right = [safe, flowing].map(
        it => 0 <= least - it.least <= 200 and 0 <= it.greatest - greatest <= 200
      )
      is_blamed = is_right == [false, true]
      said = lesson(attempt(question, :range(least, greatest)), unit: unit)
      usual = if is_blamed { said.strip_prefix(stop_sentence) } else { some(said[..]) }
      expect usual is some(it) and it.starts_with("{effect.label} decides this one. From ")
    }
  }
}

test "an order needn't be clear with the flow on to be right there, but a tie is never right" {
  // With the flow on, km 6 has 2,720 kPa. Km 12 has 2,710 if it's 58 m high, and 2,720 at 57 m.
  (height, is_blamed) = each((58, true), (57, false))
  var line = stock.opener.line.with_flow(false)
  line.legs[11].height = height
  said = lesson(attempt(question_about(line, :rank([6, 9, 12])), :order([6, 12, 9])))
  expect said.starts_with(flow_sentence) == is_blamed
}

test "the lowest and highest hold of the whole pipe, or else the words say where they don't" (
  kind: Kind,
  effect: Effect,
  is_flowing: Bool,
  seed: Int,
) {
  line = dealt(kind, effect, seed).line
  said = whole_line(line.with_flow(is_flowing), Unit.kpa.nearest())
  at_marks = List.filled_by(13, km => walked_pressure(line, km, is_flowing))
  [lowest, highest] = pressures_in(said) else panic("it has two pressures")
  expect at_marks.min() == lowest and at_marks.max() == highest

  // A pump is halfway along its leg.
  for km, leg in line.legs {
    intake = (at_marks[km] + at_marks[km + 1] - leg.pump) / 2
    if intake < lowest {
      expect said.starts_with("At the km marks:") and said.contains("intake can be lower")
    }

    if intake + leg.pump > highest {
      expect said.starts_with("At the km marks:") and said.contains("outlet higher")
    }
  }
}

test "an exact estimate isn't called too high or too low" {
  expect verdict(attempt(stock.estimates[0], :reading(1540)))
    == "The gauge reads 1,540 kPa, exactly as you said."
}

const first_truth = "The safe range is 2,320 to 2,900 kPa. Km 3 sets the least, flowing, and km 12 sets the greatest, stopped."

// What the verdict on the first range says after the truth and the learner's own figures.
fn faults(least: Kpa, greatest: Kpa) -> Text {
  opening = "{first_truth} You said {least.with_commas()} to {greatest.with_commas()} kPa."
  said = verdict(attempt(first_range, :range(least, greatest)))
  (said.strip_prefix(opening) else panic("it begins otherwise: {said}")).trim()
}

test "a right range is given the truth, and nothing is held against it" {
  expect verdict(attempt(first_range, :range(2320, 2900))) == first_truth
  expect faults(2520, 2700) == ""
}

test "each unsafe figure of a range is given its worst kilometer" {
  expect faults(2000, 3100)
    == "At 2,000 kPa, flowing, km 3 would have −20 kPa, which is 320 under the minimum. At 3,100 kPa, stopped, km 12 would have 3,600 kPa, which is 200 over the rating."
  expect faults(2319, 2900)
    == "At 2,319 kPa, flowing, km 3 would have 299 kPa, which is 1 under the minimum."
}

test "a figure that's too cautious is told what it gives away" {
  expect faults(2600, 2900) == "2,600 is safe, but gives away 280 kPa."
  expect faults(2400, 2699) == "2,699 is safe, but gives away 201 kPa."
  expect faults(2900, 2320)
    == "Your least is above your greatest. 2,900 is safe, but gives away 580 kPa. 2,320 is safe, but gives away 580 kPa."
}

test "a figure that's past the other end is unsafe, and not cautious" {
  expect faults(3000, 2000)
    == "Your least is above your greatest. At 3,000 kPa, stopped, km 12 would have 3,500 kPa, which is 100 over the rating. At 2,000 kPa, flowing, km 3 would have −20 kPa, which is 320 under the minimum."
  expect faults(0, 0)
    == "At 0 kPa, flowing, km 3 would have −2,020 kPa, which is 2,320 under the minimum."
}

test "a range's lesson is about the end that its effect sets" {
  line = first_range.line
  lessons =
    Effect.all.map(it => lesson(attempt(question_about(line, :range(3400), it), :range(0, 0))))
  expect lessons == [
    "Height decides this one. From the inlet to km 3, flowing, it takes away 1,900 kPa, while everything else takes away 120 kPa. So the inlet needs at least 2,320 kPa to leave the minimum there.",
    "Friction decides this one. From the inlet to km 3, flowing, it takes away 120 kPa, while everything else takes away 1,900 kPa. So the inlet needs at least 2,320 kPa to leave the minimum there.",
    "Pumping decides this one. From the inlet to km 12, stopped, it adds 600 kPa, while everything else takes away 100 kPa. So the inlet can have at most 2,900 kPa before the rating is passed there.",
  ]
}

test "a range's lesson prefers an end that the learner missed, even where the effect only helps" {
  // Level ground loses 100 kPa per km. Km 4 sets the least, before the pump at km 4.5 and its fall.
  var legs =
    List.filled_by(length, km => Leg { height: if km < 4 { 10 } else { 0 }, bore: :narrow })
  legs[4].pump = 1000
  line = Line { liquid: :water, duty: :normal, inlet_pressure: 1000, inlet_height: 10, legs }
  question = question_about(line, :range(3000), :pumping)
  expect safe_range(line, 3000) == Range { least: 700, greatest: 1900 }
  expect lesson(attempt(question, :range(700, 2900)))
    == "Pumping decides this one. From the inlet to km 5, stopped, it adds 1,000 kPa, while everything else adds 100 kPa. So the inlet can have at most 1,900 kPa before the rating is passed there."
  expect lesson(attempt(question, :range(1400, 1900)))
    == "Pumping decides this one. From the inlet to km 12, flowing, it adds 1,000 kPa, while everything else takes away 1,100 kPa. That keeps the minimum there with as little as 700 kPa at the inlet."
}

test "a range's lesson says when high ground after a pump is what lets the greatest be so high" {
  var legs = List.filled_by(length, km => Leg { height: if km < 3 { 0 } else { 100 }, bore: :wide })
  legs[3].height = 110
  legs[6].pump = 800
  line = Line { liquid: :water, duty: :light, inlet_pressure: 1500, inlet_height: 0, legs }
  expect lesson(attempt(question_about(line, :range(3000)), :range(1420, 2200)))
    == "Height decides this one. From the inlet to km 7, stopped, it takes away 1,000 kPa, while everything else adds 800 kPa. That keeps within the rating there with as much as 3,000 kPa at the inlet."
}

test "any two figures on any range get a true verdict, and a lesson in which the effect counts" (
  effect: Effect,
  seed: Int,
) {
  question = dealt(:range, effect, seed)
  rating = rating_of(question)
  safe = safe_range(question.line, rating)
  figures = [
    0,
    safe.least - 1,
    safe.least,
    safe.least + 201,
    safe.greatest,
    min(safe.greatest + 1, 4000),
  ]
  for least in figures {
    for greatest in figures {
      answered = attempt(question, :range(least, greatest))
      for figure in [least, greatest] {
        line = question.line.with_inlet(figure)
        walked = [true, false].flat_map(
          is_flowing => List.filled_by(13, km => walked_pressure(line, km, is_flowing))
        )
        is_unsafe = walked.any(it => it < 300 or it > rating)
        expect verdict(answered).contains("At {figure.with_commas()} kPa, ") == is_unsafe
        if is_unsafe { expect not answered.is_right() }
      }

      whole = lesson(answered)
      said = whole.strip_prefix(stop_sentence) else whole
      expect said.starts_with("{effect.label} decides this one. From the inlet to km ")
      expect not said.contains("it adds 0 kPa")
    }
  }
}

test "in psi, an estimate is out by the difference of the figures shown, and never by 0" {
  // The gauge reads 2,000 kPa, which is 290.07 psi.
  (given, ending) = each(
    (2400, ". You said 348, which is 58 too high."),
    (1996, ". You said 289, which is 1 too low."),
    (1997, ". You said 290, which is less than 1 too low."),
    (2001, ". You said 290, which is less than 1 too high."),
    (2000, ", exactly as you said."),
  )
  answered = attempt(first_estimate, :reading(given))
  expect verdict(answered, unit: :psi) == "The gauge reads 290 psi{ending}"
  expect lesson(answered, unit: :psi)
    == "Height decides this one. From the inlet to A it takes away 145 psi."
}

test "in psi, a range's faults agree with the limits and the ends that are shown" {
  (least, greatest, ending) = each(
    (
      2000,
      3200,
      "290 to 464 psi. At 290 psi, flowing, km 3 would have 12 psi, which is 32 under the minimum. At 464 psi, stopped, km 12 would have 522 psi, which is 29 over the rating.",
    ),
    (
      0,
      3001,
      "0 to 436 psi. At 0 psi, flowing, km 3 would have −278 psi, which is 322 under the minimum. At 436 psi, stopped, km 12 would have 494 psi, which is 1 over the rating.",
    ),
    (2500, 3000, "363 to 435 psi. 363 is safe, but gives away 41 psi."),
  )
  expect verdict(attempt(gentler_range(), :range(least, greatest)), unit: :psi)
    == "The safe range is 322 to 435 psi. Km 3 sets the least, flowing, and km 12 sets the greatest, stopped. You said {ending}"
}

test "two faults that differ in kPa are said once if they read the same in psi" {
  expect faults(3000, 3001)
    == "At 3,000 kPa, stopped, km 12 would have 3,500 kPa, which is 100 over the rating. At 3,001 kPa, stopped, km 12 would have 3,501 kPa, which is 101 over the rating."
  expect verdict(attempt(first_range, :range(3000, 3001)), unit: :psi).ends_with(
    "You said 435 to 435 psi. At 435 psi, stopped, km 12 would have 508 psi, which is 15 over the rating."
  )
}

test "in psi, what's given away is the difference of the figures, and says if that falls short" {
  // The range is 336.48 to 420.59 psi. 2,600 kPa is 377.08 psi, and 2,596 is 376.505.
  (least, greatest, ending) = each(
    (2600, 2900, "377 to 420 psi. 377 is safe, but gives away 40 psi."),
    (2320, 2596, "337 to 376 psi. 376 is safe, but gives away 44 psi."),
    (2900, 2900, "420 to 420 psi. 420 is safe, but gives away more than 83 psi."),
    (2320, 2320, "337 to 337 psi. 337 is safe, but gives away more than 83 psi."),
  )
  expect verdict(attempt(first_range, :range(least, greatest)), unit: :psi)
    .ends_with("You said {ending}")
}

test "in psi, a range's lesson leads from the inlet to the limit, whatever pressure is hidden" {
  // From 336.48 psi, height takes 275.56 and friction 17.4, which leaves the minimum of 43.51.
  line = first_range.line.with_inlet(each(2400, 2500, 2600, 2700))
  expect lesson(attempt(question_about(line, :range(3400)), :range(0, 0)), unit: :psi)
    == "Height decides this one. From the inlet to km 3, flowing, it takes away 276 psi, while everything else takes away 17 psi. So the inlet needs at least 337 psi to leave the minimum there."
}

test "in psi, a lesson that begins with the stopped line goes on to the effect that decides" {
  question = question_about(first_range.line, :range(3400), :pumping)
  expect lesson(attempt(question, :range(2320, 3280)), unit: :psi)
    == "{stop_sentence}Pumping decides this one. From the inlet to km 12, stopped, it adds 87 psi, while everything else takes away 14 psi. So the inlet can have at most 420 psi before the rating is passed there."
}

// The pressures, gains and losses in a text, which are all its numbers but the kilometers.
fn pressures_in(text: Str) -> List<Int> {
  text.lower_ascii()
    .replace("km ", "km")
    .words()
    .list()
    .filter(word => not word.starts_with("km"))
    .flat_map(word => numbers(word))
}

// The same, with "less than 1" taken as 0 and "more than 83" as 84.
fn pressures_meant(text: Str) -> List<Int> {
  var meant = List<Int>()
  for i, part in text.replace("less than 1", "0").split_text("more than ").list() {
    var found = pressures_in(part)
    if i > 0 { found[0] += 1 }
    meant.append(found)
  }

  meant
}

fn expect_psi_near_kpa(answered: Attempt) {
  // Two faults that read the same in psi are only said once, so the lesson goes first.
  in_kpa = pressures_in("{lesson(answered)} {verdict(answered)}")
  said = "{lesson(answered, unit: :psi)} {verdict(answered, unit: :psi)}"
  in_psi = pressures_meant(said)
  expect not said.contains("kPa")
  if in_psi.size != in_kpa.size {
    expect pressures_after(said, "You said ") is [least, greatest, ..] and least == greatest
  }

  for i, figure in in_psi { expect (F64(figure) - F64(in_kpa[i]) / 6.895).abs() < 1.0 }
}

test "any verdict and lesson in psi has a figure within 1 of each that it has in kPa" (
  kind: Kind,
  effect: Effect,
  seed: Int,
  first: Kpa,
  second: Kpa,
) {
  question = dealt(kind, effect, seed)
  reply: Reply = match kind {
    :rank => :order(question.marks())
    :estimate => :reading(first)
    :range => :range(first, second)
  }

  expect_psi_near_kpa(attempt(question, reply))
}

// Whether every kilometer keeps both limits, flowing and stopped, with this much at the inlet.
fn is_safe(question: Question, pascals: Int) -> Bool {
  safe = walked_range(question, [true, false])
  1000 * safe.least <= pascals <= 1000 * safe.greatest
}

// The pressures in a text, from these words on.
fn pressures_after(text: Str, opening: Str) -> List<Int> {
  pressures_in(text.cut_text(opening).1 else panic("'{opening}' isn't in: {text}"))
}

// Figures on both sides of each end, and one that's too cautious for either.
fn figures_around(safe: Range, step: Int) -> List<Kpa> {
  [safe.least - step, safe.least + step, safe.least + 200 + step]
    .flat_map(it => [it, safe.least + safe.greatest - it])
    .filter_map(it => Kpa.of(it))
}

type Step = Int where 1 <= it <= 8

test "in either unit, a verdict and a lesson show a pressure as safe just when it is" (
  unit: Unit,
  effect: Effect,
  seed: Int,
  step: Step,
) {
  question = dealt(:range, effect, seed)
  pascals = if unit == :psi { 6895 } else { 1000 }
  figures = figures_around(safe_range(question.line, rating_of(question)), step)
  for least in figures {
    for greatest in figures {
      answered = attempt(question, :range(least, greatest))
      said = verdict(answered, unit: unit)
      [low, high, ..] = pressures_after(said, "The safe range is ") else panic("it has two ends")
      expect [low - 1, low, high, high + 1].map(it => is_safe(question, it * pascals))
        == [false, true, true, false]
      expect pressures_in(lesson(answered, unit: unit)).last() is some(inlet)
        and [low, high].has(inlet)

      shown = pressures_after(said, "You said ")
      for i, kpa in [least, greatest] {
        expect (low <= shown[i] <= high) == is_safe(question, 1000 * kpa)
      }

      if least <= greatest { expect shown[0] <= shown[1] }
      expect not said.contains("less than 1")
      expect_psi_near_kpa(answered)
    }
  }
}

test "a rate is whole in kPa, and has decimals in psi" {
  expect Liquid.all.map(it => per_meter(it.weight, :kpa)) == ["8", "9", "10", "12"]
  expect Liquid.all.map(it => per_meter(it.weight, :psi)) == ["1.16", "1.305", "1.45", "1.74"]
  losses = [5, 10, 20, 40, 50, 80, 100, 200]
  expect losses.map(it => per_km(it, :kpa)) == losses.map(it => "{it}")
  expect losses.map(it => per_km(it, :psi))
    == ["0.73", "1.45", "2.9", "5.8", "7.25", "11.6", "14.5", "29.01"]
}
