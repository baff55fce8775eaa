import ./dealer { Kind }
import ./lesson { lesson }
import ./line { Effect, Kpa }
import ./player { pressures_in }
import ./question { Reply }
import ./samples {
  attempt, dealt, first_estimate, first_range, gentler_range, rating_of, stop_sentence,
}
import ./walks { walked_pressure, walked_range }
import ./stock

test "an exact estimate isn't called too high or too low" {
  expect verdict(attempt(stock.estimates[0], :reading(1540)))
    == "The gauge reads 1,540 kPa, exactly as you said."
}

test "in psi, an estimate is out by the difference of the figures shown, and never by 0" {
  // The gauge reads 2,000 kPa, which is 290.07 psi.
  (given, ending) = each(
    (2400, ". You said 348, which is 58 too high."),
    (1996, ". You said 289, which is 1 too low."),
    (1997, ". You said 290, which is less than 1 too low."),
    (2001, ". You said 290, which is less than 1 too high."),
    (2000, ", exactly as you said."),
  )
  answered = attempt(first_estimate, :reading(given))
  expect verdict(answered, unit: :psi) == "The gauge reads 290 psi{ending}"
  expect lesson(answered, unit: :psi)
    == "Height decides this one. From the inlet to A it takes away 145 psi."
}

const first_truth = "The safe range is 2,320 to 2,900 kPa. Km 3 sets the least, flowing, and km 12 sets the greatest, stopped."

// What the verdict on the first range says after the truth and the learner's own figures.
fn fault_sentences(least: Kpa, greatest: Kpa) -> Text {
  opening = "{first_truth} You said {least.with_commas()} to {greatest.with_commas()} kPa."
  said = verdict(attempt(first_range, :range(least, greatest)))
  (said.strip_prefix(opening) else panic("it begins otherwise: {said}")).trim()
}

test "a right range is given the truth, and nothing is held against it" {
  expect verdict(attempt(first_range, :range(2320, 2900))) == first_truth
  expect fault_sentences(2520, 2700) == ""
}

test "each unsafe figure of a range is given its worst kilometer" {
  expect fault_sentences(2000, 3100)
    == "At 2,000 kPa, flowing, km 3 would have −20 kPa, which is 320 under the minimum. At 3,100 kPa, stopped, km 12 would have 3,600 kPa, which is 200 over the rating."
  expect fault_sentences(2319, 2900)
    == "At 2,319 kPa, flowing, km 3 would have 299 kPa, which is 1 under the minimum."
}

test "a figure that's too cautious is told what it gives away" {
  expect fault_sentences(2600, 2900) == "2,600 is safe, but gives away 280 kPa."
  expect fault_sentences(2400, 2699) == "2,699 is safe, but gives away 201 kPa."
  expect fault_sentences(2900, 2320)
    == "Your least is above your greatest. 2,900 is safe, but gives away 580 kPa. 2,320 is safe, but gives away 580 kPa."
}

test "a figure that's past the other end is unsafe, and not cautious" {
  expect fault_sentences(3000, 2000)
    == "Your least is above your greatest. At 3,000 kPa, stopped, km 12 would have 3,500 kPa, which is 100 over the rating. At 2,000 kPa, flowing, km 3 would have −20 kPa, which is 320 under the minimum."
  expect fault_sentences(0, 0)
    == "At 0 kPa, flowing, km 3 would have −2,020 kPa, which is 2,320 under the minimum."
}

test "in psi, a range's faults agree with the limits and the ends that are shown" {
  (least, greatest, ending) = each(
    (
      2000,
      3200,
      "290 to 464 psi. At 290 psi, flowing, km 3 would have 12 psi, which is 32 under the minimum. At 464 psi, stopped, km 12 would have 522 psi, which is 29 over the rating.",
    ),
    (
      0,
      3001,
      "0 to 436 psi. At 0 psi, flowing, km 3 would have −278 psi, which is 322 under the minimum. At 436 psi, stopped, km 12 would have 494 psi, which is 1 over the rating.",
    ),
    (2500, 3000, "363 to 435 psi. 363 is safe, but gives away 41 psi."),
  )
  expect verdict(attempt(gentler_range(), :range(least, greatest)), unit: :psi)
    == "The safe range is 322 to 435 psi. Km 3 sets the least, flowing, and km 12 sets the greatest, stopped. You said {ending}"
}

test "two faults that differ in kPa are said once if they read the same in psi" {
  expect fault_sentences(3000, 3001)
    == "At 3,000 kPa, stopped, km 12 would have 3,500 kPa, which is 100 over the rating. At 3,001 kPa, stopped, km 12 would have 3,501 kPa, which is 101 over the rating."
  expect verdict(attempt(first_range, :range(3000, 3001)), unit: :psi).ends_with(
    "You said 435 to 435 psi. At 435 psi, stopped, km 12 would have 508 psi, which is 15 over the rating."
  )
}

test "in psi, what's given away is the difference of the figures, and says if that falls short" {
  // The range is 336.48 to 420.59 psi. 2,600 kPa is 377.08 psi, and 2,596 is 376.505.
  (least, greatest, ending) = each(
    (2600, 2900, "377 to 420 psi. 377 is safe, but gives away 40 psi."),
    (2320, 2596, "337 to 376 psi. 376 is safe, but gives away 44 psi."),
    (2900, 2900, "420 to 420 psi. 420 is safe, but gives away more than 83 psi."),
    (2320, 2320, "337 to 337 psi. 337 is safe, but gives away more than 83 psi."),
  )
  expect verdict(attempt(first_range, :range(least, greatest)), unit: :psi)
    .ends_with("You said {ending}")
}

// The rest try invented terrain, and hold the lesson to the same figures as the verdict.

test "any two figures on any range get a true verdict, and a lesson in which the effect counts" (
  effect: Effect,
  seed: Int,
) {
  question = dealt(:range, effect, seed)
  rating = rating_of(question)
  safe = safe_range(question.line, rating)
  figures = [
    0,
    safe.least - 1,
    safe.least,
    safe.least + 201,
    safe.greatest,
    min(safe.greatest + 1, 4000),
  ]
  for least in figures {
    for greatest in figures {
      answered = attempt(question, :range(least, greatest))
      for figure in [least, greatest] {
        line = question.line.with_inlet(figure)
        walked = [true, false].flat_map(
          is_flowing => List.filled_by(13, km => walked_pressure(line, km, is_flowing))
        )
        is_unsafe = walked.any(it => it < 300 or it > rating)
        expect verdict(answered).contains("At {figure.with_commas()} kPa, ") == is_unsafe
        if is_unsafe { expect not answered.is_right() }
      }

      whole = lesson(answered)
      said = whole.strip_prefix(stop_sentence) else whole
      expect said.starts_with("{effect.label} decides this one. From the inlet to km ")
      expect not said.contains("it adds 0 kPa")
    }
  }
}

// The pressures in a text, with "less than 1" taken as 0 and "more than 83" as 84.
fn pressures_meant(text: Str) -> List<Int> {
  var meant = List<Int>()
  for i, part in text.replace("less than 1", "0").split_text("more than ").list() {
    var found = pressures_in(part)
    if i > 0 { found[0] += 1 }
    meant.append(found)
  }

  meant
}

// The pressures in a text, from these words on.
fn pressures_after(text: Str, opening: Str) -> List<Int> {
  pressures_in(text.cut_text(opening).1 else panic("'{opening}' isn't in: {text}"))
}

fn expect_psi_near_kpa(answered: Attempt) {
  // Two faults that read the same in psi are only said once, so the lesson goes first.
  in_kpa = pressures_in("{lesson(answered)} {verdict(answered)}")
  said = "{lesson(answered, unit: :psi)} {verdict(answered, unit: :psi)}"
  in_psi = pressures_meant(said)
  expect not said.contains("kPa")
  if in_psi.size != in_kpa.size {
    expect pressures_after(said, "You said ") is [least, greatest, ..] and least == greatest
  }

  for i, figure in in_psi { expect (F64(figure) - F64(in_kpa[i]) / 6.895).abs() < 1.0 }
}

test "any verdict and lesson in psi has a figure within 1 of each that it has in kPa" (
  kind: Kind,
  effect: Effect,
  seed: Int,
  first: Kpa,
  second: Kpa,
) {
  question = dealt(kind, effect, seed)
  reply: Reply = match kind {
    :rank => :order(question.marks())
    :estimate => :reading(first)
    :range => :range(first, second)
  }

  expect_psi_near_kpa(attempt(question, reply))
}

// Whether every kilometer keeps both limits, flowing and stopped, with this much at the inlet.
fn is_safe_at_pascals(question: Question, pascals: Int) -> Bool {
  safe = walked_range(question, [true, false])
  1000 * safe.least <= pascals <= 1000 * safe.greatest
}

// Figures on both sides of each end, and one that's too cautious for either.
fn figures_around(safe: Range, nudge: Int) -> List<Kpa> {
  [safe.least - nudge, safe.least + nudge, safe.least + 200 + nudge]
    .flat_map(it => [it, safe.least + safe.greatest - it])
    .filter_map(it => Kpa.of(it))
}

type Nudge = Int where 1 <= it <= 8

test "in either unit, a verdict and a lesson show a pressure as safe just when it is" (
  unit: Unit,
  effect: Effect,
  seed: Int,
  nudge: Nudge,
) {
  question = dealt(:range, effect, seed)
  pascals = if unit == :psi { 6895 } else { 1000 }
  figures = figures_around(safe_range(question.line, rating_of(question)), nudge)
  for least in figures {
    for greatest in figures {
      answered = attempt(question, :range(least, greatest))
      said = verdict(answered, unit: unit)
      [low, high, ..] = pressures_after(said, "The safe range is ") else panic("it has two ends")
      expect [low - 1, low, high, high + 1].map(it => is_safe_at_pascals(question, it * pascals))
        == [false, true, true, false]
      expect pressures_in(lesson(answered, unit: unit)).last() is some(inlet)
        and [low, high].has(inlet)

      shown = pressures_after(said, "You said ")
      for i, kpa in [least, greatest] {
        expect (low <= shown[i] <= high) == is_safe_at_pascals(question, 1000 * kpa)
      }

      if least <= greatest { expect shown[0] <= shown[1] }
      expect not said.contains("less than 1")
      expect_psi_near_kpa(answered)
    }
  }
}
