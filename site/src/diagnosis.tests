import ./expectation { Percent }
import ./samples { sure }

fn with_friction(low: Int, percent: Int, high: Int) -> Text {
  diagnosis(Weights { height: sure, friction: Weight { percent, low, high }, pumping: sure })
}

test "a diagnosis goes no further than the likely range does" {
  expect with_friction(0, 0, 20) == "You're ignoring friction."
  expect with_friction(0, 0, 100) == "You may be ignoring friction."
  expect with_friction(-100, -100, -50) == "You're counting friction backward."
  expect with_friction(70, 80, 80) == "You're underrating friction."
  expect with_friction(70, 80, 90) == "You may be underrating friction."
  expect with_friction(40, 90, 100) == "No blind spot has shown up so far."
  expect with_friction(80, 100, 100) == "No blind spot has shown up so far."
  expect with_friction(110, 140, 150) == "No blind spot has shown up so far."
  expect with_friction(90, 100, 110) == "You're giving all three their full weight."
  expect with_friction(130, 140, 150) == "You're making too much of friction."
}

test "a wide range doesn't make a fact of ignoring an effect, or of counting it backward" {
  expect with_friction(0, 0, 60) == "You're underrating friction, and may be ignoring it."
  expect with_friction(-100, -50, 0)
    == "You're underrating friction, and may be counting it backward."
}

fn weight_from(drawn: (Percent, Percent, Percent)) -> Weight {
  percents = [drawn.0, drawn.1, drawn.2].sorted()
  Weight { low: percents[0], percent: percents[1], high: percents[2] }
}

test "whatever is stated as a fact is true of the whole likely range" (
  height: (Percent, Percent, Percent),
  friction: (Percent, Percent, Percent),
  pumping: (Percent, Percent, Percent),
) {
  weights = Weights {
    height: weight_from(height),
    friction: weight_from(friction),
    pumping: weight_from(pumping),
  }

  said = diagnosis(weights)
  for effect in Effect.all {
    Weight { low, high, .. } = weights.of(effect)
    if said.contains("You're counting {effect.name} backward") { expect high < 0 }
    if said.contains("You're ignoring {effect.name}") { expect 0 <= low and high <= 20 }
    if said.contains("You're underrating {effect.name}") { expect high <= 80 }
    if said.contains("You're making too much of {effect.name}") { expect low > 110 }
    if said.contains("You're giving all three") { expect 90 <= low and high <= 110 }
  }
}

test "every underrated effect is named, the least counted first, each by its own range" {
  weights = Weights {
    height: Weight { percent: 50, low: 40, high: 60 },
    friction: Weight { percent: 0, low: 0, high: 20 },
    pumping: Weight { percent: 80, low: 60, high: 100 },
  }

  expect diagnosis(weights)
    == "You're ignoring friction. You're underrating height. You may be underrating pumping."
}

test "any mix of weights gets a sentence for each at 80% or less, and ties keep their order" {
  percents: List<Percent> = List.filled_by(3, _ => each(-50, 0, 80, 81, 150))
  [height, friction, pumping] = percents.map(percent => Weight { percent, low: -100, high: 150 })
    else panic("there are three effects")
  var sentences = List<Text>()
  for (percent, fault) in [(-50, "counting _ backward"), (0, "ignoring _"), (80, "underrating _")] {
    for i, name in ["height", "friction", "pumping"] {
      if percents[i] == percent { sentences.push("You may be {fault.replace("_", name)}.") }
    }
  }

  expected = if sentences.is_empty() {
    "No blind spot has shown up so far."
  } else {
    sentences.join(" ")
  }

  expect diagnosis(Weights { height, friction, pumping }) == expected
}
