// Questions that were written by hand. They're constants, so one that isn't fair fails the build.
import ./line { Bore, Effect, Kpa, Leg, Line, Meters }
import ./question { Ask, Focus, Question, underrated_percent }

// Everyone's first question. Its pressures are nothing like a steady fall from the inlet.
pub const opener =
  checked(opening_line, :rank([3, 6, 9, 11]), Focus { effect: :height, percent: 50 })

// If a search comes up empty, it falls back on these. Each list has a question for each effect.
pub const rankings: List<Question> = [
  reserve(:rank([4, 6, 9, 11]), :height),
  reserve(:rank([2, 7, 9, 11]), :friction),
  reserve(:rank([4, 6, 9, 11]), :pumping),
]

pub const estimates: List<Question> = Effect.all.map(effect => reserve(:estimate(9), effect))

pub const ranges: List<Question> =
  Effect.all.map(effect => reserve(:range(3700), effect, line: range_line))

const opening_line = Line {
  liquid: :water,
  duty: :normal,
  inlet_pressure: 2600,
  inlet_height: 60,
  legs: [
    leg(110, :medium), leg(200, :medium), leg(250, :medium), leg(200, :medium),
    leg(90, :wide), leg(30, :wide), leg(70, :wide), leg(160, :wide, pump: 600),
    leg(210, :wide), leg(170, :narrow), leg(100, :narrow), leg(70, :narrow),
  ],
}

const reserve_line = Line {
  liquid: :water,
  duty: :heavy,
  inlet_pressure: 2400,
  inlet_height: 120,
  legs: [
    leg(130, :narrow), leg(150, :narrow), leg(150, :narrow), leg(50, :narrow),
    leg(50, :narrow), leg(70, :narrow), leg(120, :wide, pump: 1000), leg(160, :wide),
    leg(180, :wide), leg(170, :medium), leg(130, :medium), leg(120, :medium),
  ],
}

const range_line = Line {
  liquid: :water,
  duty: :heavy,
  inlet_pressure: 2600,
  inlet_height: 60,
  legs: [
    leg(90, :narrow), leg(130, :narrow), leg(170, :narrow), leg(190, :narrow),
    leg(150, :wide), leg(110, :wide), leg(70, :wide, pump: 600), leg(40, :wide),
    leg(60, :wide), leg(90, :medium), leg(110, :medium), leg(100, :medium),
  ],
}

fn leg(height: Meters, bore: Bore, pump: Kpa = 0) -> Leg { Leg { height, bore, pump } }

fn reserve(ask: Ask, effect: Effect, line: Line = reserve_line) -> Question {
  checked(line, ask, Focus { effect, percent: underrated_percent })
}

fn checked(line: Line, ask: Ask, focus: Focus) -> Question {
  Question.of(line, ask, focus) else panic("a question that was written by hand isn't fair")
}
