// Values that several files of tests share.
import random { Rng }
import ./dealer { Kind, Plan, deal }
import ./drill { Attempt }
import ./expectation { Percent }
import ./line { Bore, Effect, Km, Leg, Line, length }
import ./question { Ask, Focus, Question, Reply }
import ./range { Rating }
import ./stock
import ./units { Unit }
import ./weights { Weight, Weights }

// A line of water whose pressures were worked out by hand. It has 4 km of pipe that loses 40 kPa
// per km, then 5 km that loses 10 and 3 km that loses 100, and a pump of 600 kPa at km 6.5.
pub fn hand_worked_line() -> Line {
  heights = [80, 150, 200, 170, 90, 30, 20, 60, 140, 180, 130, 100]
  var legs = List<Leg>()
  for i, height in heights {
    bore: Bore = if i < 4 { :medium } else if i < 9 { :wide } else { :narrow }
    legs.push(Leg { height, bore, pump: if i == 6 { 600 } else { 0 } })
  }

  Line { liquid: :water, duty: :normal, inlet_pressure: 2000, inlet_height: 50, legs }
}

pub fn question_about(line: Line, ask: Ask, effect: Effect = :height) -> Question {
  Question.of(line, ask, Focus { effect, percent: 0 }) else panic("the question isn't fair")
}

// Terrain 1's line with a gauge at km 8, which reads 2,000 kPa.
pub const first_estimate = question_about(stock.opener.line, :estimate(8))

// Terrain 1's line, whose safe range is 2,320 to 2,900 kPa with this rating.
pub const first_range = Question.of(stock.opener.line, :range(3400), Focus {
  effect: :height,
  percent: 80,
}) else panic("it's refused")

// Terrain 1's line with km 3 at 240 m, and km 7 and km 12 at 80 m. It's safe from 2,220 to 3,000
// kPa.
pub fn gentler_range() -> Question {
  var line = stock.opener.line
  line.legs[2].height = 240
  line.legs[6].height = 80
  line.legs[11].height = 80
  Question.of(line, :range(3400), Focus { effect: :height, percent: 80 }) else panic("it's refused")
}

pub const in_psi = Unit.psi.nearest()

// The question that this seed deals about a flowing line.
pub fn dealt(kind: Kind, effect: Effect, seed: Int, percent: Int = 80) -> Question {
  deal(Plan { kind, focus: Focus { effect, percent }, is_flowing: true }, seed)
}

pub fn rating_of(question: Question) -> Rating {
  if question.ask is :range(rating) { rating } else { panic("it isn't a range") }
}

// An effect that's counted in full, beyond doubt.
pub const sure = Weight { percent: 100, low: 100, high: 100 }

// Weights that leave no doubt about these percents.
pub fn exactly(height: Percent, friction: Percent, pumping: Percent) -> Weights {
  Weights {
    height: Weight { percent: height, low: height, high: height },
    friction: Weight { percent: friction, low: friction, high: friction },
    pumping: Weight { percent: pumping, low: pumping, high: pumping },
  }
}

// A first answer, for a test in which the weights have no part.
pub fn attempt(question: Question, reply: Reply) -> Attempt {
  Attempt { number: 1, question, reply, weights: exactly(100, 100, 100) }
}

// How a lesson begins if the learner counted friction on a stopped line, or forgot that a range's
// line stops. Each has the space that comes before the rest of the lesson.
pub const flow_sentence =
  "That would be right with the flow on. It's stopped, so friction takes nothing. "

pub const stop_sentence = "That would be right if the flow never stopped. Stopped, friction takes nothing, so the pressure is higher. "

// A made-up learner, who counts each effect at a fixed percent, and keeps this many kPa inside what
// they take for the ends of a range.
pub data Learner { height: Int = 100, friction: Int = 100, pumping: Int = 100, margin: Int = 0 }

pub fn Learner.expects(self, line: Line, km: Km) -> Int {
  changes = line.changes(km)
  hundredths = @height * changes.height + @friction * changes.friction + @pumping * changes.pumping
  line.inlet_pressure + hundredths / 100
}

// Each pressure is misjudged by up to `error` kPa either way.
pub fn Learner.reply(self, question: Question, edit rng: Rng, error: Int = 0) -> Reply {
  var judged = List<(Km, Int)>()
  for km in question.marks() {
    judged.push((km, @expects(question.line, km) + rng.between(-error, error)))
  }

  match question.ask {
    :rank(_) => :order(judged.sorted_by(it => -it.1).map(it => it.0))
    :estimate(_) => :reading(judged[0].1.clamp(0, 4000))
    :range(rating) => {
      var least = 0, greatest = 4000
      for is_flowing in [true, false] {
        line = Line { ..question.line, inlet_pressure: 0, is_flowing }
        for km in 0..=length {
          least = max(least, 300 - @expects(line, km))
          greatest = min(greatest, rating - @expects(line, km))
        }
      }

      :range(
        (least + @margin + rng.between(-error, error)).clamp(0, 4000),
        (greatest - @margin + rng.between(-error, error)).clamp(0, 4000),
      )
    }
  }
}
