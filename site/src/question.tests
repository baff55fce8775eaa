import ./line { Leg, Meters }
import ./samples { first_range, hand_worked_line }

// The hand-worked line has 380 kPa at km 3, 2020 at km 6, 990 at km 10 and 1590 at km 12.
fn asking(ask: Ask, effect: Effect, percent: Int = 50) -> Question? {
  Question.of(hand_worked_line(), ask, Focus { effect, percent })
}

test "only the order from highest to lowest is right" {
  question = asking(:rank([3, 6, 10, 12]), :height, percent: 0) else panic("it's refused")
  expect question.true_order() == [6, 12, 10, 3]
  expect question.is_right(:order([6, 12, 10, 3]))
  expect not question.is_right(:order([3, 10, 12, 6]))
  expect not question.is_right(:order([6, 10, 12, 3]))
}

test "a reply has to be of the right kind, and name each point once" {
  question = asking(:rank([3, 6, 10, 12]), :height, percent: 0) else panic("it's refused")
  expect question.accepts(:order([3, 6, 10, 12]))
  reply: Reply = each(:order([]), :order([6, 12, 10]), :order([6, 6, 10, 3]), :reading(380))
  expect not question.accepts(reply) and not question.is_right(reply)
}

test "an estimate is right up to 100 kPa either way" {
  question = asking(:estimate(10), :height) else panic("it's refused")
  marks = [889, 890, 1090, 1091].map(kpa => question.is_right(:reading(kpa)))
  expect marks == [false, true, true, false]
}

test "points that are too close to call, repeated or out of order aren't asked" {
  // Km 0 has 2000 kPa, which is only 20 less than km 6.
  expect asking(:rank([0, 3, 10]), :height, percent: 0) is not none
  expect asking(:rank([0, 3, 6, 10]), :height, percent: 0) is none
  expect asking(:rank([0, 3, 3, 10]), :height, percent: 0) is none
  expect asking(:rank([3, 0, 10]), :height, percent: 0) is none
  expect asking(:rank([]), :height, percent: 0) is none
}

test "an effect that wouldn't change the answer isn't decisive" {
  // Friction has taken 310 kPa by km 10, so counting 70% of it misses by only 93.
  expect asking(:estimate(10), :friction, percent: 60) is not none
  expect asking(:estimate(10), :friction, percent: 70) is none
  expect asking(:rank([3, 6]), :pumping, percent: 0) is none
}

test "friction never decides a question while the flow is stopped" {
  focus = Focus { effect: :friction, percent: 0 }
  expect Question.of(hand_worked_line().with_flow(false), :estimate(12), focus) is none
}

test "a line that would run slack on a hilltop isn't used, even while it's stopped" {
  weak = Line { ..hand_worked_line(), inlet_pressure: 1900, is_flowing: each(true, false) }
  expect Question.of(weak, :estimate(10), Focus { effect: :height, percent: 0 }) is none
}

// Level ground, where the pipe loses 100 kPa per km while it flows, with a pump at km 8.5.
fn is_used(height: Meters, inlet_pressure: Kpa, boost: Kpa) -> Bool {
  var legs = List.filled(length, Leg { height, bore: :narrow })
  legs[8].pump = boost
  is_flowing = each(true, false)
  line = Line {
    liquid: :water,
    duty: :normal,
    is_flowing,
    inlet_pressure,
    inlet_height: height,
    legs,
  }

  Question.of(line, :estimate(10), Focus { effect: :pumping, percent: 0 }) is not none
}

test "a pump's leg needs 300 kPa without its boost" {
  expect is_used(0, 1200, 1000) and not is_used(0, 1199, 1000)
}

test "the stopped line may reach the end of the gauge, but not pass it" {
  expect is_used(0, 3000, 1000) and not is_used(0, 3000, 1001)
}

test "the stopped pressure line may reach 460 m, but not pass it" {
  expect is_used(200, 1600, 1000) and not is_used(200, 1600, 1001)
}

test "a saved question that isn't fair can't be read back" {
  question = asking(:rank([0, 3, 10]), :height, percent: 0) else panic("it's refused")
  saved = json.encode(question)
  expect json.try_decode<Question>(saved) == question
  expect json.try_decode<Question>(saved.replace("[0,3,10]", "[0,3,6,10]")) is none
}

test "an estimate that could be rounded to a right answer doesn't survive rounding" {
  // Counting 67% of the 310 kPa of friction gives 1,092 for 990, and the slider has 1,090.
  close = asking(:estimate(10), :friction, percent: 67) else panic("it's refused")
  expect close.is_right(:reading(1090)) and not close.survives_rounding()

  // At 65% the miss is 108.5 kPa, and at 64% it's 111.6.
  expect asking(:estimate(10), :friction, percent: 65)?.survives_rounding() == false
  expect asking(:estimate(10), :friction, percent: 64)?.survives_rounding() == true
}

test "an estimate that the end of the gauge would get right doesn't survive rounding" {
  // Km 4 reads 380 kPa more than the inlet, and counting 80% of the climb adds 240 to that.
  var legs = List.filled(length, Leg { height: 100, bore: :wide })
  legs[3].pump = 1600
  (inlet_pressure, survives) = each((3510, true), (3520, false))
  line = Line { liquid: :brine, duty: :light, inlet_pressure, inlet_height: 0, legs }
  question = Question.of(line, :estimate(4), Focus { effect: :height, percent: 80 })
    else panic("it's refused")
  expect question.survives_rounding() == survives
  expect question.is_right(:reading(4000)) == not survives
}

test "each figure of a range is right at its end or up to 200 kPa inside it" {
  (least, greatest, is_right) = each(
    (2320, 2900, true),
    (2520, 2700, true),
    (2319, 2900, false),
    (2521, 2900, false),
    (2320, 2901, false),
    (2320, 2699, false),
    (2900, 2320, false),
  )
  expect first_range.accepts(:range(least, greatest))
  expect first_range.is_right(:range(least, greatest)) == is_right
}

fn is_asked(line: Line, rating: Rating, effect: Effect = :height, percent: Int = 80) -> Bool {
  Question.of(line, :range(rating), Focus { effect, percent }) is not none
}

test "a range has to be 400 kPa wide, and its line flowing" {
  var line = first_range.line
  expect is_asked(line, 3400) and not is_asked(line, 3200)
  expect not is_asked(line.with_flow(false), 3400)
  line.legs[2].height = 248
  expect safe_range(line, 3200) == Range { least: 2300, greatest: 2700 } and is_asked(line, 3200)
  line.legs[2].height = 249
  expect not is_asked(line, 3200)
}

test "the kilometer before a pump has to keep the rating with its boost" {
  var line = first_range.line
  line.legs[6].height = each(60, 69)
  expect safe_range(line, 3400) == Range { least: 2320, greatest: 2900 }
  expect not is_asked(line, 3400)
}

test "the kilometer after a pump has to keep the minimum without it, at the least" {
  // Km 3 has lost 2,020 kPa. At 242 m, so has km 8 without the pump.
  (height, is_fair) = each((242, true), (243, false))
  var line = first_range.line
  line.legs[7].height = height
  expect safe_range(line, 3400).least == 2320 and is_asked(line, 3400) == is_fair
}

test "the stopped pressure line has to stay under 460 m, at the greatest" {
  // The inlet's 60 m and the pump's 60 m leave 3,400 kPa, which a rating of 3,900 just allows.
  expect is_asked(first_range.line, 3900) and not is_asked(first_range.line, 4000)
}

test "an expected range is far off if a figure is more than 100 kPa from any right one" {
  safe = Range { least: 2320, greatest: 2900 }
  (least_hundredths, greatest_hundredths, is_far) = each(
    (221_999, 290_000, true),
    (222_000, 300_000, false),
    (232_000, 300_001, true),
    (262_001, 290_000, true),
    (262_000, 260_000, false),
    (232_000, 259_999, true),
  )
  expect is_far_from(ExpectedRange { least_hundredths, greatest_hundredths }, safe) == is_far
}

test "an effect decides a range if neglecting it misses by more than 100 kPa" {
  // Friction has taken 120 kPa by km 3.
  line = first_range.line
  expect not is_asked(line, 3400, effect: :friction, percent: 80)
  expect not is_asked(line, 3400, effect: :friction, percent: 17)
  expect is_asked(line, 3400, effect: :friction, percent: 16)
}

test "an effect doesn't decide a range if neglecting it still more comes back to the right figures" {
  // Counted backward, the hill is taken for the valley and the valley for the hill.
  var legs = List.filled(length, Leg { height: 100, bore: :wide })
  legs[2].height = 200
  legs[5].height = 0
  line = Line { liquid: :water, duty: :light, inlet_pressure: 1500, inlet_height: 100, legs }
  safe = safe_range(line, 3000)
  expect is_far_from(Percents { height: 80 }.expected_range(all_changes(line), 3000), safe)
  expect not is_asked(line, 3000)
}

test "a saved range that isn't fair can't be read back" {
  saved = json.encode(first_range)
  expect json.try_decode<Question>(saved) == first_range
  expect json.try_decode<Question>(saved.replace("3400", each("3200", "3450", "4100"))) is none
}
