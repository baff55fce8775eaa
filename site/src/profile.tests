import random
import test_tabs { BrowserTab, css, open_tab, wait }
import ./player { after_naive_answer, answer }
import ./samples { Learner, exactly, sure }
import ./staging { open_with, stage_weights }
import ./weights { Weights }

with test_tabs

fn play(tab: BrowserTab, rounds: Int, height: Int = 100, friction: Int = 100) {
  for _ in 0..rounds {
    if tab.is_visible("Next terrain") { tab.click("Next terrain") }
    answer(tab, height: height, friction: friction)
  }
}

test "nothing is said about the learner before the first answer" {
  tab = open_tab("/")
  expect tab.count(css(".meter")) == 3
  expect tab.count(css(".figure, .dot, .diagnosis, .trend, .next")) == 0
}

test "the figures on the screen are enough to get every question right" {
  set_time_limit(120s)
  tab = open_tab("/")
  var stopped = 0
  for _ in 0..15 {
    play(tab, 1)
    expect tab.has_text(css("#verdict"), "Right.")
    expect not tab.has_text(css("#verdict"), "You said")
    if tab.is_visible("Stopped") { stopped += 1 }
  }

  expect stopped >= 1
  expect tab.texts(css(".figure")) == ["100%", "100%", "100%"]
  expect tab.is_visible("You're giving all three their full weight.")
}

test "ignoring friction is found out, and the promised terrain follows" {
  set_time_limit(120s)
  tab = open_tab("/")
  play(tab, 7, friction: 0)
  expect tab.texts(css(".figure")) == ["100%", "0%", "100%"]
  expect tab.is_visible("You're ignoring friction.")
  expect tab.texts(css(".next")) == ["On the next terrain, friction will decide the answer."]
  play(tab, 1, friction: 0)
  expect tab.has_text(css(".lesson"), "Friction decides this one.")
  expect tab.has_text(css("#verdict"), "Not quite.")
}

test "thinking that pressure simply falls is put down to both height and pumping" {
  tab = after_naive_answer()
  expect tab.texts(css(".figure")) == ["0%", "100%", "0%"]
  expect tab.texts(css(".diagnosis"))
    == ["You may be ignoring height. You may be ignoring pumping."]
}

test "two blind spots that stay tied take turns, and each terrain is the one that was announced" {
  set_time_limit(120s)
  tab = open_tab("/")
  play(tab, 1)
  for effect in ["Height", "Height", "Friction", "Friction", "Friction", "Height"] {
    stage_weights(tab, exactly(0, 0, 100))
    expect tab.texts(css(".diagnosis")) == ["You're ignoring height. You're ignoring friction."]
    expect tab.texts(css(".next b")) == [effect.lower_ascii()]
    play(tab, 1)
    expect tab.has_text(css(".lesson"), "{effect} decides this one.")
  }
}

test "counting half of the height puts its dot halfway, and ends its trend halfway" {
  set_time_limit(120s)
  tab = open_tab("/")
  play(tab, 8, height: 50)
  expect tab.texts(css(".figure")) == ["50%", "100%", "100%"]
  wait(1s)
  dot = tab.bounding_box(css(".effect-height .dot"))
  expect on_scale(tab, dot.x + dot.width / 2.0) == 50.0

  // The trend's lines for 0% and 100% are at 90 and 30.
  points = trend_of(tab, "height")
  expect points.size == 8 and points[7] == "296,60" and trend_of(tab, "friction")[7] == "296,30"
}

test "the trend shows the newest 20 answers" {
  var drill = Drill(), rng = random.new(1)
  for round in 0..28 {
    learner = Learner { height: if round < 20 { 100 } else { 0 } }
    drill.advance(round)
    question = copy drill.question
    drill.answer(question, learner.reply(question, edit rng))
  }

  tab = open_with(drill)
  points = trend_of(tab, "height")
  expect tab.is_visible("Over your last 20 answers")
  expect points.size == 20 and points[0] == "40,30" and points[19] == "296,90"
}

test "a weight's likely range is written out, and drawn as a band" {
  tab = after_naive_answer()
  known = Weights {
    height: Weight { percent: 40, low: 20, high: 70 },
    friction: Weight { percent: -50, low: -100, high: 0 },
    pumping: sure,
  }

  stage_weights(tab, known)
  tab.reload()
  expect tab.texts(css(".figure")) == ["40%", "−50%", "100%"]
  expect tab.texts(css(".range")) == ["likely 20% to 70%", "likely −100% to 0%"]
  band = tab.bounding_box(css(".effect-height .band"))
  expect [band.x, band.x + band.width].map(x => on_scale(tab, x)) == [20.0, 70.0]

  // Weights below nothing are squeezed into the first tenth of the scale, in their order.
  scale = tab.bounding_box(css(".effect-friction .scale"))
  backward = tab.bounding_box(css(".effect-friction .band"))
  expect backward.x.is_near(scale.x, 1.0) and backward.width.is_near(scale.width / 10.0, 1.0)
}

// The percent that a column of pixels stands for on a meter.
fn on_scale(tab: BrowserTab, pixel: F64) -> F64 {
  ticks = tab.bounding_boxes(css(".meter.effect-height .tick")).map(it => it.x + it.width / 2.0)
  (100.0 * (pixel - ticks[0]) / (ticks[1] - ticks[0])).round()
}

fn trend_of(tab: BrowserTab, effect: Str) -> List<Text> {
  points = tab.attribute(css("polyline.effect-{effect}"), "points") else panic("it has no points")
  points.words().list().map(word => Text(word))
}
