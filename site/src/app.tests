import test_tabs { BoundingBox, BrowserTab, css, open_tab, role }
import ./dealer { Kind }
import ./line { Bore, Duty, Effect, Leg, Line, Meters, length }
import ./player {
  answer, at_second_question, give_estimate, give_range, numbers, open_logbook, pick, rank, touch,
}
import ./samples { dealt, first_estimate, first_range, question_about }
import ./staging { drill_key, open_by_touch, saved_text, stage }
import ./stock

with test_tabs

test "the first screen shows every figure that the pressures depend on" {
  tab = open_tab("/")
  expect tab.texts(css(".givens dt")) == ["Inlet", "Water", "Flow"]
  expect tab.texts(css(".givens dd")) == ["2,600 kPa", "10 kPa per m of height", "280 m³/h"]
  expect tab.texts(css(".height b")) == ["60 m", "250 m", "30 m", "210 m", "100 m"]
  expect tab.texts(css(".height small")) == ["Inlet", "km 3", "km 6", "km 9", "km 11"]
  expect tab.texts(css(".boost")) == ["Pump +600 kPa at km 7.5"]
  expect tab.texts(css(".sections .sr-only")) == ["km 0 to 4:", "km 4 to 9:", "km 9 to 12:"]
  expect tab.texts(css(".sections b")) == ["−40 kPa/km", "−10 kPa/km", "−100 kPa/km"]
}

fn overlap(a: BoundingBox, b: BoundingBox) -> Bool {
  a.x < b.x + b.width and b.x < a.x + a.width and a.y < b.y + b.height and b.y < a.y + a.height
}

const figures = ".picture :is(.height, .boost, .letter, .place, .tag, .extreme, .pump .fitting)"

// No figure is covered by another, or cut off by the picture's top or sides.
fn expect_legible(tab: BrowserTab) {
  expect not tab.overflows_horizontally(css("html"))
  picture = tab.bounding_box(css(".picture"))
  labels = tab.bounding_boxes(css("{figures}, .key li, .sections b, .heights b"))
  for i, label in labels {
    expect not labels[..i].any(other => overlap(label, other))
    expect label.y >= picture.y and label.x >= picture.x
    expect label.x + label.width <= picture.x + picture.width
  }
}

test "no figure covers another, on a phone or a laptop" {
  set_time_limit(120s)
  tab = open_tab("/")
  tab.set_reduced_motion(true)
  tab.resize(each(360, 1280), 740)
  for _ in 0..10 {
    expect_legible(tab)
    answer(tab)
    expect_legible(tab)
    if tab.count(css(".comparison")) > 0 {
      expect not tab.overflows_horizontally(css(".comparison"))
    }

    tab.click("Next terrain")
  }
}

test "nor does anything that the learner places, at any reading or kilometer" {
  set_time_limit(240s)
  tab = open_tab("/")
  tab.set_reduced_motion(true)

  // The labels are at their most crowded just where the layout changes, at 705 and 1,056 pixels.
  width = each(360, 705, 1056)
  tab.resize(width, 640)
  for round in 0..6 {
    kind: Kind = if round % 2 == 0 { :rank } else { :estimate }
    question = dealt(kind, Effect.all[round % 3], width + round, percent: 60)
    stage(tab, question)
    if kind == :rank {
      pick(tab, "ABCD")
    } else {
      near = min(question.line.pressure(question.marks()[0]) + 150, 4000)
      tab.type("Your estimate", "{[0, near, 4000][round / 2]}")
    }

    expect_legible(tab)
    tab.click("Check")
    tab.click("As I see it")
    for km in 0..=length {
      tab.type("Move along the line", "{km}")
      expect_legible(tab)
      expect numbers(tab.texts(css(".probed .tag"))[0]) == [question.line.pressure(km)]
    }

    tab.click("Stop the flow")
    expect_legible(tab)
  }
}

test "nor on a range, at either end, flowing or stopped" {
  set_time_limit(240s)
  tab = open_tab("/")
  tab.set_reduced_motion(true)
  width = each(360, 705, 1056)
  tab.resize(width, 640)
  for effect in Effect.all {
    stage(tab, dealt(:range, effect, width))
    expect_legible(tab)
    give_range(tab, 4000, 0)
    tab.click("As I see it")
    for km in 0..=length {
      tab.type("Move along the line", "{km}")
      expect_legible(tab)
      tab.click(if km % 2 == 0 { "Greatest safe inlet" } else { "Stop the flow" })
      expect_legible(tab)
    }
  }
}

test "nor in psi, after any kind of question or in the logbook" {
  set_time_limit(120s)
  tab = open_tab("/")
  tab.set_reduced_motion(true)
  tab.resize(each(360, 705, 1056), 640)
  for round in 0..3 {
    if round > 0 { tab.click("Next terrain") }
    answer(tab, height: 0)
    if round == 0 { tab.click("Show in psi") }
    tab.click("As I see it")
    expect_legible(tab)
    tab.click("Stop the flow")
    expect_legible(tab)
  }

  open_logbook(tab)
  for number in 1..=3 {
    tab.click("Terrain {number}")
    expect_legible(tab)
    expect not tab.overflows_horizontally(css("dialog"))
    tab.click("Close")
  }
}

test "a rate in psi fits under the shortest sections, whichever are side by side" {
  tab = open_phone()
  duty = each(Duty.light, Duty.normal, Duty.heavy)
  bores: List<Bore> = [:narrow, :medium, :wide, :narrow]
  legs = List.filled_by(length, km => Leg { height: 0, bore: bores[km / 3] })
  line = Line { liquid: :crude, duty, inlet_pressure: 2000, inlet_height: 0, legs }
  stage(tab, question_about(line, :estimate(11), :friction))
  answer(tab)
  tab.click("Show in psi")
  expect_legible(tab)
  sections = tab.bounding_boxes(css(".sections li"))
  for i, label in tab.bounding_boxes(css(".sections b")) { expect label.width <= sections[i].width }
}

// The pump stands at km 5.5, on a leg from one of these heights to the other. The liquid is the
// heaviest and its pressure the least that's allowed, so the readings stand close to the pipe.
fn line_with_pump(from: Meters, to: Meters) -> Line {
  legs = List.filled_by(length, km => Leg {
    height: if km < 5 { from } else { to },
    bore: if km < 4 { :narrow } else { :wide },
    pump: if km == 5 { 400 } else { 0 },
  })

  inlet_pressure = 510 + 12 * max(0, to - from)
  Line { liquid: :brine, duty: :light, inlet_pressure, inlet_height: from, legs }
}

test "a pump's icon shows beside a marked point, uphill or down" {
  set_time_limit(120s)
  tab = open_tab("/")
  tab.set_reduced_motion(true)
  tab.resize(each(360, 720, 1280), 640)
  for (from, to) in [(10, 170), (10, 90), (10, 10), (90, 10), (170, 10)] {
    line = line_with_pump(from, to)
    for km in 5..=6 {
      stage(tab, question_about(line, :estimate(km), :friction))
      expect_legible(tab)
      tab.type("Your estimate", "{line.pressure(km)}")
      expect_legible(tab)
      tab.click("Check")
      expect_legible(tab)
    }
  }
}

fn expect_apart(tab: BrowserTab, these: Str, those: Str) {
  others = tab.bounding_boxes(css(those))
  for box in tab.bounding_boxes(css(these)) { expect not others.any(other => overlap(box, other)) }
}

fn open_phone() -> BrowserTab {
  tab = open_tab("/")
  tab.set_reduced_motion(true)
  tab.resize(360, 740)
  tab
}

test "a reading at the far end is whole, and doesn't cover the one beside it" {
  tab = open_phone()
  rank(tab, "ABC")
  tab.type("Move along the line", "12")
  expect tab.texts(css(".probed .tag")) == ["2,590"]
  expect_apart(tab, ".probed .tag", ".standpipe:not(.probed) .tag")
  (tag, picture) = (tab.bounding_box(css(".probed .tag")), tab.bounding_box(css(".picture")))
  expect tag.x + tag.width <= picture.x + picture.width
}

test "the figure for a low estimate doesn't cover a pump's icon" {
  tab = open_phone()
  stage(tab, question_about(line_with_pump(10, 10), :estimate(3), :friction))
  give_estimate(tab, 0)
  expect tab.texts(css(".key .guess")) == ["You: 0"]
  expect_apart(tab, ".key .guess", ".pump .fitting")
}

test "a high reading doesn't cover the key" {
  tab = open_phone()
  stage(tab, question_about(Line { ..stock.opener.line, inlet_pressure: 3400 }, :rank([6, 9])))
  rank(tab, "A")
  tab.click("As I see it")
  tab.type("Move along the line", "8")
  expect_apart(tab, ".tag, .extreme", ".key li")
}

test "the help opens over a half-made ranking, and leaves it as it was" {
  tab = open_tab("/")
  tab.click("Point C")
  tab.click("How it works")
  expect tab.has_text(role(:dialog), "at least 150 kPa apart")
  expect tab.has_text(role(:dialog), "at least 300 kPa and at most the pipe's rating")
  expect tab.has_text(role(:dialog), "up to 200 kPa inside it")
  expect tab.has_text(role(:dialog), "“Show in psi” gives")
  expect tab.has_text(role(:dialog), "6.895 kPa to the psi")
  expect tab.has_text(role(:dialog), "your last 16 answers")
  expect tab.has_text(role(:dialog), "If any share is 80% or less")
  tab.press("escape")
  expect tab.count(role(:dialog)) == 0 and tab.texts(css(".lineup .letter")) == ["C", "A", "B", "D"]
}

test "a whole round can be played from the keyboard" {
  tab = open_tab("/")
  for letter in ["B", "D", "C"] { tab.press_in("Point {letter}", "enter") }
  tab.press_in("Check", "enter")
  expect tab.has_text(css("#verdict"), "Right.")
  tab.press("tab")
  tab.press("enter")
  expect tab.is_visible("Terrain 2") and tab.is_focused(css("#prompt"))
}

type Slider = least | greatest | estimate | probe

// A phone that shows this slider, with this text in any field beside it.
fn Slider.open(self, typed: Str) -> (BrowserTab, Text) {
  is_range = self is :least | :greatest
  tab = open_by_touch(if is_range { first_range } else { first_estimate }, 390)
  if self == :probe {
    answer(tab)
    return (tab, "Move along the line")
  }

  name = if is_range { "{@name} safe pressure" } else { Text("estimate") }
  tab.type("Your {name}", typed)
  (tab, "Slide your {name}")
}

type Typed = Int where 0 <= it < 4
type Tenths = Int where 1 <= it <= 9
type Pixels = Int where -12 <= it <= 12
type Slant = Int where 0 <= it <= 12

// A finger may wobble sideways before it sets off. It then goes 100 pixels up or down, and ten
// times its slant toward the slider's farther end, which keeps it on the screen.
data Swipe { start: Tenths, wobble: Pixels, slant: Slant, is_up: Bool }

test "no swipe that scrolls changes anything on the page, whichever slider it starts on" (
  slider: Slider,
  typed: Typed,
  swipe: Swipe,
) {
  set_time_limit(120s)
  (tab, target) = slider.open(["", "2320", "2,905", "4001"][typed])
  before = tab.screen()
  (x, y) = touch(tab, target, F64(swipe.start) / 10.0)
  top = tab.bounding_box(target).y
  tab.finger_move(target, x + F64(swipe.wobble), y)
  across = F64(swipe.slant * if swipe.start < 5 { 10 } else { -10 })
  tab.finger_move(target, x + across, y + if swipe.is_up { -100.0 } else { 100.0 })
  tab.finger_up()
  if tab.bounding_box(target).y != top { expect tab.screen() == before }
}

type Way = finger | tap | mouse | arrow_key

test "sliding by finger, mouse or arrow key sets the figure, as does a tap, even after a scroll" {
  (slider, way) = (Slider.all[each(0..4)], Way.all[each(0..4)])
  (tab, target) = slider.open("1000")
  (x, y) = touch(tab, target, 0.9)
  tab.finger_move(target, x, y + 60.0)
  tab.finger_up()
  middle = tab.bounding_box(target).width / 2.0
  match way {
    :finger => {
      _ = touch(tab, target, 0.1)
      tab.finger_move(target, middle, y + 5.0)
    }
    :tap => {
      _ = touch(tab, target, 0.5)
      tab.finger_up()
    }
    :mouse => {
      tab.point_at(target, x, y)
      tab.pointer_down()
      tab.point_at(target, middle, y)
    }
    :arrow_key => tab.press_in(target, "right")
  }

  // A finger or a button that slides is still down, since the figure has to follow it.
  if slider == :probe {
    expect tab.is_visible("How the pressure at km {if way == :arrow_key { 9 } else { 6 }} adds up")
  } else {
    shown = tab.value(target.replace("Slide your", "Your"))
    expect shown == tab.value(target)
    expect if way == :arrow_key { shown == "1010" } else { (numbers(shown)[0] - 2000).abs() <= 30 }
  }
}

test "a touch that's interrupted sets nothing, and the keys still work after it" {
  (tab, target) = Slider.estimate.open("1000")
  _ = touch(tab, target, 0.9)
  tab.cancel_touch()
  tab.press_in(target, "right")
  expect tab.value("Your estimate") == "1010"
}

test "a damaged save gives a fresh drill, and says so" {
  tab = at_second_question()
  saved = saved_text(tab)
  damaged = each(Text("\{"), saved.replace(`"inlet_pressure":2600`, `"inlet_pressure":5`))
  expect damaged != saved
  tab.store(:local, drill_key, damaged)
  tab.reload()
  expect tab.is_visible("Terrain 1") and tab.has_text(role(:alert), "couldn't be read")
  rank(tab, "ABC")
  expect tab.is_visible("Next terrain") and tab.count(role(:alert)) == 0
}

test "wherever a save is damaged, it opens with its logbook, or is reported and kept" {
  set_time_limit(120s)
  tab = at_second_question()
  saved = saved_text(tab)
  at = saved.size * each(0..40) / 40
  damaged = "{saved[..at]}{saved[at + 1..]}"
  tab.store(:local, drill_key, damaged)
  tab.reload()
  if tab.count(css(".figure")) == 3 {
    expect tab.count(role(:alert)) == 0
  } else {
    expect tab.has_text(role(:alert), "couldn't be read")
    rank(tab, "ABC")
    expect tab.stored(:local, "{drill_key}.unread") == damaged
  }
}

test "the drill goes on when the browser can't save it" {
  tab = open_tab("/")
  tab.set_storage_full(true)
  rank(tab, "ABC")
  tab.click("Next terrain")
  expect tab.is_visible("Terrain 2")
}

test "no string of clicks, keys and reloads breaks the page" {
  set_time_limit(120s)
  tab = at_second_question()
  tab.run_random_steps(120)
}
