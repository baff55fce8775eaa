import json
import test_tabs { BrowserTab, css, open_tab }
import ./drill { Drill }
import ./player {
  answer, at_second_question, give_range, open_logbook, pick, rank, read_line, read_marks,
  read_verdict,
}
import ./samples { first_estimate, first_range, question_about }
import ./staging { drill_key, open_at, open_by_touch, stage }
import ./stock
import ./words { point_name }

with test_tabs

fn lineup(tab: BrowserTab) -> Text { tab.texts(css(".lineup .letter")).join("") }

test "picking the flags in the right order is marked right" {
  tab = open_tab("/")
  pick(tab, "BDC")
  expect lineup(tab) == "BDCA"
  expect tab.texts(css(".place")) == ["1st", "3rd", "2nd"]
  tab.click("Check")
  expect read_verdict(tab) == "Right. From highest to lowest, it's B > D > C > A."
  expect tab.is_focused(css("#verdict"))
}

test "a flag that's picked by mistake can be taken back" {
  tab = open_tab("/")
  pick(tab, "DAAB")
  expect lineup(tab) == "DBAC"
  pick(tab, "A")
  tab.click("Check")
  expect read_verdict(tab)
    == "Not quite. From highest to lowest, it's B > D > C > A. You said D > B > A > C."
}

test "the letters can be dragged into order" {
  tab = open_tab("/")
  tab.drag(css(".lineup .letter", text: "A"), css(".lineup > span", text: "Lowest"))
  expect lineup(tab) == "BCDA"
  expect tab.texts(css(".place")) == ["4th", "1st", "2nd", "3rd"]
}

test "a ranking can't be checked until at most one point lacks a place" {
  tab = open_tab("/")
  expect tab.is_disabled("Check")
  pick(tab, "BD")
  expect tab.is_disabled("Check")
  pick(tab, "C")
  expect tab.is_enabled("Check")
  pick(tab, "D")
  expect tab.texts(css(".place")) == ["1st"] and tab.is_disabled("Check")
  rank(tab, "DC")
  expect read_verdict(tab) == "Right. From highest to lowest, it's B > D > C > A."
  open_logbook(tab)
  expect tab.count(css(".logbook tbody tr")) == 1
}

test "moving one letter makes a whole ranking, by pointer or by keyboard" {
  tab = open_tab("/")
  expect tab.is_disabled("Check")
  if each(true, false) {
    tab.drag(css(".lineup .letter", text: "B"), css(".lineup > span", text: "Highest"))
  } else {
    for key in ["space", "left", "space"] { tab.press_in("Move B", key) }
  }

  tab.click("Check")
  expect read_verdict(tab).ends_with("You said B > A > C > D.")
}

test "the hint counts the flags that are left to pick" {
  tab = open_tab("/")
  how = "Pick the flags from highest pressure to lowest, or drag these into order."
  for (letters, left) in [("", "3 flags"), ("B", "2 flags"), ("D", "1 flag"), ("CB", "3 flags")] {
    pick(tab, letters)
    expect tab.texts(css(".hint")) == ["{how} {left} left to pick."]
  }

  pick(tab, "ABC")
  expect tab.texts(css(".hint")) == [how]
}

test "a press on Check does nothing while it's disabled" {
  tab = open_tab("/")
  for (letters, is_answer) in [("", false), ("BD", false), ("C", true)] {
    pick(tab, letters)

    // A test can't aim at a disabled control, so this aims at its place in the bar.
    (bar, check) = (tab.bounding_box(css(".bar")), tab.bounding_box("Check"))
    tab.point_at(css(".bar"), check.x - bar.x + 20.0, check.y - bar.y + 20.0)
    tab.pointer_down()
    tab.pointer_up()
    expect (read_verdict(tab) != "") == is_answer
  }
}

type Point = a | b | c | d
type Step = pick(Point) | move_up(Point) | put_back(Point) | click_check | enter_on_check | reload
type Steps = List<Step> where it.size <= 12

fn Point.letter(self) -> Text { @name.upper_ascii() }

// The saved answers, each as its letters.
fn recorded(tab: BrowserTab) -> List<Text> {
  saved = tab.stored(:local, drill_key) else return []
  json.decode<Drill>(saved).log.map(attempt => {
    :order(order) = attempt.reply else panic("the first question is a ranking")
    order.map(km => point_name(attempt.question, km)).join("")
  })
}

test "whatever is pressed, only a ranking that the learner put together is recorded" (
  steps: Steps,
) {
  set_time_limit(120s)
  tab = open_tab("/")

  // The letters that the learner has given a place, from the highest.
  var placed = ""
  for step in steps + [:click_check] {
    match step {
      :pick(point) => {
        pick(tab, point.letter())
        (before, after) = placed.cut_text(point.letter())
        placed = if after is none { placed + point.letter() } else { Text(before) }
      }
      :move_up(point) => {
        before = lineup(tab)
        for key in ["space", "left", "space"] { tab.press_in("Move {point.letter()}", key) }
        if lineup(tab) != before { placed = lineup(tab) }
      }
      :put_back(point) => for _ in 0..2 { tab.press_in("Move {point.letter()}", "space") }
      :click_check => if tab.is_enabled("Check") { tab.click("Check") }
      :enter_on_check => {
        tab.focus("Move {lineup(tab)[3..]}")
        tab.press("tab")
        if tab.is_focused("Check") { tab.press("enter") }
      }
      :reload => {
        tab.reload()
        placed = ""
      }
    }

    if step is :click_check | :enter_on_check and placed.size >= 3 {
      rest = Point.all.map(it => it.letter()).filter(letter => not placed.contains(letter))
      expect recorded(tab) == [placed + rest.join("")]
      return
    }

    expect recorded(tab).is_empty()
    expect tab.is_enabled("Check") == (placed.size >= 3)
  }
}

test "a double click neither skips the answer nor answers the next question" {
  tab = at_second_question()
  tab.type("Your estimate", "0")
  tab.double_click("Check")
  expect tab.is_visible("Terrain 2")
  tab.double_click("Next terrain")
  expect tab.is_visible("Terrain 3") and tab.is_visible("Check")
}

test "an estimate has to be a number on the gauge before it can be checked" {
  tab = at_second_question()
  expect tab.is_disabled("Check")
  for text in ["lots", "-5", "4001", "12.5"] {
    tab.type("Your estimate", text)
    tab.press("enter")
    expect tab.is_disabled("Check") and read_verdict(tab) == ""
  }

  expect tab.attribute("Slide your estimate", "step") == "10"
  tab.type("Slide your estimate", "1250")
  expect tab.value("Your estimate") == "1250" and tab.is_enabled("Check")
  tab.type("Your estimate", "1,300")
  expect tab.value("Slide your estimate") == "1300"
  expect tab.texts(css(".guess .tag")) == ["A 1,300?"]
}

test "an estimate is marked against the figures on the screen" {
  tab = at_second_question()
  truth = read_line(tab).pressure(read_marks(tab)[0])
  (miss, opening, way) = each((100, "Right", "100 too high"), (-101, "Not quite", "101 too low"))
  tab.type("Your estimate", "{truth + miss}")
  tab.press("enter")
  said = (truth + miss).with_commas()
  expect read_verdict(tab)
    == "{opening}. The gauge reads {truth.with_commas()} kPa. You said {said}, which is {way}."
}

test "the same answer doesn't lead to the same terrain every time" {
  tab = at_second_question()
  before = read_line(tab)
  stage(tab, stock.opener)
  rank(tab, "ABC")
  tab.click("Next terrain")
  expect tab.is_visible("Terrain 2") and read_line(tab) != before
}

test "a stopped line says that its pumps are still on" {
  tab = open_tab("/")
  for _ in 1..5 {
    expect not tab.has_text(css(".hint"), "pumps are still on")
    answer(tab, height: 0)
    tab.click("Next terrain")
  }

  expect tab.is_visible("Stopped") and tab.has_text(css(".hint"), "pumps are still on")
  expect tab.texts(css(".sections small")).has("if flowing")
}

test "a range shows every height and both limits, and no flag or inlet pressure" {
  tab = open_at(first_range)
  expect tab.is_visible("What inlet pressures are safe?")
  expect tab.texts(css(".givens div")) == [
    "Inlet ? kPa",
    "Water 10 kPa per m of height",
    "Flow 280 m³/h",
    "Minimum 300 kPa",
    "Pipe's rating 3,400 kPa",
  ]
  expect tab.texts(css(".heights b")).join(" ") == "60 110 200 250 200 90 30 70 160 210 170 100 70"
  expect tab.texts(css(".boost")) == ["Pump +600 kPa at km 7.5"]
  expect tab.texts(css(".sections b")) == ["−40 kPa/km", "−10 kPa/km", "−100 kPa/km"]
  expect tab.has_text(css(".hint"), "the pumps stay on")
  expect tab.count(css(".post, .grade, .key, .at-km-marks, .ledger")) == 0
}

test "until Check, the page is the same whatever the hidden pressure, and right figures or wrong" {
  tab = open_at(first_range)
  untouched = tab.screen()
  expect ["2,320", "2320", "2,900", "2900", "2,600"].all(it => not untouched.contains(it))
  stage(tab, question_about(first_range.line.with_inlet(2320), :range(3400)))
  expect tab.screen() == untouched

  var screens = Set<Text>()
  for (least, greatest) in [("2320", "2900"), ("1110", "3990")] {
    tab.type("Your least safe pressure", least)
    tab.type("Your greatest safe pressure", greatest)
    screens.add(tab.screen().replace(least, "least").replace(greatest, "greatest"))
  }

  expect screens.size == 1
}

test "a range can't be checked until both of its figures are on the gauge" {
  tab = open_at(first_range)
  (first, second) = each(("least", "greatest"), ("greatest", "least"))
  expect tab.is_disabled("Check")
  tab.type("Slide your {first} safe pressure", "2500")
  expect tab.value("Your {first} safe pressure") == "2500"
  for text in ["", "4001", "-5", "12.5", "lots"] {
    tab.type("Your {second} safe pressure", text)
    for target in ["Your {first}", "Your {second}", "Slide your {second}"] {
      tab.press_in("{target} safe pressure", "enter")
    }

    expect tab.is_disabled("Check") and read_verdict(tab) == ""
  }

  tab.type("Your {second} safe pressure", "4,000")
  expect tab.value("Slide your {second} safe pressure") == "4000"
  tab.press("enter")
  expect read_verdict(tab).starts_with("Not quite.")
}

test "a range whose figure was good and is then spoiled doesn't get checked" {
  tab = open_at(first_range)
  tab.type("Your least safe pressure", "2320")
  tab.type("Your greatest safe pressure", "2900")
  expect tab.is_enabled("Check")
  tab.type("Your greatest safe pressure", each("4001", ""))
  tab.press("enter")
  expect tab.is_disabled("Check") and read_verdict(tab) == ""
}

test "a range is marked, scored and logged" {
  (least, greatest, opening, result, score) =
    each((2520, 2700, "Right.", "Right", 1), (2900, 2320, "Not quite.", "Missed", 0))
  tab = open_at(first_range)
  give_range(tab, least, greatest)
  expect read_verdict(tab).starts_with("{opening} The safe range is 2,320 to 2,900 kPa.")
  open_logbook(tab)
  expect tab.texts(css(".logbook tbody tr"))[0].starts_with("Terrain 1 Range Height {result} ")
  expect tab.is_visible("{score} right out of 1")
}

const fields = css(".input input")

test "on a touch screen, a range's fields show their figures whole, typed or slid" {
  tab = open_by_touch(first_range, each(360, 390, 704))
  control = each("Your", "Slide your")
  tab.type("{control} least safe pressure", "2310")
  tab.type("{control} greatest safe pressure", "4000")
  tab.tap(css(".hint"))
  expect tab.value("Your least safe pressure") == "2310"
  expect tab.value("Your greatest safe pressure") == "4000"
  expect not tab.overflows_horizontally(fields)
}

test "on a touch screen, an estimate's field shows its figure whole, typed or slid" {
  tab = open_by_touch(first_estimate, each(360, 390, 704))
  tab.type(each("Your estimate", "Slide your estimate"), "4000")
  tab.tap(css(".hint"))
  expect tab.value("Your estimate") == "4000" and not tab.overflows_horizontally(fields)
}

test "every field shows the longest figure whole, by touch or mouse, from 360 pixels up" {
  set_time_limit(120s)
  question = each(first_range, first_estimate)
  tab = if each(true, false) { open_by_touch(question, 360) } else { open_at(question) }

  // Digits are all the same width, so no figure is longer than one with a comma.
  for row in 1..=tab.count(fields) {
    tab.type(css(".estimate:nth-of-type({row}) .input input"), "4,000")
  }

  tab.click(css(".hint"))
  expect tab.is_enabled("Check")

  // The layout changes at 705 and 1,056 pixels.
  for width in List.filled_by(20, i => 360 + 80 * i) + [704, 705, 1055, 1056] {
    tab.resize(width, 664)
    expect not tab.overflows_horizontally(fields) and not tab.overflows_horizontally(css("html"))
    expect tab.bounding_boxes(fields).all(box => 0.0 <= box.x <= F64(width) - box.width)
  }
}
