// However crowded the picture gets, no label covers another or is cut off.
import test_tabs { BoundingBox, BrowserTab, css, open_tab }
import ./dealer { Kind }
import ./line { Bore, Duty, Effect, Leg, Line, Meters, length }
import ./player { answer, give_estimate, give_range, numbers, open_logbook, pick, rank }
import ./samples { dealt, question_about }
import ./staging { stage }
import ./stock

with test_tabs

fn overlap(a: BoundingBox, b: BoundingBox) -> Bool {
  a.x < b.x + b.width and b.x < a.x + a.width and a.y < b.y + b.height and b.y < a.y + a.height
}

const figures = ".picture :is(.height, .boost, .letter, .place, .tag, .extreme, .pump .fitting)"

// No figure is covered by another, or cut off by the picture's top or sides.
fn expect_legible(tab: BrowserTab) {
  expect not tab.overflows_horizontally(css("html"))
  picture = tab.bounding_box(css(".picture"))
  labels = tab.bounding_boxes(css("{figures}, .key li, .sections b, .heights b"))
  for i, label in labels {
    expect not labels[..i].any(other => overlap(label, other))
    expect label.y >= picture.y and label.x >= picture.x
    expect label.x + label.width <= picture.x + picture.width
  }
}

test "no figure covers another, on a phone or a laptop" {
  set_time_limit(120s)
  tab = open_tab("/")
  tab.set_reduced_motion(true)
  tab.resize(each(360, 1280), 740)
  for _ in 0..10 {
    expect_legible(tab)
    answer(tab)
    expect_legible(tab)
    if tab.count(css(".comparison")) > 0 {
      expect not tab.overflows_horizontally(css(".comparison"))
    }

    tab.click("Next terrain")
  }
}

test "nothing that the learner places covers a figure, at any reading or kilometer" {
  set_time_limit(240s)
  tab = open_tab("/")
  tab.set_reduced_motion(true)

  // The labels are at their most crowded just where the layout changes, at 705 and 1,056 pixels.
  width = each(360, 705, 1056)
  tab.resize(width, 640)
  for round in 0..6 {
    kind: Kind = if round % 2 == 0 { :rank } else { :estimate }
    question = dealt(kind, Effect.all[round % 3], width + round, percent: 60)
    stage(tab, question)
    if kind == :rank {
      pick(tab, "ABCD")
    } else {
      near = min(question.line.pressure(question.marks()[0]) + 150, 4000)
      tab.type("Your estimate", "{[0, near, 4000][round / 2]}")
    }

    expect_legible(tab)
    tab.click("Check")
    tab.click("As I see it")
    for km in 0..=length {
      tab.type("Move along the line", "{km}")
      expect_legible(tab)
      expect numbers(tab.texts(css(".probed .tag"))[0]) == [question.line.pressure(km)]
    }

    tab.click("Stop the flow")
    expect_legible(tab)
  }
}

test "no figure covers another on a range, at either end, flowing or stopped" {
  set_time_limit(240s)
  tab = open_tab("/")
  tab.set_reduced_motion(true)
  width = each(360, 705, 1056)
  tab.resize(width, 640)
  for effect in Effect.all {
    stage(tab, dealt(:range, effect, width))
    expect_legible(tab)
    give_range(tab, 4000, 0)
    tab.click("As I see it")
    for km in 0..=length {
      tab.type("Move along the line", "{km}")
      expect_legible(tab)
      tab.click(if km % 2 == 0 { "Greatest safe inlet" } else { "Stop the flow" })
      expect_legible(tab)
    }
  }
}

test "no figure covers another in psi, after any kind of question or in the logbook" {
  set_time_limit(120s)
  tab = open_tab("/")
  tab.set_reduced_motion(true)
  tab.resize(each(360, 705, 1056), 640)
  for round in 0..3 {
    if round > 0 { tab.click("Next terrain") }
    answer(tab, height: 0)
    if round == 0 { tab.click("Show in psi") }
    tab.click("As I see it")
    expect_legible(tab)
    tab.click("Stop the flow")
    expect_legible(tab)
  }

  open_logbook(tab)
  for number in 1..=3 {
    tab.click("Terrain {number}")
    expect_legible(tab)
    expect not tab.overflows_horizontally(css("dialog"))
    tab.click("Close")
  }
}

test "a rate in psi fits under the shortest sections, whichever are side by side" {
  tab = open_phone()
  duty = each(Duty.light, Duty.normal, Duty.heavy)
  bores: List<Bore> = [:narrow, :medium, :wide, :narrow]
  legs = List.filled_by(length, km => Leg { height: 0, bore: bores[km / 3] })
  line = Line { liquid: :crude, duty, inlet_pressure: 2000, inlet_height: 0, legs }
  stage(tab, question_about(line, :estimate(11), :friction))
  answer(tab)
  tab.click("Show in psi")
  expect_legible(tab)
  sections = tab.bounding_boxes(css(".sections li"))
  for i, label in tab.bounding_boxes(css(".sections b")) { expect label.width <= sections[i].width }
}

// The pump stands at km 5.5, on a leg from one of these heights to the other. The liquid is the
// heaviest and its pressure the least that's allowed, so the readings stand close to the pipe.
fn line_with_pump(from: Meters, to: Meters) -> Line {
  legs = List.filled_by(length, km => Leg {
    height: if km < 5 { from } else { to },
    bore: if km < 4 { :narrow } else { :wide },
    pump: if km == 5 { 400 } else { 0 },
  })

  inlet_pressure = 510 + 12 * max(0, to - from)
  Line { liquid: :brine, duty: :light, inlet_pressure, inlet_height: from, legs }
}

test "a pump's icon shows beside a marked point, uphill or down" {
  set_time_limit(120s)
  tab = open_tab("/")
  tab.set_reduced_motion(true)
  tab.resize(each(360, 720, 1280), 640)
  for (from, to) in [(10, 170), (10, 90), (10, 10), (90, 10), (170, 10)] {
    line = line_with_pump(from, to)
    for km in 5..=6 {
      stage(tab, question_about(line, :estimate(km), :friction))
      expect_legible(tab)
      tab.type("Your estimate", "{line.pressure(km)}")
      expect_legible(tab)
      tab.click("Check")
      expect_legible(tab)
    }
  }
}

fn expect_apart(tab: BrowserTab, these: Str, those: Str) {
  others = tab.bounding_boxes(css(those))
  for box in tab.bounding_boxes(css(these)) { expect not others.any(other => overlap(box, other)) }
}

fn open_phone() -> BrowserTab {
  tab = open_tab("/")
  tab.set_reduced_motion(true)
  tab.resize(360, 740)
  tab
}

test "a reading at the far end is whole, and doesn't cover the one beside it" {
  tab = open_phone()
  rank(tab, "ABC")
  tab.type("Move along the line", "12")
  expect tab.texts(css(".probed .tag")) == ["2,590"]
  expect_apart(tab, ".probed .tag", ".standpipe:not(.probed) .tag")
  (tag, picture) = (tab.bounding_box(css(".probed .tag")), tab.bounding_box(css(".picture")))
  expect tag.x + tag.width <= picture.x + picture.width
}

test "the figure for a low estimate doesn't cover a pump's icon" {
  tab = open_phone()
  stage(tab, question_about(line_with_pump(10, 10), :estimate(3), :friction))
  give_estimate(tab, 0)
  expect tab.texts(css(".key .guess")) == ["You: 0"]
  expect_apart(tab, ".key .guess", ".pump .fitting")
}

test "a high reading doesn't cover the key" {
  tab = open_phone()
  stage(tab, question_about(Line { ..stock.opener.line, inlet_pressure: 3400 }, :rank([6, 9])))
  rank(tab, "A")
  tab.click("As I see it")
  tab.type("Move along the line", "8")
  expect_apart(tab, ".tag, .extreme", ".key li")
}
