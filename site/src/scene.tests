import test_tabs { css, open_tab, wait }
import ./line { Leg }
import ./measure { drawn, km_at, meters_at, passes_through }
import ./player { rank }
import ./samples { question_about }
import ./staging { open_at }
import ./stock

with test_tabs

test "each size of pipe is drawn over its own stretch of the hills" {
  tab = open_tab("/")
  expect passes_through(tab, ".pipe.medium") == "0:60.0 1:110.0 2:200.0 3:250.0 4:200.0"
  expect passes_through(tab, ".pipe.wide") == "4:200.0 5:90.0 6:30.0 7:70.0 8:160.0 9:210.0"
  expect passes_through(tab, ".pipe.narrow") == "9:210.0 10:170.0 11:100.0 12:70.0"
}

test "the sections, the pump and the flags line up with the ruler" {
  tab = open_tab("/")
  sections = tab.bounding_boxes(css(".sections li"))
  expect sections.map(box => km_at(tab, box.x + box.width)) == [4.0, 9.0, 12.0]
  expect km_at(tab, sections[0].x) == 0.0

  pump = tab.bounding_box(css(".pump"))
  expect km_at(tab, pump.x) == 7.5 and 70.0 < meters_at(tab, pump.y) < 160.0

  poles = tab.bounding_boxes(css(".flagpole"))
  expect poles.map(box => km_at(tab, box.x)) == [3.0, 6.0, 9.0, 11.0]
  expect poles.map(box => meters_at(tab, box.y + box.height).round()) == [250.0, 30.0, 210.0, 100.0]
}

test "a line shows its own flow and pipes, and what they'd lose if it's stopped" {
  (is_flowing, flow, note) = each((true, "400 m³/h", ""), (false, "Stopped", " if flowing"))
  tab = open_at(question_about(stock.estimates[0].line.with_flow(is_flowing), :estimate(9)))
  expect tab.texts(css(".flow-rate dd")) == [flow]
  expect tab.texts(css(".sections li")) == [
    "km 0 to 6: 250 mm pipe −200 kPa/km{note}",
    "km 6 to 9: 400 mm pipe −20 kPa/km{note}",
    "km 9 to 12: 300 mm pipe −80 kPa/km{note}",
  ]
}

test "a pressure line at the ceiling is in the picture, and so are its readings" {
  // The inlet's 2,600 kPa would lift the water 260 m above its own 200 m.
  legs = List.filled_by(length, km => Leg { height: 190 - 10 * km, bore: :wide })
  line = Line { liquid: :water, duty: :light, inlet_pressure: 2600, inlet_height: 200, legs }
  tab = open_at(question_about(line, :rank([2, 11])))
  tab.resize(each(360, 1280), 740)
  rank(tab, "A")
  tab.click("Stop the flow")
  wait(2s)
  expect drawn(tab, "path.true") == List.filled_by(13, km => "{km}:460.0")
  for box in tab.bounding_boxes(css(".standpipe")) {
    expect meters_at(tab, box.y).is_near(460.0, 2.0)
  }

  top = tab.bounding_box(css(".picture")).y
  expect tab.count(css(".tag")) == 2
  expect tab.bounding_boxes(css(".tag, .extreme")).all(box => box.y >= top)
}
