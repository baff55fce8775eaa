import test_tabs { BrowserTab, css, open_tab }
import ./measure { drawn, km_at, meters_at }

with test_tabs

// A curve has two control points between each pair of points that it passes through.
fn passes_through(tab: BrowserTab, selector: Str) -> Text {
  points = drawn(tab, selector)
  List.filled_by(points.size / 3 + 1, i => points[3 * i]).join(" ")
}

test "each size of pipe is drawn over its own stretch of the hills" {
  tab = open_tab("/")
  expect passes_through(tab, ".pipe.medium") == "0:60.0 1:110.0 2:200.0 3:250.0 4:200.0"
  expect passes_through(tab, ".pipe.wide") == "4:200.0 5:90.0 6:30.0 7:70.0 8:160.0 9:210.0"
  expect passes_through(tab, ".pipe.narrow") == "9:210.0 10:170.0 11:100.0 12:70.0"
}

test "the sections, the pump and the flags line up with the ruler" {
  tab = open_tab("/")
  sections = tab.bounding_boxes(css(".sections li"))
  expect sections.map(box => km_at(tab, box.x + box.width)) == [4.0, 9.0, 12.0]
  expect km_at(tab, sections[0].x) == 0.0

  pump = tab.bounding_box(css(".pump"))
  expect km_at(tab, pump.x) == 7.5 and 70.0 < meters_at(tab, pump.y) < 160.0

  poles = tab.bounding_boxes(css(".flagpole"))
  expect poles.map(box => km_at(tab, box.x)) == [3.0, 6.0, 9.0, 11.0]
  expect poles.map(box => meters_at(tab, box.y + box.height).round()) == [250.0, 30.0, 210.0, 100.0]
}
