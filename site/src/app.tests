import test_tabs { BoundingBox, BrowserTab, css, open_tab }
import ./player { answer }

with test_tabs

test "the first screen shows every figure that the pressures depend on" {
  tab = open_tab("/")
  expect tab.texts(css(".givens dt")) == ["Inlet", "Water", "Flow"]
  expect tab.texts(css(".givens dd")) == ["2,600 kPa", "10 kPa per m", "280 m³/h"]
  expect tab.texts(css(".height b")) == ["60 m", "250 m", "30 m", "210 m", "100 m"]
  expect tab.texts(css(".height small")) == ["Inlet", "km 3", "km 6", "km 9", "km 11"]
  expect tab.texts(css(".boost")) == ["Pump +600 kPa at km 7.5"]
  expect tab.texts(css(".sections .sr-only")) == ["km 0 to 4:", "km 4 to 9:", "km 9 to 12:"]
  expect tab.texts(css(".sections b")) == ["−40 kPa/km", "−10 kPa/km", "−100 kPa/km"]
}

fn overlap(a: BoundingBox, b: BoundingBox) -> Bool {
  a.x < b.x + b.width and b.x < a.x + a.width and a.y < b.y + b.height and b.y < a.y + a.height
}

fn expect_legible(tab: BrowserTab) {
  expect not tab.overflows_horizontally(css("html"))
  labels = tab.bounding_boxes(css(".picture :is(.height, .boost, .letter, .tag), .sections b"))
  for i, label in labels { expect not labels[..i].any(other => overlap(label, other)) }
}

test "no figure covers another, on a phone or a laptop" {
  set_time_limit(120s)
  tab = open_tab("/")
  tab.set_reduced_motion(true)
  tab.resize(each(360, 1280), 740)
  for _ in 0..10 {
    expect_legible(tab)
    answer(tab)
    expect_legible(tab)
    if tab.count(css(".comparison")) > 0 {
      expect not tab.overflows_horizontally(css(".comparison"))
    }

    tab.click("Next terrain")
  }
}
