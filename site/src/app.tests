import test_tabs { css, open_tab }

with test_tabs

test "the first screen shows every figure that the pressures depend on" {
  tab = open_tab("/")
  expect tab.texts(css(".givens dt")) == ["Inlet", "Water", "Flow"]
  expect tab.texts(css(".givens dd")) == ["2,600 kPa", "10 kPa per m", "280 m³/h"]
  expect tab.texts(css(".height b")) == ["60 m", "250 m", "30 m", "210 m", "100 m"]
  expect tab.texts(css(".height small")) == ["Inlet", "km 3", "km 6", "km 9", "km 11"]
  expect tab.texts(css(".boost")) == ["Pump +600 kPa at km 7.5"]
  expect tab.texts(css(".sections .sr-only")) == ["km 0 to 4:", "km 4 to 9:", "km 9 to 12:"]
  expect tab.texts(css(".sections b")) == ["−40 kPa/km", "−10 kPa/km", "−100 kPa/km"]
}
