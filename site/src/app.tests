import test_tabs { css, open_tab, role }
import ./player { at_second_question, rank, read_lesson, read_verdict }

with test_tabs

test "the first screen shows every figure that the pressures depend on" {
  tab = open_tab("/")
  expect tab.texts(css(".givens dt")) == ["Inlet", "Water", "Flow"]
  expect tab.texts(css(".givens dd")) == ["2,600 kPa", "10 kPa per m of height", "280 m³/h"]
  expect tab.texts(css(".height b")) == ["60 m", "250 m", "30 m", "210 m", "100 m"]
  expect tab.texts(css(".height small")) == ["Inlet", "km 3", "km 6", "km 9", "km 11"]
  expect tab.texts(css(".boost")) == ["Pump +600 kPa at km 7.5"]
  expect tab.texts(css(".sections .sr-only")) == ["km 0 to 4:", "km 4 to 9:", "km 9 to 12:"]
  expect tab.texts(css(".sections b")) == ["−40 kPa/km", "−10 kPa/km", "−100 kPa/km"]
}

test "Terrain 1 goes as README.md says it does" {
  tab = open_tab("/")
  rank(tab, "BDC")
  expect read_verdict(tab) == "Right. From highest to lowest, it's B > D > C > A."
  expect read_lesson(tab)
    == "Height decides this one. From A to B it adds 2,200 kPa, while everything else takes away 60 kPa."
  expect tab.texts(css(".tag")) == ["A 580", "B 2,720", "C 1,490", "D 2,390"]

  tab.click(css(".tag", text: "D 2,390"))
  expect tab.is_visible("How the pressure at D adds up")
  expect tab.texts(css(".ledger b")) == ["2,600", "−400", "−160", "−50", "−200", "+600", "2,390"]
}

test "the help opens over a half-made ranking, and leaves it as it was" {
  tab = open_tab("/")
  tab.click("Point C")
  tab.click("How it works")
  expect tab.has_text(role(:dialog), "at least 150 kPa apart")
  expect tab.has_text(role(:dialog), "at least 300 kPa and at most the pipe's rating")
  expect tab.has_text(role(:dialog), "up to 200 kPa inside it")
  expect tab.has_text(role(:dialog), "“Show in psi” gives")
  expect tab.has_text(role(:dialog), "6.895 kPa to the psi")
  expect tab.has_text(role(:dialog), "your last 16 answers")
  expect tab.has_text(role(:dialog), "If any share is 80% or less")
  tab.press("escape")
  expect tab.count(role(:dialog)) == 0 and tab.texts(css(".lineup .letter")) == ["C", "A", "B", "D"]
}

test "a whole round can be played from the keyboard" {
  tab = open_tab("/")
  for letter in ["B", "D", "C"] { tab.press_in("Point {letter}", "enter") }
  tab.press_in("Check", "enter")
  expect tab.has_text(css("#verdict"), "Right.")
  tab.press("tab")
  tab.press("enter")
  expect tab.is_visible("Terrain 2") and tab.is_focused(css("#prompt"))
}

test "no string of clicks, keys and reloads breaks the page" {
  set_time_limit(120s)
  tab = at_second_question()
  tab.run_random_steps(120)
}
