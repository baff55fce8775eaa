import test_tabs { css, open_tab, role }
import ./player { answer, at_second_question, give_range, open_logbook, rank, reopen_terrain }
import ./samples { first_range, question_about }
import ./staging { drill_key, open_at }
import ./stock

with test_tabs

// Its second question is an estimate that doesn't survive rounding, which is no longer dealt.
const first_release: [u8] = embed "golden/first_release.json"

// The last release without ranges saved this, with a ranking open as Terrain 3.
const before_ranges: [u8] = embed "golden/before_ranges.json"

// The last release without psi saved this, with a range answered as Terrain 3.
const before_psi: [u8] = embed "golden/before_psi.json"

test "an empty logbook says what it's for" {
  tab = open_tab("/")
  open_logbook(tab)
  expect tab.has_text(css(".empty"), "will be kept here") and not tab.is_visible("Start over")
}

test "the logbook lists the newest answer first, with the weights that were shown after it" {
  tab = open_tab("/")
  rank(tab, "ABC")
  first = tab.texts(css(".figure")).join(" ")
  tab.click("Next terrain")
  answer(tab)
  second = tab.texts(css(".figure")).join(" ")
  tab.click("Next terrain")
  open_logbook(tab)
  expect first != second
  expect tab.texts(css(".logbook tbody tr"))
    == ["Terrain 2 Estimate Height Right {second}", "Terrain 1 Ranking Height Missed {first}"]
  expect tab.is_visible("1 right out of 2")
}

test "the logbook says when the flow was stopped" {
  tab = open_at(question_about(stock.opener.line.with_flow(false), :rank([5, 11]), :pumping))
  rank(tab, "A")
  open_logbook(tab)
  expect tab.is_visible("Ranking, flow stopped")
}

test "an old terrain opens with the answer that was given, and half an answer waits meanwhile" {
  tab = at_second_question()
  tab.type("Your estimate", "770")
  reopen_terrain(tab, 1)
  expect tab.texts(css("dialog #verdict"))
    == ["Not quite. From highest to lowest, it's B > D > C > A. You said A > B > C > D."]
  expect tab.attribute(css("dialog .ground"), "fill")
    != tab.attribute(css("[hidden] .ground"), "fill")
  expect tab.texts(css("dialog .tag")) == ["A 580", "B 2,720", "C 1,490", "D 2,390"]
  tab.click("Close")
  tab.click(role(:tab, "Drill"))
  expect tab.value("Your estimate") == "770"
}

test "starting over asks first, and then erases everything" {
  tab = at_second_question()
  open_logbook(tab)
  tab.click("Start over")
  tab.click("Cancel")
  expect tab.is_visible("0 right out of 1")
  tab.click("Start over")
  tab.click("Erase")
  tab.reload()
  expect tab.is_visible("Terrain 1") and tab.is_visible("Check") and tab.count(css(".figure")) == 0
}

test "a terrain that's open closes if another tab starts over, and doesn't come back" {
  (first, second) = (at_second_question(), open_tab("/"))
  reopen_terrain(first, 1)
  open_logbook(second)
  second.click("Start over")
  second.click("Erase")
  expect first.count(role(:dialog)) == 0
  rank(second, "ABC")
  expect first.is_visible("0 right out of 1") and first.count(role(:dialog)) == 0
}

test "a drill that the first release saved still opens, with its logbook" {
  tab = open_tab("/")
  tab.store(:local, drill_key, first_release.utf8_lossy())
  tab.reload()
  expect tab.is_visible("Terrain 3")
  open_logbook(tab)
  expect tab.is_visible("1 right out of 2")
  expect tab.texts(css(".logbook tbody tr")) == [
    "Terrain 2 Estimate Friction Right 100% 90% 100%",
    "Terrain 1 Ranking Height Missed 100% 50% 100%",
  ]
}

test "a range's verdict and lesson read the same from the logbook after a reload" {
  (least, greatest, fault) = each(
    (
      2000,
      3100,
      "At 3,100 kPa, stopped, km 12 would have 3,600 kPa, which is 200 over the rating.",
    ),
    (2600, 2900, "2,600 is safe, but gives away 280 kPa."),
  )
  tab = open_at(first_range)
  give_range(tab, least, greatest)
  said = tab.texts(css(".verdict p"))
  expect said[0].ends_with(fault) and said[1].starts_with("Height decides this one. From the inlet")
  tab.reload()
  reopen_terrain(tab, 1)
  expect tab.texts(css("dialog .verdict p")) == said
}

test "a drill from before ranges keeps its ranking and its weights, and has a range sixth" {
  tab = open_tab("/")
  tab.store(:local, drill_key, before_ranges.utf8_lossy())
  tab.reload()
  expect tab.is_visible("Terrain 3") and tab.texts(css(".figure")) == ["0%", "100%", "0%"]
  expect tab.texts(css(".height small")) == ["Inlet", "km 3", "km 7", "km 9", "km 11"]
  for _ in 3..=6 {
    answer(tab)
    tab.click("Next terrain")
  }

  open_logbook(tab)
  expect tab.texts(css(".logbook tbody td:nth-child(2)")).map(it => Text(it.cut(',').0))
    == ["Range", "Estimate", "Ranking", "Ranking", "Estimate", "Ranking"]
  expect tab.texts(css(".logbook tbody tr"))[4..]
    == ["Terrain 2 Estimate Height Missed 0% 100% 0%", "Terrain 1 Ranking Height Missed 0% 100% 0%"]
  expect tab.is_visible("4 right out of 6")
}

test "a drill from before psi opens as it was, with the switch off" {
  tab = open_tab("/")
  tab.store(:local, drill_key, before_psi.utf8_lossy())
  tab.reload()
  expect tab.is_visible("Terrain 3") and not tab.is_checked("Show in psi")
  expect tab.texts(css(".figure")) == ["100%", "40%", "100%"]
  expect tab.texts(css(".whole-line, .verdict p")) == [
    "At the km marks: lowest 300 kPa at km 5, highest 2,170 kPa at km 9. A pump's intake can be lower, and its outlet higher.",
    "Not quite. The safe range is 530 to 1,620 kPa. Km 5 sets the least, flowing, and km 9 sets the greatest, stopped. You said 390 to 1,620 kPa. At 390 kPa, flowing, km 5 would have 160 kPa, which is 140 under the minimum.",
    "Pumping decides this one. From the inlet to km 9, stopped, it adds 1,100 kPa, while everything else adds 1,080 kPa. So the inlet can have at most 1,620 kPa before the rating is passed there.",
  ]
  open_logbook(tab)
  expect tab.texts(css(".logbook tbody tr")) == [
    "Terrain 3 Range Pumping Missed 100% 40% 100%",
    "Terrain 2 Estimate Height Right 100% 100% 100%",
    "Terrain 1 Ranking Height Missed 0% 100% 0%",
  ]
}
