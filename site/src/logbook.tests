import test_tabs { css, open_tab, role }
import ./player { answer, at_second_question, give_range, open_logbook, rank, reopen_terrain }
import ./samples { first_range, question_about }
import ./staging { open_at }
import ./stock

with test_tabs

test "an empty logbook says what it's for" {
  tab = open_tab("/")
  open_logbook(tab)
  expect tab.has_text(css(".empty"), "will be kept here") and not tab.is_visible("Start over")
}

test "the logbook lists the newest answer first, with the weights that were shown after it" {
  tab = open_tab("/")
  rank(tab, "ABC")
  first = tab.texts(css(".figure")).join(" ")
  tab.click("Next terrain")
  answer(tab)
  second = tab.texts(css(".figure")).join(" ")
  tab.click("Next terrain")
  open_logbook(tab)
  expect first != second
  expect tab.texts(css(".logbook tbody tr"))
    == ["Terrain 2 Estimate Height Right {second}", "Terrain 1 Ranking Height Missed {first}"]
  expect tab.is_visible("1 right out of 2")
}

test "the logbook says when the flow was stopped" {
  tab = open_at(question_about(stock.opener.line.with_flow(false), :rank([5, 11]), :pumping))
  rank(tab, "A")
  open_logbook(tab)
  expect tab.is_visible("Ranking, flow stopped")
}

test "an old terrain opens with the answer that was given, and half an answer waits meanwhile" {
  tab = at_second_question()
  tab.type("Your estimate", "770")
  reopen_terrain(tab, 1)
  expect tab.texts(css("dialog #verdict"))
    == ["Not quite. From highest to lowest, it's B > D > C > A. You said A > B > C > D."]
  expect tab.attribute(css("dialog .ground"), "fill")
    != tab.attribute(css("[hidden] .ground"), "fill")
  expect tab.texts(css("dialog .tag")) == ["A 580", "B 2,720", "C 1,490", "D 2,390"]
  tab.click("Close")
  tab.click(role(:tab, "Drill"))
  expect tab.value("Your estimate") == "770"
}

test "starting over asks first, and then erases everything" {
  tab = at_second_question()
  open_logbook(tab)
  tab.click("Start over")
  tab.click("Cancel")
  expect tab.is_visible("0 right out of 1")
  tab.click("Start over")
  tab.click("Erase")
  tab.reload()
  expect tab.is_visible("Terrain 1") and tab.is_visible("Check") and tab.count(css(".figure")) == 0
}

test "a terrain that's open closes if another tab starts over, and doesn't come back" {
  (first, second) = (at_second_question(), open_tab("/"))
  reopen_terrain(first, 1)
  open_logbook(second)
  second.click("Start over")
  second.click("Erase")
  expect first.count(role(:dialog)) == 0
  rank(second, "ABC")
  expect first.is_visible("0 right out of 1") and first.count(role(:dialog)) == 0
}

test "a range's verdict and lesson read the same from the logbook after a reload" {
  (least, greatest, fault) = each(
    (
      2000,
      3100,
      "At 3,100 kPa, stopped, km 12 would have 3,600 kPa, which is 200 over the rating.",
    ),
    (2600, 2900, "2,600 is safe, but gives away 280 kPa."),
  )
  tab = open_at(first_range)
  give_range(tab, least, greatest)
  said = tab.texts(css(".verdict p"))
  expect said[0].ends_with(fault) and said[1].starts_with("Height decides this one. From the inlet")
  tab.reload()
  reopen_terrain(tab, 1)
  expect tab.texts(css("dialog .verdict p")) == said
}

test "a range opens from the logbook flowing at its least, whatever was switched on in the drill" {
  tab = open_at(first_range)
  give_range(tab, 2320, 2900)
  switches = ["Greatest safe inlet", "As I see it", "Stop the flow"]
  for switch in switches { tab.click(switch) }
  expect switches.all(switch => tab.is_checked(switch))

  reopen_terrain(tab, 1)
  expect not switches.any(switch => tab.is_checked(switch))
  expect tab.texts(css("dialog .givens div"))[0] == "Inlet 2,320 kPa"
  expect tab.is_visible("How the pressure at km 3 adds up")
  expect tab.texts(css("dialog .ledger b")) == ["2,320", "−1,900", "−120", "300"]
}
