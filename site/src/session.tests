// Saving the drill: reloads, two tabs, damaged or full storage, and what earlier releases saved.
import json
import test_tabs { css, open_tab, role }
import ./player {
  at_second_question, give_estimate, open_logbook, pick, rank, read_line, read_verdict,
}
import ./staging { drill_key, saved_text }
import ./stock

with test_tabs

test "a reload keeps the question, and doesn't give a second try at it" {
  tab = at_second_question()
  before = read_line(tab)
  tab.reload()
  expect read_line(tab) == before
  give_estimate(tab, 0)
  tab.reload()
  expect tab.is_visible("Next terrain") and not tab.is_visible("Check")
}

test "two tabs share one drill" {
  (first, second) = (open_tab("/"), open_tab("/"))
  pick(second, "DC")
  rank(first, "ABC")
  expect read_verdict(second) == read_verdict(first) and read_verdict(first) != ""
  second.click("Next terrain")
  expect first.is_visible("Terrain 2") and read_line(first) == read_line(second)
}

test "when two tabs answer at the same time, only the first answer counts" {
  tab = open_tab("/")
  pick(tab, "BDC")

  // The other tab's answer is saved, but this one presses Check before it has heard.
  var other = Drill()
  other.answer(stock.opener, :order([3, 6, 9, 11]))
  tab.store(:local, drill_key, json.encode(other), is_heard: false)
  tab.click("Check")
  expect read_verdict(tab).ends_with("You said A > B > C > D.")
  expect tab.stored(:local, drill_key) == json.encode(other)
}

test "a damaged save gives a fresh drill, and says so" {
  tab = at_second_question()
  intact = saved_text(tab)
  damaged = each(Text("\{"), intact.replace(`"inlet_pressure":2600`, `"inlet_pressure":5`))
  expect damaged != intact
  tab.store(:local, drill_key, damaged)
  tab.reload()
  expect tab.is_visible("Terrain 1") and tab.has_text(role(:alert), "couldn't be read")
  rank(tab, "ABC")
  expect tab.is_visible("Next terrain") and tab.count(role(:alert)) == 0
}

test "wherever a save is damaged, it opens with its logbook, or is reported and kept" {
  set_time_limit(120s)
  tab = at_second_question()
  intact = saved_text(tab)
  at = intact.size * each(0..40) / 40
  damaged = "{intact[..at]}{intact[at + 1..]}"
  tab.store(:local, drill_key, damaged)
  tab.reload()
  if tab.count(css(".figure")) == 3 {
    expect tab.count(role(:alert)) == 0
  } else {
    expect tab.has_text(role(:alert), "couldn't be read")
    rank(tab, "ABC")
    expect tab.stored(:local, "{drill_key}.unread") == damaged
  }
}

test "the drill goes on when the browser can't save it" {
  tab = open_tab("/")
  tab.set_storage_full(true)
  rank(tab, "ABC")
  tab.click("Next terrain")
  expect tab.is_visible("Terrain 2")
}

// Its second question is an estimate that doesn't survive rounding, which is no longer dealt.
const first_release: [u8] = embed "golden/first_release.json"

test "a drill that the first release saved still opens, with its logbook" {
  tab = open_tab("/")
  tab.store(:local, drill_key, first_release.utf8_lossy())
  tab.reload()
  expect tab.is_visible("Terrain 3")
  open_logbook(tab)
  expect tab.is_visible("1 right out of 2")
  expect tab.texts(css(".logbook tbody tr")) == [
    "Terrain 2 Estimate Friction Right 100% 90% 100%",
    "Terrain 1 Ranking Height Missed 100% 50% 100%",
  ]
}

// The last release without ranges saved this, with a ranking open as Terrain 3.
const before_ranges: [u8] = embed "golden/before_ranges.json"

test "a drill from before ranges keeps its ranking and its weights, and has a range sixth" {
  tab = open_tab("/")
  tab.store(:local, drill_key, before_ranges.utf8_lossy())
  tab.reload()
  expect tab.is_visible("Terrain 3") and tab.texts(css(".figure")) == ["0%", "100%", "0%"]
  expect tab.texts(css(".height small")) == ["Inlet", "km 3", "km 7", "km 9", "km 11"]
  for _ in 3..=6 {
    player.answer(tab)
    tab.click("Next terrain")
  }

  open_logbook(tab)
  expect tab.texts(css(".logbook tbody td:nth-child(2)")).map(it => Text(it.cut(',').0))
    == ["Range", "Estimate", "Ranking", "Ranking", "Estimate", "Ranking"]
  expect tab.texts(css(".logbook tbody tr"))[4..]
    == ["Terrain 2 Estimate Height Missed 0% 100% 0%", "Terrain 1 Ranking Height Missed 0% 100% 0%"]
  expect tab.is_visible("4 right out of 6")
}

// The last release without psi saved this, with a range answered as Terrain 3.
const before_psi: [u8] = embed "golden/before_psi.json"

test "a drill from before psi opens as it was, with the switch off" {
  tab = open_tab("/")
  tab.store(:local, drill_key, before_psi.utf8_lossy())
  tab.reload()
  expect tab.is_visible("Terrain 3") and not tab.is_checked("Show in psi")
  expect tab.texts(css(".figure")) == ["100%", "40%", "100%"]
  expect tab.texts(css(".at-km-marks, .verdict p")) == [
    "At the km marks: lowest 300 kPa at km 5, highest 2,170 kPa at km 9. A pump's intake can be lower, and its outlet higher.",
    "Not quite. The safe range is 530 to 1,620 kPa. Km 5 sets the least, flowing, and km 9 sets the greatest, stopped. You said 390 to 1,620 kPa. At 390 kPa, flowing, km 5 would have 160 kPa, which is 140 under the minimum.",
    "Pumping decides this one. From the inlet to km 9, stopped, it adds 1,100 kPa, while everything else adds 1,080 kPa. So the inlet can have at most 1,620 kPa before the rating is passed there.",
  ]
  open_logbook(tab)
  expect tab.texts(css(".logbook tbody tr")) == [
    "Terrain 3 Range Pumping Missed 100% 40% 100%",
    "Terrain 2 Estimate Height Right 100% 100% 100%",
    "Terrain 1 Ranking Height Missed 0% 100% 0%",
  ]
}
