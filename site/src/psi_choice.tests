// When "Show in psi" is offered, and how the choice is remembered. What it then shows is tested
// with each part of the page.
import test_tabs { BrowserTab, css, open_tab, role }
import ./player { after_naive_answer, open_logbook, rank, reopen_terrain }
import ./staging { drill_key, psi_key }

with test_tabs

fn first_answer_in_psi() -> BrowserTab {
  tab = after_naive_answer()
  tab.click("Show in psi")
  tab
}

fn expect_in_psi(tab: BrowserTab) {
  expect tab.is_checked("Show in psi") and tab.has_text(css(".at-km-marks"), " psi at km ")
  expect not tab.screen().contains("kPa")
}

fn expect_asked_in_kpa(tab: BrowserTab) {
  expect tab.is_visible("Check") and tab.count(role(:switch)) == 0
  expect tab.screen().contains("kPa") and not tab.screen().contains("psi")
}

test "with psi on, each kind is asked in kPa and then shown in psi, after a reload too" {
  tab = first_answer_in_psi()
  for _ in 2..=4 {
    tab.click("Next terrain")
    expect_asked_in_kpa(tab)
    player.answer(tab)
    expect tab.texts(css("#verdict b")) == ["Right."]
    expect_in_psi(tab)
  }

  tab.reload()
  expect_in_psi(tab)
}

test "a reload keeps the choice of psi, but puts the flow and the sums back as they opened" {
  tab = open_tab("/")
  rank(tab, "BDC")
  tab.click("Stop the flow")
  tab.click("Show in psi")
  tab.type("Move along the line", "12")
  expect tab.texts(css(".tag")) == ["A 102", "B 421", "C 247", "450"]
  expect tab.texts(css(".ledger b")) == ["377", "−14", "0", "0", "0", "+87", "450"]

  tab.reload()
  expect not tab.is_checked("Stop the flow") and tab.is_checked("Show in psi")
  expect tab.is_visible("How the pressure at A adds up")
  expect tab.texts(css(".ledger b")) == ["377", "−276", "−17", "84"]
}

test "with psi on, an estimate's own column is in kPa until it's checked" {
  tab = first_answer_in_psi()
  tab.click("Next terrain")
  tab.type("Your estimate", "1234")
  expect tab.texts(css(".tag[data-unit=kPa]")) == ["A 1,234?"]
  tab.click("Check")
  expect tab.texts(css(".key .guess")) == ["You: 179"]
}

test "the logbook has the same psi switch as the drill" {
  tab = first_answer_in_psi()
  tab.click("Next terrain")
  player.answer(tab)
  tab.reload()
  reopen_terrain(tab, 1)
  expect_in_psi(tab)
  expect tab.texts(css("dialog .tag")) == ["A 84", "B 394", "C 216", "D 347"]
  tab.click("Show in psi")
  expect tab.texts(css("dialog .tag")) == ["A 580", "B 2,720", "C 1,490", "D 2,390"]
  tab.click("Close")
  tab.click(role(:tab, "Drill"))
  expect not tab.is_checked("Show in psi")
}

test "the choice of psi outlasts starting over" {
  tab = first_answer_in_psi()
  open_logbook(tab)
  tab.click("Start over")
  tab.click("Erase")
  tab.reload()
  expect_asked_in_kpa(tab)
  rank(tab, "ABC")
  expect_in_psi(tab)
}

test "the psi switch leaves the saved drill alone, and the same answers get the same drill" {
  (plain, switched) = (open_tab("/", browser: "plain"), open_tab("/", browser: "switched"))
  for _ in 1..=3 {
    player.answer(plain, height: 50)
    player.answer(switched, height: 50)
    if not switched.is_checked("Show in psi") { switched.click("Show in psi") }
    expect switched.stored(:local, drill_key) == plain.stored(:local, drill_key)
    expect switched.texts(css("#verdict b, aside")) == plain.texts(css("#verdict b, aside"))

    // Each browser draws its own terrain, so both go on with the one that was dealt under psi.
    switched.click("Next terrain")
    plain.store(:local, drill_key, switched.stored(:local, drill_key))
  }
}

test "two tabs share the choice of psi, and one that's switching loses nothing of the other's" {
  (first, second) = (first_answer_in_psi(), open_tab("/"))
  expect_in_psi(second)
  reopen_terrain(second, 1)
  first.click("Next terrain")
  second.click("Show in psi")
  player.answer(first)
  expect not first.is_checked("Show in psi") and second.is_visible("1 right out of 2")
}

test "a damaged choice of psi is off, and costs nothing of the drill" {
  tab = first_answer_in_psi()
  tab.store(:local, psi_key, "tru")
  tab.reload()
  expect not tab.is_checked("Show in psi") and tab.count(role(:alert)) == 0
  tab.click("Show in psi")
  expect_in_psi(tab)
}

test "the psi switch works when the browser can't save it" {
  tab = after_naive_answer()
  tab.set_storage_full(true)
  tab.click("Show in psi")
  expect_in_psi(tab)
}
