import test_tabs { BrowserTab, css, wait }
import ./line { Effect, Leg, Liquid }
import ./player { after_naive_answer, answer, give_estimate, numbers, rank, read_verdict }
import ./samples { dealt, question_about }
import ./staging { open_at }
import ./stock

with test_tabs

fn ledger_figures(tab: BrowserTab) -> List<Int> {
  tab.texts(css(".ledger b"))
    .map(text => numbers(text)[0] * if text.starts_with("−") { -1 } else { 1 })
}

test "the sums begin with the lowest point, and follow the slider" {
  tab = after_naive_answer()
  expect tab.is_visible("How the pressure at A adds up")
    and ledger_figures(tab) == [2600, -1900, -120, 580]
  tab.type("Move along the line", "11")
  expect tab.texts(css(".ledger li")) == [
    "At the inlet 2,600",
    "40 m higher × 10 −400",
    "4 km of 300 mm pipe × 40 −160",
    "5 km of 400 mm pipe × 10 −50",
    "2 km of 250 mm pipe × 100 −200",
    "Pump at km 7.5 +600",
    "At km 11, in kPa 2,390",
  ]
}

test "the height's words and its figure use the liquid's own weight" {
  (liquid, given, climb, descent) = each(
    (Liquid.diesel, ["Diesel", "8"], "190 m higher × 8 −1,520", "30 m lower × 8 +240"),
    (Liquid.crude, ["Crude oil", "9"], "190 m higher × 9 −1,710", "30 m lower × 9 +270"),
    (Liquid.brine, ["Brine", "12"], "190 m higher × 12 −2,280", "30 m lower × 12 +360"),
  )
  line = Line {
    ..stock.opener.line,
    liquid,
    inlet_pressure: if liquid == :brine { 2700 } else { 2400 },
  }

  tab = open_at(question_about(line, :rank([3, 6])))
  expect tab.texts(css(".givens div"))[1] == "{given[0]} {given[1]} kPa per m of height"
  rank(tab, "A")
  expect tab.texts(css(".ledger .effect-height")) == [climb]
  tab.type("Move along the line", "6")
  expect tab.texts(css(".ledger .effect-height")) == [descent]
  tab.type("Move along the line", "0")
  expect tab.texts(css(".ledger .effect-height")) == ["Level with the inlet 0"]
}

test "each bar of the sums starts where the last one ended" {
  tab = after_naive_answer()
  wait(1s)
  bars = tab.bounding_boxes(css(".step"))
  kpa_per_pixel = 2600.0 / bars[0].width
  for i, (low, high) in [(0.0, 2600.0), (700.0, 2600.0), (580.0, 700.0), (0.0, 580.0)] {
    expect ((bars[i].x - bars[0].x) * kpa_per_pixel).is_near(low, 10.0)
    expect (bars[i].width * kpa_per_pixel).is_near(high - low, 10.0)
  }
}

test "the bars stay on their tracks when the running total dips below nothing" {
  // By km 11, friction has taken 2,200 kPa from the inlet's 800, and the pump is listed last.
  var legs = List.filled(length, Leg { height: 0, bore: :narrow })
  legs[1].pump = 2400
  line = Line { liquid: :water, duty: :heavy, inlet_pressure: 800, inlet_height: 0, legs }
  tab = open_at(question_about(line, :estimate(11), :pumping))
  give_estimate(tab, 0)
  wait(1s)
  expect ledger_figures(tab) == [800, 0, -2200, 2400, 1000]
  track = tab.bounding_box(css(".ledger .effect-friction .track"))
  expect tab.bounding_box(css(".ledger .effect-friction .step")).x.is_near(track.x, 1.0)
}

test "pressing on the picture reads the pressure at the nearest kilometer" {
  tab = after_naive_answer()
  tick = tab.bounding_box(css(".ruler span", text: "5"))
  tab.point_at(css(".readings"), tick.x - tab.bounding_box(css(".readings")).x + 12.0, 80.0)
  tab.pointer_down()
  tab.pointer_up()
  expect tab.is_visible("How the pressure at km 5 adds up")
  expect tab.texts(css(".probed .tag")) == ["2,130"]
}

test "with the flow stopped, every pipe is listed as taking nothing" {
  tab = after_naive_answer()
  tab.click("Stop the flow")
  tab.type("Move along the line", "6")
  expect ledger_figures(tab) == [2600, 300, 0, 0, 2900]
  expect tab.is_visible("30 m lower × 10") and tab.is_visible("4 km of 300 mm pipe, no flow")
  expect tab.texts(css("td .effect-friction")) == ["0", "0", "0", "0"]
  expect tab.texts(css("tbody td:last-child")) == ["700", "2,900", "1,700", "2,800"]
}

test "the table has each point's gains and losses, and sorts into the right answer" {
  tab = after_naive_answer()
  expect tab.texts(css("tbody tr")) == [
    "A 2,600 −1,900 −120 0 580",
    "B 2,600 +300 −180 0 2,720",
    "C 2,600 −1,500 −210 +600 1,490",
    "D 2,600 −400 −410 +600 2,390",
  ]
  tab.click("Pressure")
  expect tab.texts(css("tbody td:first-child")) == ["A", "C", "D", "B"]
}

test "on invented terrain, the listed figures add up to the reading at every kilometer" {
  set_time_limit(120s)
  tab = after_naive_answer()
  for _ in 0..4 {
    tab.click("Next terrain")
    answer(tab)
    for km in 0..=12 {
      tab.type("Move along the line", "{km}")
      var listed = ledger_figures(tab)
      total = listed.pop() else panic("nothing is listed")
      expect listed.sum() == total and numbers(tab.texts(css(".probed .tag"))[0]) == [total]
      for row in tab.texts(css(".ledger li")).filter(text => text.contains("×")) {
        // Such a row begins with meters or kilometers, and ends with a rate and their product.
        figures = numbers(row)
        expect figures[0] * figures[figures.size - 2] == figures[figures.size - 1]
      }
    }
  }
}

test "in psi, the sums have rates with decimals, and whole figures that add up" {
  tab = after_naive_answer()
  tab.click("Show in psi")
  tab.type("Move along the line", "2")
  expect ledger_figures(tab) == [377, -203, -12, 162]
  tab.type("Move along the line", "11")
  expect tab.texts(css(".ledger li")) == [
    "At the inlet 377",
    "40 m higher × 1.45 −58",
    "4 km of 300 mm pipe × 5.8 −23",
    "5 km of 400 mm pipe × 1.45 −7",
    "2 km of 250 mm pipe × 14.5 −29",
    "Pump at km 7.5 +87",
    "At km 11, in psi 347",
  ]
  tab.click("Stop the flow")
  tab.type("Move along the line", "8")
  expect ledger_figures(tab) == [377, -145, 0, 0, 87, 319]
}

test "in psi, the points side by side add up, even where the nearest figures wouldn't" {
  // At B, the nearest figure for height would be +44.
  tab = after_naive_answer()
  tab.click("Show in psi")
  expect tab.is_visible("The points side by side, in psi")
  expect tab.texts(css("tbody tr")) == [
    "A 377 −276 −17 0 84",
    "B 377 +43 −26 0 394",
    "C 377 −218 −30 +87 216",
    "D 377 −58 −59 +87 347",
  ]
  tab.type("Move along the line", "6")
  expect ledger_figures(tab) == [377, 43, -23, -3, 394]
}

test "on invented terrain, the listed psi add up, each less than 1 from its figure in kPa" {
  set_time_limit(120s)
  tab = after_naive_answer()
  for _ in 0..3 {
    tab.click("Next terrain")
    answer(tab)
    for km in 0..=12 by 2 {
      tab.type("Move along the line", "{km}")
      in_kpa = ledger_figures(tab)
      tab.click("Show in psi")
      var listed = ledger_figures(tab)
      for i, kpa in in_kpa { expect (F64(listed[i]) - F64(kpa) / 6.895).abs() < 1.0 }
      total = listed.pop() else panic("nothing is listed")
      expect listed.sum() == total and numbers(tab.texts(css(".probed .tag"))[0]) == [total]
      tab.click("Show in psi")
    }
  }
}

// The first number in each match.
fn figures_in(tab: BrowserTab, selector: Str) -> List<Int> {
  tab.texts(css(selector)).filter_map(text => numbers(text).first())
}

test "on invented ranges, the psi add up from a safe inlet, and no reading is past a limit" {
  set_time_limit(120s)
  seed = each(0..6)
  tab = open_at(dealt(:range, Effect.all[seed % 3], seed))
  answer(tab)
  [least, greatest, low_km, high_km] = numbers(read_verdict(tab)) else panic("it isn't right")
  rating = figures_in(tab, ".key .rating")[0]
  for switch in ["Stop the flow", "Greatest safe inlet", "Stop the flow", "Greatest safe inlet"] {
    tab.click(switch)
    for km in [low_km, high_km] {
      tab.type("Move along the line", "{km}")
      in_kpa = ledger_figures(tab)
      tab.click("Show in psi")
      [minimum, most] = figures_in(tab, ".key li") else panic("it has two limits")
      expect 6895 * minimum >= 300_000 and 6895 * most <= 1000 * rating

      var listed = ledger_figures(tab)
      for i, kpa in in_kpa { expect (6895 * listed[i] - 1000 * kpa).abs() < 6895 }
      total = listed.pop() else panic("nothing is listed")
      expect listed.sum() == total and figures_in(tab, ".probed .tag") == [total]
      expect 1000 * least <= 6895 * listed[0] <= 1000 * greatest

      givens = figures_in(tab, ".givens dd")
      expect givens[0] == listed[0] and givens[givens.size - 2..] == [minimum, most]
      extremes = numbers(tab.texts(css(".at-km-marks"))[0])
      expect (figures_in(tab, ".tag") + [extremes[0], extremes[2]]).all(it => minimum <= it <= most)
      tab.click("Show in psi")
    }
  }
}
