import test_tabs { BoundingBox, BrowserTab, css, open_tab, role, wait }
import ./measure { drawn, meters_at, passes_through }
import ./player {
  after_naive_answer, answer, at_second_question, give_estimate, give_range, pick, rank,
  read_lesson, read_line, read_marks, read_verdict, reopen_terrain,
}
import ./samples {
  exactly, first_estimate, first_range, flow_sentence, gentler_range, question_about, stop_sentence,
}
import ./staging { open_at, stage, stage_weights }
import ./stock
import ./weights { Weight, Weights }

with test_tabs

test "the readings and the pressure line appear only after an answer" {
  tab = open_tab("/")
  expect tab.count(css(".tag")) == 0 and tab.count(css(".grade")) == 0
  rank(tab, "ABC")
  expect tab.count(css(".grade")) == 1
  expect tab.texts(css(".top")) == ["lowest A 580", "highest B 2,720", "C 1,490", "D 2,390"]
  expect tab.texts(css(".lesson")) == [
    "Height decides this one. From A to B it adds 2,200 kPa, while everything else takes away 60 kPa.",
  ]
}

test "the pressure line slopes by each pipe's friction, and steps up at the pump" {
  expect drawn(after_naive_answer(), "path.true") == [
    "0:320.0", "1:316.0", "2:312.0", "3:308.0", "4:304.0", "5:303.0", "6:302.0", "7:301.0",
    "7.5:300.5", "7.5:360.5", "8:360.0", "9:359.0", "10:349.0", "11:339.0", "12:329.0",
  ]
}

test "each standpipe reaches from the pipe to the pressure line" {
  tab = after_naive_answer()
  wait(2s)
  ends = [(250.0, 308.0), (30.0, 302.0), (210.0, 359.0), (100.0, 339.0)]
  expect tab.count(css(".standpipe")) == 4
  for i, box in tab.bounding_boxes(css(".standpipe")) {
    expect meters_at(tab, box.y + box.height).is_near(ends[i].0, 2.0)
    expect meters_at(tab, box.y).is_near(ends[i].1, 2.0)
  }
}

test "a column's height allows for the liquid's weight, for a guess as for the truth" {
  tab = at_second_question()
  while read_line(tab).weight == 10 or read_marks(tab).size != 1 {
    answer(tab)
    tab.click("Next terrain")
  }

  (line, mark) = (read_line(tab), read_marks(tab)[0])
  truth = F64(mark.height) + F64(line.pressure(mark)) / F64(line.weight)
  tab.type("Your estimate", "{line.pressure(mark) - 250}")
  wait(1s)
  column = tab.bounding_box(css(".standpipe.guess"))
  expect meters_at(tab, column.y).is_near(truth - 250.0 / F64(line.weight), 2.0)
  tab.click("Check")
  wait(2s)
  guess = tab.bounding_box(css(".guess-mark"))
  expect meters_at(tab, tab.bounding_box(css(".standpipe")).y).is_near(truth, 2.0)
  expect meters_at(tab, guess.y + guess.height / 2.0).is_near(truth - 250.0 / F64(line.weight), 2.0)
}

test "stopping the flow levels the line and gives back what friction took" {
  tab = after_naive_answer()
  tab.click("Stop the flow")
  expect tab.texts(css(".top")) == ["A 700", "B 2,900", "C 1,700", "D 2,800"]
  heights = drawn(tab, "path.true").map(corner => Text(corner.cut(':').1 else ""))
  expect heights == List.filled(9, Text("320.0")) + List.filled(6, Text("380.0"))
  expect tab.is_visible("Stopped") and tab.has_text(css(".lesson"), "That was with the flow on.")

  tab.click("Next terrain")
  expect not tab.is_visible("Stopped")
}

test "a stopped line can be started, and the estimate is then put away" {
  // The pump's 600 kPa lifts diesel by 75 m.
  line = Line { ..stock.opener.line, liquid: :diesel, inlet_pressure: 2400, is_flowing: false }
  tab = open_at(question_about(line, :estimate(9)))
  give_estimate(tab, 1234)
  expect tab.is_checked("Stop the flow") and tab.texts(css(".top")) == ["A 1,800"]
  expect drawn(tab, "path.true")[7..11] == ["7:360.0", "7.5:360.0", "7.5:435.0", "8:435.0"]
  expect tab.count(css(".guess-mark")) == 1

  tab.click("Stop the flow")
  expect tab.texts(css(".top")) == ["A 1,590"] and tab.count(css(".guess-mark, .key .guess")) == 0
  expect tab.has_text(css(".lesson"), "That was with the flow stopped. Now it's on")
}

test "someone who ignores height is shown a line that follows the hills" {
  tab = after_naive_answer()
  expect tab.count(css("path.expected")) == 0
  tab.click("As I see it")
  corners = drawn(tab, "path.expected")
  expect [corners[0], corners[3], corners[6]] == ["0:320.0", "3:498.0", "6:272.0"]
}

test "the learner's own line counts each effect at its own weight, flowing or stopped" {
  tab = after_naive_answer()
  stage_weights(tab, Weights {
    height: Weight { percent: 50, low: 0, high: 100 },
    friction: Weight { percent: 40, low: 0, high: 100 },
    pumping: Weight { percent: 70, low: 0, high: 100 },
  })

  tab.click("As I see it")
  expect drawn(tab, "path.expected") == [
    "0:320.0", "1:343.4", "2:386.8", "3:410.2", "4:383.6", "5:328.2", "6:297.8", "7:317.4",
    "7.5:339.7", "7.5:381.7", "8:404.0", "9:428.6", "10:404.6", "11:365.6", "12:346.6",
  ]
  tab.click("Stop the flow")
  expect drawn(tab, "path.expected").last() == "12:367.0"
}

fn expect_in_key(tab: BrowserTab, figure: Str) {
  expect tab.texts(css(".key .expected")) == ["Where your weights would put it: {figure}"]
}

test "the key gives the pressure on the learner's own line, at the chosen kilometer" {
  tab = after_naive_answer()
  expect tab.count(css(".key .expected")) == 0
  tab.click("As I see it")
  expect_in_key(tab, "2,480 kPa at km 3")
  tab.type("Move along the line", "11")
  expect_in_key(tab, "2,190 kPa at km 11")
  tab.click("Stop the flow")
  expect_in_key(tab, "2,600 kPa at km 11")
  tab.type("Move along the line", "3")
  expect_in_key(tab, "2,600 kPa at km 3")
  tab.click("As I see it")
  expect tab.count(css(".key .expected")) == 0
}

test "the key gives the learner's own pressure even if it's off the gauge, and fits on a phone" {
  // At km 3, the climb takes 1,900 kPa and friction 120.
  (height, figure) = each((-100, "4,380 kPa at km 3"), (150, "−370 kPa at km 3"))
  tab = after_naive_answer()
  tab.resize(360, 740)
  stage_weights(tab, exactly(height, 100, 100))
  tab.click("As I see it")
  expect_in_key(tab, figure)
  (entry, picture) = (tab.bounding_box(css(".key .expected")), tab.bounding_box(css(".picture")))
  expect entry.x >= picture.x and entry.x + entry.width <= picture.x + picture.width
  expect not tab.overflows_horizontally(css(".key"))
}

test "an estimate is shown beside the true reading, with what height did to it" {
  tab = at_second_question()
  (line, mark) = (read_line(tab), read_marks(tab)[0])
  give_estimate(tab, 1234)
  expect tab.texts(css(".key .guess")) == ["You: 1,234"]
  expect tab.texts(css(".top")) == ["A {line.pressure(mark).with_commas()}"]
  way = if mark.height > line.inlet_height { "takes away" } else { "adds" }
  amount = ((mark.height - line.inlet_height) * line.weight).abs().with_commas()
  expect tab.texts(css(".lesson"))
    == ["Height decides this one. From the inlet to A it {way} {amount} kPa."]
}

test "the lesson is about two points that the learner had the wrong way round" {
  tab = open_tab("/")
  pick(tab, "DBCA")
  tab.click("Check")
  expect tab.texts(css(".lesson")) == [
    "Height decides this one. From B to D it takes away 700 kPa, while everything else adds 370 kPa.",
  ]
}

test "an estimate that counts friction on a stopped line is told so" {
  // The gauge reads 2,800, and would read 2,390 with the flow on.
  (is_flowing, kpa, mark, is_told) = each(
    (false, 2290, "Not quite.", true),
    (false, 2390, "Not quite.", true),
    (false, 2490, "Not quite.", true),
    (false, 2289, "Not quite.", false),
    (false, 2491, "Not quite.", false),
    (false, 2700, "Right.", false),
    (true, 2800, "Not quite.", false),
  )
  tab = open_at(question_about(stock.opener.line.with_flow(is_flowing), :estimate(11)))
  give_estimate(tab, kpa)
  usual = "Height decides this one. From the inlet to A it takes away 400 kPa."
  expect tab.texts(css("#verdict b")) == [mark]
  expect read_lesson(tab) == if is_told { flow_sentence + usual } else { usual }
}

// The flags read 700, 2,900, 1,700 and 3,100, and would read 580, 2,720, 1,490 and 2,590.
fn after_stopped_ranking(letters: Str) -> BrowserTab {
  tab = open_at(question_about(stock.opener.line.with_flow(false), :rank([3, 6, 9, 12])))
  rank(tab, letters)
  tab
}

test "a ranking that counts friction on a stopped line is told so, in the logbook too" {
  (letters, mark, opening) =
    each(("BDCA", "Not quite.", flow_sentence), ("DBCA", "Right.", ""), ("ABCD", "Not quite.", ""))
  tab = after_stopped_ranking(letters)
  said = read_lesson(tab)
  expect tab.texts(css("#verdict b")) == [mark]
  expect said.starts_with("{opening}Height decides this one. From ")
  reopen_terrain(tab, 1)
  expect tab.texts(css("dialog .lesson")) == [said]
}

test "a stopped line's whole lesson is put away while the flow is switched on" {
  tab = after_stopped_ranking("BDCA")
  tab.click("Stop the flow")
  expect read_lesson(tab)
    == "That was with the flow stopped. Now it's on, so friction tips the line downstream."
  tab.click("Stop the flow")
  expect read_lesson(tab).starts_with(flow_sentence)
}

test "a marked point gives up its labels to a reading beside it, and then gets them back" {
  tab = after_naive_answer()
  tab.type("Move along the line", "5")
  expect tab.texts(css(".tag")) == ["A 580", "C 1,490", "D 2,390", "2,130"]
  expect tab.texts(css(".height small")) == ["Inlet", "km 3", "km 9", "km 11", "km 5"]
  expect tab.count(css(".standpipe")) == 5
  tab.type("Move along the line", "6")
  expect tab.texts(css(".tag")) == ["A 580", "B 2,720", "C 1,490", "D 2,390"]
}

fn after_first_range() -> BrowserTab {
  tab = open_at(first_range)
  give_range(tab, 2000, 3100)
  tab
}

test "a range's two readings give way to one beside them, and km 1 has no room for a height" {
  tab = after_first_range()
  tab.type("Move along the line", "4")
  expect tab.texts(css(".tag")) == ["2,310", "760"]
  tab.type("Move along the line", "10")
  expect tab.texts(css(".tag")) == ["300", "1,510"]
  tab.type("Move along the line", "1")
  expect tab.texts(css(".tag")) == ["300", "2,310", "1,780"]
  expect tab.texts(css(".height small")) == ["Inlet", "km 3", "km 12"]
}

fn expect_at_km_marks(tab: BrowserTab, lowest: Str, highest: Str) {
  expect tab.texts(css(".at-km-marks")) == [
    "At the km marks: lowest {lowest}, highest {highest}. A pump's intake can be lower, and its outlet higher.",
  ]
}

test "the lowest and highest of the km marks are given after a ranking, flagged or not" {
  tab = open_tab("/")
  expect not tab.screen().contains("At the km marks")
  rank(tab, "ABC")
  expect_at_km_marks(tab, "580 kPa at km 3", "2,720 kPa at km 6")
  tab.click("Stop the flow")
  expect_at_km_marks(tab, "700 kPa at km 3", "3,100 kPa at km 12")
}

test "the lowest and highest of the km marks are given after an estimate" {
  tab = open_at(question_about(stock.opener.line.with_flow(false), :estimate(9)))
  tab.type("Your estimate", "1234")
  expect not tab.screen().contains("At the km marks")
  tab.click("Check")
  expect_at_km_marks(tab, "700 kPa at km 3", "3,100 kPa at km 12")
}

test "the highest of the km marks leaves out a pump's outlet, and says that it can be higher" {
  // The outlet at km 6.5 has 3,115 kPa.
  var line = stock.opener.line
  line.legs[6].pump = 600
  line.legs[7].pump = 0
  tab = open_at(question_about(line, :rank([3, 6, 9, 11])))
  rank(tab, "ABC")
  expect_at_km_marks(tab, "580 kPa at km 3", "2,910 kPa at km 7")
}

test "a range that forgets the stopped line is told so, in either unit and in the logbook" {
  // If it only ever flowed, the line would be safe from 2,320 to 3,280 kPa.
  (least, greatest, mark, is_told) = each(
    (2320, 3280, "Not quite.", true),
    (2520, 3080, "Not quite.", true),
    (2320, 3281, "Not quite.", false),
    (2320, 3079, "Not quite.", false),
    (2319, 3280, "Not quite.", false),
    (2320, 2900, "Right.", false),
  )
  opening = if is_told { stop_sentence } else { "" }
  tab = open_at(first_range)
  give_range(tab, least, greatest)
  expect tab.texts(css("#verdict b")) == [mark]
  expect read_lesson(tab)
    == "{opening}Height decides this one. From the inlet to km 3, flowing, it takes away 1,900 kPa, while everything else takes away 120 kPa. So the inlet needs at least 2,320 kPa to leave the minimum there."
  tab.click("Show in psi")
  said = read_lesson(tab)
  expect said.starts_with("{opening}Height decides this one. ") and said.contains("337 psi")
  reopen_terrain(tab, 1)
  expect tab.texts(css("dialog .lesson")) == [said]
}

test "a range opens flowing at its least, where the pressure line touches the minimum's" {
  tab = after_first_range()
  expect tab.texts(css(".givens dd"))[0] == "2,320 kPa" and not tab.is_visible("Stopped")
  expect_at_km_marks(tab, "300 kPa at km 3", "2,440 kPa at km 6")
  expect tab.texts(css(".top")) == ["300", "2,310"]
  expect tab.texts(css(".key li"))[1..] == ["Minimum: 300 kPa", "Rating: 3,400 kPa"]
  expect passes_through(tab, "path.minimum").starts_with("0:90.0 1:140.0 2:230.0 3:280.0 4:230.0")
  expect drawn(tab, "path.true")[..5] == ["0:292.0", "1:288.0", "2:284.0", "3:280.0", "4:276.0"]
}

test "with a range stopped at its greatest, the pressure line touches the rating's" {
  tab = after_first_range()
  said = tab.texts(css(".verdict p"))
  tab.click("Stop the flow")
  expect_at_km_marks(tab, "420 kPa at km 3", "2,820 kPa at km 12")
  tab.click("Greatest safe inlet")
  expect_at_km_marks(tab, "1,000 kPa at km 3", "3,400 kPa at km 12")
  expect tab.texts(css(".givens dd"))[0] == "2,900 kPa"
  expect tab.texts(css(".top")) == ["1,000", "3,400"]
  expect passes_through(tab, "path.rating").ends_with("10:510.0 11:440.0 12:410.0")
  expect drawn(tab, "path.true").last() == "12:410.0"
  tab.type("Move along the line", "12")
  expect tab.texts(css(".ledger b")) == ["2,900", "−100", "0", "0", "0", "+600", "3,400"]
  expect tab.texts(css(".verdict p")) == said

  tab.click("Stop the flow")
  expect_at_km_marks(tab, "880 kPa at km 3", "3,020 kPa at km 6")
}

test "a limit's line allows for the liquid's weight" {
  tab = open_at(
    question_about(Line { ..first_range.line, liquid: :diesel, inlet_pressure: 2000 }, :range(3000))
  )
  give_range(tab, 0, 0)
  expect drawn(tab, "path.minimum")[0] == "0:97.5" and drawn(tab, "path.rating")[0] == "0:435.0"
}

test "the learner's own line follows both of a range's switches" {
  tab = after_first_range()
  stage_weights(tab, exactly(0, 100, 100))
  tab.click("As I see it")
  expect_in_key(tab, "2,200 kPa at km 3")
  expect drawn(tab, "path.expected")[3] == "3:470.0"
  tab.click("Greatest safe inlet")
  expect_in_key(tab, "2,780 kPa at km 3")
  tab.click("Stop the flow")
  expect_in_key(tab, "2,900 kPa at km 3")
  expect drawn(tab, "path.expected")[3] == "3:540.0"
}

test "only a range has limits, heights and the switch between its ends" {
  parts = css(".minimum, .rating, .heights")
  tab = after_first_range()
  expect tab.count(parts) == 5 and tab.count(role(:switch)) == 4
  stage(tab, stock.opener)
  rank(tab, "ABC")
  expect tab.count(parts) == 0 and tab.count(role(:switch)) == 3
}

test "a ranking can be shown in psi, and reads as it did once that's turned off" {
  tab = after_naive_answer()
  before = tab.screen()
  expect not tab.is_checked("Show in psi") and tab.texts(css(".tag"))[0] == "A 580"
  expect tab.count(css(".tag[data-unit=kPa]")) == 4 and before.contains("kPa")

  tab.click("Show in psi")
  expect tab.texts(css(".givens dd")) == ["377 psi", "1.45 psi per m of height", "280 m³/h"]
  expect tab.texts(css(".boost")) == ["Pump +87 psi at km 7.5"]
  expect tab.texts(css(".sections b")) == ["−5.8 psi/km", "−1.45 psi/km", "−14.5 psi/km"]
  expect tab.texts(css(".top")) == ["lowest A 84", "highest B 394", "C 216", "D 347"]
  expect tab.texts(css(".height b")) == ["60 m", "250 m", "30 m", "210 m", "100 m"]
  expect_at_km_marks(tab, "84 psi at km 3", "394 psi at km 6")
  expect read_lesson(tab)
    == "Height decides this one. From A to B it adds 319 psi, while everything else takes away 9 psi."
  expect tab.count(css(".tag[data-unit=psi]")) == 4 and not tab.screen().contains("kPa")

  tab.click("Show in psi")
  expect tab.screen() == before
}

test "in psi, an estimate's verdict and key give the learner's figure too, and it's still a miss" {
  tab = open_at(first_estimate)
  give_estimate(tab, 2400)
  expect tab.texts(css("#verdict b")) == ["Not quite."]
  tab.click("Show in psi")
  expect tab.texts(css("#verdict"))
    == ["Not quite. The gauge reads 290 psi. You said 348, which is 58 too high."]
  expect tab.texts(css(".key .guess")) == ["You: 348"] and not tab.screen().contains("kPa")
}

test "an estimate is marked in kPa, even where a right one and a miss read the same in psi" {
  (kpa, mark) = each((2100, "Right."), (2101, "Not quite."))
  tab = open_at(first_estimate)
  give_estimate(tab, kpa)
  tab.click("Show in psi")
  expect read_verdict(tab) == "{mark} The gauge reads 290 psi. You said 305, which is 15 too high."
}

test "in psi, an estimate that counts friction on a stopped line is still told so" {
  tab = open_at(question_about(stock.opener.line.with_flow(false), :estimate(11)))
  give_estimate(tab, 2390)
  tab.click("Show in psi")
  expect read_verdict(tab)
    == "Not quite. The gauge reads 406 psi. You said 347, which is 59 too low."
  expect read_lesson(tab)
    == "{flow_sentence}Height decides this one. From the inlet to A it takes away 58 psi."
}

test "a range in psi gives its limits, and follows the other switches" {
  tab = open_at(gentler_range())
  give_range(tab, 2000, 3200)
  expect tab.has_text(css("#verdict"), "The safe range is 2,220 to 3,000 kPa.")
  tab.click("Stop the flow")
  tab.click("Show in psi")
  expect tab.has_text(css("#verdict"), "The safe range is 322 to 435 psi.")
  expect tab.has_text(css("#verdict"), "km 3 would have 12 psi, which is 32 under the minimum")
  expect tab.has_text(css("#verdict"), "km 12 would have 522 psi, which is 29 over the rating")
  expect tab.texts(css(".key li"))[1..] == ["Minimum: 44 psi", "Rating: 493 psi"]

  tab.click("Greatest safe inlet")
  expect_at_km_marks(tab, "174 psi at km 3", "493 psi at km 12")
  expect tab.texts(css(".givens dd"))
    == ["435 psi", "1.45 psi per m of height", "Stopped", "44 psi", "493 psi"]

  // Half as much again for the climb to km 3 leaves 300 kPa of the inlet's 3,000.
  stage_weights(tab, exactly(150, 0, 0))
  tab.click("As I see it")
  expect_in_key(tab, "44 psi at km 3")
  expect not tab.screen().contains("kPa")
}

test "in psi the safe range is rounded inward, and a figure reads as within it only if it's safe" {
  (question, least, greatest, mark, safe, said) = each(
    (first_range, 2317, 2901, "Not quite", "337 to 420", "336 to 421"),
    (first_range, 2321, 2899, "Right", "337 to 420", "337 to 420"),
    (gentler_range(), 2219, 3001, "Not quite", "322 to 435", "321 to 436"),
  )
  tab = open_at(question)
  give_range(tab, least, greatest)
  expect read_verdict(tab)
    .contains("You said {least.with_commas()} to {greatest.with_commas()} kPa.")
  tab.click("Show in psi")
  expect read_verdict(tab).starts_with("{mark}. The safe range is {safe} psi. ")
  expect read_verdict(tab).contains("You said {said} psi.")
  expect read_lesson(tab).contains("at least {safe[..3]} psi")
}

test "in psi, a range's sums begin with an end as it's shown, and lead to a limit as it's shown" {
  (rating, greatest, limit) = each((3400, "420", "493"), (3500, "435", "507"))
  tab = open_at(question_about(first_range.line, :range(rating)))
  give_range(tab, 2317, 2901)
  tab.click("Show in psi")
  expect read_verdict(tab).contains("The safe range is 337 to {greatest} psi.")
  expect tab.texts(css(".givens dd"))
    == ["337 psi", "1.45 psi per m of height", "280 m³/h", "44 psi", "{limit} psi"]
  expect tab.texts(css(".key li"))[1..] == ["Minimum: 44 psi", "Rating: {limit} psi"]
  expect tab.texts(css(".ledger b")) == ["337", "−276", "−17", "44"]

  tab.click("Stop the flow")
  tab.click("Greatest safe inlet")
  tab.type("Move along the line", "12")
  expect tab.texts(css(".givens dd"))[0] == "{greatest} psi"
  height = if rating == 3400 { "−14" } else { "−15" }
  expect tab.texts(css(".ledger b")) == [greatest, height, "0", "0", "0", "+87", limit]
  expect tab.texts(css(".probed .tag")) == [limit]
}

test "in psi, the pressure on the learner's own line reads as past a limit just when it is" {
  // Stopped at the greatest, km 12 has 3,400 kPa. Each percent less of its climb adds 1 kPa.
  (height, figure) = each((100, "493 psi"), (99, "494 psi"))
  tab = after_first_range()
  stage_weights(tab, exactly(height, 100, 100))

  for switch in ["Show in psi", "Stop the flow", "Greatest safe inlet", "As I see it"] {
    tab.click(switch)
  }

  tab.type("Move along the line", "12")
  expect_in_key(tab, "{figure} at km 12")
}

// Where the lines, the standpipes, the learner's estimate and the ledger's bars are.
fn shapes(tab: BrowserTab) -> (List<List<Text>>, List<BoundingBox>) {
  paths = List.filled_by(tab.count(css(".grade path")), i => ".grade path:nth-child({i + 1})")
  (paths.map(it => drawn(tab, it)), tab.bounding_boxes(css(".standpipe, .guess-mark, .step")))
}

test "psi moves nothing in the picture" {
  tab = open_at(each(first_range, first_estimate))
  tab.set_reduced_motion(true)
  tab.resize(1280, 2000)
  answer(tab, height: 50)
  tab.click("As I see it")
  before = shapes(tab)
  tab.click("Show in psi")
  expect before.0.size >= 3 and shapes(tab) == before
}
