import test_tabs { BrowserTab, css, open_tab, wait }
import ./player { at_second_question, pick, read_line, read_marks }

with test_tabs

fn after_naive_answer() -> BrowserTab {
  tab = open_tab("/")
  tab.click("Check")
  tab
}

// The corners of a path as "km:meters", measured against the ruler and the levels on the screen.
fn drawn(tab: BrowserTab, selector: Str) -> List<Text> {
  (km_0, km_12) =
    (percent(tab, css(".ruler span", text: "0 km")), percent(tab, css(".ruler span", text: "12")))
  (m_100, m_400) =
    (percent(tab, css(".level", text: "100 m")), percent(tab, css(".level", text: "400 m")))
  path = tab.attribute(css(selector), "d") else panic("it isn't a path")
  numbers = path.words().list().filter_map(word => word.to_float())
  List.filled_by(numbers.size / 2, i => {
    km = 12.0 * (numbers[2 * i] - km_0) / (km_12 - km_0)
    meters = 100.0 + 300.0 * (numbers[2 * i + 1] - m_100) / (m_400 - m_100)
    "{km.round_to(1)}:{meters.to_fixed(1)}"
  })
}

// The one percent in an element's style.
fn percent(tab: BrowserTab, target: Str) -> F64 {
  style = tab.attribute(target, "style") else panic("it has no style")
  (style.cut(':').1 else "").cut('%').0.trim().to_float() else panic("it has no percent")
}

test "the readings and the pressure line appear only after an answer" {
  tab = open_tab("/")
  expect tab.count(css(".tag")) == 0 and tab.count(css(".grade")) == 0
  tab.click("Check")
  expect tab.count(css(".grade")) == 1
  expect tab.texts(css(".top")) == ["lowest A 580", "highest B 2,720", "C 1,490", "D 2,390"]
  expect tab.texts(css(".lesson")) == [
    "Height decides this one. From A to B it adds 2,200 kPa, while everything else takes away 60 kPa.",
  ]
}

test "the pressure line slopes by each pipe's friction, and steps up at the pump" {
  expect drawn(after_naive_answer(), "path.true") == [
    "0:320.0", "1:316.0", "2:312.0", "3:308.0", "4:304.0", "5:303.0", "6:302.0", "7:301.0",
    "7.5:300.5", "7.5:360.5", "8:360.0", "9:359.0", "10:349.0", "11:339.0", "12:329.0",
  ]
}

test "each standpipe reaches from the pipe to the pressure line" {
  tab = after_naive_answer()
  wait(2s)
  levels = tab.bounding_boxes(css(".level")).map(box => box.y + box.height)
  meters_per_pixel = 300.0 / (levels[0] - levels[3])
  ends = [(250.0, 308.0), (30.0, 302.0), (210.0, 359.0), (100.0, 339.0)]
  for i, box in tab.bounding_boxes(css(".standpipe")) {
    expect (100.0 + (levels[0] - box.y - box.height) * meters_per_pixel).is_near(ends[i].0, 2.0)
    expect (100.0 + (levels[0] - box.y) * meters_per_pixel).is_near(ends[i].1, 2.0)
  }
}

test "stopping the flow levels the line and gives back what friction took" {
  tab = after_naive_answer()
  tab.click("Stop the flow")
  expect tab.texts(css(".top")) == ["A 700", "B 2,900", "C 1,700", "D 2,800"]
  heights = drawn(tab, "path.true").map(corner => Text(corner.cut(':').1 else ""))
  expect heights == List.filled(9, Text("320.0")) + List.filled(6, Text("380.0"))
  expect tab.is_visible("Stopped") and tab.has_text(css(".lesson"), "That was with the flow on.")

  tab.click("Next terrain")
  expect not tab.is_visible("Stopped")
}

test "someone who ignores height is shown a line that follows the hills" {
  tab = after_naive_answer()
  expect tab.count(css("path.expected")) == 0
  tab.click("As I see it")
  corners = drawn(tab, "path.expected")
  expect [corners[0], corners[3], corners[6]] == ["0:320.0", "3:498.0", "6:272.0"]
}

test "an estimate is shown beside the true reading, with what height did to it" {
  tab = at_second_question()
  (line, mark) = (read_line(tab), read_marks(tab)[0])
  tab.type("Your estimate", "1234")
  tab.click("Check")
  expect tab.texts(css(".guess-mark")) == ["You: 1,234"]
  expect tab.texts(css(".top")) == ["A {line.pressure(mark).with_commas()}"]
  way = if mark.height > line.inlet_height { "takes away" } else { "adds" }
  amount = ((mark.height - line.inlet_height) * line.weight).abs().with_commas()
  expect tab.texts(css(".lesson"))
    == ["Height decides this one. From the inlet to A it {way} {amount} kPa."]
}

test "the lesson is about two points that the learner had the wrong way round" {
  tab = open_tab("/")
  pick(tab, "DBCA")
  tab.click("Check")
  expect tab.texts(css(".lesson")) == [
    "Height decides this one. From B to D it takes away 700 kPa, while everything else adds 370 kPa.",
  ]
}
