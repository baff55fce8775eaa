// Measures the picture against its own ruler and levels.
import test_tabs { BrowserTab, css }

// The corners of a path as "km:meters", measured against the ruler and the levels on the screen.
pub fn drawn(tab: BrowserTab, selector: Str) -> List<Text> {
  (km_0, km_12) =
    (percent(tab, css(".ruler span", text: "0 km")), percent(tab, css(".ruler span", text: "12")))
  (m_100, m_400) =
    (percent(tab, css(".level", text: "100 m")), percent(tab, css(".level", text: "400 m")))
  path = tab.attribute(css(selector), "d") else panic("it isn't a path")
  numbers = path.words().list().filter_map(word => word.to_float())
  List.filled_by(numbers.size / 2, i => {
    km = 12.0 * (numbers[2 * i] - km_0) / (km_12 - km_0)
    meters = 100.0 + 300.0 * (numbers[2 * i + 1] - m_100) / (m_400 - m_100)
    "{km.round_to(1)}:{meters.to_fixed(1)}"
  })
}

// A curve has two control points between each pair of points that it passes through.
pub fn passes_through(tab: BrowserTab, selector: Str) -> Text {
  points = drawn(tab, selector)
  List.filled_by(points.size / 3 + 1, i => points[3 * i]).join(" ")
}

// The one percent in an element's style.
fn percent(tab: BrowserTab, target: Str) -> F64 {
  style = tab.attribute(target, "style") else panic("it has no style")
  (style.cut(':').1 else "").cut('%').0.trim().to_float() else panic("it has no percent")
}

// The height that a row of pixels stands for.
pub fn meters_at(tab: BrowserTab, pixel: F64) -> F64 {
  levels = tab.bounding_boxes(css(".level")).map(box => box.y + box.height)
  100.0 + 300.0 * (levels[0] - pixel) / (levels[0] - levels[3])
}

// The distance that a column of pixels stands for.
pub fn km_at(tab: BrowserTab, pixel: F64) -> F64 {
  ticks = tab.bounding_boxes(css(".ruler span")).map(box => box.x + box.width / 2.0)
  (12.0 * (pixel - ticks[0]) / (ticks[12] - ticks[0])).round_to(1)
}
