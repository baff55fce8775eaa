// Where things go in the picture. Positions are percents of its width and height, so the shapes
// stretch to any screen while the labels on top of them keep their size.
import random
import ./expectation { Percents }
import ./line { Km, Line, length }

const left = 7.0
const percent_per_km = 7.4
const sea_level = 86.0
const percent_per_meter = 0.15

pub fn x(km: F64) -> F64 { (left + km * percent_per_km).round_to(2) }

pub fn y(meters: F64) -> F64 { (sea_level - meters * percent_per_meter).round_to(2) }

// How much of the picture lies to the right of this point. A label that needs more is moved left.
pub fn room_right(km: Km) -> F64 { (100.0 - x(F64(km))).round_to(2) }

// The whole kilometer that's nearest to this percent of the way across.
pub fn nearest_km(across: F64) -> Km {
  ((across - left) / percent_per_km).round().to_int_clamped(0, length)
}

pub fn ground_y(line: Line, km: Km) -> F64 { y(F64(line.height(km))) }

// How high above sea level this pressure would push the liquid, in meters.
pub fn head(line: Line, km: Km, kpa: Int) -> F64 {
  F64(line.height(km)) + F64(kpa) / F64(line.liquid.weight)
}

// The ground's slope in meters per km. It's level at a peak or a valley, and otherwise gentle
// enough that the curve between two kilometers never goes above or below both of them.
fn slope(line: Line, km: Km) -> F64 {
  if km == 0 or km == length { return 0.0 }
  before = F64(line.height(km) - line.height(km - 1))
  after = F64(line.height(km + 1) - line.height(km))
  if before * after <= 0.0 { 0.0 } else { 2.0 * before * after / (before + after) }
}

// The ground halfway along the leg that begins here, which is where a pump stands.
pub fn midleg_y(line: Line, km: Km) -> F64 {
  y(
    F64(line.height(km) + line.height(km + 1)) / 2.0 + (slope(line, km) - slope(line, km + 1)) / 8.0
  )
}

// The pumps that stand half a kilometer from this point, which its labels have to keep clear of.
fn pump_ys_beside(line: Line, km: Km) -> List<F64> {
  var found = List<F64>()
  for leg in max(0, km - 1)..min(km + 1, length) {
    if line.legs[leg].pump > 0 { found.push(midleg_y(line, leg)) }
  }

  found
}

// Where a label hangs from, which is the point itself unless a pump beside it is lower.
pub fn hanging_y(line: Line, km: Km) -> F64 {
  max(ground_y(line, km), pump_ys_beside(line, km).max() else 0.0)
}

// How far above this point the pump beside it is, if there is one.
pub fn rise_to_pump(line: Line, km: Km) -> F64? {
  pump_ys_beside(line, km).min().map(pump_y => (ground_y(line, km) - pump_y).round_to(2))
}

// Path commands that follow the ground between two kilometers, this many meters above it.
fn curve(line: Line, from: Km, to: Km, lift: F64 = 0.0) -> Text {
  var path = ""
  for km in from..to {
    (start, end) = (F64(line.height(km)) + lift, F64(line.height(km + 1)) + lift)
    path.add(" C {x(F64(km) + 1.0 / 3.0)} {y(start + slope(line, km) / 3.0)}")
    path.add(" {x(F64(km) + 2.0 / 3.0)} {y(end - slope(line, km + 1) / 3.0)}")
    path.add(" {x(F64(km + 1))} {y(end)}")
  }

  path
}

pub fn pipe_path(line: Line, from: Km, to: Km) -> Text {
  "M {x(F64(from))} {ground_y(line, from)}{curve(line, from, to)}"
}

// Where the pressure line would be if every point had this pressure.
pub fn limit_path(line: Line, kpa: Int) -> Text {
  lift = F64(kpa) / F64(line.liquid.weight)
  "M {corner(0.0, head(line, 0, kpa))}{curve(line, 0, length, lift: lift)}"
}

pub fn ground_path(line: Line) -> Text {
  "M -1 101 V {ground_y(line, 0)} H {x(0.0)}{curve(line, 0, length)} H 101 V 101 Z"
}

// The corners of a pressure line, as "x y". It goes straight up at each pump, by this percent of
// the pump's boost.
fn corners(line: Line, pumping_percent: Int, pressure: fn(Km) -> Int) -> List<Text> {
  var found: List<Text> = [corner(0.0, head(line, 0, pressure(0)))]
  for km, leg in line.legs {
    (start, end) = (head(line, km, pressure(km)), head(line, km + 1, pressure(km + 1)))
    if leg.pump > 0 {
      lift = F64(leg.pump * pumping_percent) / F64(100 * line.liquid.weight)
      found.push(corner(F64(km) + 0.5, (start + end - lift) / 2.0))
      found.push(corner(F64(km) + 0.5, (start + end + lift) / 2.0))
    }

    found.push(corner(F64(km + 1), end))
  }

  found
}

fn corner(km: F64, meters: F64) -> Text { "{x(km)} {y(meters)}" }

fn true_corners(line: Line) -> List<Text> { corners(line, 100, km => line.pressure(km)) }

// The sloping pressure line.
pub fn pressure_path(line: Line) -> Text { "M " + true_corners(line).join(" L ") }

// The pressure line as someone who counts these percents would draw it.
pub fn expected_path(line: Line, percents: Percents) -> Text {
  "M " + corners(line, percents.pumping, km => percents.expected_kpa(line, km)).join(" L ")
}

// The space between the pipe and the pressure line.
pub fn head_path(line: Line) -> Text {
  pipe_path(line, 0, length) + " L " + true_corners(line).reversed().join(" L ") + " Z"
}

// A ridge in the distance, which is only scenery. It differs from one terrain to the next.
pub fn ridge_path(line: Line, meters: F64) -> Text {
  phase = F64(line.legs.sum(leg => leg.height)) + meters
  var path = "M 0 101"
  for across in 0..=100 {
    turn = F64(across) / 9.0 + phase
    path.add(" L {across} {y(meters + 26.0 * turn.sin() + 11.0 * (2.3 * turn).sin())}")
  }

  path + " V 101 Z"
}

// Where trees stand on the hillside. They're scenery too, and keep well below the pipe.
pub fn trees(line: Line) -> List<(F64, F64)> {
  var rng = random.new(line.legs.sum(leg => leg.height)), found = List<(F64, F64)>()
  for km in 0..length {
    top = max(ground_y(line, km), ground_y(line, km + 1)) + 11.0
    if top > 96.0 { continue }
    for _ in 0..rng.below(5) {
      found.push((x(F64(km) + rng.float()), (top + rng.float() * (99.0 - top)).round_to(2)))
    }
  }

  found
}
