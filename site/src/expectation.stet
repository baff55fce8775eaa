// What someone expects if they count each effect at some percent of its size. A question's focus
// and a learner's weights both come down to such percents.
import ./line { Changes, Effect, Km, Line, least_pressure, length }
import ./range { End, Range, Rating }

// At 100 an effect is counted in full, at 0 it's ignored, and below that it's counted backward.
pub type Percent = Int where -100 <= it <= 150

// The percent of each effect that someone counts.
pub data Percents { height: Percent = 100, friction: Percent = 100, pumping: Percent = 100 }

// One effect at this percent, and the others in full.
pub fn Percents.counting(effect: Effect, percent: Percent) -> Percents {
  match effect {
    :height => Percents { height: percent }
    :friction => Percents { friction: percent }
    :pumping => Percents { pumping: percent }
  }
}

// What these changes seem to add up to. It's in hundredths of a kPa, so that nothing is rounded.
fn Percents.gain_hundredths(self, changes: Changes) -> Int {
  proved require is_in_reach(changes)

  @height * changes.height + @friction * changes.friction + @pumping * changes.pumping
}

// No line changes the pressure by more than this, so sums of such changes can't overflow.
spec fn is_in_reach(changes: Changes) -> Bool {
  -3600 <= changes.height <= 3600
    and -2400 <= changes.friction <= 0
    and 0 <= changes.pumping <= 60_000
}

// The pressure that's expected, exactly.
pub fn Percents.expected_hundredths(self, line: Line, km: Km) -> Int {
  100 * line.inlet_pressure + @gain_hundredths(line.changes(km))
}

// The pressure that's expected, to within a kPa.
pub fn Percents.expected_kpa(self, line: Line, km: Km) -> Int {
  spec truth = line.changes(km)
  spec hundredths = 100 * line.inlet_pressure
    + @height * truth.height
    + @friction * truth.friction
    + @pumping * truth.pumping
  claim (100 * result - hundredths).abs() < 100

  line.inlet_pressure + @gain_hundredths(line.changes(km)) / 100
}

// The inlet pressures that seem safe, exactly.
pub data ExpectedRange { least_hundredths: Int, greatest_hundredths: Int }

// This takes a line's `all_changes`, so that a search can try many percents on the same ones.
pub fn Percents.expected_range(self, changes: [Changes], rating: Rating) -> ExpectedRange {
  proved require changes.size > 0 and changes.all(is_in_reach)

  spec felt =
    changes.map(it => @height * it.height + @friction * it.friction + @pumping * it.pumping)
  claim felt.min() == some(100 * 300 - result.least_hundredths)
  claim felt.max() == some(100 * rating - result.greatest_hundredths)

  gains = changes.map(it => @gain_hundredths(it))
  ExpectedRange {
    least_hundredths: 100 * least_pressure - (gains.min() else panic("a line has points")),
    greatest_hundredths: 100 * rating - (gains.max() else panic("a line has points")),
  }
}

// The changes up to every kilometer, flowing and then stopped. Someone who miscounts an effect may
// take any of these for the worst.
pub fn all_changes(line: Line) -> List<Changes> {
  claim result.size == 26 and result.all(is_in_reach)

  (flowing, stopped) = (line.with_flow(true), line.with_flow(false))
  List.filled_by(length + 1, km => flowing.changes(km))
    + List.filled_by(length + 1, km => stopped.changes(km))
}

// How far inside the true end the expected one is. It's negative if that's outside.
pub fn ExpectedRange.inset_hundredths(self, safe: Range, end: End) -> Int {
  match end {
    :least => @least_hundredths - 100 * safe.least
    :greatest => 100 * safe.greatest - @greatest_hundredths
  }
}
