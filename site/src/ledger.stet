// The list of gains and losses that explains the pressure at one point.
import ./line { Bore, Changes, Effect, Km, Line, length }
import ./shares { share, spread }
import ./units { Rounding }

// A descent is a climb of less than nothing, and a pump is known by the kilometer before it.
pub type Cause = climb(meters: Int) | pipe(bore: Bore, km: Int) | pump(after: Int)

pub data Entry { cause: Cause, kpa: Int }

pub fn Cause.effect(self) -> Effect {
  match self {
    :climb(_) => :height
    :pipe(_, _) => :friction
    :pump(_) => :pumping
  }
}

// Whether the figure is the one that a learner would work out from the cause beside it.
spec fn is_explained(entry: Entry, line: Line, km: Km) -> Bool {
  match entry.cause {
    :climb(meters) =>
      line.inlet_height + meters == line.height(km) and entry.kpa == -meters * line.liquid.weight
    :pipe(bore, distance) => entry.kpa
      == if line.is_flowing { -distance * line.duty.drag * bore.drag } else { 0 }
    :pump(after) => 0 <= after < km and entry.kpa == line.legs[after].pump
  }
}

// Lists the height first, then each size of pipe that the liquid has passed, and then each pump.
pub fn entries(line: Line, km: Km) -> List<Entry> {
  claim line.inlet_pressure + result.sum(entry => entry.kpa) == line.pressure(km)
  claim every entry in result {
    if entry.cause.effect() == :friction and not line.is_flowing { entry.kpa == 0 }
  }

  // Two wrong figures can't cancel out.
  claim every entry in result { is_explained(entry, line, km) }

  // Nor can a row name a size or a length of pipe that isn't there, but would lose the same.
  claim every entry in result {
    if entry.cause is :pipe(bore, distance) {
      sections(line, km).any(it => it.bore == bore and it.to - it.from == distance)
    }
  }

  meters = line.height(km) - line.inlet_height
  var listed: List<Entry> = [Entry { cause: :climb(meters), kpa: -meters * line.liquid.weight }]
  listed.append(pipe_entries(line, km))
  listed.append(pump_entries(line, km))
  listed
}

// What each effect has added, as figures that lead from the inlet's to this point's. Height is
// the first to be rounded the other way, since a pump or a pipe should keep one figure everywhere.
pub fn subtotals(line: Line, km: Km, rounding: Rounding) -> Changes {
  claim rounding.figure(line.inlet_pressure) + result.height + result.friction + result.pumping
    == rounding.figure(line.pressure(km))
  claim every effect: Effect {
    rounding.unit.is_near(result.of(effect), line.changes(km).of(effect))
  }

  (exact, unit) = (line.changes(km), rounding.unit)
  total = rounding.rise(line.inlet_pressure, line.pressure(km))
  pumps = pump_entries(line, km).sum(it => unit.nearest().figure(it.kpa))
  pipes = pipe_entries(line, km).sum(it => unit.nearest().figure(it.kpa))
  pumping = share(unit, total, exact.pumping, [exact.friction, exact.height], pumps)
  friction = share(unit, total - pumping, exact.friction, [exact.height], pipes)
  Changes { height: total - pumping - friction, friction, pumping }
}

// The figure for each of the entries. Those of one effect add up to its subtotal.
pub fn figures(line: Line, km: Km, rounding: Rounding) -> List<Int> {
  claim rounding.figure(line.inlet_pressure) + result.sum() == rounding.figure(line.pressure(km))
  claim result.size == entries(line, km).size
  claim every i, entry in entries(line, km) { rounding.unit.is_near(result[i], entry.kpa) }

  Changes { height, friction, pumping } = subtotals(line, km, rounding)
  unit = rounding.unit
  pipes = pipe_entries(line, km).map(it => it.kpa)
  pumps = pump_entries(line, km).map(it => it.kpa)
  proof shares.a_near_total_can_be_spread(unit, friction, pipes)
  proof shares.a_near_total_can_be_spread(unit, pumping, pumps)
  var listed: List<Int> = [height]
  listed.append(spread(unit, friction, pipes))
  listed.append(spread(unit, pumping, pumps))
  listed
}

// The figures for what one effect adds between two points, and for what everything else does. The
// first is the difference of the points' subtotals, unless that puts either 1 or more out.
pub fn split(line: Line, from: Km, to: Km, effect: Effect, rounding: Rounding) -> (Int, Int) {
  spec own_kpa = line.changes(to).of(effect) - line.changes(from).of(effect)
  claim rounding.figure(line.pressure(from)) + result.0 + result.1
    == rounding.figure(line.pressure(to))
  claim rounding.unit.is_near(result.0, own_kpa)
  claim rounding.unit.is_near(result.1, line.pressure(to) - line.pressure(from) - own_kpa)

  own = line.changes(to).of(effect) - line.changes(from).of(effect)
  rest = line.pressure(to) - line.pressure(from) - own
  total = rounding.rise(line.pressure(from), line.pressure(to))
  listed = subtotals(line, to, rounding).of(effect) - subtotals(line, from, rounding).of(effect)
  figure = share(rounding.unit, total, own, [rest], listed)
  (figure, total - figure)
}

// One stretch of pipe that's all the same size.
pub data Section { bore: Bore, from: Int, to: Int }

fn Section.loss(self, line: Line) -> Int { (@to - @from) * line.loss(@bore) }

// Splits the pipe up to this point wherever its size changes.
pub fn sections(line: Line, km: Km) -> List<Section> {
  claim result.sum(section => section.loss(line)) == -line.changes(km).friction

  // The picture's pipe sizes come from here. They run end to end, and each is true of all its pipe.
  claim (result.first()?.from else 0) == 0 and (result.last()?.to else 0) == km
  claim every i in 1..result.size { result[i].from == result[i - 1].to }
  claim every section in result {
    0 <= section.from < section.to <= km
      and every at in section.from..section.to { line.legs[at].bore == section.bore }
  }

  var found = List<Section>(), from = 0
  for at, leg in line.legs[..km] {
    invariant 0 <= from <= at and (at < km or from == km)
    invariant found.sum(section => section.loss(line))
        + (at - from) * line.loss(line.legs[min(at, length - 1)].bore)
      == line.legs[..at].sum(it => line.loss(it.bore))

    if at + 1 == km or line.legs[at + 1].bore != leg.bore {
      found.push(Section { bore: leg.bore, from, to: at + 1 })
      from = at + 1
    }
  }

  found
}

fn pipe_entries(line: Line, km: Km) -> List<Entry> {
  claim result.sum(entry => entry.kpa) == line.changes(km).friction
  claim line.is_flowing or result.all(entry => entry.kpa == 0)
  claim every entry in result { is_explained(entry, line, km) }

  sections(line, km).map(section => {
    Entry { cause: :pipe(section.bore, section.to - section.from), kpa: -section.loss(line) }
  })
}

fn pump_entries(line: Line, km: Km) -> List<Entry> {
  claim result.sum(entry => entry.kpa) == line.changes(km).pumping
  claim result.all(entry => entry.cause is :pump(_))
  claim every entry in result { is_explained(entry, line, km) }

  var pumps = List<Entry>()
  for at, leg in line.legs[..km] {
    if leg.pump > 0 { pumps.push(Entry { cause: :pump(at), kpa: leg.pump }) }
  }

  pumps
}
