// A liquid line over hills, and the pressure along it. Every figure is a whole number, with
// pressures in kilopascals, heights in meters and distances in kilometers from the inlet.
import json { Json }

pub const length = 12

// The pressures that a question's line may have. The least is well above a vacuum, so the pipe runs
// full and the pressure line stays clear of the hills. The most is the end of the gauge.
pub const least_pressure = 300
pub const most_pressure = 4000

pub type Km = Int where 0 <= it <= length
pub type Meters = Int where 0 <= it <= 300
pub type Kpa = Int where 0 <= it <= 5000

// The weight is the pressure under one meter of the liquid, rounded to a whole kPa.
pub table Liquid | label: Str  | weight: Int {
  diesel         | "Diesel"    | 8
  crude          | "Crude oil" | 9
  water          | "Water"     | 10
  brine          | "Brine"     | 12
}

// Friction grows roughly as the fifth power of how much a pipe narrows.
pub table Bore | millimeters: Int | drag: Int {
  wide         | 400              | 1
  medium       | 300              | 4
  narrow       | 250              | 10
}

// Friction grows roughly as the square of the flow. The drag is a wide pipe's loss in kPa per km.
pub table Duty | cubic_meters_an_hour: Int | drag: Int {
  light        | 200                       | 5
  normal       | 280                       | 10
  heavy        | 400                       | 20
}

pub table Effect | label: Str {
  height         | "Height"
  friction       | "Friction"
  pumping        | "Pumping"
}

// One kilometer of pipe, and the height at which it ends. A pump stands in the middle of its leg,
// so that a whole kilometer is always plainly before it or after it.
pub data Leg { height: Meters, bore: Bore, pump: Kpa = 0 }

// The flow is stopped by shutting a valve at the far end, and the pumps go on pushing against it.
pub data Line {
  liquid: Liquid,
  duty: Duty,
  is_flowing: Bool = true,
  inlet_pressure: Kpa,
  inlet_height: Meters,
  legs: List<Leg>,
} where legs.size == length

pub Line is Json

// What each effect has added to the pressure since the inlet. A loss is negative.
pub data Changes { height: Int, friction: Int, pumping: Int }

pub fn Changes.of(self, effect: Effect) -> Int {
  match effect {
    :height => @height
    :friction => @friction
    :pumping => @pumping
  }
}

pub fn Line.height(self, km: Km) -> Meters {
  if km == 0 { @inlet_height } else { @legs[km - 1].height }
}

// What a kilometer of this pipe loses while the liquid is moving.
pub fn Line.flowing_loss(self, bore: Bore) -> Int { @duty.drag * bore.drag }

pub fn Line.loss(self, bore: Bore) -> Int {
  if @is_flowing { @flowing_loss(bore) } else { 0 }
}

pub fn Line.changes(self, km: Km) -> Changes {
  claim if not @is_flowing { result.friction == 0 }
  claim result.friction <= 0 and result.pumping >= 0

  Changes {
    height: (@inlet_height - @height(km)) * @liquid.weight,
    friction: -@legs[..km].sum(leg => @loss(leg.bore)),
    pumping: @legs[..km].sum(leg => leg.pump),
  }
}

pub fn Line.pressure(self, km: Km) -> Int {
  changes = @changes(km)
  @inlet_pressure + changes.height + changes.friction + changes.pumping
}

// The pressure plus the weight of the liquid down to sea level. Divided by the liquid's weight,
// this is the height of the sloping pressure line, which engineers call the hydraulic grade line.
pub fn Line.grade(self, km: Km) -> Int { @pressure(km) + @height(km) * @liquid.weight }

// The kilometer with the lowest pressure. Of those that tie, it's the nearest to the inlet.
pub fn Line.lowest_km(self) -> Km {
  claim every km in 0..=length { @pressure(result) <= @pressure(km) }
  claim every km in 0..result { @pressure(result) < @pressure(km) }

  var lowest: Km = 0
  for km in 1..=length {
    if @pressure(km) < @pressure(lowest) { lowest = km }
  }

  lowest
}

pub fn Line.highest_km(self) -> Km {
  claim every km in 0..=length { @pressure(result) >= @pressure(km) }
  claim every km in 0..result { @pressure(result) > @pressure(km) }

  var highest: Km = 0
  for km in 1..=length {
    if @pressure(km) > @pressure(highest) { highest = km }
  }

  highest
}

pub fn Line.with_flow(self, is_flowing: Bool) -> Line {
  claim result.is_flowing == is_flowing and Line { ..result, is_flowing: @is_flowing } == self

  Line { ..self, is_flowing }
}

pub fn Line.with_inlet(self, inlet_pressure: Kpa) -> Line {
  claim result.inlet_pressure == inlet_pressure
  claim Line { ..result, inlet_pressure: @inlet_pressure } == self

  Line { ..self, inlet_pressure }
}

// These two laws settle the pressure everywhere, a kilometer at a time.
pub proof fn pressure_follows_the_pipe(line: Line, km: Km) {
  require km < length

  spec leg = line.legs[km]
  spec climb = leg.height - line.height(km)
  spec friction = if line.is_flowing { line.duty.drag * leg.bore.drag } else { 0 }
  claim line.pressure(0) == line.inlet_pressure
  claim line.pressure(km + 1)
    == line.pressure(km) - climb * line.liquid.weight - friction + leg.pump
}

// The page must never teach that a liquid gains energy without a pump, or loses it standing still.
pub proof fn only_pumps_lift_the_pressure_line(line: Line, km: Km) {
  require km < length

  spec unpumped = line.grade(km + 1) - line.legs[km].pump
  claim if line.is_flowing { unpumped < line.grade(km) } else { unpumped == line.grade(km) }
}
