// Values that several files of tests share.
import ./line { Bore, Leg, Line }

// A line of water whose pressures were worked out by hand. It has 4 km of pipe that loses 40 kPa
// per km, then 5 km that loses 10 and 3 km that loses 100, and a pump of 600 kPa at km 6.5.
pub fn hand_worked_line() -> Line {
  heights = [80, 150, 200, 170, 90, 30, 20, 60, 140, 180, 130, 100]
  var legs = List<Leg>()
  for i, height in heights {
    bore: Bore = if i < 4 { :medium } else if i < 9 { :wide } else { :narrow }
    legs.push(Leg { height, bore, pump: if i == 6 { 600 } else { 0 } })
  }

  Line { liquid: :water, duty: :normal, inlet_pressure: 2000, inlet_height: 50, legs }
}
