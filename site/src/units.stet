// The units that a pressure can be shown in, and how it's rounded to one. Everything is worked out,
// marked and saved in kPa, and a "figure" is a whole number of the unit that's shown.
//
// Every figure comes from `Rounding.figure`. So a function takes a Rounding if its figures have to
// agree with others on the same line, and a Unit if it chooses the rounding itself or needs none.

pub table Unit | label: Str | pascals: Int {
  kpa          | "kPa"      | 1000
  psi          | "psi"      | 6895
}

// Whether the figure is less than 1 from the amount that it stands for. In kPa, it's that amount.
pub spec fn Unit.is_near(self, figure: Int, kpa: Int) -> Bool {
  match self {
    :kpa => figure == kpa
    :psi => (6895 * figure - 1000 * kpa).abs() < 6895
  }
}

// The figures on either side of an amount, for claims, where none is too large to multiply.
pub spec fn Unit.floor(self, kpa: Int) -> Int { (1000 * kpa).floor_div(@pascals) }

pub spec fn Unit.ceiling(self, kpa: Int) -> Int { (1000 * kpa).ceil_div(@pascals) }

// A rate is shown with decimals, so it isn't rounded to a figure.
pub fn Unit.exact(self, kpa: Int) -> F64 { 1000.0 * F64(kpa) / F64(@pascals) }

// How the pressures along one line become figures. Each is lifted by the same number of pascals and
// then rounded down, so the difference of any two figures is less than 1 out as well.
pub data Rounding { unit: Unit, lift: Int } where 0 <= lift < unit.pascals

// With no lift every pressure goes down, with half a unit it goes to the nearest figure, and with
// a pascal less than a whole unit it goes up.
pub fn Unit.downward(self) -> Rounding { Rounding { unit: self, lift: 0 } }

pub fn Unit.nearest(self) -> Rounding { Rounding { unit: self, lift: @pascals / 2 } }

pub fn Unit.upward(self) -> Rounding { Rounding { unit: self, lift: @pascals - 1 } }

pub fn Rounding.figure(self, kpa: Int) -> Int {
  claim @unit.is_near(result, kpa)
  claim if self == Unit.psi.nearest() { 2 * (6895 * result - 1000 * kpa).abs() < 6895 }
  claim if self == @unit.downward() { result == @unit.floor(kpa) }
  claim if self == @unit.upward() { result == @unit.ceiling(kpa) }

  (1000 * kpa + @lift).floor_div(@unit.pascals)
}

// A difference is taken after rounding, so that it agrees with the two figures beside it.
pub fn Rounding.rise(self, from: Int, to: Int) -> Int {
  claim @unit.is_near(result, to - from) and @figure(from) + result == @figure(to)

  @figure(to) - @figure(from)
}

// Raises the lift no more than it takes to round this pressure up.
pub fn Rounding.up_at(self, kpa: Int) -> Rounding {
  claim result.unit == @unit and result.figure(kpa) == @unit.ceiling(kpa)

  // The pressure is this many pascals short of the figure above it, so the lift has to cover that.
  shortfall = @unit.pascals * @unit.upward().figure(kpa) - 1000 * kpa
  Rounding { ..self, lift: max(@lift, shortfall) }
}

// Lowers the lift no more than it takes to round this pressure down.
pub fn Rounding.down_at(self, kpa: Int) -> Rounding {
  claim result.unit == @unit and result.figure(kpa) == @unit.floor(kpa)

  // This many pascals would carry the pressure on to the next figure, so the lift has to be less.
  headroom = @unit.pascals * (@unit.downward().figure(kpa) + 1) - 1000 * kpa
  Rounding { ..self, lift: min(@lift, headroom - 1) }
}
