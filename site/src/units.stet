// The units that a pressure can be shown in. Everything is worked out, marked and saved in kPa, and
// a "figure" here is a whole number of the unit.

pub table Unit | label: Str | pascals: Int {
  kpa          | "kPa"      | 1000
  psi          | "psi"      | 6895
}

// Whether the figure is less than 1 from the amount that it stands for. In kPa, it's that amount.
pub spec fn Unit.is_near(self, figure: Int, kpa: Int) -> Bool {
  match self {
    :kpa => figure == kpa
    :psi => (6895 * figure - 1000 * kpa).abs() < 6895
  }
}

pub fn Unit.exact(self, kpa: Int) -> F64 { 1000.0 * F64(kpa) / F64(@pascals) }

// The nearest figure.
pub fn Unit.whole(self, kpa: Int) -> Int {
  claim @is_near(result, kpa)
  claim if self == :psi { 2 * (6895 * result - 1000 * kpa).abs() < 6895 }

  @nearest().figure(kpa)
}

// How the pressures along one line become figures. Each is lifted by the same number of pascals and
// then rounded down, so the difference of any two figures is less than 1 out as well.
pub data Rounding { unit: Unit, lift: Int } where 0 <= lift < unit.pascals

pub fn Unit.nearest(self) -> Rounding { Rounding { unit: self, lift: @pascals / 2 } }

pub fn Rounding.figure(self, kpa: Int) -> Int {
  claim @unit.is_near(result, kpa)

  (1000 * kpa + @lift).floor_div(@unit.pascals)
}

// A difference is taken after rounding, so that it agrees with the two figures beside it.
pub fn Rounding.rise(self, from: Int, to: Int) -> Int {
  claim @unit.is_near(result, to - from) and @figure(from) + result == @figure(to)

  @figure(to) - @figure(from)
}

// These two change the lift no more than it takes to round this pressure up, or down.
pub fn Rounding.up_at(self, kpa: Int) -> Rounding {
  Rounding { ..self, lift: max(@lift, (-1000 * kpa).floor_mod(@unit.pascals)) }
}

pub fn Rounding.down_at(self, kpa: Int) -> Rounding {
  Rounding { ..self, lift: min(@lift, (-1000 * kpa - 1).floor_mod(@unit.pascals)) }
}

// The figures on either side of an amount. They're the same if it's whole.
pub fn Unit.below(self, kpa: Int) -> Int { (1000 * kpa).floor_div(@pascals) }

pub fn Unit.above(self, kpa: Int) -> Int { (1000 * kpa).ceil_div(@pascals) }

// The same two for claims, where no amount is too large to multiply.
spec fn Unit.floor(self, kpa: Int) -> Int { (1000 * kpa).floor_div(@pascals) }

spec fn Unit.ceiling(self, kpa: Int) -> Int { (1000 * kpa).ceil_div(@pascals) }

// Whether rounding each of these amounts up or down can make them come to the total.
pub spec fn Unit.can_total(self, total: Int, parts: [Int]) -> Bool {
  parts.sum(it => @floor(it)) <= total <= parts.sum(it => @ceiling(it))
}

// So any figure for a sum can be spread over its parts.
pub proof fn a_near_total_can_be_spread(unit: Unit, total: Int, parts: [Int]) {
  require unit.is_near(total, parts.sum())
  claim unit.can_total(total, parts)

  rounding_bounds_a_sum(unit, parts)
}

proof fn rounding_bounds_a_sum(unit: Unit, parts: [Int]) {
  spec (least, most) = (parts.sum(it => unit.floor(it)), parts.sum(it => unit.ceiling(it)))
  claim match unit {
    :kpa => least == parts.sum() == most
    :psi => 6895 * least <= 1000 * parts.sum() <= 6895 * most
  }

  if parts.size > 0 { rounding_bounds_a_sum(unit, parts[..parts.size - 1]) }
}

// The figure for one part of a total. It's the preferred one, unless that isn't near the part, or
// would leave the other parts a total that they can't come to.
pub fn Unit.share(self, total: Int, part: Int, others: [Int], preferred: Int) -> Int {
  proved require @can_total(total, [part] + others)
  claim @is_near(result, part) and @can_total(total - result, others)
  claim if @is_near(preferred, part) and @can_total(total - preferred, others) {
    result == preferred
  }

  least = max(@below(part), total - others.sum(it => @above(it)))
  most = min(@above(part), total - others.sum(it => @below(it)))
  preferred.clamp(least, most)
}

// Figures for these amounts that add up to the total. If the nearest ones don't, the last are
// rounded the other way.
pub fn Unit.spread(self, total: Int, parts: [Int]) -> List<Int> {
  proved require @can_total(total, parts)
  claim result.size == parts.size and result.sum() == total
  claim every i, figure in result { @is_near(figure, parts[i]) }

  var figures = List<Int>()
  for at, part in parts {
    invariant figures.size == at and @can_total(total - figures.sum(), parts[at..])

    figures.push(@share(total - figures.sum(), part, parts[at + 1..], @whole(part)))
  }

  figures
}
