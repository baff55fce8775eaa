// Shares out a figure among the amounts that make it up. Each is rounded up or down, as it takes
// for the sum to come out.
import ./units { Unit }

// Whether rounding each of these amounts up or down can make them come to the total.
pub spec fn can_total(unit: Unit, total: Int, parts: [Int]) -> Bool {
  parts.sum(it => unit.floor(it)) <= total <= parts.sum(it => unit.ceiling(it))
}

// So any figure for a sum can be spread over its parts.
pub proof fn a_near_total_can_be_spread(unit: Unit, total: Int, parts: [Int]) {
  require unit.is_near(total, parts.sum())
  claim can_total(unit, total, parts)

  rounding_bounds_a_sum(unit, parts)
}

proof fn rounding_bounds_a_sum(unit: Unit, parts: [Int]) {
  spec (least, most) = (parts.sum(it => unit.floor(it)), parts.sum(it => unit.ceiling(it)))
  claim match unit {
    :kpa => least == parts.sum() == most
    :psi => 6895 * least <= 1000 * parts.sum() <= 6895 * most
  }

  if parts.size > 0 { rounding_bounds_a_sum(unit, parts[..parts.size - 1]) }
}

// The figure for one part of a total. It's the preferred one, unless that isn't near the part, or
// would leave the other parts a total that they can't come to.
pub fn share(unit: Unit, total: Int, part: Int, others: [Int], preferred: Int) -> Int {
  proved require can_total(unit, total, [part] + others)
  claim unit.is_near(result, part) and can_total(unit, total - result, others)
  claim if unit.is_near(preferred, part) and can_total(unit, total - preferred, others) {
    result == preferred
  }

  (down, up) = (unit.downward(), unit.upward())
  (low, high) = (others.sum(it => down.figure(it)), others.sum(it => up.figure(it)))
  prove low == others.sum(it => unit.floor(it)) and high == others.sum(it => unit.ceiling(it))
  least = max(down.figure(part), total - high)
  most = min(up.figure(part), total - low)
  preferred.clamp(least, most)
}

// Figures for these amounts that add up to the total. If the nearest ones don't, the last are
// rounded the other way.
pub fn spread(unit: Unit, total: Int, parts: [Int]) -> List<Int> {
  proved require can_total(unit, total, parts)
  claim result.size == parts.size and result.sum() == total
  claim every i, figure in result { unit.is_near(figure, parts[i]) }

  var figures = List<Int>()
  for at, part in parts {
    invariant figures.size == at and can_total(unit, total - figures.sum(), parts[at..])

    figures.push(
      share(unit, total - figures.sum(), part, parts[at + 1..], unit.nearest().figure(part))
    )
  }

  figures
}
