import random
import ./samples { hand_worked_line, in_psi }
import ./stock
import ./terrain { propose_line }
import ./units { Unit }

test "a point's ledger lists what lies before it, and nothing beyond" {
  expect entries(hand_worked_line(), 10) == [
    Entry { cause: :climb(130), kpa: -1300 },
    Entry { cause: :pipe(:medium, 4), kpa: -160 },
    Entry { cause: :pipe(:wide, 5), kpa: -50 },
    Entry { cause: :pipe(:narrow, 1), kpa: -100 },
    Entry { cause: :pump(6), kpa: 600 },
  ]
  expect entries(hand_worked_line(), 6) == [
    Entry { cause: :climb(-20), kpa: 200 },
    Entry { cause: :pipe(:medium, 4), kpa: -160 },
    Entry { cause: :pipe(:wide, 2), kpa: -20 },
  ]
}

test "at the inlet nothing has been gained or lost" {
  expect entries(hand_worked_line(), 0) == [Entry { cause: :climb(0), kpa: 0 }]
}

test "with the flow stopped, each pipe is listed at nothing" {
  expect entries(hand_worked_line().with_flow(false), 6).map(it => it.kpa) == [200, 0, 0]
}

test "in psi, a gain or loss is the nearest, if those add up to the reading" {
  line = stock.opener.line
  expect figures(line, 2, in_psi) == [-203, -12]
  expect figures(line, 9, in_psi) == [-218, -23, -7, 87]
  expect figures(line, 11, in_psi) == [-58, -23, -7, -29, 87]
  expect figures(line.with_flow(false), 8, in_psi) == [-145, 0, 0, 87]
}

test "in psi, height gives way if the nearest gains and losses don't add up to the reading" {
  // From 377.1 psi, height adds 43.5 and the pipes take 23.2 and 2.9, which leaves 394.49.
  expect figures(stock.opener.line, 6, in_psi) == [43, -23, -3]
  expect subtotals(stock.opener.line, 6, in_psi)
    == Changes { height: 43, friction: -26, pumping: 0 }

  // From 377.1 psi, height takes 217.55 and the pump adds 87.0, which leaves 246.6.
  expect figures(stock.opener.line.with_flow(false), 9, in_psi) == [-217, 0, 0, 87]
}

test "in psi, pumps keep the picture's figures, unless neither height nor a pipe can give way" {
  // Each pump adds 72.52 psi, and the inlet has 145.03. At km 8, height adds 58.01, the pipes take
  // 23.2 and 5.8, and the reading is 319.07.
  var line = Line { ..hand_worked_line(), inlet_pressure: 1000, inlet_height: 100 }
  line.legs[2].pump = 500
  line.legs[6].pump = 500
  expect figures(line, 8, in_psi) == [58, -24, -6, 73, 73]
  expect figures(line.with_flow(false), 12, in_psi) == [0, 0, 0, 0, 73, 72]
}

test "between two points, one effect and the rest make up the difference of the readings" {
  // A reads 84 psi and B 394. Their heights are listed at −276 and +43.
  expect split(stock.opener.line, 3, 6, :height, in_psi) == (319, -9)
  expect split(stock.opener.line, 3, 6, :height, Unit.kpa.nearest()) == (2200, -60)

  // Friction is listed at −17 and −26 too, so the lesson agrees with the table for either effect.
  expect split(stock.opener.line, 3, 6, :friction, in_psi) == (-9, 319)
}

test "on any line, an effect's rows add up to its subtotal, and the nearest are used if they can be" (
  effect: Effect,
  is_flowing: Bool,
  seed: Int,
  km: Km,
) {
  var rng = random.new(seed)
  line = propose_line(edit rng, effect, is_flowing)
  (listed, shown) = (entries(line, km), figures(line, km, in_psi))
  nearest = listed.map(it => in_psi.figure(it.kpa))
  var could_be_nearest = nearest.sum() == shown.sum()
  for cause in Effect.all {
    rows = List.filled_by(listed.size, i => i).filter(i => listed[i].cause.effect() == cause)
    expect rows.sum(i => shown[i]) == subtotals(line, km, in_psi).of(cause)
    error = F64(rows.sum(i => nearest[i])) - F64(line.changes(km).of(cause)) / 6.895
    if error.abs() >= 1.0 { could_be_nearest = false }
  }

  expect (shown == nearest) == could_be_nearest
}
