test "a total is spread by rounding the last amounts the other way, if it has to be" {
  // These are 23.2, 7.3, 29.0 and 0 psi.
  losses = [-160, -50, -200, 0]
  expect spread(:psi, -59, losses) == [-23, -7, -29, 0]
  expect spread(:psi, -60, losses) == [-23, -7, -30, 0]
  expect spread(:psi, -61, losses) == [-23, -8, -30, 0]
  expect spread(:psi, 0, []).is_empty()
}

test "spreading a total keeps the nearest figures if they add up, as they always do in kPa" (
  amounts: List<i16>,
) {
  parts = amounts.map(it => Int(it))
  nearest = parts.map(it => (F64(it) / 6.895).round().to_int() else panic("it's small"))
  expect spread(:psi, nearest.sum(), parts) == nearest
  expect spread(:kpa, parts.sum(), parts) == parts
}
