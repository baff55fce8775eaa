import ./stock

test "someone who miscounts an effect may take another kilometer for the worst" {
  (percents, least, greatest) = each(
    (Percents {}, 2320, 2900),
    (Percents { height: 0 }, 490, 2800),
    (Percents { friction: 80 }, 2296, 2900),
    (Percents { pumping: 0 }, 2320, 3100),
    // Counted backward, friction makes the stopped line seem the lower.
    (Percents { friction: -100 }, 2200, 2390),
  )
  expect percents.expected_range(all_changes(stock.opener.line), 3400)
    == ExpectedRange { least_hundredths: 100 * least, greatest_hundredths: 100 * greatest }
}
