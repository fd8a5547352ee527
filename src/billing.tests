const usual = Contract { price: 1.5, commit: 0, percentile: 95, interval_seconds: 300 }
const one_mbps = 37_500_000

test "the busiest 5% of a month's intervals are free" {
  month = List.filled_by(8640, at => 8640 - at)
  expect usual.busy_level(month) == 8640 - 432
  expect Contract { ..usual, percentile: 100 }.busy_level(month) == 8640
}

test "with under 20 intervals, none is free" {
  expect usual.busy_level(List.filled_by(20, at => at + 1)) == 19
  expect usual.busy_level(List.filled_by(19, at => at + 1)) == 19
  expect usual.busy_level([7]) == 7
}

test "the charge is the rate times the price, to the nearest centavo" {
  expect usual.charge(1000 * one_mbps) == 1500
  expect usual.charge(one_mbps / 100) == 0.02
  expect usual.charge(one_mbps / 100 - 1) == 0.01
}

test "the commit is paid for even if it isn't used" {
  committed = Contract { ..usual, commit: 100 }
  expect committed.charge(0) == 150 and committed.charge(101 * one_mbps) == 151.5
}

test "an amount that doesn't fit is refused" {
  expect Contract { ..usual, commit: Int.max_value() }.charge(0) fails TooMuchMoney {}
  expect total([Reais.units(Int.max_value()), 0.01]) fails TooMuchMoney {}
}
