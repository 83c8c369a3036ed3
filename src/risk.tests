import ./history { Quote }

fn priced_every(days: Int, closes: [Int]) -> Fund {
  prices =
    History(List.filled_by(closes.size, row => Quote { day: row * days, close: closes[row] }))
  Fund(prices, prices.days)
}

test "volatility is scaled to a year by how often there's a price" {
  period = Stretch { start: 0, end: 4 }
  daily = priced_every(1, [100, 110, 99, 99])  // The returns' standard deviation is 10%.
  weekly = priced_every(7, [100, 110, 99, 99])
  expect daily.measure(daily.returns, period)?.volatility == (10.0 * 365.25.sqrt()).round_to(9)
  expect weekly.measure(weekly.returns, period)?.volatility
    == (10.0 * (365.25 / 7.0).sqrt()).round_to(9)
}

test "prices outside the period change nothing" {
  whole = priced_every(1, [900, 100, 120, 96, 96, 1])
  risk = whole.measure(priced_every(1, [1, 100, 110, 99, 99, 900]).returns, Stretch {
    start: 1,
    end: 5,
  }) else panic("it's measurable")

  expect risk.beta == 2.0
  expect risk.worst_loss().percent() == 20.0
}

test "two prices give a decline, but no volatility" {
  fund = priced_every(7, [100, 75])
  risk = fund.measure(fund.returns, Stretch { start: 0, end: 2 }) else panic("it's measurable")
  expect risk.volatility is none and risk.beta is none
  expect risk.declines.first() is some(worst)
    and worst.days_from_peak() == 7
    and worst.days_from_trough() == 0
}
