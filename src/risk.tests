import time { Date }
import ./calendar { Period }
import ./history { Quote }
import ./screens { risks_of }

fn priced_every(days: Int, closes: [Int]) -> List<Quote> {
  List.filled_by(closes.size, row => Quote { day: row * days, close: closes[row] })
}

test "volatility is scaled to a year by how often there's a price" {
  daily = priced_every(1, [100, 110, 99, 99])  // The returns' standard deviation is 10%.
  weekly = priced_every(7, [100, 110, 99, 99])
  expect risks_of(daily, daily).in_period(0).figures.volatility
    == (10.0 * 365.25.sqrt()).round_to(9)
  expect risks_of(weekly, weekly).in_period(0).figures.volatility
    == (10.0 * (365.25 / 7.0).sqrt()).round_to(9)
}

test "prices outside the period change nothing" {
  whole = priced_every(1, [900, 100, 120, 96, 96, 1])
  period = Period { first: Date.from_day_number(1), last: Date.from_day_number(4) }
  risks = risks_of(whole, priced_every(1, [1, 100, 110, 99, 99, 900]), period: period)
  risk = risks.in_period(0)
  expect risk.figures.beta == 2.0
  expect risk.worst_loss().percent() == 20.0
}

test "two prices give a decline, but no volatility" {
  fund = priced_every(7, [100, 75])
  risks = risks_of(fund, fund)
  risk = risks.in_period(0)
  expect risk.figures.volatility is none and risk.figures.beta is none
  expect risk.declines.first() is some(worst)
    and worst.days_from_peak() == 7
    and worst.days_from_trough() == 0
}
