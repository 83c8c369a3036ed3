import ./history { Split }
import ./plain

fn plain_covariance(xs: [F64], ys: [F64]) -> F64 {
  var mean_x = 0.0, mean_y = 0.0, sum = 0.0
  for x in xs { mean_x += x / F64(xs.size) }
  for y in ys { mean_y += y / F64(ys.size) }
  for at, x in xs { sum += (x - mean_x) * (ys[at] - mean_y) }
  sum / F64(xs.size - 1)
}

type Pairs = List<(i8, i8)> where it.size >= 2

test "the lanes agree with the textbook's two passes" (percents: Pairs) {
  fund = percents.map(pair => F64(pair.0) / 100.0)
  market = percents.map(pair => F64(pair.1) / 100.0)
  found = measure(fund, market)
  expect (found.fund_variance - plain_covariance(fund, fund)).abs() < 1e-12
  expect (found.market_variance - plain_covariance(market, market)).abs() < 1e-12
  expect (found.covariance - plain_covariance(fund, market)).abs() < 1e-12
}

test "a variance is the same to the last bit with a market or without" (percents: Pairs) {
  fund = percents.map(pair => F64(pair.0) / 100.0)
  market = percents.map(pair => F64(pair.1) / 100.0)
  expect variance(fund).bits() == measure(fund, market).fund_variance.bits()
}

test "each return is the float nearest to the exact one" (sample: plain.Sample) {
  quotes = sample.quotes(21)
  worth = plain.values(quotes)
  changes = returns_of(History(quotes))
  expect changes.size == 20
  for row, change in changes {
    growth = worth[row + 1].over(worth[row])
    expect change == growth.top.sub(growth.bottom).divide_to_float(growth.bottom)
  }
}

test "a split's return is exactly 0" {
  var quotes = plain.quotes_of([9999, 3333])
  quotes[1].split = Split { received: 3, given: 1 }
  expect returns_of(History(quotes)) == [0.0]
}

test "a fund that doubles each of the market's moves has a beta of 2" {
  found = measure([0.2, -0.2, 0.0], [0.1, -0.1, 0.0])
  expect found.beta() == 2.0
  expect volatility(found.fund_variance, 4.0).to_fixed(9) == "40.000000000"
}

test "steady growth has no volatility, and gives no beta" {
  steady = List.filled(1001, 0.1)
  expect volatility(measure(steady, steady).fund_variance, 252.0) == 0.0
  expect measure(steady, steady).beta() is none
}
