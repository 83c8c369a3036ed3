// Volatility and beta, from sums of returns that are accumulated in vector lanes.
import ./history { Close, History }

const lane_count = 8

// Item i is the return from row i to the next, as a fraction: 0.05 is a gain of 5%. It's infinite
// if it's too large for a float.
pub fn returns_of(fund: History) -> List<F64> {
  require fund.size() > 0

  var changes = price_changes(fund.closes)
  for row in 0..changes.size {
    if not fund.is_same_era(row, row + 1) { changes[row] = return_between(fund, row, row + 1) }
  }

  changes
}

pub fn return_between(fund: History, from: Size, to: Size) -> F64 {
  step = fund.change(from, to)
  step.after.sub(step.before).divide_to_float(step.before) else F64.infinity()
}

// The same returns, for a holding whose values floats hold exactly.
pub simd fn returns_in_floats(values: [F64]) -> List<F64> {
  require values.size > 0

  List.filled_by(values.size - 1, row => change(values[row], values[row + 1]))
}

simd fn price_changes(closes: [Close]) -> List<F64> {
  require closes.size > 0

  List.filled_by(closes.size - 1, row => change(F64(closes[row]), F64(closes[row + 1])))
}

pub inline fn change(before: F64, after: F64) -> F64 { (after - before) / before }

// The sample variances and covariance of a fund's returns and the market's.
pub data Moments { fund_variance: F64, market_variance: F64, covariance: F64 }

type Row = [F64; lane_count]
const zeros: Row = [0.0; lane_count]

// x is the fund's return and y is the market's.
type Sums { x: Row = zeros, y: Row = zeros, xx: Row = zeros, yy: Row = zeros, xy: Row = zeros }

inline fn Sums.add(edit self, x: Row, y: Row) {
  for k in 0..lane_count {
    @x[k] += x[k]
    @y[k] += y[k]
    @xx[k] = x[k].mul_add(x[k], @xx[k])
    @yy[k] = y[k].mul_add(y[k], @yy[k])
    @xy[k] = x[k].mul_add(y[k], @xy[k])
  }
}

// Each return is measured from the first. That doesn't change a variance, but it keeps steady
// growth from canceling it away in rounding, and gives equal returns a variance of exactly 0.
pub simd fn measure(fund: [F64], market: [F64]) -> Moments {
  require fund.size == market.size, fund.size >= 2

  (fund_base, market_base) = (fund[0], market[0])
  var sums = Sums {}, at: Size = 0
  while at + lane_count <= fund.size {
    var x = [0.0; lane_count], y = [0.0; lane_count]
    for k in 0..lane_count {
      x[k] = fund[at + k] - fund_base
      y[k] = market[at + k] - market_base
    }

    sums.add(x, y)
    at += lane_count
  }

  sums.add(padded(fund[at..], fund_base), padded(market[at..], market_base))
  count = F64(fund.size)
  Moments {
    fund_variance: covariance(sums.xx, sums.x, sums.x, count),
    market_variance: covariance(sums.yy, sums.y, sums.y, count),
    covariance: covariance(sums.xy, sums.x, sums.y, count),
  }
}

// The same as `measure` gives for the fund, to the last bit, but with no market to add up.
pub simd fn variance(returns: [F64]) -> F64 {
  require returns.size >= 2

  base = returns[0]
  var sums = Sums {}, at: Size = 0
  while at + lane_count <= returns.size {
    var x = [0.0; lane_count]
    for k in 0..lane_count { x[k] = returns[at + k] - base }
    sums.add(x, zeros)
    at += lane_count
  }

  sums.add(padded(returns[at..], base), zeros)
  covariance(sums.xx, sums.x, sums.x, F64(returns.size))
}

inline fn covariance(products: Row, xs: Row, ys: Row, count: F64) -> F64 {
  (total(products) - total(xs) * total(ys) / count) / (count - 1.0)
}

fn padded(rest: [F64], base: F64) -> Row {
  var row = [0.0; lane_count]
  for k, change in rest { row[k] = change - base }
  row
}

inline fn total(row: Row) -> F64 {
  var sum = 0.0
  for k in 0..lane_count { sum += row[k] }
  sum
}

// The standard deviation of a year's return, in percent.
pub fn volatility(fund_variance: F64, returns_per_year: F64) -> F64 {
  100.0 * (fund_variance * returns_per_year).sqrt()
}

// How far the fund moves for each move of the market. It's none if the market's return never
// varied.
pub fn Moments.beta(self) -> F64? {
  if @market_variance == 0.0 { none } else { @covariance / @market_variance }
}
