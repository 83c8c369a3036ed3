// Works out a fund's volatility and beta from its returns, for the tables and for the limits.
import time { DayNumber }
import ./moments
import ./summary { Stretch }

// Volatility is scaled by how many returns an average year has, so this allows for leap years.
// earnings.stet needs a whole number of days instead.
const days_per_average_year = 365.25

// Both need three dates, and beta needs a benchmark whose return varies on them.
pub data Figures { volatility: F64? = none, beta: F64? = none }

// The returns of the file that has this name, from each of a list of days to the next.
pub data Returns { name: Text, changes: List<F64> }

// Absurd splits made the returns of the file that has this name too large for a float. `period` is
// an index of the run's periods.
pub data Overflow { period: Size, name: Text }

// `rows` are the period's rows of `days`, and `market` is the benchmark's returns between the same
// days. This fails if the fund's returns overflow, and doesn't check the benchmark's.
pub fn Returns.figures(
  self,
  market: [F64],
  days: [DayNumber],
  rows: Stretch,
  period: Size,
) -> Figures {
  if rows.size() < 3 { return Figures {} }
  (first, last) = (rows.start, rows.end - 1)
  spread = moments.measure(@changes[first..last], market[first..last])
  Figures {
    volatility: @yearly(spread.fund_variance, days[rows.start..rows.end], period),
    beta: spread.beta().map(without_noise),
  }
}

// Just the volatility, which needs no benchmark.
pub fn Returns.volatility(self, days: [DayNumber], rows: Stretch, period: Size) -> F64? {
  if rows.size() < 3 { return none }
  variance = moments.variance(@changes[rows.start..rows.end - 1])
  @yearly(variance, days[rows.start..rows.end], period)
}

// The volatility of the returns between these days, from their variance.
fn Returns.yearly(self, variance: F64, days: [DayNumber], period: Size) -> F64 {
  years = F64(days[days.size - 1] - days[0]) / days_per_average_year
  volatility = moments.volatility(variance, F64(days.size - 1) / years)
  if not volatility.is_finite() { fail Overflow { period, name: @name } }
  without_noise(volatility)
}

// Drops the digits that rounding errors reach, so that they don't decide a rank or break a limit.
pub fn without_noise(figure: F64) -> F64 { figure.round_to(9) }
