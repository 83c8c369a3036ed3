// What a holding earned over a period, for printing.
import ./figures { Overflow }
import ./funds { Fund }
import ./shares { Ratio }

// A period of one calendar year needs a yearly rate, and that has to equal its return. With the
// 365.25 that figures.stet uses, it would fall short of a year.
const days_per_year = 365

// In percent. `per_year` is none for a period of under a year.
pub data Earnings { total: F64, per_year: F64? }

pub fn by_period(fund: Fund) -> List<Earnings> {
  var all = List<Earnings>()
  for period, span in fund.alignment.spans {
    days = span.last.day_number() - span.first.day_number()
    all.push(Earnings(fund.change(period), days)
      else fail Overflow { period, name: fund.returns.name })
  }

  all
}

// Returns none if the return is too large for a float.
fn Earnings.new(change: Ratio, days: Int) -> Earnings? {
  total = try change.after.sub(change.before).mul_int(100).divide_to_float(change.before)
  if days < days_per_year { return Earnings { total, per_year: none } }

  // Over just one year the two have to print alike, however near a half they are.
  if days == days_per_year { return Earnings { total, per_year: total } }
  yearly = (logarithm(change) * F64(days_per_year) / F64(days)).expm1()
  Earnings { total, per_year: figures.without_noise(100.0 * yearly) }
}

// What's left after a loss may be too small for a float, so it's doubled until it's near 1.
fn logarithm(change: Ratio) -> F64 {
  doublings = max(change.before.magnitude.bit_length() - change.after.magnitude.bit_length(), 0)
  scaled = change.after.shl(doublings).divide_to_float(change.before) else panic("the return fit")
  scaled.ln() - F64(doublings) * 2.0.ln()
}
