fn per_year(before: Int, after: Int, days: Int) -> F64? {
  Earnings(Ratio(before, after), days)?.per_year
}

fn raised(change: Ratio, power: Size) -> Ratio {
  var product = Ratio(1, 1)
  for _ in 0..power { product = product.times(change) }
  product
}

test "a yearly rate needs 365 days" {
  expect Earnings(Ratio(100, 110), 364) == Earnings { total: 10.0, per_year: none }
  expect Earnings(Ratio(100, 110), 365) == Earnings { total: 10.0, per_year: 10.0 }
  expect per_year(100, 110, 366)?.to_fixed(4) == "9.9714"
}

test "over one year, the rate is the return" {
  expect per_year(100_000_000_000_000, 100_124_999_999_999, 365) == 0.124999999999
}

test "a steady rate comes back as it was, even one that's halfway between two printed ones" {
  thousandths = each(-99_995, -125, 0, 125, 4505, 900_000)
  years = each(2, 3, 40)
  change = raised(Ratio(100_000, 100_000 + thousandths), years)
  expect Earnings(change, 365 * years)?.per_year == F64(thousandths) / 1000.0
}

test "a loss of all but too little for a float still has its yearly rate" {
  expect Earnings(raised(Ratio(10, 9), 9000), 365 * 9000)
    == Earnings { total: -100.0, per_year: -10.0 }
}

test "a return is given for as long as a float holds it" {
  expect Earnings(raised(Ratio(1, 10), 306), 366)?.per_year?.is_finite() == true
  expect Earnings(raised(Ratio(1, 10), 307), 366) is none
}
