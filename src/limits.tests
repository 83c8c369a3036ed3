import big
import ./history { History, Quote }
import ./plain
import ./risk { Fund }
import ./summary { Stretch }

fn measured(fund: [Quote], market: [Quote]) -> Risk {
  days = fund.map(quote => quote.day)
  benchmark = Fund(History(market), days)
  Fund(History(fund), days).measure(benchmark.returns, Stretch { start: 0, end: days.size })
    else panic("it's measurable")
}

fn risk_of(closes: [Int]) -> Risk { measured(plain.quotes_of(closes), plain.quotes_of(closes)) }

test "a decline of exactly the limit is within it, and one unit more isn't" {
  club = Limits { decline: 20 }
  expect club.check(risk_of([9_000_000_000_000_000, 7_200_000_000_000_000])).is_empty()
  expect club.check(risk_of([9_000_000_000_000_000, 7_199_999_999_999_999])) is [:decline(_, _)]
}

test "beta is limited in both directions, and rounding doesn't break the limit" {
  tenths = each(-15, 3, 7, 11, 12, 15, 30)
  closes = [10_000, 100 * (100 + tenths), (100 + tenths) * (100 - tenths)]
  fund = measured(plain.quotes_of(closes), plain.quotes_of([100, 110, 99]))
  expect Limits { beta: Beta.units(1000 * tenths.abs()) }.check(fund).is_empty()
  expect Limits { beta: Beta.units(1000 * tenths.abs() - 1) }.check(fund) is [:beta(_, _)]
}

test "volatility is checked more finely than it's printed" {
  fund = risk_of([100, 110, 99, 99])  // 191.11514%
  expect Limits { volatility: 191.1152 }.check(fund).is_empty()
  expect Limits { volatility: 191.1151 }.check(fund) is [:volatility(_, _)]
}

test "a limit that can't be checked isn't passed" {
  expect Limits { volatility: 50, beta: 2 }.check(risk_of([1, 2])) is [:no_volatility, :no_beta]
}

test "a slow recovery counts even if it wasn't from the worst decline" {
  fund = risk_of([100, 50, 100, 99, 99, 99, 100])
  expect Limits { recovery_days: 4 }.check(fund).is_empty()
  expect Limits { recovery_days: 3 }.check(fund) is [:recovery(_, _)]
}

// These two go by what happened to a member who bought on each date, and know nothing of peaks.
test "the decline limit is broken just if some buyer lost more" (sample: plain.Sample, limit: u8) {
  percent = Int(limit) % 100
  quotes = sample.quotes(16)
  worth = plain.values(quotes)
  floor = plain.Fraction {
    top: big.Integer.from_int(100 - percent),
    bottom: big.Integer.from_int(100),
  }

  lost_more =
    16.any_below(sold => sold.any_below(bought => worth[sold].over(worth[bought]).is_below(floor)))
  expect Limits { decline: Percent(percent) }.check(measured(quotes, quotes)).size == Int(lost_more)
}

test "the recovery limit is broken just if some buyer waited longer" (
  sample: plain.Sample,
  limit: u8,
) {
  days = 1 + Int(limit) % 100
  quotes = sample.quotes(140)
  worth = plain.values(quotes)
  waited_longer =
    (140 - days).any_below(bought => plain.recovery(worth, bought, bought + days + 1) is none)
  expect Limits { recovery_days: days }.check(measured(quotes, quotes)).size == Int(waited_longer)
}
