import big
import ./history { Quote }
import ./plain
import ./screens

fn Limits.check_against(self, fund: [Quote], market: [Quote]) -> List<Finding> {
  @check(screens.risks_of(fund, market, self).evidence_in(0))
}

fn Limits.check_closes(self, closes: [Int]) -> List<Finding> {
  @check_against(plain.quotes_of(closes), plain.quotes_of(closes))
}

test "a decline of exactly the limit is within it, and one unit more isn't" {
  club = Limits { decline: 20 }
  expect club.check_closes([9_000_000_000_000_000, 7_200_000_000_000_000]).is_empty()
  expect club.check_closes([9_000_000_000_000_000, 7_199_999_999_999_999]) is [:decline(_, _)]
}

test "beta is limited in both directions, and rounding doesn't break the limit" {
  tenths = each(-15, 3, 7, 11, 12, 15, 30)
  closes = [10_000, 100 * (100 + tenths), (100 + tenths) * (100 - tenths)]
  (fund, market) = (plain.quotes_of(closes), plain.quotes_of([100, 110, 99]))
  expect Limits { beta: Beta.units(1000 * tenths.abs()) }.check_against(fund, market).is_empty()
  expect Limits { beta: Beta.units(1000 * tenths.abs() - 1) }.check_against(fund, market)
    is [:beta(_, _)]
}

test "volatility is checked more finely than it's printed" {
  closes = [100, 110, 99, 99]  // 191.11514%
  expect Limits { volatility: 191.1152 }.check_closes(closes).is_empty()
  expect Limits { volatility: 191.1151 }.check_closes(closes) is [:volatility(_, _)]
}

test "a limit that can't be checked isn't passed" {
  expect Limits { volatility: 50, beta: 2 }.check_closes([1, 2]) is [:no_volatility, :no_beta]
}

test "a slow recovery counts even if it wasn't from the worst decline" {
  closes = [100, 50, 100, 99, 99, 99, 100]
  expect Limits { recovery_days: 4 }.check_closes(closes).is_empty()
  expect Limits { recovery_days: 3 }.check_closes(closes) is [:recovery(_, _)]
}

// These three go by what happened to a member who bought on each date, and know nothing of peaks.
test "the decline limit is broken just if some buyer lost more" (sample: plain.Sample, limit: u8) {
  percent = Int(limit) % 100
  quotes = sample.quotes(16)
  worth = plain.values(quotes)
  floor = plain.Fraction {
    top: big.Integer.from_int(100 - percent),
    bottom: big.Integer.from_int(100),
  }

  lost_more =
    16.any_below(sold => sold.any_below(bought => worth[sold].over(worth[bought]).is_below(floor)))
  expect Limits { decline: Percent(percent) }.check_against(quotes, quotes).size == Int(lost_more)
}

test "the recovery limit is broken just if some buyer waited longer" (
  sample: plain.Sample,
  limit: u8,
) {
  days = 1 + Int(limit) % 100
  quotes = sample.quotes(140)
  worth = plain.values(quotes)
  waited_longer =
    (140 - days).any_below(bought => plain.recovery(worth, bought, bought + days + 1) is none)
  expect Limits { recovery_days: days }.check_against(quotes, quotes).size == Int(waited_longer)
}

test "a fund that stops early is within the recovery limit just if every buyer who was due got back" (
  sample: plain.Sample,
  limit: u8,
  extra_days: u8,
) {
  days = 1 + Int(limit) % 200
  quotes = sample.quotes(140)
  market = plain.quotes_of(List.filled(140 + Int(extra_days) % 100, 1))
  worth = plain.values(quotes)
  is_owed = min(139, max(market.size - days, 0))
    .any_below(bought => plain.recovery(worth, bought, min(bought + days + 1, 140)) is none)
  expect Limits { recovery_days: days }.check_against(quotes, market).size == Int(is_owed)
}

test "the longest recovery limit has a deadline that no benchmark reaches" {
  club = Limits { recovery_days: 1 << 56 }
  expect club.check_against(plain.quotes_of([2, 1]), plain.quotes_of([1, 1, 1])).is_empty()
}

test "a figure that isn't a number is never within its limit" {
  evidence = Evidence { figures: Figures { volatility: F64.nan(), beta: F64.nan() } }
  expect Limits { volatility: 50, beta: 2 }.check(evidence) is [:volatility(_, _), :beta(_, _)]
}
