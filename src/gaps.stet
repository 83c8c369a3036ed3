// A gap is a row that has no price. What it declares counts at the file's next price, which is the
// first one that shows it.
import time { Date, DayNumber }
import ./history { Dividend, Quote, ShareCount, Split, no_split }

pub data Gap { day: DayNumber, split: Split = no_split, dividend: Dividend = 0 }

// What the gap on this date declares can't be added exactly to the next price's row.
pub data Inexact { date: Date }

// Rules 3 and 9: adds each gap's split and dividend to the next quote's. Both lists are in order of
// date. A gap before the first quote or after the last has no two prices to come between.
pub fn carry_forward(gaps: [Gap], edit quotes: [Quote]) {
  for gap in reverse gaps {
    next = quotes.partition_point(quote => quote.day < gap.day)
    if 0 < next < quotes.size {
      quotes[next] = with_earlier(quotes[next], gap)
        else fail Inexact { date: Date.from_day_number(gap.day) }
    }
  }
}

// The gap's dividend is kept as cash until the quote's close. A quote's dividend is for each new
// share, so that cash is spread over the shares that the quote's split gives.
fn with_earlier(quote: Quote, gap: Gap) -> Quote? {
  cash = i128(gap.dividend) * quote.split.given
  if cash % quote.split.received != 0 { return none }
  Quote {
    ..quote,
    split: try product(gap.split, quote.split),
    dividend: try Dividend.of(cash / quote.split.received + quote.dividend),
  }
}

fn product(first: Split, second: Split) -> Split? {
  received = u64(first.received) * second.received
  given = u64(first.given) * second.given
  common = received.gcd(given)
  Split { received: try ShareCount.of(received / common), given: try ShareCount.of(given / common) }
}
