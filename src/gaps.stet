// A gap is a row that has no price. What it declares counts at the file's next price, which is the
// first one that shows it.
import time { Date, DayNumber }
import ./history { Dividend, Quote, ShareCount, Split, no_split }

pub data Gap { day: DayNumber, split: Split = no_split, dividend: Dividend = 0 }

// What the gap on this date declares can't be added exactly to the next price's row.
pub data Inexact { date: Date }

pub spec fn are_in_order(quotes: [Quote]) -> Bool {
  every row, quote in quotes {
    every earlier in 0..row { quotes[earlier].day < quote.day }
  }
}

pub spec fn are_apart(gaps: [Gap], quotes: [Quote]) -> Bool {
  every gap in gaps {
    every quote in quotes { gap.day != quote.day }
  }
}

// Someone who starts with `bought` shares ends with `shares`, and has been paid `cash`.
spec data Outcome { bought: Int, shares: Int, cash: Int }

// The outcome of a gap's split, then its dividend, and then all that's later.
spec fn preceded(later: Outcome, gap: Gap) -> Outcome {
  Outcome {
    bought: gap.split.given * later.bought,
    shares: gap.split.received * later.shares,
    cash: gap.split.received * (gap.dividend * later.bought + later.cash),
  }
}

// The outcome of holding from the day `start` until a quote, through the gaps from `at` on.
spec fn outcome(gaps: [Gap], at: Int, start: Int, quote: Quote) -> Outcome {
  decreases gaps.size - at
  claim result.bought > 0 and result.shares > 0

  if not 0 <= at < gaps.size {
    return Outcome {
      bought: quote.split.given,
      shares: quote.split.received,
      cash: quote.split.received * quote.dividend,
    }
  }

  later = outcome(gaps, at + 1, start, quote)
  if start < gaps[at].day < quote.day { preceded(later, gaps[at]) } else { later }
}

spec fn declares(quote: Quote, whole: Outcome) -> Bool {
  opaque
  quote.split.received * whole.bought == quote.split.given * whole.shares
    and quote.dividend * whole.shares == whole.cash
}

// Rules 3, 9 and 11: these have just the dates and closes that were written. Each after the first
// declares exactly what its own row did, with all the gaps since the price before it.
pub spec fn stand_for(quotes: [Quote], written: [Quote], gaps: [Gap]) -> Bool {
  quotes.size == written.size and every row, quote in quotes {
    quote.day == written[row].day
      and quote.close == written[row].close
      and (row == 0 or declares(quote, outcome(gaps, 0, written[row - 1].day, written[row])))
  }
}

// Adds each gap's split and dividend to the next quote's. A gap before the first quote or after the
// last has no two prices to come between.
pub fn carry_forward(gaps: [Gap], edit quotes: [Quote]) {
  spec written = old quotes
  proved require are_in_order(quotes), are_apart(gaps, quotes)
  proved require every at in 1..gaps.size { gaps[at - 1].day < gaps[at].day }
  claim if succeeds { stand_for(quotes, written, gaps) }

  for at, gap in reverse gaps {
    invariant every row, quote in quotes {
      quote.day == written[row].day
        and quote.close == written[row].close
        and (row == 0 or declares(quote, outcome(gaps, at, written[row - 1].day, written[row])))
    }

    next = quotes.partition_point(quote => quote.day < gap.day)
    if 0 < next < quotes.size {
      joined = with_earlier(quotes[next], gap)
        else fail Inexact { date: Date.from_day_number(gap.day) }
      spec later = outcome(gaps, at + 1, written[next - 1].day, written[next])
      proof joining_keeps_the_outcome(joined, gap, quotes[next], later)
      quotes[next] = joined
    }
  }
}

// The gap's dividend is kept as cash until the quote's close. A quote's dividend is for each new
// share, so that cash is spread over the shares that the quote's split gives.
fn with_earlier(quote: Quote, gap: Gap) -> Quote? {
  claim if result is some(joined) { joins(joined, gap, quote) }

  cash = i128(gap.dividend) * quote.split.given
  if cash % quote.split.received != 0 { return none }
  Quote {
    ..quote,
    split: try product(gap.split, quote.split),
    dividend: try Dividend.of(cash / quote.split.received + quote.dividend),
  }
}

spec fn joins(joined: Quote, gap: Gap, quote: Quote) -> Bool {
  joined.day == quote.day
    and joined.close == quote.close
    and is_product(joined.split, gap.split, quote.split)
    and (joined.dividend - quote.dividend) * quote.split.received
      == gap.dividend * quote.split.given
}

proof fn joining_keeps_the_outcome(joined: Quote, gap: Gap, quote: Quote, later: Outcome) {
  require joins(joined, gap, quote), declares(quote, later)
  claim declares(joined, preceded(later, gap))
}

spec fn is_product(both: Split, first: Split, second: Split) -> Bool {
  both.received * (first.given * second.given) == both.given * (first.received * second.received)
}

fn product(first: Split, second: Split) -> Split? {
  claim if result is some(both) { is_product(both, first, second) }

  in_lowest_terms(u64(first.received) * second.received, u64(first.given) * second.given)
}

fn in_lowest_terms(received: u64, given: u64) -> Split? {
  require received > 0, given > 0
  claim if result is some(split) { split.received * given == split.given * received }

  common = received.gcd(given)
  if received % common != 0 or given % common != 0 { panic("a common divisor divides both") }
  Split { received: try ShareCount.of(received / common), given: try ShareCount.of(given / common) }
}
