// Divides a period into its separate declines, each from a high until the fund is back there.
import ./blocks { Blocks }
import ./floats
import ./history { History }
import ./summary { Fall, Stretch }

// `last` is the row of the recovery, or the period's last row if there wasn't one.
pub data Decline { fall: Fall, last: Size, has_recovered: Bool }

// The fund stays below its peak until `last`, and has recovered just if it isn't below it there.
pub spec fn Decline.ends_rightly(self, fund: History, end: Int) -> Bool {
  top = fund.worth(@fall.peak)
  @fall.peak < @fall.trough <= @last < end
    and @has_recovered == (fund.worth(@last) >= top)
    and (@has_recovered or @last == end - 1)
    and every row in @fall.peak + 1..@last { fund.worth(row) < top }
}

fn Decline.new(fall: Fall, recovery: Size?, period: Stretch) -> Decline {
  Decline { fall, last: recovery else (period.end - 1), has_recovered: recovery is not none }
}

// Returns none if the fund never fell.
pub fn worst(blocks: Blocks, period: Stretch) -> Decline? {
  claim if floats.are_exact() {
    summary.is_worst_fall(blocks.fund, period.start, period.end, result?.fall)
  }

  claim if floats.are_exact() and result is some(decline) {
    decline.ends_rightly(blocks.fund, period.end)
  }

  fall = try blocks.summarize(period).fall
  Decline(fall, blocks.recovery(fall.peak, period.end), period)
}

// Returns every decline, the earliest first.
pub fn all(blocks: Blocks, period: Stretch) -> List<Decline> {
  claim if floats.are_exact() {
    every decline in result { decline.ends_rightly(blocks.fund, period.end) }
  }

  var found = List<Decline>(), peak = period.start
  while peak < period.end {
    decreases period.end - peak

    recovery = blocks.recovery(peak, period.end)
    next_peak = recovery else period.end
    if next_peak > peak + 1 {
      trough = blocks.summarize(Stretch { start: peak + 1, end: next_peak }).low
      found.push(Decline(Fall { peak, trough }, recovery, period))
    }

    peak = next_peak
  }

  found
}

// Returns the `count` deepest, in that order. Of two that are equally deep, the earlier comes
// first.
pub fn deepest(fund: History, declines: [Decline], count: Size) -> List<Decline> {
  // The mildest of those that are kept is on top, ready to give way.
  var kept = Heap<Decline>()
  for decline in declines {
    if kept.size < count {
      kept.push(decline, (a, b) => a.is_milder(b, fund))
    } else if kept.peek() is some(mildest) and mildest.is_milder(decline, fund) {
      _ = kept.replace_first(decline, (a, b) => a.is_milder(b, fund))
    }
  }

  var sorted = copy kept.unordered()
  sorted.sort_with((a, b) => b.is_milder(a, fund))
  sorted
}

fn Decline.is_milder(self, other: Decline, fund: History) -> Bool {
  not @fall.wins_against(other.fall, fund)
}
