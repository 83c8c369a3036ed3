// Divides a period into its separate declines, each from a high until the fund is back there.
import ./blocks { Blocks }
import ./floats
import ./history { History }
import ./rides { Ride }
import ./summary { Fall, Stretch }

// `last` is the row of the recovery, or the period's last row if there wasn't one.
pub data Decline { fall: Fall, last: Size, has_recovered: Bool }

// The fund stays below its peak until `last`, and has recovered just if it isn't below it there.
pub spec fn Decline.ends_rightly(self, fund: History, end: Int) -> Bool {
  top = fund.worth(@fall.peak)
  @fall.peak < @fall.trough <= @last < end
    and @has_recovered == (fund.worth(@last) >= top)
    and (@has_recovered or @last == end - 1)
    and every row in @fall.peak + 1..@last { fund.worth(row) < top }
}

pub spec fn ride_of(fund: History, period: Stretch) -> Ride {
  rides.over(fund.days, fund.worths(), period)
}

pub spec fn Decline.is_in(self, ride: Ride) -> Bool {
  ride.is_decline(@fall.peak, @fall.trough, @last, @has_recovered)
}

// Whether it had begun by one row, and wasn't over on another.
pub spec fn Decline.spans(self, from: Int, to: Int) -> Bool {
  @fall.peak <= from and to + Int(@has_recovered) <= @last
}

fn Decline.new(fall: Fall, recovery: Size?, period: Stretch) -> Decline {
  Decline { fall, last: recovery else (period.end - 1), has_recovered: recovery is not none }
}

// Returns none if the fund never fell.
pub fn worst(blocks: Blocks, period: Stretch) -> Decline? {
  spec ride = ride_of(blocks.fund, period)
  claim if floats.are_exact() {
    summary.is_worst_fall(blocks.fund, period.start, period.end, result?.fall)
  }

  claim if floats.are_exact() and result is some(decline) {
    decline.is_in(ride) and ride.is_worst(decline.fall.peak, decline.fall.trough)
  }

  fall = try blocks.summarize(period).fall
  decline = Decline(fall, blocks.recovery(fall.peak, period.end), period)
  proof if floats.are_exact() { the_worst_fall_is_a_decline(blocks.fund, period, decline) }
  decline
}

// A higher row before its peak, or a lower one after, would make a deeper fall.
proof fn the_worst_fall_is_a_decline(fund: History, period: Stretch, decline: Decline) {
  spec ride = ride_of(fund, period)
  spec fall = decline.fall

  require summary.is_worst_fall(fund, period.start, period.end, fall),
    decline.ends_rightly(fund, period.end)

  claim decline.is_in(ride) and ride.is_worst(fall.peak, fall.trough)

  prove every row in period.start..period.end { ride.at(row) == fund.worth(row) }
  prove every row in period.start..fall.peak { fund.worth(row) <= fund.worth(fall.peak) } by {
    prove summary.wins(fund, fall.peak, fall.trough, row, fall.trough)
  }

  prove every row in fall.peak + 1..period.end {
    fund.worth(row) >= fund.worth(fall.trough) + Int(row < fall.trough)
  } by {
    prove summary.wins(fund, fall.peak, fall.trough, fall.peak, row)
  }
}

// Returns every decline, the earliest first.
pub fn all(blocks: Blocks, period: Stretch) -> List<Decline> {
  spec ride = ride_of(blocks.fund, period)
  claim if floats.are_exact() { are_all_until(result, ride, period.end) }

  var found = List<Decline>(), peak = period.start
  while peak < period.end {
    decreases period.end - peak
    invariant peak >= period.start and (not floats.are_exact() or are_all_until(found, ride, peak))
    invariant if floats.are_exact() and peak < period.end {
      every row in period.start..peak { ride.at(row) <= ride.at(peak) }
    }

    recovery = blocks.recovery(peak, period.end)
    next_peak = recovery else period.end
    spec earlier = found
    if next_peak > peak + 1 {
      trough = blocks.summarize(Stretch { start: peak + 1, end: next_peak }).low
      found.push(Decline(Fall { peak, trough }, recovery, period))
      prove if floats.are_exact() { found[earlier.size].is_in(ride) }
    }

    peak = next_peak
  }

  found
}

// These are declines, and whoever bought before `end` was only ever down during one of them.
pub spec fn are_all_until(found: [Decline], ride: Ride, end: Int) -> Bool {
  (every decline in found { decline.is_in(ride) }) and every bought in ride.start..end {
    every now in bought + 1..ride.end {
      not ride.is_still_down(bought, now) or any decline in found { decline.spans(bought, now) }
    }
  }
}

// Returns the `count` deepest, in that order. Of two that are equally deep, the earlier comes
// first.
pub fn deepest(fund: History, declines: [Decline], count: Size) -> List<Decline> {
  claim every decline in result { declines.has(decline) }

  // The mildest of those that are kept is on top, ready to give way.
  var kept = Heap<Decline>()
  for decline in declines {
    if kept.size < count {
      kept.push(decline, (a, b) => a.is_milder(b, fund))
    } else if kept.peek() is some(mildest) and mildest.is_milder(decline, fund) {
      _ = kept.replace_first(decline, (a, b) => a.is_milder(b, fund))
    }
  }

  var sorted = copy kept.unordered()
  sorted.sort_with((a, b) => b.is_milder(a, fund))
  sorted
}

fn Decline.is_milder(self, other: Decline, fund: History) -> Bool {
  not @fall.wins_against(other.fall, fund)
}
