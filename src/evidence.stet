// What the club's limits judge a fund by in one period. Rule 7: none of it goes by the shared
// dates, so no other file can hide a crash from the limits.
import ./episodes { Day, Episode, Episodes, Slump }
import ./figures { Figures }
import ./floats
import ./rides { Rides }
import ./search { Wanted }

// A part that no limit needs may be left out.
pub data Evidence {
  // Volatility is on all of the fund's own dates, and beta on those that the benchmark has too.
  figures: Figures = Figures {},

  // These are on all of the fund's own dates. The first two may be left out if they're within their
  // limits.
  worst: Episode? = none,
  longest: Episode? = none,
  slump: Slump? = none,

  benchmark_last: Day = 0,  // the day of the benchmark's last price in the period
}

// `found` is from a search of all the fund's own dates in the period.
pub inline fn Evidence.new(figures: Figures, found: Episodes, benchmark_last: Day) -> Evidence {
  Evidence {
    figures,
    worst: found.deepest.first(),
    longest: found.longest,
    slump: found.slump,
    benchmark_last,
  }
}

// `watch` asks for the declines that would break a limit, and is none if no decline could.
pub spec fn Evidence.is_true_of(self, truth: Rides, watch: Wanted?) -> Bool {
  opaque
  wanted = watch else return true
  episodes.is_worst(
    @worst,
    truth.own,
    floats.whole(wanted.floor.before),
    floats.whole(wanted.floor.after),
  )
    and (if wanted.patience is some(limit) {
      episodes.is_longest(@longest, truth.own, limit)
    } else {
      true
    })
    and episodes.is_slump(@slump, truth.own)
    and @benchmark_last == truth.benchmark_last
}
