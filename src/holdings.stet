// Ties the rides that the claims speak of to one file's values and dates. None of this runs.
import time { DayNumber }
import ./calendar { Alignment, Period, Span }
import ./dates
import ./rides { Ride, Rides }

// What a holding was worth on each of its file's own dates.
pub spec data Holding { worth: List<Int> }

pub spec fn Holding.on_shared(self, alignment: Alignment) -> [Int] {
  opaque

  claim result.size == alignment.shared_days.size
  claim every at, day in alignment.shared_days {
    result[at] == (@worth.get(dates.row_of(alignment.days, day)) else 0)
  }

  alignment.shared_days.map(day => @worth.get(dates.row_of(alignment.days, day)) else 0)
}

// Whether one ride has the span's shared days, each with its own value, and the other has all of
// the file's days in its period.
pub spec fn Holding.has(
  self,
  truth: Rides,
  days: [DayNumber],
  shared_days: [DayNumber],
  span: Span,
) -> Bool {
  opaque
  (shared, own) = (truth.shared, truth.own)
  shared.days == shared_days
    and shared.start == span.rows.start
    and shared.end == span.rows.end
    and own.days == days
    and own.worth == @worth
    and 0 <= own.start < own.end <= days.size
    and (every at, day in shared_days {
      shared.worth.get(at) == (@worth.get(dates.row_of(days, day)) else 0)
    })
    and is_all_of(own, span.period)
    and truth.benchmark_last == span.benchmark_last
}

// Rule 7: the limits see just the fund's prices in the period, whatever the other files have.
spec fn is_all_of(own: Ride, period: Period) -> Bool {
  every row, day in own.days { period.has(day) == (own.start <= row < own.end) }
}

pub spec fn Holding.rides(self, alignment: Alignment, period: Int) -> Rides {
  require 0 <= period < alignment.spans.size
  claim @has(result, alignment.days, alignment.shared_days, alignment.spans[period])

  Rides {
    shared: rides.over(alignment.shared_days, @on_shared(alignment), alignment.spans[period].rows),
    own: rides.over(alignment.days, @worth, alignment.own_spans[period].rows),
    benchmark_last: alignment.spans[period].benchmark_last,
  }
}
