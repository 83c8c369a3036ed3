// The declines that a report tells of, by their dates.
import ./blocks { Blocks }
import ./dates
import ./declines { Decline }
import ./floats
import ./history { History }
import ./loss { Loss }
import ./rides { Ride }
import ./summary { Stretch }

// A time.DayNumber, in half the room.
pub type Day = i32 where -719_528 <= it <= 2_932_896

// `last` is the recovery, or the period's last date if there wasn't one.
pub data Episode { loss: Loss, peak: Day, trough: Day, last: Day, has_recovered: Bool }
  where peak < trough

// Whether it's one of the ride's declines, with the right dates and the right depth.
pub spec fn Episode.is_in(self, ride: Ride) -> Bool {
  (peak, trough) = (ride.row_of(@peak), ride.row_of(@trough))
  peak >= 0
    and ride.is_decline(peak, trough, ride.row_of(@last), @has_recovered)
    and @loss.is_between(ride.at(peak), ride.at(trough))
}

pub spec fn Episode.is_worst_in(self, ride: Ride) -> Bool {
  ride.is_worst(ride.row_of(@peak), ride.row_of(@trough))
}

// Whether these are all declines, and the first is the worst. There may be none only if no move
// kept less than `after` for each `before`.
pub spec fn begin_with_worst(listed: [Episode], ride: Ride, before: Int, after: Int) -> Bool {
  (every episode in listed { episode.is_in(ride) })
    and if listed.size > 0 {
      listed[0].is_worst_in(ride)
    } else {
      ride.keeps_at_least(before, after)
    }
}

pub spec fn is_worst(found: Episode?, ride: Ride, before: Int, after: Int) -> Bool {
  worst = found else return ride.keeps_at_least(before, after)
  worst.is_in(ride) and worst.is_worst_in(ride)
}

// Whether it's a decline, and nobody waited longer. It may be none only if nobody waited more than
// `patience` days.
pub spec fn is_longest(found: Episode?, ride: Ride, patience: Int) -> Bool {
  longest = found else return ride.waits_at_most(patience)
  longest.is_in(ride) and ride.waits_at_most(longest.least_days_to_recover())
}

spec fn Episode.tells_of(self, fund: History, decline: Decline) -> Bool {
  fall = decline.fall
  fund.days.get(fall.peak) == Int(@peak)
    and fund.days.get(fall.trough) == Int(@trough)
    and fund.days.get(decline.last) == Int(@last)
    and @has_recovered == decline.has_recovered
    and (not floats.are_exact() or @loss.is_between(fund.worth(fall.peak), fund.worth(fall.trough)))
}

fn Episode.new(fund: History, decline: Decline) -> Episode {
  claim result.tells_of(fund, decline)

  Episode {
    loss: Loss(fund, decline.fall),
    peak: i32(fund.days[decline.fall.peak]),
    trough: i32(fund.days[decline.fall.trough]),
    last: i32(fund.days[decline.last]),
    has_recovered: decline.has_recovered,
  }
}

pub fn Episode.days_from_peak(self) -> Int { Int(@last) - @peak }
pub fn Episode.days_from_trough(self) -> Int { Int(@last) - @trough }

// A fund that's still down needs at least one more day.
pub fn Episode.least_days_to_recover(self) -> Int { @days_from_peak() + Int(not @has_recovered) }

// The decline that isn't over at the period's last price, which is on `last`.
pub data Slump { peak: Day, last: Day }

// It may be none only if nobody is still down at that price.
pub spec fn is_slump(found: Slump?, ride: Ride) -> Bool {
  opaque
  last = ride.end - 1
  slump = found
    else return every bought in ride.start..last { not ride.is_still_down(bought, last) }
  peak = ride.row_of(slump.peak)
  0 <= ride.start <= peak < last
    and ride.day(last) == slump.last
    and (every row in peak..last { slump.peak <= ride.day(row) })
    and ride.is_still_down(peak, last)
    and every row in ride.start..peak { ride.at(row) <= ride.at(peak) }
}

// These are all empty if the fund never fell.
pub data Episodes { deepest: List<Episode>, longest: Episode?, slump: Slump? }

// Keeps the `count` deepest, the worst first.
pub fn Episodes.new(blocks: Blocks, period: Stretch, count: Size) -> Episodes {
  require count > 0
  spec ride = declines.ride_of(blocks.fund, period)
  proved require dates.is_rising(blocks.fund.days), period.end <= blocks.fund.size()
  claim if floats.are_exact() { begin_with_worst(result.deepest, ride, 1, 1) }
  claim if floats.are_exact() { is_longest(result.longest, ride, 0) }
  claim if floats.are_exact() { is_slump(result.slump, ride) }

  fund = blocks.fund
  worst = declines.worst(blocks, period)
    else return Episodes { deepest: [], longest: none, slump: none }
  found = declines.all(blocks, period)
  others = found.filter(decline => decline != worst)
  listed = [worst] + declines.deepest(fund, others, count - 1)
  prove if floats.are_exact() {
    every decline in listed { decline.is_in(ride) }
  }

  Episodes {
    deepest: listed.map(decline => Episode(fund, decline)),
    longest: longest_of(fund, period, found),
    slump: slump_of(fund, period, found),
  }
}

fn slump_of(fund: History, _period: Stretch, found: [Decline]) -> Slump? {
  spec ride = declines.ride_of(fund, _period)
  proved require dates.is_rising(fund.days), _period.end <= fund.size()
  claim if floats.are_exact() and declines.are_all_until(found, ride, ride.end) {
    is_slump(result, ride)
  }

  open = try found.last_where(decline => not decline.has_recovered)
  Slump { peak: i32(fund.days[open.fall.peak]), last: i32(fund.days[open.last]) }
}

fn longest_of(fund: History, _period: Stretch, found: [Decline]) -> Episode? {
  spec ride = declines.ride_of(fund, _period)
  proved require dates.is_rising(fund.days), _period.end <= fund.size()
  claim if floats.are_exact() and declines.are_all_until(found, ride, ride.end) {
    is_longest(result, ride, 0)
  }

  Episode(fund, try found.max_by(decline => length(fund, decline)))
}

// Of two declines that have lasted as many days, one that isn't over is the longer.
fn length(fund: History, decline: Decline) -> (Int, Bool) {
  (fund.days[decline.last] - fund.days[decline.fall.peak], not decline.has_recovered)
}
