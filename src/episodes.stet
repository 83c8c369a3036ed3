// The declines that a report tells of, by their dates.
import ./blocks { Blocks }
import ./declines { Decline }
import ./history { History }
import ./loss { Loss }
import ./summary { Stretch }

// A time.DayNumber, in half the room.
pub type Day = i32 where -719_528 <= it <= 2_932_896

// `last` is the recovery, or the period's last date if there wasn't one.
pub data Episode { loss: Loss, peak: Day, trough: Day, last: Day, has_recovered: Bool }
  where peak < trough

fn Episode.new(fund: History, decline: Decline) -> Episode {
  Episode {
    loss: Loss(fund, decline.fall),
    peak: i32(fund.days[decline.fall.peak]),
    trough: i32(fund.days[decline.fall.trough]),
    last: i32(fund.days[decline.last]),
    has_recovered: decline.has_recovered,
  }
}

pub fn Episode.days_from_peak(self) -> Int { Int(@last) - @peak }
pub fn Episode.days_from_trough(self) -> Int { Int(@last) - @trough }

// A fund that's still down needs at least one more day.
pub fn Episode.least_days_to_recover(self) -> Int { @days_from_peak() + Int(not @has_recovered) }

// These are both empty if the fund never fell.
pub data Episodes { deepest: List<Episode>, longest: Episode? }

// Keeps the `count` deepest, the worst first.
pub fn Episodes.new(blocks: Blocks, period: Stretch, count: Size) -> Episodes {
  require count > 0

  fund = blocks.fund
  worst = declines.worst(blocks, period) else return Episodes { deepest: [], longest: none }
  found = declines.all(blocks, period)
  others = found.filter(decline => decline != worst)
  Episodes {
    deepest: ([worst] + declines.deepest(fund, others, count - 1)).map(next => Episode(fund, next)),
    longest: found.max_by(decline => length(fund, decline)).map(decline => Episode(fund, decline)),
  }
}

// Of two declines that have lasted as many days, one that isn't over is the longer.
fn length(fund: History, decline: Decline) -> (Int, Bool) {
  (fund.days[decline.last] - fund.days[decline.fall.peak], not decline.has_recovered)
}
