// The declines that a report tells of, by their dates.
import time { Date }
import ./blocks { Blocks }
import ./declines { Decline }
import ./history { History }
import ./loss { Loss }
import ./summary { Stretch }

// `last` is the recovery, or the period's last date if there wasn't one.
pub data Episode { loss: Loss, peak: Date, trough: Date, last: Date, has_recovered: Bool }
  where peak < trough

fn Episode.new(fund: History, decline: Decline) -> Episode {
  Episode {
    loss: Loss(fund, decline.fall),
    peak: fund.date(decline.fall.peak),
    trough: fund.date(decline.fall.trough),
    last: fund.date(decline.last),
    has_recovered: decline.has_recovered,
  }
}

pub fn Episode.days_from_peak(self) -> Int { @last.day_number() - @peak.day_number() }
pub fn Episode.days_from_trough(self) -> Int { @last.day_number() - @trough.day_number() }

// A fund that's still down needs at least one more day.
pub fn Episode.least_days_to_recover(self) -> Int { @days_from_peak() + Int(not @has_recovered) }

// These are all empty if the fund never fell.
pub data Episodes { worst: Episode?, next_worst: List<Episode>, longest: Episode? }

pub fn Episodes.new(blocks: Blocks, period: Stretch, next_worst_count: Size = 0) -> Episodes {
  fund = blocks.fund
  worst = declines.worst(blocks, period)
  found = declines.all(blocks, period)
  others = found.filter(decline => decline != worst)
  Episodes {
    worst: worst.map(decline => Episode(fund, decline)),
    next_worst: declines.deepest(fund, others, next_worst_count).map(next => Episode(fund, next)),
    longest: found.max_by(decline => length(fund, decline)).map(decline => Episode(fund, decline)),
  }
}

// Of two declines that have lasted as many days, one that isn't over is the longer.
fn length(fund: History, decline: Decline) -> (Int, Bool) {
  (fund.days[decline.last] - fund.days[decline.fall.peak], not decline.has_recovered)
}
