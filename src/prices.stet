// What's kept of a price file until it's measured.
import time { DayNumber }
import ./dates { Calendar, Dates, Key }
import ./history { History, Quote, Split }
import ./packed { Packed }

pub data DeclaredSplit { row: Size, split: Split }

// A file's rows, in order of date. The closes may be in any unit, since only their ratios matter.
pub data Table { keys: List<Key> = [], closes: List<u64> = [], splits: List<DeclaredSplit> = [] }

pub fn Table.new(quotes: [Quote]) -> Table {
  var splits = List<DeclaredSplit>()
  for row, quote in quotes {
    if quote.split != history.no_split { splits.push(DeclaredSplit { row, split: quote.split }) }
  }

  Table {
    keys: quotes.map(quote => dates.key_of(quote.day)),
    closes: quotes.map(quote => u64(quote.close)),
    splits,
  }
}

pub type Prices { pub readonly dates: Dates, closes: Packed, splits: List<DeclaredSplit> }

// Returns none if a key isn't a real date's.
pub fn Prices.new(rows: Table, calendar: Calendar) -> Prices? {
  Prices { dates: try Dates(rows.keys, calendar), closes: Packed(rows.closes), splits: rows.splits }
}

pub fn Prices.history(self, days: [DayNumber]) -> History {
  closes = @closes.floats()
  var quotes = List.filled_by(closes.size, row => Quote {
    day: days[row],
    close: closes[row].to_int() else panic("a close is a whole number"),
  })

  for declared in @splits { quotes[declared.row].split = declared.split }
  History(quotes)
}
