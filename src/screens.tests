// Builds what the program would have read from files.
import ./calendar { Input, Period, Screen }
import ./comparison { Request }
import ./dates { Calendar }
import ./history { Quote }
import ./limits { Limits }
import ./prices { Prices, Table }
import ./risk { Risks }

// The first file is the benchmark. Each is named by its place, from "0".
pub fn of(files: [List<Quote>]) -> Screen {
  benchmark = Calendar(Table(files[0]).keys) else panic("they're real dates")
  inputs = List.filled_by(files.size, at => Input {
    name: "{at}",
    prices: Prices(Table(files[at]), benchmark) else panic("they're real dates"),
  })

  Screen { calendar: benchmark, inputs }
}

pub fn risks_of(
  fund: [Quote],
  market: [Quote],
  club_limits: Limits = Limits {},
  period: Period = Period {},
) -> Risks {
  compared = comparison.compare(of([market, fund]), [period], Request { club_limits })
  compared.entries[1].risks
}
