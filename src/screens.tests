// Builds what the program would have read from files.
import ./calendar { Input, Screen }
import ./dates { Calendar }
import ./history { Quote }
import ./prices { Prices, Table }

// The first file is the benchmark. Each is named by its place, from "0".
pub fn of(files: [List<Quote>]) -> Screen {
  benchmark = Calendar(Table(files[0]).keys) else panic("they're real dates")
  inputs = List.filled_by(files.size, at => Input {
    name: "{at}",
    prices: Prices(Table(files[at]), benchmark) else panic("they're real dates"),
  })

  Screen { calendar: benchmark, inputs }
}
