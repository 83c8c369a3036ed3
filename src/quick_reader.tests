import random
import time
import ./dates { Calendar }
import ./history { Quote }
import ./plain

// The reader has had another file first, whose rows mustn't show through.
fn read_bytes(text: [u8], chunk_size: Size = most_bytes, basis: Basis = :price) -> Table? {
  var reader = Reader(basis), is_taken = false
  earlier: [u8] = "date,close,split\n2020-01-01,1.5,2:1\n2020-01-02,2.5,\n"
  for file in [earlier, text] {
    is_taken = reader.read((at, edit into) => {
      part = file[at..].first_items(into.size)
      into[..part.size].copy_from(part)
      part.size
    }, chunk_size)
  }

  Table { size, keys, closes, events, gives_dividends } = reader.table
  if not is_taken or Calendar(keys[..size]) is none { return none }
  Table { size, keys: keys[..size], closes: closes[..size], events, gives_dividends }
}

// Returns whether the quick reader took the file. If so, the library has to read the same from it.
fn is_read_alike(text: [u8], chunk_size: Size = most_bytes, basis: Basis = :price) -> Bool {
  ours = read_bytes(text, chunk_size, basis) else return false
  theirs = price_file.table_of(text.utf8() else panic("what's taken is UTF-8"), basis)
  unit = theirs.closes[0] / ours.closes[0]
  expect ours.keys == theirs.keys and ours.gives_dividends == theirs.gives_dividends
  expect ours.closes.map(close => close * unit) == theirs.closes
  expect ours.events.filter(declared => declared.split != history.no_split) == theirs.events
  true
}

// Their closes have any number of digits, on either side of the point.
fn any_quotes(count: Size, edit rng: random.Rng) -> List<Quote> {
  unit = 10.pow(rng.below(9))
  top = min(unit * 10.pow(1 + rng.below(10)), 9_000_000_000_000_000) / unit
  List.filled_by(count, row => Quote {
    day: 40 * row,
    close: unit * (1 + rng.below(top)),
    split: if rng.chance(0.02) {
      history.Split { received: 21, given: 2 }
    } else {
      history.no_split
    },
  })
}

test "a generated file is read as the library reads it, in chunks of any size" (seed: u32) {
  var rng = random.new(seed)
  text = plain.csv_text(any_quotes(1 + rng.below(700), edit rng), edit rng)
  chunk_size = if rng.chance(0.5) { most_bytes } else { 120 + rng.below(999) }
  dates = text.replace("\r", "").split_in(ascii_set(",\n")).filter(cell => cell.contains("-"))
  expect is_read_alike(text, chunk_size) == (dates.is_sorted() or dates.reversed().is_sorted())
}

const odd_bytes: [u8] = [
  0, '\t', '\n', '\r', ' ', '"', '+', ',', '-', '.', '/', '0', '3', '9', ':', 'e', 0x80, 0xb1, 0xff,
]

test "a damaged file is never read differently from the library" (seed: u32) {
  var rng = random.new(seed)
  text = plain.csv_text(any_quotes(1 + rng.below(24), edit rng), edit rng)
  for _ in 0..40 {
    var damaged = copy text.bytes
    for _ in 0..1 + rng.below(2) {
      at = rng.below(damaged.size)
      if rng.chance(0.7) { _ = damaged.remove(at) }
      if rng.chance(0.7) { damaged.insert(at, odd_bytes[rng.below(odd_bytes.size)]) }
    }

    _ = is_read_alike(damaged, if rng.chance(0.5) { most_bytes } else { 60 + rng.below(200) })
  }
}

const samples = embed "../samples/"

test "real files are taken" {
  for (_, bytes) in samples { expect is_read_alike(bytes) }
  expect is_read_alike(
    "\u{feff}\"Date\", Close ,note\r\n\r\n 2020-01-01 , 90000000.00 ,é\r\n2020-01-02,0.00000001,"
  )
}

test "a file of several full chunks is taken" {
  rows = List.filled_by(7000, day => "{time.Date.from_day_number(day)},{day + 1}.25,\n")
  expect is_read_alike("date,close,split\n{rows.join("")}")
}

test "what only the library can judge is left to it" {
  row = each(
    "\"2020-01-02\",1.00",
    "2020-01-02,0.00",
    "2020-01-02,",
    "2020-01-02,null",
    "2020-01-02,1e2",
    "2020-01-02,1.000000005",
    "2020-01-02,18446744073709551617",
    "2020-01-02,90000000.01",
    "2020-01-01,1.00",
    "2020-01-02,1.00,",
    "2020-01-02,1.00\r",
  )
  expect read_bytes("date,close\n2020-01-01,1.00\n{row}\n") is none
  expect read_bytes(each("", "date,close", "date,close\n\n")) is none
  broken = "\"a{each("\n", "\r")}2020-01-02,1,b\""
  expect read_bytes("date,close,{broken}\n2020-01-03,1,\n") is none
  expect read_bytes("date,close,note\n2020-01-01,1,{broken}\n") is none
  expect read_bytes("date,close,note\n2020-01-01,1,{"x".repeat(99)}\n", 50) is none
}

test "no byte of a row goes unchecked, in any lane" {
  (header, row) = each(
    ("date,close", "2020-01-#,25"),
    ("date,close,split", "2020-01-#,123.45,"),
    ("date,close,split", "2020-01-#,1234.5678,"),
    ("date,open,close,volume,split", "2020-01-#,1.5,12.50,99,"),
    ("date,split,close", "2020-01-#,,12345678.1234"),
  )

  ending = each("\n", "\r\n")
  text = header + ending + List.filled_by(9, day => row.replace("#", "1{day}") + ending).join("")
  expect is_read_alike(text)
  for at in header.size..text.size {
    var damaged = copy text.bytes
    for turn in 0..4 {
      damaged[at] = odd_bytes[(4 * at + turn) % odd_bytes.size]
      _ = is_read_alike(damaged)
    }
  }
}

test "an adjusted close is read in place of the close and the split" {
  (header, row) = each(
    ("Date,Adj Close", "2020-01-#,12.50"),
    ("date,adj close,split", "2020-01-#,12.50,2:1"),
    ("Date,Close,Adj Close,Dividends,Stock Splits", "2020-01-#,x,12.50,-1,2.0"),
  )

  text = header + "\n" + List.filled_by(20, day => row.replace("#", "{10 + day}") + "\n").join("")
  expect is_read_alike(text, basis: :total_return)
}

test "a dividend column is left to the library, unless it's ignored" {
  text = "date,close,dividend\n2020-01-01,1.00,\n2020-01-02,1.00,0.5\n"
  expect read_bytes(text, basis: :total_return) is none
  expect is_read_alike(text)
}
