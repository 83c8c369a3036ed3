// The rows that have been read from a file so far, and how to read one that the lanes couldn't.
import masks
import ./columns { Columns }
import ./dates { Key }
import ./price_file
import ./prices { Event, Table }

pub type Places = Int where 0 <= it <= 8

// The closes count units of their last decimal place, which is the most that any has had. Those
// from the table's size up to `filled` have been read ahead.
pub data Rows {
  columns: Columns,
  is_crlf: Bool,
  places: Places = 0,
  table: Table,
  filled: Size = 0,
}

// Makes room to read `count` rows ahead.
pub inline fn Rows.make_room(edit self, count: Size) {
  @filled = @table.size + count
  if @table.keys.size < @filled {
    @table.keys.grow_to(@filled, 0)
    @table.closes.grow_to(@filled, 0)
  }
}

pub fn highest_close(places: Places) -> u64 { highest_price * powers_of_ten[places] }

// Keeps a row that was read ahead. Blank lines before it leave a gap, which this closes.
pub inline fn Rows.keep(edit self, row: Size) {
  @table.keys[@table.size] = @table.keys[row]
  @table.closes[@table.size] = @table.closes[row]
  @table.size += 1
}

// Adds the line from `start` to the line feed at `feed`, unless it's blank. There has to be room.
// `edges` is scratch space, with one more item than there are columns.
pub inline fn Rows.add_line(
  edit self,
  buffer: [u8],
  start: Size,
  feed: Size,
  edit edges: [Size],
) -> Bool {
  end = feed - Int(@is_crlf)
  if start >= end { return true }
  if not find_cells(buffer, start, end, edit edges) or not @read_row(buffer, edges) { return false }
  @table.size += 1
  true
}

// Sets `edges` to where each cell begins, and where another would. Returns false unless they fit.
inline fn find_cells(buffer: [u8], start: Size, end: Size, edit edges: [Size]) -> Bool {
  edges[0] = start
  var count = 1
  for at in start..end by 64 {
    window = buffer[at..at + 64]
    var commas =
      masks.bitmask_x64(k => window[k] == ',') & (u64.max_value() >> max(at + 64 - end, 0))
    if count + commas.count_ones() >= edges.size { return false }
    while commas != 0 {
      edges[count] = at + masks.first_set_bit(commas) + 1
      commas = masks.clear_first_set_bit(commas)
      count += 1
    }
  }

  edges[count] = end + 1
  count == edges.size - 1
}

inline fn cell_in(buffer: [u8], edges: [Size], column: Size) -> [u8] {
  cell = buffer[edges[column]..edges[column + 1] - 1]
  if cell.is_empty() or (cell[0] > ' ' and cell[cell.size - 1] > ' ') { cell } else { cell.trim() }
}

inline fn Rows.read_row(edit self, buffer: [u8], edges: [Size]) -> Bool {
  split = if @columns.split is some(column) { cell_in(buffer, edges, column) } else { buffer[..0] }
  if not split.is_empty() {
    declared = price_file.parse_split(split) else return false
    @table.events.push(Event { row: @table.size, split: declared })
  }

  @table.keys[@table.size] = key_in(cell_in(buffer, edges, @columns.date)) else return false
  units = @units_in(cell_in(buffer, edges, @columns.close)) else return false
  @table.closes[@table.size] = units
  true
}

inline fn key_in(cell: [u8]) -> Key? {
  if cell.size != 10 or cell[4] != '-' or cell[7] != '-' { return none }
  (u64(cell.load_be32(0)) << 32) | (u64(cell.load_be16(5)) << 16) | u64(cell.load_be16(8))
}

const powers_of_ten: [u64; 9] = [
  1, 10, 100, 1000, 10_000, 100_000, 1_000_000, 10_000_000, 100_000_000,
]

const highest_price: u64 = 90_000_000

inline fn Rows.units_in(edit self, cell: [u8]) -> u64? {
  if cell.size > 18 { return none }
  var digits: u64 = 0, point: Int? = none
  for at, byte in cell {
    if byte.is_digit() {
      digits = digits * 10 + u64(byte - '0')
    } else if byte == '.' and point is none {
      point = at
    } else {
      return none
    }
  }

  places = try Places.of(if point is some(at) { cell.size - at - 1 } else { 0 })
  if not 1 <= digits <= highest_close(places) { return none }
  if places > @places {
    for edit close in @table.closes[..@filled] { close *= powers_of_ten[places - @places] }
    @places = places
  }

  digits * powers_of_ten[@places - places]
}
