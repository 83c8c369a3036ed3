// Reads a price file a chunk at a time, if it's written as most are: with no quoted cells, plain
// decimals, and its rows oldest or newest first. It gives up on any other, and on any mistake,
// which are left to price_file.stet.
import masks
import ./dates { Key }
import ./history
import ./lines { Lines, chunk_end, margin }
import ./price_file { Columns }
import ./prices { DeclaredSplit, Table }
import ./usual_rows { Format, Gathered }

// `read_at` fills a buffer from an offset in the file, and returns less than its size only at the
// end. The table's keys are rising, but they may not be real dates'.
pub fn read<E>(
  read_at: fn(Int, edit [u8]) -> Int fails E,
  chunk_size: Size = most_bytes,
) -> Table? {
  var buffer = List.filled(lines.buffer_size, u8(0))
  var size = read_at(0, edit buffer[margin..margin + chunk_size])
  header_size = 1 + try buffer[margin..margin + size].find('\n')
  header = try buffer[margin..margin + header_size].utf8()
  var reader = Reader {
    columns: try price_file.columns_of(header),
    is_crlf: header.ends_with("\r\n"),
  }

  var offset = 0, start: Size = margin + header_size
  loop {
    is_last = size < chunk_size
    if is_last and size > 0 and buffer[margin + size - 1] != '\n' {
      ending = if reader.is_crlf { "\r\n" } else { "\n" }
      buffer[margin + size..margin + size + ending.size].copy_from(ending)
      size += ending.size
    }

    // A line that's cut off is read again with the next chunk.
    whole_size = buffer[margin..margin + size].find_last('\n').map(at => at + 1) else 0
    end = margin + whole_size
    buffer[end..end + 64].fill(' ')
    if start < end and not reader.add_chunk(buffer, start, end) { return none }
    if is_last { return reader.into_table() }
    if whole_size == 0 { return none }
    offset += whole_size
    (start, size) = (margin, read_at(offset, edit buffer[margin..margin + chunk_size]))
  }
}

// This leaves room to end the last line.
const most_bytes = chunk_end - margin - 64

type Places = Int where 0 <= it <= 8

// The closes so far count units of their last decimal place, which is the most that any has had.
// The first `size` of the rows are filled in.
type Reader {
  columns: Columns,
  is_crlf: Bool,
  places: Places = 0,
  rows: Table = Table {},
  size: Size = 0,
  gathered: Gathered = Gathered(),
}

fn Reader.add_chunk(edit self, buffer: [u8], start: Size, end: Size) -> Bool {
  var batch = Lines(start)
  while batch.next(buffer, end) {
    if not @add_batch(buffer, batch) { return false }
  }

  not (batch.has_odd_bytes or @is_crlf) or lines.are_simple(buffer[start..end], @is_crlf)
}

fn Reader.add_batch(edit self, buffer: [u8], batch: Lines) -> Bool {
  first = @size
  end = first + batch.count.round_up(usual_rows.lane_count)
  @rows.keys.grow_to(end, 0)
  @rows.closes.grow_to(end, 0)
  if first == 0 { @places = first_places(buffer, batch, @columns) }
  if @columns.date == 0 and @places < 8 {
    format = Format {
      columns: @columns,
      is_crlf: @is_crlf,
      places: @places,
      highest: highest_price * powers_of_ten[@places],
    }

    if @gathered.read(
      buffer,
      batch,
      format,
      edit @rows.keys[first..end],
      edit @rows.closes[first..end],
    ) {
      @size += batch.count
      return true
    }
  } else {
    @rows.closes[first..end].fill(0)
  }

  @add_unusual(buffer, batch)
}

// A guess at how many places the closes have, from the first.
fn first_places(buffer: [u8], batch: Lines, columns: Columns) -> Places {
  close =
    buffer[Int(batch.feeds[0]) + 1..batch.feeds[1]].split(',').get(columns.close) else return 0
  Places.of(close.trim().cut('.').1?.size else 0) else 0
}

// Reads the rows whose closes are still 0, one at a time. Blank lines leave gaps, which it closes.
simd fn Reader.add_unusual(edit self, buffer: [u8], batch: Lines) -> Bool {
  var edges = List.filled(@columns.count + 1, Size(0))
  first = @size
  for line in 0..batch.count {
    if @rows.closes[first + line] != 0 {
      @rows.keys[@size] = @rows.keys[first + line]
      @rows.closes[@size] = @rows.closes[first + line]
    } else {
      start = Int(batch.feeds[line]) + 1
      end = Int(batch.feeds[line + 1]) - Int(@is_crlf)
      if start >= end { continue }
      if not find_cells(buffer, start, end, edit edges) or not @read_row(buffer, edges) {
        return false
      }
    }

    @size += 1
  }

  true
}

// Sets `edges` to where each cell begins, and where another would. Returns false unless they fit.
inline fn find_cells(buffer: [u8], start: Size, end: Size, edit edges: [Size]) -> Bool {
  edges[0] = start
  var count = 1
  for at in start..end by 64 {
    window = buffer[at..at + 64]
    var commas =
      masks.bitmask_x64(k => window[k] == ',') & (u64.max_value() >> max(at + 64 - end, 0))
    if count + commas.count_ones() >= edges.size { return false }
    while commas != 0 {
      edges[count] = at + masks.first_set_bit(commas) + 1
      commas = masks.clear_first_set_bit(commas)
      count += 1
    }
  }

  edges[count] = end + 1
  count == edges.size - 1
}

inline fn cell_in(buffer: [u8], edges: [Size], column: Size) -> [u8] {
  cell = buffer[edges[column]..edges[column + 1] - 1]
  if cell.is_empty() or (cell[0] > ' ' and cell[cell.size - 1] > ' ') { cell } else { cell.trim() }
}

inline fn Reader.read_row(edit self, buffer: [u8], edges: [Size]) -> Bool {
  split = if @columns.split is some(column) { cell_in(buffer, edges, column) } else { buffer[..0] }
  if not split.is_empty() {
    declared = price_file.parse_split(split) else return false
    @rows.splits.push(DeclaredSplit { row: @size, split: declared })
  }

  @rows.keys[@size] = key_in(cell_in(buffer, edges, @columns.date)) else return false
  units = @units_in(cell_in(buffer, edges, @columns.close)) else return false
  @rows.closes[@size] = units
  true
}

inline fn key_in(cell: [u8]) -> Key? {
  if cell.size != 10 or cell[4] != '-' or cell[7] != '-' { return none }
  (u64(cell.load_be32(0)) << 32) | (u64(cell.load_be16(5)) << 16) | u64(cell.load_be16(8))
}

const powers_of_ten: [u64; 9] = [
  1, 10, 100, 1000, 10_000, 100_000, 1_000_000, 10_000_000, 100_000_000,
]

const highest_price: u64 = 90_000_000

inline fn Reader.units_in(edit self, cell: [u8]) -> u64? {
  if cell.size > 18 { return none }
  var digits: u64 = 0, point: Int? = none
  for at, byte in cell {
    if byte.is_digit() {
      digits = digits * 10 + u64(byte - '0')
    } else if byte == '.' and point is none {
      point = at
    } else {
      return none
    }
  }

  places = try Places.of(if point is some(at) { cell.size - at - 1 } else { 0 })
  if not 1 <= digits <= highest_price * powers_of_ten[places] { return none }
  if places > @places {
    for edit close in @rows.closes { close *= powers_of_ten[places - @places] }
    @places = places
  }

  digits * powers_of_ten[@places - places]
}

fn Reader.into_table(take self) -> Table? {
  last = try Size.of(@size - 1)
  var rows = take @rows
  rows.keys.truncate(last + 1)
  rows.closes.truncate(last + 1)
  if rows.keys[0] > rows.keys[last] {
    rows.keys.reverse()
    rows.closes.reverse()
    rows.splits.reverse()
    for edit declared in rows.splits { declared.row = last - declared.row }
  }

  if are_rising(rows.keys) { rows } else { none }
}

simd fn are_rising(keys: [Key]) -> Bool {
  var falls: u64 = 0
  for row in 1..keys.size { falls |= u64(keys[row - 1] >= keys[row]) }
  falls == 0
}
