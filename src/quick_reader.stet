// Reads a price file a chunk at a time, if it's written as most are: with no quoted cells, plain
// decimals, and its rows oldest or newest first. It gives up on any other, on a dividend column
// that has to be read, on a row with no price, and on any mistake, which are left to
// price_file.stet.
import masks
import ./columns { Basis }
import ./even_rows { Shape, Template }
import ./lines { Lines, chunk_end, margin }
import ./price_file
import ./prices { Table }
import ./rows { Places, Rows }
import ./usual_rows { Format, Gathered }

// This leaves room to end the last line.
const most_bytes = chunk_end - margin - 64

// One reader takes file after file, so that its memory is only set up once.
pub type Reader {
  pub readonly basis: Basis,
  pub readonly table: Table,
  buffer: List<u8>,
  gathered: Gathered,
  templates: List<Template> = [],
}

pub fn Reader.new(basis: Basis) -> Reader {
  Reader {
    basis,
    table: Table {},
    buffer: List.filled(lines.buffer_size, u8(0)),
    gathered: Gathered(),
  }
}

// Reads a file into `table`, or returns false. `read_at` fills a buffer from an offset in the file,
// and returns less than its size only at the end. Whether the keys are real dates', and in order,
// is left for dates.stet to check.
pub fn Reader.read<E>(
  edit self,
  read_at: fn(Int, edit [u8]) -> Int fails E,
  chunk_size: Size = most_bytes,
) -> Bool {
  edit buffer = @buffer
  var size = read_at(0, edit buffer[margin..margin + chunk_size])
  header_size = 1 + (buffer[margin..margin + size].find('\n') else return false)
  header = buffer[margin..margin + header_size].utf8() else return false
  columns = price_file.columns_of(header, @basis) else return false
  if columns.dividend is not none { return false }
  var read = Rows {
    columns,
    is_crlf: header.ends_with("\r\n"),
    table: replace(edit @table, Table {}),
  }

  read.table.size = 0
  read.table.events.clear()
  read.table.gives_dividends = columns.give_dividends()
  read.places = first_places(buffer[margin + header_size..margin + size], columns.close)

  var offset = 0, start: Size = margin + header_size
  loop {
    is_last = size < chunk_size
    if is_last and size > 0 and buffer[margin + size - 1] != '\n' {
      ending = if read.is_crlf { "\r\n" } else { "\n" }
      buffer[margin + size..margin + size + ending.size].copy_from(ending)
      size += ending.size
    }

    // A line that's cut off is read again with the next chunk.
    whole_size = buffer[margin..margin + size].find_last('\n').map(at => at + 1) else 0
    end = margin + whole_size
    buffer[end..end + 64].fill('x')  // No reader takes this for a line feed or a row.
    if even_rows.suits(columns) {
      start = add_even_lines(edit read, buffer, start, end, edit @templates) else return false
    }

    if start < end and not add_lines(edit read, buffer, start, end, edit @gathered) { return false }
    if is_last { break }
    if whole_size == 0 { return false }
    offset += whole_size
    (start, size) = (margin, read_at(offset, edit buffer[margin..margin + chunk_size]))
  }

  @table = take read.table
  if @table.size == 0 { return false }
  @table.put_oldest_first()
  true
}

// A guess at how many places the closes have, from the first.
fn first_places(text: [u8], column: Size) -> Places {
  close = text.cut('\n').0.split(',').get(column) else return 0
  Places.of(close.trim().cut('.').1?.size else 0) else 0
}

// Returns where it stopped, which is before `end` if the rows are too uneven for templates to pay.
simd fn add_even_lines(
  edit read: Rows,
  buffer: [u8],
  start: Size,
  end: Size,
  edit templates: List<Template>,
) -> Size? {
  var edges = List.filled(read.columns.count + 1, Size(0)), at = start, stops = 0
  while at < end and stops < 32 + (at - start) / 256 {
    stops += 1
    window = buffer[at..at + 64]
    line_size = 1 + masks.first_set_bit(masks.bitmask_x64(k => window[k] == '\n'))
    if Shape.of_line(line_size, read.places, read.columns.split is not none, read.is_crlf)
        is some(shape) {
      known = templates.find_where(template => template.shape == shape) else templates.size
      if known == templates.size { templates.push(Template(shape)) }
      read.make_room((end - at) / line_size + usual_rows.lane_count)
      edit keys = read.table.keys[read.table.size..read.filled]
      edit closes = read.table.closes[read.table.size..read.filled]
      count =
        templates[known].read(buffer, at, rows.highest_close(read.places), edit keys, edit closes)
      read.table.size += count
      at += count * line_size
      if count > 0 { continue }
    }

    feed = at + buffer[at..end].find_or_end('\n')
    read.make_room(1)
    read.table.closes[read.table.size] = 0
    if not lines.are_simple(buffer[at..feed + 1], read.is_crlf)
        or not read.add_line(buffer, at, feed, edit edges) {
      return none
    }

    at = feed + 1
  }

  at
}

fn add_lines(
  edit read: Rows,
  buffer: [u8],
  start: Size,
  end: Size,
  edit gathered: Gathered,
) -> Bool {
  var batch = Lines(start)
  while batch.next(buffer, end) {
    read.make_room(batch.count.round_up(usual_rows.lane_count))
    edit keys = read.table.keys[read.table.size..read.filled]
    edit closes = read.table.closes[read.table.size..read.filled]
    if read.columns.date == 0 and read.places < 8 {
      format = Format {
        columns: read.columns,
        is_crlf: read.is_crlf,
        places: read.places,
        highest: rows.highest_close(read.places),
      }

      if gathered.read(buffer, batch, format, edit keys, edit closes) {
        read.table.size += batch.count
        continue
      }
    } else {
      closes.fill(0)
    }

    if not add_unusual(edit read, buffer, batch) { return false }
  }

  not (batch.has_odd_bytes or read.is_crlf) or lines.are_simple(buffer[start..end], read.is_crlf)
}

// Reads the rows whose closes are still 0, one at a time.
simd fn add_unusual(edit read: Rows, buffer: [u8], batch: Lines) -> Bool {
  var edges = List.filled(read.columns.count + 1, Size(0))
  first = read.table.size
  for line in 0..batch.count {
    if read.table.closes[first + line] != 0 {
      read.keep(first + line)
    } else if not read.add_line(
      buffer,
      Int(batch.feeds[line]) + 1,
      batch.feeds[line + 1],
      edit edges,
    ) {
      return false
    }
  }

  true
}
