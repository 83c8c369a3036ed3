// Reads eight rows at once, one in each vector lane. A usual row begins with its date, has at most
// 74 bytes, declares no split, and has a close with the expected number of places.
import masks
import ./columns { Columns }
import ./dates { Key }
import ./lines { Lines, most_lines }

pub const lane_count = 8
type Row = [u64; lane_count]

// The date and its comma.
pub const date_size = 11

// What's gathered from each line, for the lanes to work on.
pub type Gathered {
  commas: [u64; most_lines] = [0; most_lines],  // a bit for each byte after the date
  date_bytes: [u8; 16 * most_lines] = [0; 16 * most_lines],
  close_bytes: [u8; 16 * most_lines] = [0; 16 * most_lines],  // up to the close's end
  close_from: [u16; most_lines] = [0; most_lines],            // where those are in the buffer
  close_sizes: [u64; most_lines] = [0; most_lines],           // 0 if the row's cells aren't usual
}

pub fn Gathered.new() -> Gathered { Gathered {} }

// `highest` is the highest close that's allowed, in units of the last place.
pub data Format { columns: Columns, is_crlf: Bool, places: Int where 0 <= it < 8, highest: u64 }
  where columns.date == 0

// Sets a key and a close for each line, and for the spare lanes after them. The close is 0 if the
// row isn't usual. Returns whether every line's is.
pub inline fn Gathered.read(
  edit self,
  buffer: [u8],
  batch: Lines,
  format: Format,
  edit keys: [Key],
  edit closes: [u64],
) -> Bool {
  require keys.size == batch.count.round_up(lane_count), closes.size == keys.size

  @gather_starts(buffer, batch)
  @find_closes(batch, format)
  @gather_closes(buffer, batch.count)

  // The last group is checked by itself, since its spare lanes don't count.
  last = max(closes.size - lane_count, 0)
  @convert(format, edit keys, edit closes) and not closes[last..batch.count].has(0)
}

simd fn Gathered.gather_starts(edit self, buffer: [u8], batch: Lines) {
  require buffer.size >= lines.buffer_size

  for group in 0..batch.count.ceil_div(lane_count) {
    for lane in 0..lane_count {
      line = group * lane_count + lane
      start = Int(batch.feeds[line]) + 1
      @commas[line] = masks.bitmask_x64(k => buffer[start + date_size + k] == ',')
      @date_bytes[16 * line..16 * line + 16].copy_from(buffer[start..start + 16])
    }
  }
}

inline fn lowest_bit(mask: u64) -> u64 { mask & (0 -% mask) }

// Two vectors at a time, to spread the cost of the loops over the columns.
const wide = 2 * lane_count

inline fn drop_lowest_bits(edit rows: [u64; wide], count: Int) {
  for _ in 0..count {
    for k in 0..wide { rows[k] &= rows[k] -% 1 }
  }
}

simd fn Gathered.find_closes(edit self, batch: Lines, format: Format) {
  columns = format.columns
  overhead = u64(1 + date_size + Int(format.is_crlf))
  for group in 0..batch.count.ceil_div(wide) {
    first = group * wide

    // These have a bit for where each cell after the date ends, and for where it begins.
    var feeds = [u64(0); wide], ends = [u64(0); wide], starts = [u64(0); wide]
    for k in 0..wide { feeds[k] = batch.feeds[first + k] }
    for k in 0..wide {
      size = u64(batch.feeds[first + k + 1]) -% feeds[k] -% overhead
      last = if size < 64 { u64(1) <<% (size & 63) } else { 0 }
      found = (@commas[first + k] & (last -% 1)) | last
      ends[k] = if (size < 64) & (u64(found.count_ones()) == u64(columns.count - 1)) {
        found
      } else {
        0
      }

      starts[k] = (ends[k] <<% 1) | 1
    }

    var from_close = copy starts
    drop_lowest_bits(edit from_close, columns.close - 1)
    if columns.split is some(split) {
      if split > columns.close {
        starts = copy from_close
        drop_lowest_bits(edit starts, split - columns.close)
      } else {
        drop_lowest_bits(edit starts, split - 1)
      }

      for k in 0..wide {
        ends[k] = if lowest_bit(starts[k]) & ends[k] != 0 { ends[k] } else { 0 }
      }
    }

    var offsets = [u64(0); wide]
    for k in 0..wide {
      // The subtraction borrows from the close's end, which sets a bit for each of its bytes.
      later = ends[k] -% lowest_bit(from_close[k])
      size = u64((later & ~ends[k]).count_ones())
      offsets[k] = u64(from_close[k].trailing_zeros()) + size
      @close_sizes[first + k] = if ends[k] != 0 { size } else { 0 }
    }

    for k in 0..wide {
      @close_from[first + k] = u16.wrap(feeds[k] +% offsets[k] -% (16 - 1 - date_size))
    }
  }
}

simd fn Gathered.gather_closes(edit self, buffer: [u8], count: Int) {
  require buffer.size >= lines.buffer_size, 0 <= count <= most_lines

  for group in 0..count.ceil_div(lane_count) {
    for lane in 0..lane_count {
      line = group * lane_count + lane
      start = Int(@close_from[line])
      @close_bytes[16 * line..16 * line + 16].copy_from(buffer[start..start + 16])
    }
  }
}

// Splits 16 bytes of each of eight lines into their first eight and their last.
inline fn halves(bytes: [u8]) -> (Row, Row) {
  require bytes.size == 16 * lane_count

  var words = [u64(0); 2 * lane_count], first = [u64(0); lane_count], last = [u64(0); lane_count]
  for k in 0..2 * lane_count { words[k] = bytes.load_le64(8 * k) }
  for k in 0..lane_count { first[k] = words[2 * k] }
  for k in 0..lane_count { last[k] = words[2 * k + 1] }
  (first, last)
}

const each_byte: u64 = 0x0101_0101_0101_0101

// Keeps the last `count` of eight characters, from 0 to 8 of them, and turns digits into values.
inline fn digits_in(word: u64, count: u64) -> u64 {
  (word ^ (each_byte * '0')) & ~(if count < 8 { u64.max_value() >> ((8 *% count) & 63) } else { 0 })
}

// Is 0 just if no byte is above 9.
inline fn non_digits(digits: u64) -> u64 {
  (digits | (digits +% (each_byte * 0x76))) & (each_byte * 0x80)
}

inline fn bytes_of(words: Row) -> [u8; 64] {
  var bytes = [u8(0); 64]
  for k in 0..lane_count { bytes.store_le64(8 * k, words[k]) }
  bytes
}

// Reads each lane's eight digits as a number.
pub inline fn numbers(bytes: [u8; 64]) -> Row {
  var pairs = [i16(0); 32], fours = [i32(0); 16], eights = [u64(0); lane_count]
  for k in 0..32 { pairs[k] = i16(bytes[2 * k]) * 10 + i16(bytes[2 * k + 1]) }
  for k in 0..16 { fours[k] = i32(pairs[2 * k]) * 100 + i32(pairs[2 * k + 1]) }
  for k in 0..lane_count {
    eights[k] = u64(u32.wrap(fours[2 * k])) * 10_000 + u64(u32.wrap(fours[2 * k + 1]))
  }

  eights
}

// Returns whether every row before the last group is usual.
simd fn Gathered.convert(self, format: Format, edit keys: [Key], edit closes: [u64]) -> Bool {
  require keys.size <= most_lines, closes.size == keys.size

  // A close's point is dropped by moving what's before it up a byte.
  has_point = format.places > 0
  point_shift = 8 * (7 - format.places)
  before_point = if has_point { u64.max_value() >> (8 * format.places) } else { 0 }
  point_mask = if has_point { u64(0xff) << point_shift } else { 0 }
  point = (each_byte * '.') & point_mask
  point_size = u64(has_point)
  least_digits = u64(format.places + 1)
  var least = [u64(1); lane_count], values = [u64(1); lane_count]
  for group in 0..keys.size / lane_count {
    for k in 0..lane_count { least[k] = min(least[k], values[k]) }
    first = group * lane_count
    (year_and_month, day) = halves(@date_bytes.chunk(group, 16 * lane_count))
    (early, late) = halves(@close_bytes.chunk(group, 16 * lane_count))
    var wrong = [u64(0); lane_count], counts = [u64(0); lane_count], digits = [u64(0); lane_count]
    var row_keys = [u64(0); lane_count]
    for k in 0..lane_count {
      date = year_and_month[k]
      row_keys[k] =
        ((date & 0xffff_ffff) | ((date >> 8) & 0xffff_0000_0000) | (day[k] <<% 48)).swap_bytes()
      marks = (date & 0xff00_00ff_0000_0000) | (day[k] & 0xff_0000)

      counts[k] = @close_sizes[first + k] -% point_size
      moved = (late[k] <<% 8) | (early[k] >> 56)
      digits[k] = digits_in((moved & before_point) | (late[k] & ~before_point), counts[k])
      wrong[k] =
        (marks ^ 0x2d00_002d_002c_0000) | ((late[k] & point_mask) ^ point) | non_digits(digits[k])
    }

    values = numbers(bytes_of(digits))
    var has_more = false
    for k in 0..lane_count { has_more |= counts[k] > 8 }
    if has_more {
      for k in 0..lane_count {
        digits[k] =
          digits_in(if has_point { early[k] <<% 8 } else { early[k] }, max(counts[k], 8) - 8)
        wrong[k] |= non_digits(digits[k])
      }

      more = numbers(bytes_of(digits))
      for k in 0..lane_count {
        values[k] = values[k] +% u64(u32.wrap(more[k])) *% 100_000_000
      }

      for k in 0..lane_count { wrong[k] |= u64(counts[k] > 15) }
    }

    for k in 0..lane_count {
      values[k] = if (wrong[k] == 0) & (counts[k] >= least_digits) & (values[k] <= format.highest) {
        values[k]
      } else {
        0
      }
    }

    keys.chunk(group, lane_count).copy_from(row_keys)
    closes.chunk(group, lane_count).copy_from(values)
  }

  not least.has(0)
}
