// Finds the lines in a chunk of a file, a batch at a time.
import masks

// A chunk lies in a buffer from `margin` to at most `chunk_end`. There's room around it, so that a
// vector can be loaded from near any place that a u16 can name.
pub const margin = 64
pub const chunk_end = 65_536 - 64
pub const buffer_size = 65_536 + 192

// Few enough that their text is still in the nearest cache when they're read.
const batch_size = 256
pub const most_lines = batch_size + 64

// Line i is between the line feeds at `feeds[i]` and `feeds[i + 1]`.
pub type Lines {
  pub readonly count: Int where 0 <= it <= most_lines = 0,
  pub readonly feeds: [u16; most_lines + 16],

  // Whether there may have been a quote, a CR or anything but ASCII, so far. A space counts too.
  pub readonly has_odd_bytes: Bool = false,
  scanned: Size,
}

pub fn Lines.new(start: Size) -> Lines {
  Lines { feeds: [u16(start - 1); most_lines + 16], scanned: start }
}

// Moves to the next batch, and returns false if there's none. The chunk ends at `end` with a line
// feed, and there's no other in the 64 bytes after it.
pub simd fn Lines.next(edit self, buffer: [u8], end: Size) -> Bool {
  require buffer.size >= buffer_size, end <= chunk_end

  @feeds[0] = @feeds[@count]
  var count: Size = 0, at = @scanned
  var least = [i8.max_value(); 64]
  while at < end and count < batch_size {
    var bytes = [u8(0); 64]
    for k in 0..64 { bytes[k] = buffer[at + k] }
    for k in 0..64 {
      least[k] = if bytes[k] != '\n' { min(least[k], i8.wrap(bytes[k])) } else { least[k] }
    }

    // Writing two places, needed or not, saves a branch that would be hard to predict.
    var found = ~masks.bitmask_x64(k => bytes[k] != '\n')
    total = count + found.count_ones()
    for k in 1..=2 {
      @feeds[count + k] = u16.wrap(at + masks.first_set_bit(found))
      found = masks.clear_first_set_bit(found)
    }

    while found != 0 {
      @feeds[count + 3] = u16(at + masks.first_set_bit(found))
      found = masks.clear_first_set_bit(found)
      count += 1
    }

    (count, at) = (total, at + 64)
  }

  (@count, @scanned) = (count, at)
  if masks.bitmask_x64(k => least[k] <= i8('"')) != 0 { @has_odd_bytes = true }
  count > 0
}

// Whether whole lines are UTF-8 with no quotes, and have a CR just where `is_crlf` says.
pub simd fn are_simple(text: [u8], is_crlf: Bool) -> Bool {
  require text.size > 0

  var is_odd = u8(is_crlf and text[0] == '\n')
  for at in 0..text.size - 1 {
    is_odd |= u8(text[at] == '"') | u8((text[at] == '\r') != (is_crlf & (text[at + 1] == '\n')))
  }

  is_odd == 0 and text.utf8() is not none
}

// Whether a CR or a line feed follows an odd number of quotes, as one in a cell does. This is much
// quicker than looking in each cell.
pub simd fn has_quoted_break(text: [u8]) -> Bool {
  var quoted: u64 = 0  // a bit for each of the last 64 bytes
  for chunk in text.chunks(64) {
    var bytes = [u8(0); 64]
    bytes[..chunk.size].copy_from(chunk)
    quoted = (quoted >> 63) ^ masks.bitmask_x64(k => bytes[k] == '"')
    for round in 0..6 { quoted ^= quoted <<% (1 << round) }
    if quoted & masks.bitmask_x64(k => (bytes[k] == '\n') | (bytes[k] == '\r')) != 0 { return true }
  }

  false
}
