// Reads rows that have just a date, a close and perhaps an empty split. Such rows keep one length
// for long stretches, so nothing has to be searched for: eight of them are checked against a
// template, and their digits are picked from fixed places.
import masks
import ./columns { Columns }
import ./dates { Key }
import ./usual_rows { date_size, lane_count }

// A close has `digits` digits, of which `places` follow its point.
pub data Shape { digits: Int, places: Int, has_split: Bool, is_crlf: Bool }
  where 0 <= places < digits <= 8

pub fn suits(columns: Columns) -> Bool {
  columns.date == 0 and columns.close == 1 and columns.count == 2 + Int(columns.split is not none)
}

// The shape that a line of this size would have, counting its line feed.
pub inline fn Shape.of_line(size: Int, places: Int, has_split: Bool, is_crlf: Bool) -> Shape? {
  digits = size - date_size - Int(places > 0) - Int(has_split) - Int(is_crlf) - 1
  if 0 <= places < digits <= 8 { Shape { digits, places, has_split, is_crlf } } else { none }
}

// A row, with a 0 for each digit.
fn Shape.pattern(self) -> Text {
  fraction = if @places > 0 { "." + "0".repeat(@places) } else { "" }
  ending = ",".repeat(Int(@has_split)) + "\r".repeat(Int(@is_crlf))
  "0000-00-00,{"0".repeat(@digits - @places)}{fraction}{ending}\n"
}

type Vector = [u8; 64]

// Eight rows of at most 23 bytes fit in this many vectors.
const vector_count = 3

// Each byte of eight rows may be from `least` to `least + leeway`. The picks say where each byte of
// the lanes' keys and digits comes from, and `digit_bits` is 0 for the zeros that pad a short
// close.
pub type Template {
  pub readonly shape: Shape,
  pub readonly line_size: Int where 0 < it < 24,
  least: [Vector; vector_count] = [[0; 64]; vector_count],
  leeway: [Vector; vector_count] = [[255; 64]; vector_count],
  key_picks: Vector = [0; 64],
  digit_picks: Vector = [0; 64],
  digit_bits: Vector = [0; 64],
}

pub fn Template.new(shape: Shape) -> Template {
  pattern = shape.pattern()
  var template = Template { shape, line_size: pattern.size }
  for lane in 0..lane_count {
    var digits_seen = 0
    for offset, byte in pattern.bytes {
      at = lane * pattern.size + offset
      template.least[at / 64][at % 64] = byte
      template.leeway[at / 64][at % 64] = if byte == '0' { 9 } else { 0 }
      if byte != '0' { continue }
      if digits_seen < 8 {
        template.key_picks[8 * lane + 7 - digits_seen] = u8(at)
      } else {
        template.digit_picks[8 * lane + digits_seen - shape.digits] = u8(at)
        template.digit_bits[8 * lane + digits_seen - shape.digits] = 15
      }

      digits_seen += 1
    }
  }

  template
}

inline fn picked(text: [Vector; vector_count], picks: Vector) -> Vector {
  (first, second, third) = (copy text[0], copy text[1], copy text[2])
  var bytes = [u8(0); 64]
  for k in 0..64 {
    (from_first, from_second, from_third) =
      (first[picks[k] & 63], second[picks[k] & 63], third[picks[k] & 63])
    bytes[k] = if picks[k] < 64 {
      from_first
    } else if picks[k] < 128 {
      from_second
    } else {
      from_third
    }
  }

  bytes
}

// Reads rows from `start` for as long as they fit the template, and returns how many did. A close
// has to be from 1 to `highest`. There has to be room for eight rows more than will fit.
pub simd fn Template.read(
  self,
  buffer: [u8],
  start: Size,
  highest: u64,
  edit keys: [Key],
  edit closes: [u64],
) -> Size {
  (least, leeway) = (copy @least, copy @leeway)
  (key_picks, digit_picks, digit_bits) = (copy @key_picks, copy @digit_picks, copy @digit_bits)
  var count: Size = 0, at = start
  loop {
    window = buffer[at..at + 64 * vector_count]
    var text = [[u8(0); 64]; vector_count], excess = [[u8(0); 64]; vector_count]
    for v in 0..vector_count {
      for k in 0..64 { text[v][k] = window[64 * v + k] }
      for k in 0..64 {
        excess[v][k] = (text[v][k] -% least[v][k]).saturating_sub(leeway[v][k])
      }
    }

    key_bytes = picked(text, key_picks)
    var digits = picked(text, digit_picks), row_keys = [u64(0); lane_count]
    for k in 0..64 { digits[k] &= digit_bits[k] }
    for k in 0..lane_count { row_keys[k] = key_bytes.load_le64(8 * k) }
    values = usual_rows.numbers(digits)
    keys[count..count + lane_count].copy_from(row_keys)
    closes[count..count + lane_count].copy_from(values)

    var refused: u8 = 0
    for k in 0..lane_count {
      refused |= if values[k] -% 1 >= highest { u8(1) << k } else { 0 }
    }

    if masks.bitmask_x64(k => excess[0][k] | excess[1][k] | excess[2][k] != 0) | refused != 0 {
      var fitting = 64 * vector_count
      for v in reverse 0..vector_count {
        wrong = masks.bitmask_x64(k => excess[v][k] != 0)
        if wrong != 0 { fitting = 64 * v + masks.first_set_bit(wrong) }
      }

      return count + min(fitting / @line_size, refused.trailing_zeros())
    }

    count += lane_count
    at += lane_count * @line_size
  }
}
