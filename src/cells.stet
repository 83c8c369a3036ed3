// Writes the report's numbers, dates and names straight into its bytes. Each kind has a width
// that's known before it's written, so that a table is aligned without a Text for each cell.
import printf
import unicode
import ./episodes { Day }

pub inline fn add_spaces(edit out: List<u8>, count: Int) {
  // One store of a fixed size is quicker than a fill of any size.
  end = out.size + count
  while out.size < end { out.extend([u8(' '); 16]) }
  out.truncate(end)
}

pub inline fn add_left(edit out: List<u8>, text: Str, width: Int) {
  out.extend(text)
  add_spaces(edit out, width - text.size)
}

pub inline fn add_right(edit out: List<u8>, text: Str, width: Int) {
  add_spaces(edit out, width - text.size)
  out.extend(text)
}

type Group = Int where 0 <= it < 1000

// Each number's three digits, the first in the lowest byte.
const group_digits: List<u32> = List.filled_by(1000, n => {
  u32(0x30_3030 + n / 100 + n / 10 % 10 * 0x100 + n % 10 * 0x1_0000)
})

inline fn group_width(n: Int) -> Int { 1 + Int(n >= 10) + Int(n >= 100) }

inline fn add_group(edit out: List<u8>, n: Group) {
  width = group_width(n)
  end = out.size + width
  out.put_le32(group_digits[n] >> (8 * (3 - width)))
  out.truncate(end)
}

pub inline fn count_width(count: Size) -> Int {
  if count >= 1_000_000 { return count.with_commas().size }
  group_width(count) + Int(count >= 1000) * (1 + group_width(count / 1000))
}

// Writes a count with commas.
pub fn add_count(edit out: List<u8>, count: Size) {
  if count < 1000 {
    add_group(edit out, count)
  } else {
    add_count(edit out, count / 1000)
    out.put_le32(u32(',') | (group_digits[count % 1000] << 8))
  }
}

// Rounding first keeps a tiny negative figure from printing as -0.00.
fn two_places(figure: F64) -> Text { figure.round_to(2).to_fixed(2) }

// The figure in hundredths, if it has at most three digits before its point.
inline fn hundredths(figure: F64) -> Int? { (figure * 100.0).round().to_int(-99_999, 99_999) }

pub inline fn figure_width(figure: F64) -> Int {
  units = hundredths(figure) else return two_places(figure).size
  Int(units < 0) + group_width(units.abs() / 100) + 3
}

// Writes a figure to two places.
pub fn add_figure(edit out: List<u8>, figure: F64) {
  units = hundredths(figure) else return out.extend(two_places(figure))
  if units < 0 { out.push('-') }
  add_group(edit out, units.abs() / 100)
  end = out.size + 3
  out.put_le32((group_digits[units.abs() % 100] & 0xff_ff00) | u32('.'))
  out.truncate(end)
}

pub const date_width = 10

// This is Neri and Schneider's conversion, which is quicker than the library's. It counts
// years from March, so that a leap day comes last, and from 400 years before the year 0.
pub fn add_date(edit out: List<u8>, day: Day) {
  quarters = 4 * u32(day + 719_468 + 146_097) + 3
  in_century = (quarters % 146_097) | 3
  day_of_year = in_century % 1461 / 4
  month_and_day = 2141 * day_of_year + 197_913
  is_next_year = day_of_year >= 306
  year = 100 * (quarters / 146_097) + in_century / 1461 + u32(is_next_year) - 400
  month = (month_and_day >> 16) - 12 * u32(is_next_year)
  year_digits = two_digits(year / 100) | (two_digits(year % 100) << 16)
  out.put_le64(year_digits | (two_digits(month) << 40) | 0x2d00_002d_0000_0000)  // YYYY-MM-
  out.put_le16(u16(two_digits((month_and_day & 0xffff) / 2141 + 1)))
}

inline fn two_digits(n: Group) -> u64 { u64(group_digits[n] >> 8) }

// A fund's name, made safe for a terminal. `width` is how many columns `in_table` takes.
pub data Name { in_sentence: Text, in_table: Text, width: Int }

const printable = ascii_set_where(c => c is ' '..='~')

pub fn Name.new(name: Str) -> Name {
  if name.skip(0, printable) == name.size {
    return Name { in_sentence: name, in_table: name, width: name.size }
  }

  in_table: Text = unicode.format_table([[name, "|"]], []).trim_suffix("  |\n")
  Name {
    in_sentence: printf.replace_control_chars(name),
    width: unicode.display_width(in_table),
    in_table,
  }
}

pub inline fn add_name(edit out: List<u8>, name: Name, width: Int) {
  out.extend(name.in_table)
  add_spaces(edit out, width - name.width)
}
