// What the streams of bits hold, and why a write leaves the earlier ones as they were.
part of packed

spec fn header_at(headers: [u64], block: Int) -> u64 {
  if 0 <= block < headers.size { headers[block] } else { 0 }
}

spec fn word_at(words: [Lanes], lane: Int, at: Int) -> u64 {
  if 0 <= at < words.size and 0 <= lane < lane_count { words[at][lane] } else { 0 }
}

// Where each stream has got to, once it has this many distances.
spec fn position_of(headers: [u64], steps: Int) -> Int {
  claim result >= 0

  if steps <= 0 { return 0 }
  position_of(headers, steps - 1) + width_of(header_at(headers, (steps - 1) / lane_count))
}

spec fn field(words: [Lanes], lane: Int, position: Int, width: BitCount) -> u64 {
  opaque
  if position < 0 { return 0 }
  at = position / 64
  bits_of(word_at(words, lane, at), word_at(words, lane, at + 1), position % 64, width)
}

spec fn number_at(headers: [u64], words: [Lanes], at: Int) -> u64 {
  opaque
  header = header_at(headers, at / block_size)
  position = position_of(headers, at / lane_count)
  low_of(header) +% field(words, at % lane_count, position, width_of(header))
}

spec fn fits(number: u64, header: u64) -> Bool {
  opaque
  number >= low_of(header) and (number -% low_of(header)) >> width_of(header) == 0
}

spec fn Packed.are_unpacked(self, values: [F64], first: Int, count: Int) -> Bool {
  count <= values.size and every at in 0..count {
    identical(values[at], F64(number_at(@headers, @words, first + at)))
  }
}

// The rest of the word that has this position is zeros.
spec fn is_clear_from(words: [Lanes], position: Int) -> Bool {
  position >= 0
    and every k in 0..lane_count { word_at(words, k, position / 64) >> (position % 64) == 0 }
}

// The `earlier` numbers are as they were, and `count` more follow them.
spec fn has_added(
  headers: [u64],
  before: [Lanes],
  after: [Lanes],
  earlier: Int,
  numbers: [u64],
  count: Int,
) -> Bool {
  count <= numbers.size and every at in 0..earlier + count {
    number_at(headers, after, at)
      == if at < earlier { number_at(headers, before, at) } else { numbers[at - earlier] }
  }
}

spec fn is_appended(
  before: [Lanes],
  after: [Lanes],
  position: Int,
  distances: Lanes,
  width: BitCount,
) -> Bool {
  is_clear_from(after, position + width)
    and (every k in 0..lane_count { field(after, k, position, width) == distances[k] })
    and every k in 0..lane_count {
      every start in 0..position + 1 {
        every size: BitCount {
          if start + size <= position {
            field(after, k, start, size) == field(before, k, start, size)
          }
        }
      }
    }
}

spec fn with_low_part(word: u64, distance: u64, shift: BitCount) -> u64 {
  word | (distance <<% shift)
}

spec fn high_part(distance: u64, shift: BitCount) -> u64 { distance >> 1 >> (63 - shift) }

proof fn bits_come_back(word: u64, distance: u64, shift: BitCount, width: BitCount) {
  require word >> shift == 0, distance >> width == 0

  spec low = with_low_part(word, distance, shift)
  spec high = high_part(distance, shift)
  claim bits_of(low, high, shift, width) == distance by bits
  claim if shift + width < 64 {
    low >> (shift + width) == 0
  } else {
    high >> (shift + width - 64) == 0
  } by bits
}

proof fn lower_bits_stay(
  word: u64,
  distance: u64,
  shift: BitCount,
  start: BitCount,
  size: BitCount,
  a: u64,
  b: u64,
) {
  spec written = with_low_part(word, distance, shift)
  claim if start + size <= 64 {
    bits_of(word, a, start, size) == bits_of(word, b, start, size)
  } by bits

  claim if start + size <= shift {
    bits_of(written, a, start, size) == bits_of(word, b, start, size)
  } by bits

  claim if start + size <= 64 + shift {
    bits_of(a, written, start, size) == bits_of(a, word, start, size)
  } by bits
}

spec fn is_written(
  before: [Lanes],
  after: [Lanes],
  lane: Int,
  position: Size,
  distance: u64,
) -> Bool {
  (at, shift) = (position / 64, position % 64)
  word_at(after, lane, at) == with_low_part(word_at(before, lane, at), distance, shift)
    and word_at(after, lane, at + 1) == high_part(distance, shift)
    and every earlier in 0..at {
      word_at(after, lane, earlier) == word_at(before, lane, earlier)
    }
}

proof fn earlier_field_stays(
  before: [Lanes],
  after: [Lanes],
  k: Int,
  position: Size,
  distance: u64,
  start: Size,
  size: BitCount,
) {
  require is_written(before, after, k, position, distance), start + size <= position
  claim field(after, k, start, size) == field(before, k, start, size)

  (at, shift) = (position / 64, position % 64)
  neighbor = word_at(after, k, if start / 64 == at { at + 1 } else { at - 1 })
  lower_bits_stay(
    word_at(before, k, at),
    distance,
    shift,
    start % 64,
    size,
    neighbor,
    word_at(before, k, at + 1),
  )
}

proof fn writing_appends(
  before: [Lanes],
  after: [Lanes],
  position: Size,
  distances: Lanes,
  width: BitCount,
) {
  require is_clear_from(before, position), every distance in distances { distance >> width == 0 }
  require every k in 0..lane_count { is_written(before, after, k, position, distances[k]) }
  claim is_appended(before, after, position, distances, width)

  end = position + width
  prove every k in 0..lane_count {
    field(after, k, position, width) == distances[k]
      and word_at(after, k, end / 64) >> (end % 64) == 0
  } by {
    bits_come_back(word_at(before, k, position / 64), distances[k], position % 64, width)
  }

  prove every k in 0..lane_count {
    every start in 0..position + 1 {
      every size: BitCount {
        if start + size <= position {
          field(after, k, start, size) == field(before, k, start, size)
        }
      }
    }
  } by {
    earlier_field_stays(before, after, k, position, distances[k], start, size)
  }
}

proof fn positions_rise(headers: [u64], step: Int, later: Int) {
  require 0 <= step < later
  claim position_of(headers, step) + width_of(header_at(headers, step / lane_count))
    <= position_of(headers, later)

  if step + 1 < later { positions_rise(headers, step, later - 1) }
}

proof fn one_more_step(
  headers: [u64],
  before: [Lanes],
  after: [Lanes],
  step: Int,
  distances: Lanes,
) {
  spec header = header_at(headers, step / lane_count)
  spec first = step * lane_count

  require step >= 0,
    is_appended(before, after, position_of(headers, step), distances, width_of(header))

  claim every at in 0..first {
    number_at(headers, after, at) == number_at(headers, before, at)
  } by {
    positions_rise(headers, at / lane_count, step)
  }

  claim every at in first..first + lane_count {
    number_at(headers, after, at) == low_of(header) +% distances[at - first]
  }
}
