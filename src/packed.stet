// Whole numbers from 1 to 2^53, kept in few bits. No fund can be measured until every file's dates
// are known, so all the closes are in memory at once.
//
// Each block of 64 is stored as its lowest number, and each number's distance above that, in as
// many bits as the largest distance needs. The distances are dealt in turn to eight streams of
// bits, one for each vector lane.
part lemmas/packing

import ./floats

const lane_count = 8
const block_size = 64

type Lanes = [u64; lane_count]
type BitCount = Int where 0 <= it < 64

// A block's header is its lowest number times 64, plus how many bits its distances have.
pub type Packed {
  pub readonly size: Size,
  pub readonly highest: u64,
  headers: List<u64>,
  words: List<Lanes>,
  pub readonly numbers: ProofOnly<List<u64>>,
}
  claim 0 < @size <= @headers.size * block_size and @size == @numbers.size
  claim @highest <= floats.limit and every number in @numbers { 1 <= number <= @highest }
  claim every at in 0..@size { number_at(@headers, @words, at) == @numbers[at] }

inline fn low_of(header: u64) -> u64 { header >> 6 }
inline fn width_of(header: u64) -> BitCount { Int(header & 63) }

pub fn Packed.new(numbers: [u64]) -> Packed {
  require numbers.size > 0
  claim result.numbers == numbers

  whole = numbers[..numbers.size / block_size * block_size]
  var rest = [numbers[numbers.size - 1]; block_size]
  rest[..numbers.size - whole.size].copy_from(numbers[whole.size..])

  var headers = List.filled(whole.size / block_size + 1, u64(0))
  last = headers.size - 1
  highest = max(find_ranges(whole, 0, edit headers), find_ranges(rest, last, edit headers))
  bit_count = lane_count * headers.sum(header => Int(width_of(header)))
  var words = List.filled(bit_count / 64 + 2, [u64(0); lane_count])
  position = pack(whole, 0, headers, 0, edit words)
  _ = pack(rest, last, headers, position, edit words)

  Packed { size: numbers.size, highest, headers, words, numbers: proof_only(numbers) }
}

// Fills in the headers of these whole blocks, from block `first`, and returns their highest number.
simd fn find_ranges(numbers: [u64], first: Size, edit headers: [u64]) -> u64 {
  proved require numbers.size % block_size == 0, first + numbers.size / block_size <= headers.size
  claim every at in 0..first { headers[at] == (old headers)[at] }
  claim result <= floats.limit
  claim every at, number in numbers {
    1 <= number <= result and fits(number, headers[first + at / block_size])
  }

  var highest: u64 = 0
  for at in 0..numbers.size / block_size {
    invariant every done in 0..at * block_size {
      1 <= numbers[done] <= highest and fits(numbers[done], headers[first + done / block_size])
    }

    block = numbers.chunk(at, block_size)
    (low, high) = range_of(block)
    if low == 0 or high > floats.limit { panic("a close is from 1 to 2^53") }
    header = low * 64 + u64((high - low).bit_width())
    headers[first + at] = header
    highest = max(highest, high)
  }

  highest
}

inline fn range_of(block: [u64]) -> (u64, u64) {
  require block.size == block_size
  claim every number in block { result.0 <= number <= result.1 }

  var lows = [u64.max_value(); lane_count], highs = [u64(0); lane_count]
  for step in 0..block_size / lane_count {
    for k in 0..lane_count {
      lows[k] = min(lows[k], block[step * lane_count + k])
      highs[k] = max(highs[k], block[step * lane_count + k])
    }
  }

  var low = u64.max_value(), high: u64 = 0
  for k in 0..lane_count { low = min(low, lows[k]) }
  for k in 0..lane_count { high = max(high, highs[k]) }
  (low, high)
}

// Writes whole blocks, from block `first` and bit `start` of each stream. Returns where it stopped.
simd fn pack(
  numbers: [u64],
  first: Size,
  headers: [u64],
  start: Size,
  edit words: [Lanes],
) -> Size {
  spec earlier = first * block_size
  proved require numbers.size % block_size == 0, first + numbers.size / block_size <= headers.size
  proved require every at, number in numbers { fits(number, headers[first + at / block_size]) }
  proved require start == position_of(headers, first * lane_count), is_clear_from(words, start)
  claim result == position_of(headers, (earlier + numbers.size) / lane_count)
  claim is_clear_from(words, result)
  claim has_added(headers, old words, words, earlier, numbers, numbers.size)

  var position = start
  for at in 0..numbers.size / block_size {
    (block, header) = (numbers.chunk(at, block_size), headers[first + at])
    for step in 0..block_size / lane_count {
      spec done = at * block_size + step * lane_count

      invariant position == position_of(headers, (first + at) * lane_count + step)
      invariant has_added(headers, old words, words, earlier, numbers, done)

      var distances = [u64(0); lane_count]
      for k in 0..lane_count {
        distances[k] = block[step * lane_count + k] -% low_of(header)
      }

      prove every k in 0..lane_count {
        distances[k] >> width_of(header) == 0 and low_of(header) + distances[k] == numbers[done + k]
      }

      spec before = words
      put(edit words, position, distances, width_of(header))
      proof one_more_step(headers, before, words, (first + at) * lane_count + step, distances)
      position += width_of(header)
    }
  }

  position
}

// Writes one distance to each stream. What doesn't fit in this word begins the next.
inline fn put(edit words: [Lanes], position: Size, distances: Lanes, _width: BitCount) {
  proved require is_clear_from(words, position)
  proved require every distance in distances { distance >> _width == 0 }
  claim is_appended(old words, words, position, distances, _width)

  (word, shift) = (position >> 6, position & 63)
  edit pair = words[word..word + 2]
  for k in 0..lane_count { pair[0][k] |= distances[k] <<% shift }
  for k in 0..lane_count { pair[1][k] = distances[k] >> 1 >> (63 - shift) }
  proof writing_appends(old words, words, position, distances, _width)
}

// The `width` bits from bit `shift` of two words.
inline fn bits_of(word: u64, next: u64, shift: BitCount, width: BitCount) -> u64 {
  ((word >> shift) | (next <<% 1 <<% (63 - shift))) & ((u64(1) << width) - 1)
}

// The list has room for `spare` more.
pub simd fn Packed.floats(self, spare: Size) -> List<F64> {
  claim result.size == @size
  claim every at, number in result { identical(number, F64(Int(@numbers[at]))) }

  var all = List<F64>(), position: Size = 0
  all.reserve_exact(@size + max(spare, block_size))
  for at, header in @headers {
    invariant all.size == at * block_size and position == position_of(@headers, at * lane_count)
    invariant @are_unpacked(all, 0, all.size)

    var block = [0.0; block_size]
    for step in 0..block_size / lane_count {
      invariant position == position_of(@headers, at * lane_count + step)
      invariant @are_unpacked(block, all.size, step * lane_count)

      (word, shift) = (position >> 6, position & 63)
      pair = @words[word..word + 2]
      for k in 0..lane_count {
        distance = bits_of(pair[0][k], pair[1][k], shift, width_of(header))
        prove distance == field(@words, k, position, width_of(header))

        prove low_of(header) +% distance
          == number_at(@headers, @words, all.size + step * lane_count + k)

        block[step * lane_count + k] = F64(low_of(header) +% distance)
      }

      position += width_of(header)
    }

    all.extend(block)
  }

  all.truncate(@size)
  all
}
