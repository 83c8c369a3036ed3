// Whole numbers up to 2^53, kept in few bits. No fund can be measured until every file's dates are
// known, so all the closes are in memory at once.
//
// Each block of 64 is stored as its lowest number, and each number's distance above that, in as
// many bits as the largest distance needs. The distances are dealt in turn to eight streams of
// bits, one for each vector lane.
const lane_count = 8
const block_size = 64

// A block's header is its lowest number times 64, plus how many bits its distances have.
pub type Packed {
  pub readonly size: Size,
  pub readonly highest: u64,
  headers: List<u64>,
  words: List<[u64; lane_count]>,
}

pub fn Packed.new(numbers: [u64]) -> Packed {
  require numbers.size > 0

  whole = numbers[..numbers.size / block_size * block_size]
  var rest = [numbers[numbers.size - 1]; block_size]
  rest[..numbers.size - whole.size].copy_from(numbers[whole.size..])

  var headers = List.filled(whole.size / block_size + 1, u64(0))
  last = headers.size - 1
  highest = max(find_ranges(whole, edit headers[..last]), find_ranges(rest, edit headers[last..]))
  bit_count = lane_count * headers.sum(header => Int(header & 63))
  var words = List.filled(bit_count / 64 + 2, [u64(0); lane_count])
  position = pack(whole, headers[..last], 0, edit words)
  _ = pack(rest, headers[last..], position, edit words)
  Packed { size: numbers.size, highest, headers, words }
}

// Fills in each block's header, and returns the highest number of all.
simd fn find_ranges(numbers: [u64], edit headers: [u64]) -> u64 {
  var highest: u64 = 0
  for at, edit header in headers {
    block = numbers.chunk(at, block_size)
    var lows = [u64.max_value(); lane_count], highs = [u64(0); lane_count]
    for step in 0..block_size / lane_count {
      for k in 0..lane_count {
        lows[k] = min(lows[k], block[step * lane_count + k])
        highs[k] = max(highs[k], block[step * lane_count + k])
      }
    }

    var low = u64.max_value(), high: u64 = 0
    for k in 0..lane_count { low = min(low, lows[k]) }
    for k in 0..lane_count { high = max(high, highs[k]) }
    header = low * 64 + u64((high - low).bit_width())
    highest = max(highest, high)
  }

  highest
}

// Writes from bit `start` of each stream, and returns where it stopped.
simd fn pack(numbers: [u64], headers: [u64], start: Size, edit words: [[u64; lane_count]]) -> Size {
  var position = start
  for at, header in headers {
    block = numbers.chunk(at, block_size)
    (low, width) = (header >> 6, Int(header & 63))
    for step in 0..block_size / lane_count {
      var distances = [u64(0); lane_count]
      for k in 0..lane_count { distances[k] = block[step * lane_count + k] -% low }

      // What doesn't fit in this word begins the next.
      (word, shift) = (position >> 6, position & 63)
      edit pair = words[word..word + 2]
      for k in 0..lane_count { pair[0][k] |= distances[k] <<% shift }
      for k in 0..lane_count { pair[1][k] = distances[k] >> 1 >> (63 - shift) }
      position += width
    }
  }

  position
}

// The list has room for `spare` more.
pub simd fn Packed.floats(self, spare: Size) -> List<F64> {
  var floats = List<F64>(), position: Size = 0
  floats.reserve_exact(@size + max(spare, block_size))
  for header in @headers {
    (low, width) = (header >> 6, Int(header & 63))
    mask = (u64(1) << width) - 1
    var block = [0.0; block_size]
    for step in 0..block_size / lane_count {
      (word, shift) = (position >> 6, position & 63)
      pair = @words[word..word + 2]
      for k in 0..lane_count {
        bits = (pair[0][k] >> shift) | (pair[1][k] <<% 1 <<% (63 - shift))
        block[step * lane_count + k] = F64(low +% (bits & mask))
      }

      position += width
    }

    floats.extend(block)
  }

  floats.truncate(@size)
  floats
}
