import random

test "numbers of any spread come back as they were" (seed: u32, more: u8) {
  var rng = random.new(seed), numbers = List<u64>()
  while numbers.size <= more {
    spread = 1 << rng.below(54)
    low = rng.below((1 << 53) - spread + 1)
    for _ in 0..1 + rng.below(150) { numbers.push(u64(low + rng.below(spread))) }
  }

  packed = Packed(numbers)
  expect packed.floats(0) == numbers.map(number => F64(number))
  expect packed.highest == numbers.max()
}

test "a block may be full, flat or as wide as can be" {
  top: u64 = each(1, 1 << 53)
  numbers = List.filled_by(each(1, 63, 64, 65, 128), at => if at % 2 == 0 { top } else { 1 })
  expect Packed(numbers).floats(0) == numbers.map(number => F64(number))
}
