import random

test "it lists the slots in use, and only adds one when none is vacant" (seed: u32) {
  var rng = random.new(seed), usage = Usage(), used = List<Size>(), size = 0
  for round in 0..6 {
    for _ in 0..rng.below(300) {
      if used.is_empty() or (rng.below(4) == 0) != (round % 2 == 0) {
        slot = usage.occupy()
        expect not used.has(slot) and if used.size < size { slot < size } else { slot == size }
        used.push(slot)
        size = max(size, used.size)
      } else {
        usage.vacate(used.swap_remove(rng.below(used.size)))
      }
    }

    expect usage.list() == used.sorted() and usage.count == used.size
  }
}
