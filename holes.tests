import random

test bin_of {
  0       => 0
  15      => 15
  16      => 16
  17      => 16
  31      => 23
  32      => 24
  1 << 56 => 432
}

test "the one hole that fits is found among slightly smaller ones" {
  var holes = Holes(2000)
  lucky = each(0..9)
  for n in 0..9 {
    holes.add(SpanId(n), if n == lucky { 1100 } else { 1099 })
  }

  expect holes.find(1100) == SpanId(lucky)
  expect holes.find(1101) is none and holes.find(1 << 56) is none
}

test "a large hole isn't cut up while a much smaller one fits" {
  var holes = Holes(2000)
  holes.add(SpanId(1), 100)
  holes.add(SpanId(2), 2000)
  expect holes.find(each(1, 100)) == SpanId(1)
}

// The sizes fall in three bins, so that each bin is several levels deep.
test "a hole is found exactly when one fits" (seed: u32) {
  var rng = random.new(seed), holes = Holes(2000), sizes = Map<SpanId, Size>()
  for _ in 0..500 {
    id = SpanId(rng.below(100))
    if sizes.swap_remove(id) is some(size) {
      holes.remove(id, size)
    } else {
      size = rng.between(1000, 1200)
      sizes[id] = size
      holes.add(id, size)
    }

    largest = sizes.values().max() else 0
    expect holes.find(largest + 1) is none
    for wanted in [largest, rng.between(0, largest)] {
      if wanted > 0 {
        expect holes.find(wanted) is some(found) and sizes[found] >= wanted
      }
    }

    for bin in holes.bins {
      expect every at in 1..bin.size { bin[at].size <= bin[(at - 1) / 2].size }
    }
  }
}
