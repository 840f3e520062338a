// Times how much longer `allocate_all` takes than its single requests, in a 1 GiB heap of 65,536
// tiles. It doesn't touch their bytes, so this is the cost of the bookkeeping alone.

import ./cold { Past, photo, tile_count, tile_size, time_call }

data Load { name: Text, past: Past }

const loads: List<Load> = [
  Load { name: "ordinary groups", past: Past {} },
  Load { name: "ordinary groups, 16 sizes", past: Past { earlier_sizes: 16 } },
  Load { name: "3 histories", past: Past { histories: 3 } },
  Load { name: "65,536 histories", past: Past { histories: tile_count } },
  Load {
    name: "65,536 histories, 16 sizes",
    past: Past { histories: tile_count, earlier_sizes: 16 },
  },
]

fn measure(load: Load, outcome: Str, sizes: [Size], edit pixels: [u8]) {
  singly = time_call(load.past, edit pixels, (edit heap) => {
    for size in sizes { _ = heap.allocate(size) }
  })

  at_once = time_call(load.past, edit pixels, (edit heap) => { _ = heap.allocate_all(sizes) })
  name = "{load.name}, {outcome}"
  extra = (at_once - singly).with_commas()
  Console.print("{name.pad_end(40)}{singly.with_commas().pad_start(7)} µs singly, and {extra} more")
}

fn main() {
  var pixels = photo()
  for load in loads {
    measure(load, "granted", [tile_size, tile_size], edit pixels)
    measure(load, "refused", [tile_size, tile_count * tile_size], edit pixels)
  }
}
