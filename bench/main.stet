// Times a heap under steady loads. A pass frees a few random live blocks as a group, and allocates
// as many new ones. It doesn't touch their bytes, so this is the cost of the bookkeeping alone.

import random
import undelete { Block, UndoHeap }

const capacity = 1 << 30

// How freed groups are valued. With `discarded`, each is given up at once, as in an ordinary heap.
type Valuation = discarded | random | rising

// A block's size is 2^smallest, or if `doublings` isn't 0, anything up to that many doublings more.
data Load { name: Text, smallest: Int, doublings: Int, valuation: Valuation }

const loads: List<Load> = [
  Load { name: "1-64 KiB, no undo", smallest: 10, doublings: 6, valuation: :discarded },
  Load { name: "16 KiB tiles, random values", smallest: 14, doublings: 0, valuation: :random },
  Load { name: "1-64 KiB, random values", smallest: 10, doublings: 6, valuation: :random },
  Load { name: "1-64 KiB, rising values", smallest: 10, doublings: 6, valuation: :rising },
  Load { name: "64 B-256 KiB, rising values", smallest: 6, doublings: 12, valuation: :rising },
  Load { name: "1 KiB tiles, random values", smallest: 10, doublings: 0, valuation: :random },
]

type Run { load: Load, heap: UndoHeap, rng: random.Rng, live: List<Block> = [], passes: Int = 0 }

// Returns the size that it chose.
fn Run.allocate(edit self) -> ignorable Int {
  var size = 1 << @load.smallest
  if @load.doublings > 0 {
    size <<= @rng.below(@load.doublings)
    size += @rng.below(size)
  }

  @live.push(@heap.allocate(size))
  size
}

// Returns the number of blocks that it replaced.
fn Run.pass(edit self) -> Int {
  @passes += 1
  count = @rng.between(1, 4)
  group = List.filled_by(count, _ => @live.swap_remove(@rng.below(@live.size)))
  value = if @load.valuation is :rising { @passes } else { @rng.below(1000) }
  ticket = @heap.free_group(group, value)
  if @load.valuation is :discarded { @heap.discard(ticket) }
  for _ in 0..count { @allocate() }
  count
}

fn measure(load: Load) {
  var run = Run { load, heap: UndoHeap(capacity, id: 1), rng: random.new(1) }, used = 0
  while used < capacity / 4 { used += run.allocate() }

  // A quarter of the heap stays live, and this fills the rest with freed blocks.
  var replaced = 0
  while replaced < 4 * run.live.size { replaced += run.pass() }

  start = Clock.monotonic()
  replaced = 0
  while Clock.monotonic() - start < 1s {
    for _ in 0..100 { replaced += run.pass() }
  }

  nanoseconds = (Clock.monotonic() - start).micros() * 1000 / replaced
  Console.print("{load.name.pad_end(30)}{nanoseconds.with_commas().pad_start(10)} ns a block")
}

// An argument picks the loads that have it in their names.
fn main() {
  wanted = Env.args().first() else ""
  for load in loads {
    if load.name.contains(wanted) { measure(load) }
  }
}
