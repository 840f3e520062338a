// Finds a hole that fits without looking through them.
//
// Holes are sorted into bins by size, eight bins to each doubling, as in TLSF. TLSF skips the bin
// that a request falls in, since only some of its holes fit. Here that would sacrifice a group for
// nothing, so each bin is a binary heap with its largest hole first.

import bitset { BitSet }
import ./spans { SpanId }

data Hole { size: Size, id: SpanId }

// `positions` has each hole's place in its bin.
pub type Holes {
  bins: List<List<Hole>>,
  bins_in_use: BitSet = BitSet(),
  positions: SideTable<SpanId, u32> = SideTable(),
}

fn bin_of(size: Size) -> Size {
  shift = max(size.bit_width() - 4, 0)
  8 * shift + (size >> shift)
}

// So any hole in a later bin is large enough, and none in an earlier bin is.
pub proof fn bins_are_in_order_of_size(smaller: Size, larger: Size) {
  require smaller <= larger

  claim bin_of(smaller) <= bin_of(larger)
}

pub fn Holes.new(capacity: Size) -> Holes { Holes { bins: List.filled(bin_of(capacity) + 1, []) } }

// Returns a hole of at least this size, from the first bin that has one.
pub fn Holes.find(self, size: Size) -> SpanId? {
  bin = bin_of(size)
  if @bins.get(bin)?.first() is some(largest) and largest.size >= size { return largest.id }

  // A bin's last hole is the quickest to remove.
  @bins[try @bins_in_use.first_from(bin + 1)].last()?.id
}

pub fn Holes.add(edit self, id: SpanId, size: Size) {
  bin = bin_of(size)
  hole = Hole { size, id }
  @positions.items.grow_to(Int(id) + 1, 0)
  @bins[bin].push(hole)
  @bins_in_use.add(bin)
  settle(edit @bins[bin], edit @positions, @bins[bin].size - 1, hole)
}

// The size has to be the one that the hole was added with.
pub fn Holes.remove(edit self, id: SpanId, size: Size) {
  bin = bin_of(size)
  at = Int(@positions[id])
  last = @bins[bin].pop() else panic("only a hole that was added is removed")
  if at < @bins[bin].size { settle(edit @bins[bin], edit @positions, at, last) }
  if @bins[bin].is_empty() { @bins_in_use.remove(bin) }
}

// Fills a gap in a bin with `hole`, which moves up or down from there until the bin is in order.
fn settle(edit bin: [Hole], edit positions: SideTable<SpanId, u32>, gap: Size, hole: Hole) {
  var at = gap
  while at > 0 and bin[(at - 1) / 2].size < hole.size {
    parent = (at - 1) / 2
    place(edit bin, edit positions, at, bin[parent])
    at = parent
  }

  while 2 * at + 1 < bin.size {
    var child = 2 * at + 1
    if child + 1 < bin.size and bin[child + 1].size > bin[child].size { child += 1 }
    if bin[child].size <= hole.size { break }
    place(edit bin, edit positions, at, bin[child])
    at = child
  }

  place(edit bin, edit positions, at, hole)
}

fn place(edit bin: [Hole], edit positions: SideTable<SpanId, u32>, at: Size, hole: Hole) {
  bin[at] = hole
  positions[hole.id] = u32(at)
}
