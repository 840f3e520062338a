// Finds a hole that fits without looking through them.
//
// Holes are sorted into bins by size, eight bins to each doubling, as in TLSF. TLSF skips the bin
// that a request falls in, since only some of its holes fit. Here that would sacrifice a group for
// nothing, so each bin is a binary heap with its largest hole first.

part proofs/holes

import bitset { BitSet }
import ./excerpts { Excerpt }
import ./spans { SpanId }

data Hole { size: Size, id: SpanId }

// `positions` has each hole's place in its bin, and 0 for any other span.
pub type Holes {
  bins: List<List<Hole>>,
  bins_in_use: BitSet = BitSet(),
  positions: SideTable<SpanId, u32> = SideTable(),
  // The size of each hole that's been added and not removed.
  pub readonly sizes: ProofOnly<SpecMap<SpanId, Size>> = proof_only(SpecMap()),
}
  // The bins have each of those holes once, and no others.
  claim every id, size in @sizes {
    bin_of(size) < @bins.size and holds(@bins[bin_of(size)], @positions, Hole { size, id })
  }
  claim every bin, holes in @bins {
    every at, hole in holes {
      @sizes.get(hole.id) == hole.size and bin_of(hole.size) == bin and is_at(@positions, hole, at)
    }
  }
  claim every holes in @bins { is_in_order(holes) }
  claim @positions.items.size <= 1 << 32
  claim every id: SpanId { @sizes.has(id) or (@positions.get(id) else 0) == 0 }
  claim every bin: Int {
    @bins_in_use.has(bin) == (0 <= bin < @bins.size and @bins[bin].size > 0)
  }

fn bin_of(size: Size) -> Size {
  shift = max(size.bit_width() - 4, 0)
  8 * shift + (size >> shift)
}

// So any hole in a later bin is large enough, and none in an earlier bin is.
pub proof fn bins_are_in_order_of_size(smaller: Size, larger: Size) {
  require smaller <= larger

  claim bin_of(smaller) <= bin_of(larger)
}

pub fn Holes.new(capacity: Size) -> Holes {
  claim every id: SpanId { not result.sizes.has(id) }

  Holes { bins: List.filled(bin_of(capacity) + 1, []) }
}

// Returns a hole of at least this size, from the first bin that has one.
pub fn Holes.find(self, size: Size) -> SpanId? {
  claim if result is some(id) { @sizes.get(id) is some(found) and found >= size }
  claim if result is none {
    every _, other in @sizes { other < size }
  }

  bin = bin_of(size)
  prove every _, other in @sizes {
    if other >= size { bin_of(other) >= bin }
  } by {
    bins_are_in_order_of_size(size, other)
  }

  prove every _, other in @sizes {
    if other < size { bin_of(other) <= bin }
  } by {
    bins_are_in_order_of_size(other, size)
  }

  proof if bin < @bins.size { first_is_largest(@bins[bin]) }
  if @bins.get(bin)?.first() is some(largest) and largest.size >= size { return largest.id }

  // A bin's last hole is the quickest to remove.
  @bins[try @bins_in_use.first_from(bin + 1)].last()?.id
}

internal fn Holes.add(edit self, id: SpanId, size: Size) {
  proved require not @sizes.has(id)
  claim identical(@sizes, (old @sizes).with_entry(id, size))

  bin = bin_of(size)
  hole = Hole { size, id }
  @sizes = proof_only(@sizes.with_entry(id, size))
  @positions.items.grow_to(Int(id) + 1, 0)
  @bins[bin].push(hole)
  @bins_in_use.add(bin)
  settle(edit @bins[bin], edit @positions, @bins[bin].size - 1, hole)
}

internal fn Holes.remove(edit self, id: SpanId, size: Size) {
  proved require @sizes.get(id) == size
  claim identical(@sizes, (old @sizes).without(id))

  bin = bin_of(size)
  at = Int(@positions[id])
  @sizes = proof_only(@sizes.without(id))
  @positions[id] = 0
  last = @bins[bin].pop() else panic("only a hole that was added is removed")
  if at < @bins[bin].size { settle(edit @bins[bin], edit @positions, at, last) }
  if @bins[bin].is_empty() { @bins_in_use.remove(bin) }
}

// Fills a gap in a bin with `hole`, which moves up or down from there until the bin is in order.
fn settle(edit bin: [Hole], edit positions: SideTable<SpanId, u32>, gap: Size, hole: Hole) {
  spec before = OpenBin { bin: old bin, positions: old positions, gap }
  proved require before.is_valid(), not before.has_id(hole.id)
  claim is_in_order(bin), holds(bin, positions, hole)
  claim every at, other in bin {
    is_at(positions, other, at) and (other == hole or before.holds(other))
  }

  claim every at, other in old bin { at == gap or holds(bin, positions, other) }
  claim every id: SpanId {
    id == hole.id or before.has_id(id) or positions.get(id) == (old positions).get(id)
  }

  var at = gap
  while at > 0 and bin[(at - 1) / 2].size < hole.size {
    // Only the gap moves, and the holes stay in order around it.
    invariant OpenBin { bin, positions, gap: at }.rearranges(before)

    parent = (at - 1) / 2
    place(edit bin, edit positions, at, bin[parent])
    at = parent
  }

  while 2 * at + 1 < bin.size {
    invariant OpenBin { bin, positions, gap: at }.rearranges(before)
    invariant at == 0 or bin[(at - 1) / 2].size >= hole.size

    var child = 2 * at + 1
    if child + 1 < bin.size and bin[child + 1].size > bin[child].size { child += 1 }
    if bin[child].size <= hole.size { break }
    place(edit bin, edit positions, at, bin[child])
    at = child
  }

  place(edit bin, edit positions, at, hole)
}

fn place(edit bin: [Hole], edit positions: SideTable<SpanId, u32>, at: Size, hole: Hole) {
  bin[at] = hole
  positions[hole.id] = u32(at)
}

pub type SavedHoles {
  bins: List<List<Hole>>,
  bins_in_use: BitSet,
  positions: Excerpt<u32>,
  pub readonly original: ProofOnly<Holes>,
}
  claim identical(@bins, @original.bins), identical(@bins_in_use, @original.bins_in_use)
  claim identical(@positions.original, @original.positions.items), @positions.is_complete(0)

// `spans` has the spans' slots that are in use, here and below.
internal fn Holes.save(self, spans: [Size]) -> SavedHoles {
  proved require every id, _ in @sizes { spans.has(Int(id)) }
  claim identical(result.original, self)

  SavedHoles {
    bins: @bins,
    bins_in_use: @bins_in_use,
    positions: Excerpt.of_used(@positions.items, spans),
    original: proof_only(self),
  }
}

internal fn Holes.put_back(edit self, take saved: SavedHoles, spans: [Size]) {
  proved require every id, _ in @sizes { spans.has(Int(id)) }
  claim identical(self, old saved.original)

  @sizes = proof_only(saved.original.sizes)
  saved.positions.put_back_used(edit @positions.items, spans, 0)
  @bins = take saved.bins
  @bins_in_use = take saved.bins_in_use
}
