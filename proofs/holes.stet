// The terms and lemmas for proving that the bins have every hole, with the largest first.

part of holes

spec fn is_at(positions: SideTable<SpanId, u32>, hole: Hole, at: Int) -> Bool {
  positions.get(hole.id) is some(position) and position == at
}

spec fn holds(bin: [Hole], positions: SideTable<SpanId, u32>, hole: Hole) -> Bool {
  positions.get(hole.id) is some(at) and bin.get(at) == hole
}

// A bin with one place that's waiting to be filled. What that place has now doesn't count.
spec data OpenBin { bin: [Hole], positions: SideTable<SpanId, u32>, gap: Int }

spec fn OpenBin.holds(self, hole: Hole) -> Bool {
  holds(@bin, @positions, hole) and not is_at(@positions, hole, @gap)
}

spec fn OpenBin.has_id(self, id: SpanId) -> Bool {
  any at, hole in @bin { at != @gap and hole.id == id }
}

// Each hole's position is right, and they'd be in order if the gap's children hung from its parent.
spec fn OpenBin.is_valid(self) -> Bool {
  0 <= @gap < @bin.size
    and (every at, hole in @bin { at == @gap or is_at(@positions, hole, at) })
    and every at in 1..@bin.size {
      parent = (at - 1) / 2
      if parent == @gap {
        @gap == 0 or @bin[at].size <= @bin[(@gap - 1) / 2].size
      } else {
        at == @gap or @bin[at].size <= @bin[parent].size
      }
    }
}

// It has the same holes as before, and no other bin's positions have changed.
spec fn OpenBin.rearranges(self, before: OpenBin) -> Bool {
  @is_valid()
    and (every at, hole in @bin { at == @gap or before.holds(hole) })
    and (every at, hole in before.bin { at == before.gap or @holds(hole) })
    and every id: SpanId {
      before.has_id(id) or @positions.get(id) == before.positions.get(id)
    }
}

spec fn is_in_order(bin: [Hole]) -> Bool {
  every at in 1..bin.size { bin[at].size <= bin[(at - 1) / 2].size }
}

proof fn first_is_largest(bin: [Hole]) {
  require is_in_order(bin)
  claim every at in 0..bin.size { bin[at].size <= bin[0].size }
}
