// What's true of a map of spans between calls, and the lemmas that follow from it.

part of spans

pub spec fn Spans.is_valid(self) -> Bool {
  is_ring(@slots)
    and are_apart(@slots)
    and are_merged(@slots)
    and are_vacant(@slots, @vacant)
    and are_binned(@slots, @holes.sizes)
}

pub spec fn is_ring(slots: [Span]) -> Bool {
  are_in_bounds(slots)
    and (every i, span in slots {
      if i == 0 or span.size > 0 { are_neighbors(slots, i, Int(span.next), 0) }
    })
    and (every i, span in slots {
      if i == 0 or span.size > 0 { are_neighbors(slots, Int(span.previous), i, 0) }
    })
}

// It's a ring but for some bytes after one span, which have no hole beside them.
spec fn is_ring_with_gap(slots: [Span], previous: Int, start: Int, size: Int) -> Bool {
  are_in_bounds(slots)
    and 0 <= previous < slots.size
    and are_neighbors(slots, previous, Int(slots[previous].next), size)
    and slots[Int(slots[previous].next)].start == start + size
    and (every i, span in slots {
      if (i == 0 or span.size > 0) and i != previous { are_neighbors(slots, i, Int(span.next), 0) }
    })
    and (every i, span in slots {
      if (i == 0 or span.size > 0) and Int(span.previous) != previous {
        are_neighbors(slots, Int(span.previous), i, 0)
      }
    })
    and (every i, span in slots {
      if (i == 0 or span.size > 0) and Int(span.previous) == previous {
        i == Int(slots[previous].next)
      }
    })
    and every span in slots {
      margin = Int(span.state is :hole)
      span.size == 0
        or span.start + span.size + margin <= start
        or start + size + margin <= span.start
    }
}

spec fn are_in_bounds(slots: [Span]) -> Bool {
  slots.size > 0
    and slots[0].size == 0
    and slots[0].state == :live(0)
    and (every span in slots { span.start + span.size <= slots[0].start })
    and (every i, span in slots {
      i == 0 or span.size > 0 or span.state is :hole or span.start == 0
    })
}

spec fn are_neighbors(slots: [Span], left: Int, right: Int, gap: Int) -> Bool {
  0 <= left < slots.size
    and 0 <= right < slots.size
    and (left == 0 or slots[left].size > 0)
    and (right == 0 or slots[right].size > 0)
    and Int(slots[left].next) == right
    and Int(slots[right].previous) == left
    and slots[right].start - gap == if left == 0 { 0 } else { slots[left].start + slots[left].size }
}

pub spec fn are_apart(slots: [Span]) -> Bool {
  every i, a in slots {
    every j, b in slots {
      i == j
        or a.size == 0
        or b.size == 0
        or a.start + a.size <= b.start
        or b.start + b.size <= a.start
    }
  }
}

spec fn are_merged(slots: [Span]) -> Bool {
  every a in slots {
    every b in slots {
      if a.state is :hole and b.state is :hole and a.size > 0 and b.size > 0 {
        a.start + a.size != b.start
      }
    }
  }
}

spec fn are_vacant(slots: [Span], vacant: [SpanId]) -> Bool {
  (every id in vacant {
    slots.get(Int(id)) is some(span) and span.state is :hole and span.size == 0
  })
    and every j in 0..vacant.size {
      every i in 0..j { vacant[i] != vacant[j] }
    }
}

spec fn are_binned(slots: [Span], sizes: SpecMap<SpanId, Size>) -> Bool {
  slots.size <= 1 << 32 and every id: SpanId {
    if slots.get(Int(id)) is some(span) and span.state is :hole and span.size > 0 {
      sizes.get(id) == span.size
    } else {
      not sizes.has(id)
    }
  }
}

// Returns the slot of the span that has this byte. So the ring leaves no byte out.
pub spec fn span_at(slots: [Span], address: Int) -> Int {
  opaque

  require is_ring(slots), 0 <= address < slots[0].start
  claim 0 < result < slots.size
  claim slots[result].start <= address < slots[result].start + slots[result].size

  if address == 0 { return Int(slots[0].next) }
  slot = span_at(slots, address - 1)
  if address < slots[slot].start + slots[slot].size { slot } else { Int(slots[slot].next) }
}
