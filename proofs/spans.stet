// What's true of a map of spans between calls, and the lemmas that follow from it.

part of spans

pub spec fn Spans.is_valid(self) -> Bool {
  @is_sound() and are_merged(@slots) and are_binned(@slots, @holes.sizes)
}

// This much is also true while holes are being merged.
spec fn Spans.is_sound(self) -> Bool {
  is_ring(@slots)
    and are_apart(@slots)
    and are_vacant(@slots, @usage)
    and @zones.knows(@slots, @slots[0].start)
}

spec fn is_hole(span: Span) -> Bool { span.state is :hole and span.size > 0 }

pub spec fn is_ring(slots: [Span]) -> Bool {
  are_in_bounds(slots)
    and (every i, span in slots {
      if i == 0 or span.size > 0 { are_neighbors(slots, i, Int(span.next), 0) }
    })
    and (every i, span in slots {
      if i == 0 or span.size > 0 { are_neighbors(slots, Int(span.previous), i, 0) }
    })
}

// It's a ring but for some bytes after one span, which have no hole beside them.
spec fn is_ring_with_gap(slots: [Span], previous: Int, start: Int, size: Int) -> Bool {
  are_in_bounds(slots)
    and 0 <= previous < slots.size
    and are_neighbors(slots, previous, Int(slots[previous].next), size)
    and slots[Int(slots[previous].next)].start == start + size
    and (every i, span in slots {
      if (i == 0 or span.size > 0) and i != previous { are_neighbors(slots, i, Int(span.next), 0) }
    })
    and (every i, span in slots {
      if (i == 0 or span.size > 0) and Int(span.previous) != previous {
        are_neighbors(slots, Int(span.previous), i, 0)
      }
    })
    and (every i, span in slots {
      if (i == 0 or span.size > 0) and Int(span.previous) == previous {
        i == Int(slots[previous].next)
      }
    })
    and every span in slots {
      margin = Int(span.state is :hole)
      span.size == 0
        or span.start + span.size + margin <= start
        or start + size + margin <= span.start
    }
}

spec fn are_in_bounds(slots: [Span]) -> Bool {
  slots.size > 0
    and slots[0].size == 0
    and slots[0].state == :live(0)
    and (every span in slots { span.start + span.size <= slots[0].start })
    and (every i, span in slots {
      i == 0 or span.size > 0 or span.state is :hole or span.start == 0
    })
}

spec fn are_neighbors(slots: [Span], left: Int, right: Int, gap: Int) -> Bool {
  0 <= left < slots.size
    and 0 <= right < slots.size
    and (left == 0 or slots[left].size > 0)
    and (right == 0 or slots[right].size > 0)
    and Int(slots[left].next) == right
    and Int(slots[right].previous) == left
    and slots[right].start - gap == if left == 0 { 0 } else { slots[left].start + slots[left].size }
}

pub spec fn are_apart(slots: [Span]) -> Bool {
  every i, a in slots {
    every j, b in slots {
      i == j
        or a.size == 0
        or b.size == 0
        or a.start + a.size <= b.start
        or b.start + b.size <= a.start
    }
  }
}

spec fn are_merged(slots: [Span]) -> Bool {
  every a in slots {
    every b in slots {
      if is_hole(a) and is_hole(b) { a.start + a.size != b.start }
    }
  }
}

spec fn are_vacant(slots: [Span], usage: Usage) -> Bool {
  every slot, span in slots { usage.has(slot) or span == no_span }
}

spec fn are_binned(slots: [Span], sizes: SpecMap<SpanId, Size>) -> Bool {
  slots.size <= 1 << 32 and every id: SpanId {
    if slots.get(Int(id)) is some(span) and is_hole(span) {
      sizes.get(id) == span.size
    } else {
      not sizes.has(id)
    }
  }
}

// Returns the slot of the span that has this byte. So the ring leaves no byte out.
pub spec fn span_at(slots: [Span], address: Int) -> Int {
  opaque

  require is_ring(slots), 0 <= address < slots[0].start
  claim 0 < result < slots.size
  claim slots[result].start <= address < slots[result].start + slots[result].size

  if address == 0 { return Int(slots[0].next) }
  slot = span_at(slots, address - 1)
  if address < slots[slot].start + slots[slot].size { slot } else { Int(slots[slot].next) }
}

// Either the zones have been cut again, or their full journal has each span that has come, gone or
// changed its state. A hole may also have grown or shrunk.
pub spec fn Spans.follows(self, before: Spans) -> Bool {
  before.zones.edition < @zones.edition
    or (before.zones.edition == @zones.edition
      and before.zones.full_journal.is_prefix_of(@zones.full_journal)
      and 0 < before.slots.size <= @slots.size
      and before.slots[0].start == @slots[0].start
      and every slot, now in @slots {
        was = before.slots.get(slot) else Span { ..now, size: 0 }
        is_same_start(was, now)
          or (@has_noted(was, before.zones.changes) and @has_noted(now, before.zones.changes))
      })
}

spec fn is_same_start(was: Span, now: Span) -> Bool {
  was.size > 0
    and now.size > 0
    and was.start == now.start
    and was.state == now.state
    and (was.size == now.size or was.state is :hole)
}

spec fn Spans.has_noted(self, span: Span, since: Int) -> Bool {
  span.size == 0 or @zones.has_changed(since, span.start, span.start + 1)
}

pub proof fn follows_in_turn(first: Spans, second: Spans, third: Spans) {
  require second.follows(first), third.follows(second)
  claim third.follows(first)
}

// A span has taken all the bytes of the one after it.
spec fn has_absorbed(before: [Span], after: [Span], slot: Int) -> Bool {
  before.size == after.size
    and before.get(slot) is some(grown)
    and before.get(Int(grown.next)) is some(absorbed)
    and after[slot].previous == grown.previous
    and every i, now in after {
      was = before[i]
      (now.start == was.start or i == Int(grown.next))
        and now.state == was.state
        and now.size
          == if i == slot {
            was.size + absorbed.size
          } else if i == Int(grown.next) {
            0
          } else {
            was.size
          }
    }
}
