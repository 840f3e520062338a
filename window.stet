// Slides a window across freed blocks and holes, to find the cheapest stretch that has no step of a
// history. A step's cost depends on blocks outside the window, so history_window.stet has the
// search that includes those.

part proofs/window

import ./groups { GroupId }
import ./spans { Freed, Span, SpanId, Spans, are_apart, edge, is_ring }
import ./undelete { Value }

// What overwriting a stretch would destroy. The value decides. A tie goes to the stretch with fewer
// groups, and then to the one whose groups were freed earlier. No sum of Ints overflows an i128
// here, since a heap has fewer than 2^32 groups.
pub data Loss { value: i128 = 0, groups: Int = 0, serials: i128 = 0 }

Loss is Ordered

pub data Stretch { first: SpanId, loss: Loss }

// Returns the cheapest stretch of `size` bytes with no live block and no step, of those that begin
// at the span `from` or later, and before the address `until`. Only a span's start is tried, since
// moving a stretch back to the start of its first span never makes it touch another.
internal fn cheapest_without_steps(
  spans: Spans,
  from: SpanId,
  until: Size,
  size: Size,
) -> Stretch? {
  require size > 0, until <= spans.capacity()
  spec slots = spans.slots
  proved require can_be_searched(slots), spans.slots.get(Int(from)) is some(span) and span.size > 0
  claim if result is some(stretch) { stretch.is_true_of(slots, size) }
  claim is_cheapest_without_steps(result, slots, spans.slots[from].start, until, size)

  // The window runs from `first` up to `beyond`, which isn't in it.
  var best: Stretch? = none, first = from, beyond = from, loss = Loss {}
  while first.start < until {
    decreases 2 * slots[0].start - spans.slots[first].start - spans.slots[beyond].start
    invariant is_window(slots, Int(first), Int(beyond), size)
    invariant has_no_step(slots, spans.slots[first].start, spans.slots[beyond].start)
    invariant loss.parts() == cost(slots, spans.slots[first].start, spans.slots[beyond].start)
    invariant is_cheapest_without_steps(
      best,
      slots,
      spans.slots[from].start,
      spans.slots[first].start,
      size,
    )

    if beyond.start - first.start >= size {
      proof window_covers_stretch(slots, Int(first), Int(beyond), size)
      proof first_leaves(slots, Int(first), Int(beyond), size)
      if best is not some(rival) or loss < rival.loss { best = Stretch { first, loss } }

      // A group stops counting when the last of its blocks leaves the window.
      if first.state is :freed(freed) and freed.next_member_start >= beyond.start {
        loss = loss.minus(freed.loss())
      }

      first = first.next
      continue
    }

    proof if beyond != edge { beyond_enters(slots, Int(first), Int(beyond), size) }
    match beyond.state {
      :hole => {}
      :freed(freed) if not freed.is_step => if freed.previous_member_end <= first.start {
        loss = loss.plus(freed.loss())
      }
      :freed(_) | :live(_) => {
        if beyond == edge { break }
        first = beyond.next
        loss = Loss {}
      }
    }

    beyond = beyond.next
  }

  best
}

// Returns each group that a stretch touches, once.
internal fn groups_in(spans: Spans, first: SpanId, size: Size) -> List<GroupId> {
  spec slots = spans.slots
  spec start = spans.slots[first].start
  proved require can_be_searched(slots), starts_stretch(slots, Int(first), size)
  claim every group: GroupId {
    result.has(group) == touches(slots, Int(group), start, start + size)
  }

  claim every j in 0..result.size {
    every i in 0..j { result[i] != result[j] }
  }

  var found = List<GroupId>(), id = first
  while id.start - first.start < size {
    decreases slots[0].start - spans.slots[id].start
    invariant is_window(slots, Int(first), Int(id), size)
    invariant every group: GroupId {
      found.has(group) == touches(slots, Int(group), start, spans.slots[id].start)
    }

    proof is_new_to_window(slots, Int(first), Int(id), size)
    if id.state is :freed(freed) and freed.previous_member_end <= first.start {
      found.push(freed.group)
    }

    id = id.next
  }

  found
}

// What it costs to lose one group.
pub fn Loss.of_group(value: Value, serial: Int) -> Loss {
  Loss { value, groups: 1, serials: serial }
}

pub fn Loss.plus(self, other: Loss) -> Loss {
  Loss {
    value: @value + other.value,
    groups: @groups + other.groups,
    serials: @serials + other.serials,
  }
}

pub fn Loss.minus(self, other: Loss) -> Loss {
  Loss {
    value: @value - other.value,
    groups: @groups - other.groups,
    serials: @serials - other.serials,
  }
}
