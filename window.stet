// Slides a window across freed blocks and holes, to find the stretch that's cheapest to overwrite.

part proofs/window

import ./groups { GroupId }
import ./spans { Freed, Span, SpanId, Spans, edge }

// What overwriting a stretch would destroy. The value decides. A tie goes to the stretch with fewer
// groups, and then to the one whose groups were freed earlier. No sum of Ints overflows an i128
// here, since a heap has fewer than 2^32 groups.
pub data Loss { value: i128 = 0, groups: Int = 0, serials: i128 = 0 }

Loss is Ordered

pub data Stretch { first: SpanId, loss: Loss }

// Returns the cheapest stretch of `size` bytes with no live block, of those that begin at the span
// `from` or later, and before the address `until`. Only a span's start is tried, since moving a
// stretch back to the start of its first span never makes it touch another.
pub fn cheapest(spans: Spans, from: SpanId, until: Size, size: Size) -> Stretch? {
  require size > 0, until <= spans.capacity()

  // The window runs from `first` up to `beyond`, which isn't in it.
  var best: Stretch? = none, first = from, beyond = from, loss = Loss {}
  while first.start < until {
    if beyond.start - first.start >= size {
      if best is not some(rival) or loss < rival.loss { best = Stretch { first, loss } }

      // A group stops counting when the last of its blocks leaves the window.
      if first.state is :freed(freed) and freed.next_member_start >= beyond.start {
        loss.remove(freed)
      }

      first = first.next
      continue
    }

    match beyond.state {
      :hole => {}
      :freed(freed) => if freed.previous_member_end <= first.start { loss.add(freed) }
      :live(_) => {
        if beyond == edge { break }
        first = beyond.next
        loss = Loss {}
      }
    }

    beyond = beyond.next
  }

  best
}

// Returns each group that a stretch touches, once.
pub fn groups_in(spans: Spans, first: SpanId, size: Size) -> List<GroupId> {
  var found = List<GroupId>(), id = first
  while id.start - first.start < size {
    if id.state is :freed(freed) and freed.previous_member_end <= first.start {
      found.push(freed.group)
    }

    id = id.next
  }

  found
}

fn Loss.add(edit self, freed: Freed) {
  @value += freed.value
  @groups += 1
  @serials += freed.serial
}

fn Loss.remove(edit self, freed: Freed) {
  @value -= freed.value
  @groups -= 1
  @serials -= freed.serial
}
