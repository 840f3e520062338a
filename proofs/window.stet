// What a stretch would lose, defined without a window, and the lemmas that let one slide.

part of window

pub spec fn overlaps(span: Span, from: Int, to: Int) -> Bool {
  max(span.start, from) < min(span.start + span.size, to)
}

pub spec fn is_member(span: Span, group: Int) -> Bool {
  span.size > 0 and span.state is :freed(freed) and Int(freed.group) == group
}

// Says whether any of these bytes is in one of a group's blocks.
pub spec fn touches(slots: [Span], group: Int, from: Int, to: Int) -> Bool {
  any span in slots { is_member(span, group) and overlaps(span, from, to) }
}

// The blocks of each group agree on its value, and each knows its nearest fellows.
pub spec fn are_linked(slots: [Span]) -> Bool {
  slots.size > 0 and every span in slots {
    if span.size > 0 and span.state is :freed(freed) {
      is_linked(slots, span.start, span.start + span.size, freed)
    }
  }
}

pub spec fn is_linked(slots: [Span], start: Int, end: Int, freed: Freed) -> Bool {
  opaque

  group = Int(freed.group)
  before = freed.previous_member_end
  after = freed.next_member_start
  freed.serial > 0
    and before <= start
    and end <= after
    and (before == 0 or touches(slots, group, before - 1, before))
    and (after == slots.first()?.start or touches(slots, group, after, after + 1))
    and not touches(slots, group, before, start)
    and not touches(slots, group, end, after)
    and every other in slots {
      if is_member(other, group) and other.state is :freed(fellow) {
        fellow.value == freed.value and fellow.serial == freed.serial
      }
    }
}

spec fn has_same_members(before: [Span], after: [Span], group: Int) -> Bool {
  0 < before.size <= after.size and before[0].start == after[0].start and every slot, now in after {
    if before.get(slot) is some(was) and is_member(was, group) {
      now.start == was.start and now.size == was.size and now.state == was.state
    } else {
      not is_member(now, group)
    }
  }
}

// After a change, only the groups whose blocks have changed need to be looked at again.
pub proof fn stay_linked(before: [Span], after: [Span]) {
  require are_linked(before), after.size > 0
  require every span in after {
    if span.size > 0 and span.state is :freed(freed) {
      has_same_members(before, after, Int(freed.group))
        or is_linked(after, span.start, span.start + span.size, freed)
    }
  }

  claim are_linked(after)
}

pub spec fn can_be_searched(slots: [Span]) -> Bool {
  is_ring(slots) and are_apart(slots) and are_linked(slots)
}

// These bytes are in the heap, and none of them is in a live block.
pub spec fn is_clear(slots: [Span], from: Int, to: Int) -> Bool {
  slots.size > 0
    and to <= slots[0].start
    and every span in slots { span.state is not :live(_) or not overlaps(span, from, to) }
}

pub spec fn starts_stretch(slots: [Span], slot: Int, size: Int) -> Bool {
  slots.get(slot) is some(span) and span.size > 0 and is_clear(slots, span.start, span.start + size)
}

pub spec fn has_no_step(slots: [Span], from: Int, to: Int) -> Bool {
  every span in slots {
    if span.state is :freed(freed) and freed.is_step { not overlaps(span, from, to) }
  }
}

pub spec fn starts_stretch_without_steps(slots: [Span], slot: Int, size: Int) -> Bool {
  starts_stretch(slots, slot, size)
    and has_no_step(slots, slots[slot].start, slots[slot].start + size)
}

// The fields of a Loss.
pub spec type Part = value | groups | serials

pub spec fn Loss.parts(self) -> (Int, Int, Int) { (@value, @groups, @serials) }

pub spec fn Loss.part(self, part: Part) -> Int {
  match part {
    :value => @value
    :groups => @groups
    :serials => @serials
  }
}

pub spec fn weight(span: Span, part: Part) -> Int {
  :freed(freed) = span.state else return 0
  match part {
    :value => freed.value
    :groups => 1
    :serials => max(freed.serial, 0)
  }
}

// What one group adds to a loss. Taking the most of its blocks' weights counts it once.
pub spec fn share(slots: [Span], part: Part, group: Int, from: Int, to: Int) -> Int {
  opaque

  claim 0 <= result < 1 << 63
  claim every span in slots {
    if is_member(span, group) and overlaps(span, from, to) { weight(span, part) <= result }
  }

  claim result == 0 or any span in slots {
    is_member(span, group) and overlaps(span, from, to) and weight(span, part) == result
  }

  last = slots.last() else return 0
  rest = share(slots[..slots.size - 1], part, group, from, to)
  if is_member(last, group) and overlaps(last, from, to) {
    max(rest, weight(last, part))
  } else {
    rest
  }
}

// Every number that a GroupId can have.
pub spec fn all_groups() -> [Int] {
  opaque

  claim result.size == 1 << 32, every i, group in result { group == i }

  range_list(0, 1 << 32)
}

pub spec fn total(slots: [Span], part: Part, from: Int, to: Int) -> Int {
  opaque

  claim 0 <= result <= 1 << 95
  claim if to <= from { result == 0 }

  sum_bounds(all_groups(), group => share(slots, part, group, from, to), 0, 1 << 63)
  all_groups().sum(group => share(slots, part, group, from, to))
}

// What overwriting these bytes would lose.
pub spec fn cost(slots: [Span], from: Int, to: Int) -> (Int, Int, Int) {
  (
    total(slots, :value, from, to),
    total(slots, :groups, from, to),
    total(slots, :serials, from, to),
  )
}

pub spec fn Stretch.is_true_of(self, slots: [Span], size: Int) -> Bool {
  starts_stretch_without_steps(slots, Int(@first), size)
    and @loss.parts() == cost(slots, slots[Int(@first)].start, slots[Int(@first)].start + size)
}

// Of the stretches with no step that start in a range of addresses, none is cheaper than `best`. If
// it's none, there are no such stretches.
pub spec fn is_cheapest_without_steps(
  best: Stretch?,
  slots: [Span],
  from: Int,
  until: Int,
  size: Int,
) -> Bool {
  every slot, span in slots {
    if from <= span.start < until and starts_stretch_without_steps(slots, slot, size) {
      best is some(stretch) and stretch.loss.parts() <= cost(slots, span.start, span.start + size)
    }
  }
}

// Each freed block in the first range is in the second too, in the same slot and state.
pub spec fn is_covered(
  slots: [Span],
  from: Int,
  to: Int,
  others: [Span],
  others_from: Int,
  others_to: Int,
) -> Bool {
  every slot, span in slots {
    if span.state is :freed(_) and overlaps(span, from, to) {
      others.get(slot) is some(other)
        and other.state == span.state
        and overlaps(other, others_from, others_to)
    }
  }
}

pub proof fn covering_costs_no_less(
  slots: [Span],
  from: Int,
  to: Int,
  others: [Span],
  others_from: Int,
  others_to: Int,
) {
  require is_covered(slots, from, to, others, others_from, others_to)
  claim cost(slots, from, to) <= cost(others, others_from, others_to)

  prove every part: Part {
    total(slots, part, from, to) <= total(others, part, others_from, others_to)
  }
}

// The spans from `first` up to `beyond` have no live block, and a stretch would reach each of them.
pub spec fn is_window(slots: [Span], first: Int, beyond: Int, size: Int) -> Bool {
  slots.get(first) is some(a)
    and slots.get(beyond) is some(b)
    and (first == 0 or a.size > 0)
    and (beyond == 0 or b.size > 0)
    and a.start <= b.start
    and every span in slots {
      if overlaps(span, a.start, b.start) {
        span.state is not :live(_) and span.start < a.start + size
      }
    }
}

proof fn window_covers_stretch(slots: [Span], first: Int, beyond: Int, size: Int) {
  require is_ring(slots), are_apart(slots), is_window(slots, first, beyond, size)

  spec from = slots[first].start
  spec to = slots[beyond].start

  require 0 < size <= to - from

  claim cost(slots, from, to) == cost(slots, from, from + size)

  covering_costs_no_less(slots, from, to, slots, from, from + size)
  covering_costs_no_less(slots, from, from + size, slots, from, to)
}

// A span that's added to a range, at either end, adds its weight unless its group was there
// already.
proof fn span_adds(
  slots: [Span],
  slot: Int,
  from: Int,
  to: Int,
  wide_from: Int,
  wide_to: Int,
  part: Part,
) {
  require are_linked(slots), 0 <= slot < slots.size, overlaps(slots[slot], wide_from, wide_to)
  require every i, other in slots {
    if i != slot {
      overlaps(other, wide_from, wide_to) == overlaps(other, from, to)
    }
  }

  require not overlaps(slots[slot], from, to)

  spec span = slots[slot]
  claim total(slots, part, wide_from, wide_to)
    == total(slots, part, from, to)
      + if span.state is :freed(freed) and not touches(slots, Int(freed.group), from, to) {
        weight(span, part)
      } else {
        0
      }

  changed = if span.state is :freed(freed) { Int(freed.group) } else { 0 }
  sum_differs_at(
    all_groups(),
    changed,
    group => share(slots, part, group, from, to),
    group => share(slots, part, group, wide_from, wide_to),
  )
}

pub proof fn is_new_to_window(slots: [Span], first: Int, beyond: Int, size: Int) {
  require can_be_searched(slots), is_window(slots, first, beyond, size), beyond != 0

  spec from = slots[first].start
  claim if slots[beyond].state is :freed(freed) {
    (freed.previous_member_end <= from)
      == not touches(slots, Int(freed.group), from, slots[beyond].start)
  }
}

spec fn plus(parts: (Int, Int, Int), freed: Freed) -> (Int, Int, Int) {
  (parts.0 + freed.value, parts.1 + 1, parts.2 + freed.serial)
}

proof fn beyond_enters(slots: [Span], first: Int, beyond: Int, size: Int) {
  require can_be_searched(slots), is_window(slots, first, beyond, size), beyond != 0

  spec from = slots[first].start
  spec span = slots[beyond]
  spec narrow = cost(slots, from, span.start)
  claim cost(slots, from, span.start + span.size)
    == if span.state is :freed(freed) and freed.previous_member_end <= from {
      plus(narrow, freed)
    } else {
      narrow
    }

  is_new_to_window(slots, first, beyond, size)
  span_adds(slots, beyond, from, span.start, from, span.start + span.size, :value)
  span_adds(slots, beyond, from, span.start, from, span.start + span.size, :groups)
  span_adds(slots, beyond, from, span.start, from, span.start + span.size, :serials)
}

proof fn first_leaves(slots: [Span], first: Int, beyond: Int, size: Int) {
  require can_be_searched(slots), is_window(slots, first, beyond, size)

  spec span = slots[first]
  spec to = slots[beyond].start

  require span.start < to

  spec narrow = cost(slots, span.start + span.size, to)
  claim cost(slots, span.start, to)
    == if span.state is :freed(freed) and freed.next_member_start >= to {
      plus(narrow, freed)
    } else {
      narrow
    }

  span_adds(slots, first, span.start + span.size, to, span.start, to, :value)
  span_adds(slots, first, span.start + span.size, to, span.start, to, :groups)
  span_adds(slots, first, span.start + span.size, to, span.start, to, :serials)
}
