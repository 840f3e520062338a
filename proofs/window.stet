// What a stretch would lose, defined without a window, and the lemmas that let one slide.

part of window

pub spec fn overlaps(span: Span, from: Int, to: Int) -> Bool {
  max(span.start, from) < min(span.start + span.size, to)
}

pub spec fn is_member(span: Span, group: Int) -> Bool {
  span.size > 0 and span.state is :freed(freed) and Int(freed.group) == group
}

// Says whether any of these bytes is in one of a group's blocks.
pub spec fn touches(slots: [Span], group: Int, from: Int, to: Int) -> Bool {
  any span in slots { is_member(span, group) and overlaps(span, from, to) }
}

// The blocks of each group agree on its value, and each knows its nearest fellows.
pub spec fn are_linked(slots: [Span]) -> Bool {
  slots.size > 0 and every span in slots {
    if span.size > 0 and span.state is :freed(freed) {
      is_linked(slots, span.start, span.start + span.size, freed)
    }
  }
}

pub spec fn is_linked(slots: [Span], start: Int, end: Int, freed: Freed) -> Bool {
  opaque

  group = Int(freed.group)
  before = freed.previous_member_end
  after = freed.next_member_start
  freed.serial > 0
    and before <= start
    and end <= after
    and (before == 0 or touches(slots, group, before - 1, before))
    and (after == slots.first()?.start or touches(slots, group, after, after + 1))
    and not touches(slots, group, before, start)
    and not touches(slots, group, end, after)
    and every other in slots {
      if is_member(other, group) and other.state is :freed(fellow) {
        fellow.value == freed.value and fellow.serial == freed.serial
      }
    }
}

// Links only depend on a group's own blocks.
pub proof fn links_are_kept(before: [Span], after: [Span], start: Int, end: Int, freed: Freed) {
  require is_linked(before, start, end, freed), has_same_members(before, after, Int(freed.group))
  claim is_linked(after, start, end, freed)
}

pub spec fn has_same_members(before: [Span], after: [Span], group: Int) -> Bool {
  0 < before.size <= after.size and before[0].start == after[0].start and every slot, now in after {
    if before.get(slot) is some(was) and is_member(was, group) {
      now.start == was.start and now.size == was.size and now.state == was.state
    } else {
      not is_member(now, group)
    }
  }
}

// After a change, only the groups whose blocks have changed need to be looked at again.
pub proof fn stay_linked(before: [Span], after: [Span]) {
  require are_linked(before), after.size > 0
  require every span in after {
    if span.size > 0 and span.state is :freed(freed) {
      has_same_members(before, after, Int(freed.group))
        or is_linked(after, span.start, span.start + span.size, freed)
    }
  }

  claim are_linked(after)

  prove every span in after {
    if span.size > 0 and span.state is :freed(freed) {
      is_linked(after, span.start, span.start + span.size, freed)
    }
  } by {
    if span.state is :freed(freed) and has_same_members(before, after, Int(freed.group)) {
      links_are_kept(before, after, span.start, span.start + span.size, freed)
    }
  }
}
