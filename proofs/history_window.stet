// What a stretch would lose when steps take the older ones with them, defined without a window,
// and the lemmas that let one slide.

part of history_window

// The serial number of a span's step, or 0 if it isn't a block of this history.
pub spec fn serial_in(histories: Histories, history: HistoryId, span: Span) -> Int {
  if span.state is :freed(freed)
      and histories.step(freed.group) is some(step)
      and step.history == history {
    step.serial
  } else {
    0
  }
}

// The serial number of a history's newest step that has any of these bytes, or 0 if none has.
pub spec fn newest_in(
  slots: [Span],
  histories: Histories,
  history: HistoryId,
  from: Int,
  to: Int,
) -> Int {
  opaque

  claim result >= 0
  claim every span in slots {
    if overlaps(span, from, to) { serial_in(histories, history, span) <= result }
  }

  claim result == 0 or any span in slots {
    overlaps(span, from, to) and serial_in(histories, history, span) == result
  }

  last = slots.last() else return 0
  rest = newest_in(slots[..slots.size - 1], histories, history, from, to)
  if overlaps(last, from, to) { max(rest, serial_in(histories, history, last)) } else { rest }
}

// Says whether overwriting these bytes would lose a group. A step is lost if it's no newer than one
// that's in the way.
pub spec fn dooms(slots: [Span], histories: Histories, group: GroupId, from: Int, to: Int) -> Bool {
  step = histories.step(group) else return touches(slots, Int(group), from, to)
  step.serial <= newest_in(slots, histories, step.history, from, to)
}

pub proof fn dooms_the_older_steps(slots: [Span], histories: Histories, from: Int, to: Int) {
  claim every group: GroupId {
    dooms(slots, histories, group, from, to)
      == (touches(slots, Int(group), from, to) or any newer: GroupId {
        histories.is_older(group, newer) and touches(slots, Int(newer), from, to)
      })
  }
}

// What one group adds to a loss.
pub spec fn full_share(
  slots: [Span],
  histories: Histories,
  part: Part,
  group: Int,
  from: Int,
  to: Int,
) -> Int {
  if 0 <= group < 1 << 32 and histories.step(GroupId(group)) is some(step) {
    if step.serial <= newest_in(slots, histories, step.history, from, to) {
      step.weight(part)
    } else {
      0
    }
  } else {
    share(slots, part, group, from, to)
  }
}

pub spec fn full_total(slots: [Span], histories: Histories, part: Part, from: Int, to: Int) -> Int {
  opaque

  claim result >= 0

  sum_bounds(all_groups(), group => full_share(slots, histories, part, group, from, to), 0, 1 << 63)
  all_groups().sum(group => full_share(slots, histories, part, group, from, to))
}

// What overwriting these bytes would lose, with the older steps.
pub spec fn full_cost(slots: [Span], histories: Histories, from: Int, to: Int) -> (Int, Int, Int) {
  (
    full_total(slots, histories, :value, from, to),
    full_total(slots, histories, :groups, from, to),
    full_total(slots, histories, :serials, from, to),
  )
}

// Of the stretches that start before an address, none is cheaper than `best`. If it's none, there
// are no such stretches.
pub spec fn is_cheapest_of_all(
  best: Stretch?,
  slots: [Span],
  histories: Histories,
  until: Int,
  size: Int,
) -> Bool {
  (if best is some(stretch) {
    starts_stretch(slots, Int(stretch.first), size)
      and stretch.loss.parts() == full_cost(
        slots,
        histories,
        slots[Int(stretch.first)].start,
        slots[Int(stretch.first)].start + size,
      )
  })
    and every slot, span in slots {
      if span.start < until and starts_stretch(slots, slot, size) {
        best is some(stretch)
          and stretch.loss.parts() <= full_cost(slots, histories, span.start, span.start + size)
      }
    }
}

// So the floors know what a stretch with no step costs.
pub proof fn no_steps_add_nothing(slots: [Span], histories: Histories, from: Int, to: Int) {
  require every span in slots {
    if span.state is :freed(freed) and overlaps(span, from, to) {
      histories.step(freed.group) is none
    }
  }

  claim full_cost(slots, histories, from, to) == cost(slots, from, to)

  prove every part: Part {
    full_total(slots, histories, part, from, to) == total(slots, part, from, to)
  }
}

// Bytes that touch a step cost at least what it does, and just that if they touch nothing else.
pub proof fn step_is_a_floor(
  slots: [Span],
  histories: Histories,
  group: GroupId,
  from: Int,
  to: Int,
) {
  require histories.step(group) is not none, touches(slots, Int(group), from, to)
  claim histories.cost_of(group) <= full_cost(slots, histories, from, to)
  claim if every span in slots {
    not overlaps(span, from, to) or window.is_member(span, Int(group))
  } {
    histories.cost_of(group) == full_cost(slots, histories, from, to)
  }

  step = histories.step(group) else never
  prove every part: Part {
    histories.total_up_to(part, step.history, step.serial)
      <= full_total(slots, histories, part, from, to)
  } by {
    sum_le(
      all_groups(),
      other => histories.share_up_to(part, other, step.history, step.serial),
      other => full_share(slots, histories, part, other, from, to),
    )
  }

  if every span in slots {
    not overlaps(span, from, to) or window.is_member(span, Int(group))
  } {
    prove every part: Part {
      full_total(slots, histories, part, from, to)
        <= histories.total_up_to(part, step.history, step.serial)
    } by {
      sum_le(
        all_groups(),
        other => full_share(slots, histories, part, other, from, to),
        other => histories.share_up_to(part, other, step.history, step.serial),
      )
    }
  }
}

pub proof fn covering_costs_no_less(
  slots: [Span],
  histories: Histories,
  from: Int,
  to: Int,
  wide_from: Int,
  wide_to: Int,
) {
  require every span in slots {
    if overlaps(span, from, to) { overlaps(span, wide_from, wide_to) }
  }

  claim full_cost(slots, histories, from, to) <= full_cost(slots, histories, wide_from, wide_to)

  prove every part: Part {
    full_total(slots, histories, part, from, to)
      <= full_total(slots, histories, part, wide_from, wide_to)
  }
}

// Bytes that only touch groups which others would lose are cheaper, unless they lose them all.
pub proof fn fewer_groups_cost_less(
  slots: [Span],
  histories: Histories,
  from: Int,
  to: Int,
  other_from: Int,
  other_to: Int,
) {
  spec mine = full_cost(slots, histories, from, to)
  spec theirs = full_cost(slots, histories, other_from, other_to)

  require are_linked(slots)
  require every id: GroupId {
    if touches(slots, Int(id), from, to) { dooms(slots, histories, id, other_from, other_to) }
  }

  claim mine <= theirs
  claim every id: GroupId {
    dooms(slots, histories, id, from, to) == dooms(slots, histories, id, other_from, other_to)
      or mine < theirs
  }

  prove every id: GroupId {
    if dooms(slots, histories, id, from, to) { dooms(slots, histories, id, other_from, other_to) }
  }

  prove every part: Part {
    full_total(slots, histories, part, from, to)
      <= full_total(slots, histories, part, other_from, other_to)
  } by {
    sum_le(
      all_groups(),
      group => full_share(slots, histories, part, group, from, to),
      group => full_share(slots, histories, part, group, other_from, other_to),
    )
  }

  prove every id: GroupId {
    if dooms(slots, histories, id, other_from, other_to)
        and not dooms(slots, histories, id, from, to) {
      full_total(slots, histories, :groups, from, to)
        < full_total(slots, histories, :groups, other_from, other_to)
    }
  }
}

pub proof fn no_bytes_cost_nothing(slots: [Span], histories: Histories, from: Int, to: Int) {
  require every span in slots { span.state is :hole or not overlaps(span, from, to) }
  claim full_cost(slots, histories, from, to) == (0, 0, 0)

  prove every part: Part { full_total(slots, histories, part, from, to) == 0 }
}

// The wider range has just one more span, at either end.
spec fn adds_span(
  slots: [Span],
  slot: Int,
  from: Int,
  to: Int,
  wide_from: Int,
  wide_to: Int,
) -> Bool {
  0 <= slot < slots.size
    and overlaps(slots[slot], wide_from, wide_to)
    and not overlaps(slots[slot], from, to)
    and every i, other in slots {
      i == slot or overlaps(other, wide_from, wide_to) == overlaps(other, from, to)
    }
}

proof fn sums_balance(
  xs: [Int],
  a: fn(Int) -> Int,
  b: fn(Int) -> Int,
  c: fn(Int) -> Int,
  d: fn(Int) -> Int,
) {
  require every x in xs { a(x) + b(x) == c(x) + d(x) }
  claim xs.sum(a) + xs.sum(b) == xs.sum(c) + xs.sum(d)
}

// A step's block adds the steps that lie between it and its history's newest in the range. Any
// other span adds its weight, unless its group was there already.
spec fn added(
  slots: [Span],
  histories: Histories,
  part: Part,
  span: Span,
  from: Int,
  to: Int,
) -> Int {
  :freed(freed) = span.state else return 0
  step = histories.step(freed.group) else {
    return if touches(slots, Int(freed.group), from, to) { 0 } else { weight(span, part) }
  }

  newest = newest_in(slots, histories, step.history, from, to)
  histories.total_up_to(part, step.history, max(newest, step.serial))
    - histories.total_up_to(part, step.history, newest)
}

proof fn span_adds(
  slots: [Span],
  histories: Histories,
  part: Part,
  slot: Int,
  from: Int,
  to: Int,
  wide_from: Int,
  wide_to: Int,
) {
  require are_linked(slots), adds_span(slots, slot, from, to, wide_from, wide_to)
  claim full_total(slots, histories, part, wide_from, wide_to)
    == full_total(slots, histories, part, from, to)
      + added(slots, histories, part, slots[slot], from, to)

  if slots[slot].state is :freed(freed) and histories.step(freed.group) is some(step) {
    newest = newest_in(slots, histories, step.history, from, to)
    sums_balance(
      all_groups(),
      group => full_share(slots, histories, part, group, wide_from, wide_to),
      group => histories.share_up_to(part, group, step.history, newest),
      group => full_share(slots, histories, part, group, from, to),
      group => histories.share_up_to(part, group, step.history, max(newest, step.serial)),
    )
  } else {
    sum_differs_at(
      all_groups(),
      if slots[slot].state is :freed(freed) { Int(freed.group) } else { 0 },
      group => full_share(slots, histories, part, group, from, to),
      group => full_share(slots, histories, part, group, wide_from, wide_to),
    )
  }
}

spec fn start_of(slots: [Span], contender: Contender) -> Int {
  slots.get(Int(contender.span))?.start else 0
}

// A queue has blocks of its history from these bytes, which get older as their addresses rise.
spec fn is_queue(
  queue: [Contender],
  slots: [Span],
  histories: Histories,
  history: Int,
  from: Int,
  to: Int,
) -> Bool {
  (every contender in queue {
    slots.get(Int(contender.span)) is some(span)
      and overlaps(span, from, to)
      and span.state is :freed(freed)
      and freed.group == contender.group
      and histories.step(freed.group) is some(step)
      and Int(step.history) == history
      and step.serial == contender.serial
  })
    and every j in 0..queue.size {
      every i in 0..j {
        start_of(slots, queue[i]) < start_of(slots, queue[j]) and queue[i].serial > queue[j].serial
      }
    }
}

// Each of the history's blocks here is in the queue, or comes before one that's as new.
spec fn misses_none(
  queue: [Contender],
  slots: [Span],
  histories: Histories,
  history: Int,
  from: Int,
  to: Int,
) -> Bool {
  every span in slots {
    if overlaps(span, from, to)
        and span.state is :freed(freed)
        and histories.step(freed.group) is some(step)
        and Int(step.history) == history {
      any contender in queue {
        start_of(slots, contender) >= span.start and contender.serial >= step.serial
      }
    }
  }
}

spec fn Tally.is_true_of(self, slots: [Span], histories: Histories, from: Int, to: Int) -> Bool {
  @loss.parts() == full_cost(slots, histories, from, to)
    and @queues.size == histories.count()
    and every place, queue in @queues {
      history = histories.history_at(place)
      is_queue(queue.items(), slots, histories, history, from, to)
        and misses_none(queue.items(), slots, histories, history, from, to)
    }
}

// So a queue's first block is its history's newest, and tells what that history costs.
proof fn first_is_newest(
  queue: [Contender],
  slots: [Span],
  histories: Histories,
  history: HistoryId,
  from: Int,
  to: Int,
) {
  require is_queue(queue, slots, histories, Int(history), from, to)
  require misses_none(queue, slots, histories, Int(history), from, to)

  spec newest = newest_in(slots, histories, history, from, to)
  claim newest == (queue.first()?.serial else 0)
}

spec fn has_joined(before: [Contender], after: [Contender], contender: Contender) -> Bool {
  kept = after.size - 1
  0 <= kept <= before.size
    and after[kept] == contender
    and (every i in 0..kept { after[i] == before[i] })
    and (every i in kept..before.size { before[i].serial <= contender.serial })
    and (kept == 0 or before[kept - 1].serial > contender.serial)
}

proof fn stays_a_queue(
  before: [Contender],
  after: [Contender],
  contender: Contender,
  slots: [Span],
  histories: Histories,
  history: Int,
  from: Int,
  to: Int,
  end: Int,
) {
  require is_queue(before, slots, histories, history, from, to)
  require misses_none(before, slots, histories, history, from, to)
  require has_joined(before, after, contender),
    is_queue([contender], slots, histories, history, from, end)
  require adds_span(slots, Int(contender.span), from, to, from, end),
    start_of(slots, contender) == to
  claim is_queue(after, slots, histories, history, from, end)
  claim misses_none(after, slots, histories, history, from, end)
}
