// Slides a window across a whole heap that has histories, to find the stretch that's cheapest to
// overwrite. Each history costs what its newest step in the window does, along with all that are
// older, so one change can alter the cost of stretches anywhere, and floors can't be kept for them.

part proofs/history_window

import ./groups { GroupId }
import ./histories { Histories, HistoryId }
import ./prefetch { SpanFetcher, StepFetcher }
import ./spans { Span, SpanId, Spans, edge }
import ./window {
  Loss, Part, Stretch, all_groups, are_linked, can_be_searched, cost, is_window, overlaps, share,
  starts_stretch, total, touches, weight,
}

// A block of a step.
data Contender { span: SpanId, group: GroupId, serial: Int }

// What the window would lose. Each history's queue has those of its blocks in the window that are
// newer than all those after them, in order of address. So the first is the newest, and the next
// takes over when that one leaves. The queues are in order of the histories' places.
type Tally { loss: Loss = Loss {}, queues: List<Deque<Contender>> }

// Returns the cheapest stretch of `size` bytes with no live block.
internal fn cheapest_of_all(spans: Spans, histories: Histories, size: Size) -> Stretch? {
  require size > 0
  spec slots = spans.slots
  proved require can_be_searched(slots)
  claim is_cheapest_of_all(result, slots, histories, slots[0].start, size)

  from = try first_with_room(spans, size)
  var tally = Tally { queues: List.filled(histories.count(), Deque()) }
  var fetcher = StepFetcher(spans, from)

  // The window runs from `first` up to `beyond`, which isn't in it.
  var best: Stretch? = none, first = from, beyond = from
  proof no_bytes_cost_nothing(slots, histories, slots[from].start, slots[from].start)
  while first != edge {
    decreases 2 * slots[0].start - spans.slots[first].start - spans.slots[beyond].start
    invariant is_window(slots, Int(first), Int(beyond), size)
    invariant tally.is_true_of(
      slots,
      histories,
      spans.slots[first].start,
      spans.slots[beyond].start,
    )
    invariant is_cheapest_of_all(best, slots, histories, spans.slots[first].start, size)

    is_long_enough = beyond.start - first.start >= size
    proof if is_long_enough {
      start = spans.slots[first].start
      covering_costs_no_less(
        slots,
        histories,
        start,
        spans.slots[beyond].start,
        start,
        start + size,
      )
      covering_costs_no_less(
        slots,
        histories,
        start,
        start + size,
        start,
        spans.slots[beyond].start,
      )
    }

    if is_long_enough and (best is not some(rival) or tally.loss < rival.loss) {
      best = Stretch { first, loss: tally.loss }
    }

    if beyond == edge and not is_long_enough { break }
    if is_long_enough or (beyond.state is :live(_) and first != beyond) {
      tally.leave(spans, histories, first, beyond)
      first = first.next
      continue
    }

    // By now the window is empty if it has to step over a live block.
    if beyond.state is :live(_) {
      first = beyond.next
      proof no_bytes_cost_nothing(
        slots,
        histories,
        spans.slots[first].start,
        spans.slots[first].start,
      )
    } else {
      tally.enter(spans, histories, first, beyond)
    }

    beyond = beyond.next
    fetcher.advance(spans, histories, tally.queues)
  }

  best
}

// Returns where the first stretch with no live block starts. That only takes the spans, so a
// request that's refused reads no step.
fn first_with_room(spans: Spans, size: Size) -> SpanId? {
  require size > 0
  spec slots = spans.slots
  proved require can_be_searched(slots)
  claim if result is some(id) { slots.get(Int(id)) is some(span) and span.size > 0 }
  claim every slot, span in slots {
    if starts_stretch(slots, slot, size) { result is some(id) and slots[id].start <= span.start }
  }

  var first = spans.first(), beyond = first, fetcher = SpanFetcher()
  while beyond.start - first.start < size {
    decreases slots[0].start - spans.slots[beyond].start
    invariant is_window(slots, Int(first), Int(beyond), size)
    invariant every slot, span in slots {
      if starts_stretch(slots, slot, size) { spans.slots[first].start <= span.start }
    }

    if beyond == edge { return none }
    fetcher.reach(spans, beyond.start)
    if beyond.state is :live(_) { first = beyond.next }
    beyond = beyond.next
  }

  first
}

// Counts the span `beyond`.
inline fn Tally.enter(
  edit self,
  spans: Spans,
  histories: Histories,
  first: SpanId,
  beyond: SpanId,
) {
  spec slots = spans.slots
  spec from = spans.slots[first].start
  spec to = spans.slots[beyond].start
  spec end = to + spans.slots[beyond].size
  proved require can_be_searched(slots),
    is_window(slots, Int(first), Int(beyond), slots[0].start),
    beyond != edge
  proved require @is_true_of(slots, histories, from, to)
  claim @is_true_of(slots, histories, from, end)

  proof window.is_new_to_window(slots, Int(first), Int(beyond), slots[0].start)
  proof span_adds(slots, histories, :value, Int(beyond), from, to, from, end)
  proof span_adds(slots, histories, :groups, Int(beyond), from, to, from, end)
  proof span_adds(slots, histories, :serials, Int(beyond), from, to, from, end)
  :freed(freed) = beyond.state else return
  step = histories.step(freed.group) else {
    if freed.previous_member_end <= first.start { @loss = @loss.plus(freed.loss()) }
    return
  }

  edit queue = @queues[histories.place_of(step.history)]
  spec before = queue.items()
  proof first_is_newest(before, slots, histories, step.history, from, to)
  newest = queue.first()?.group
  contender = Contender { span: beyond, group: freed.group, serial: step.serial }
  join(edit queue, contender)
  proof stays_a_queue(
    before,
    queue.items(),
    contender,
    slots,
    histories,
    Int(step.history),
    from,
    to,
    end,
  )
  if queue.size == 1 {
    @loss = @loss.plus(histories.between(step.history, newest, freed.group))
  }
}

// Adds a block to a queue, and drops those that are no newer, since it will outlast them.
inline fn join(edit queue: Deque<Contender>, contender: Contender) {
  claim has_joined(old queue.items(), queue.items(), contender)

  while queue.last() is some(last) and last.serial <= contender.serial {
    decreases queue.size
    invariant queue.items().is_prefix_of(old queue.items())

    queue.pop_back()
  }

  queue.push_back(contender)
}

// Stops counting the span `first`.
inline fn Tally.leave(
  edit self,
  spans: Spans,
  histories: Histories,
  first: SpanId,
  beyond: SpanId,
) {
  spec slots = spans.slots
  spec start = spans.slots[first].start
  spec from = start + spans.slots[first].size
  spec to = spans.slots[beyond].start
  proved require can_be_searched(slots),
    is_window(slots, Int(first), Int(beyond), slots[0].start),
    start < to
  proved require @is_true_of(slots, histories, start, to)
  claim @is_true_of(slots, histories, from, to)

  proof span_adds(slots, histories, :value, Int(first), from, to, start, to)
  proof span_adds(slots, histories, :groups, Int(first), from, to, start, to)
  proof span_adds(slots, histories, :serials, Int(first), from, to, start, to)
  :freed(freed) = first.state else return
  step = histories.step(freed.group) else {
    if freed.next_member_start >= beyond.start { @loss = @loss.minus(freed.loss()) }
    return
  }

  edit queue = @queues[histories.place_of(step.history)]
  proof first_is_newest(queue.items(), slots, histories, step.history, start, to)
  if queue[0].span != first { return }

  // An emptied queue gives its memory back, for the next history to use while it's still cached.
  if queue.size == 1 { queue = Deque() } else { queue.pop_front() }
  proof first_is_newest(queue.items(), slots, histories, step.history, from, to)
  newest = queue.first()?.group
  @loss = @loss.minus(histories.between(step.history, newest, freed.group))
}
