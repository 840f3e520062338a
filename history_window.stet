// Slides a window across a whole heap that has histories, to find the stretch that's cheapest to
// overwrite. Each history costs what its newest step in the window does, along with all that are
// older, so one change can alter the cost of stretches anywhere, and floors can't be kept for them.

import ./groups { GroupId }
import ./histories { Histories }
import ./spans { Freed, SpanId, Spans, edge }
import ./window { Loss, Stretch }

// How many spans ahead of the window their records are fetched. They're scattered in memory, and
// waiting for each in turn would take most of the time.
const lookahead = 16

// A block of a step.
data Contender { span: SpanId, group: GroupId, serial: Int }

// What the window would lose. Each history's queue has those of its blocks in the window that are
// newer than all those after them, in order of address. So the first is the newest, and the next
// takes over when that one leaves.
type Tally { loss: Loss = Loss {}, queues: List<Deque<Contender>> }

// Returns the cheapest stretch of `size` bytes with no live block.
internal fn cheapest(spans: Spans, histories: Histories, size: Size) -> Stretch? {
  require size > 0

  var tally = Tally { queues: List.filled(histories.slot_count(), Deque()) }, ahead = edge
  for _ in 0..lookahead { ahead = prefetch(spans, histories, ahead) }

  // The window runs from `first` up to `beyond`, which isn't in it.
  var best: Stretch? = none, first = spans.first(), beyond = first
  while first != edge {
    is_long_enough = beyond.start - first.start >= size
    if is_long_enough and (best is not some(rival) or tally.loss < rival.loss) {
      best = Stretch { first, loss: tally.loss }
    }

    if is_long_enough or (beyond.state is :live(_) and first != beyond) {
      tally.leave(spans, histories, first, beyond)
      first = first.next
      continue
    }

    // By now the window is empty if it has to step over a live block.
    if beyond.state is :live(_) {
      first = beyond.next
    } else {
      tally.enter(spans, histories, first, beyond)
    }

    beyond = beyond.next
    ahead = prefetch(spans, histories, ahead)
  }

  best
}

// Starts to fetch a span's step, and the next span, which it returns.
inline fn prefetch(spans: Spans, histories: Histories, id: SpanId) -> SpanId {
  if id.state is :freed(freed) { histories.prefetch(freed.group) }
  spans.slots.prefetch(Int(id.next))
  id.next
}

// Counts the span `beyond`.
inline fn Tally.enter(
  edit self,
  spans: Spans,
  histories: Histories,
  first: SpanId,
  beyond: SpanId,
) {
  :freed(freed) = beyond.state else return
  step = histories.step(freed.group) else {
    if freed.previous_member_end <= first.start { @loss.add(freed) }
    return
  }

  edit queue = @queues[Int(step.history)]
  newest = queue.first()?.group
  while queue.last() is some(last) and last.serial <= step.serial { queue.pop_back() }
  if queue.is_empty() {
    @loss = @loss.plus(step.running_total.minus(histories.running_total(step.history, newest)))
  }

  queue.push_back(Contender { span: beyond, group: freed.group, serial: step.serial })
}

// Stops counting the span `first`.
inline fn Tally.leave(
  edit self,
  spans: Spans,
  histories: Histories,
  first: SpanId,
  beyond: SpanId,
) {
  :freed(freed) = first.state else return
  step = histories.step(freed.group) else {
    if freed.next_member_start >= beyond.start { @loss.remove(freed) }
    return
  }

  edit queue = @queues[Int(step.history)]
  if queue[0].span != first { return }
  queue.pop_front()
  newest = queue.first()?.group
  @loss = @loss.minus(step.running_total.minus(histories.running_total(step.history, newest)))
}
