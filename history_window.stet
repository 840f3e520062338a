// Slides a window across a whole heap that has histories, to find the stretch that's cheapest to
// overwrite. Each history costs what its newest step in the window does, along with all that are
// older, so one change can alter the cost of stretches anywhere, and floors can't be kept for them.

import ./histories { Histories }
import ./spans { Freed, Spans, edge }
import ./window { Loss, Stretch }

// A block of a step, and what losing that step would cost.
data Contender { start: Size, serial: Int, loss: Loss }

// What the window would lose. For each history in it, `queues` has the blocks that are newer than
// all those after them, in order of address. So the first is the newest, and the next takes over
// when that one leaves.
type Tally { loss: Loss = Loss {}, queues: Map<Int, Deque<Contender>> = Map() }

// Returns the cheapest stretch of `size` bytes with no live block.
internal fn cheapest(spans: Spans, histories: Histories, size: Size) -> Stretch? {
  require size > 0

  // The window runs from `first` up to `beyond`, which isn't in it.
  var best: Stretch? = none, first = spans.first(), beyond = first, tally = Tally {}
  while first != edge {
    is_long_enough = beyond.start - first.start >= size
    if is_long_enough and (best is not some(rival) or tally.loss < rival.loss) {
      best = Stretch { first, loss: tally.loss }
    }

    if not is_long_enough and beyond.state is not :live(_) {
      if beyond.state is :freed(freed) { tally.enter(histories, freed, beyond.start, first.start) }
      beyond = beyond.next
      continue
    }

    // The window empties before it steps over a live block.
    if first.state is :freed(freed) { tally.leave(histories, freed, first.start, beyond.start) }
    if first == beyond { beyond = beyond.next }
    first = first.next
  }

  best
}

// Counts the block at `start`, which is just past a window that begins at `from`.
fn Tally.enter(edit self, histories: Histories, freed: Freed, start: Size, from: Size) {
  step = histories.step(freed.group) else {
    if freed.previous_member_end <= from { @loss.add(freed) }
    return
  }

  edit queue = @queues.get_or_insert(step.history, Deque())
  without_history = @loss.minus(loss_of(queue))
  while queue.last() is some(last) and last.serial <= step.serial { queue.pop_back() }
  queue.push_back(Contender { start, serial: step.serial, loss: histories.loss_of(step) })
  @loss = without_history.plus(loss_of(queue))
}

// Stops counting the block at `start`, which is the first of a window that ends at `to`.
fn Tally.leave(edit self, histories: Histories, freed: Freed, start: Size, to: Size) {
  step = histories.step(freed.group) else {
    if freed.next_member_start >= to { @loss.remove(freed) }
    return
  }

  edit queue = @queues[step.history]
  if queue[0].start != start { return }
  without_history = @loss.minus(loss_of(queue))
  queue.pop_front()
  @loss = without_history.plus(loss_of(queue))
  if queue.is_empty() { @queues.swap_remove(step.history) }
}

fn loss_of(queue: Deque<Contender>) -> Loss { queue.first()?.loss else Loss {} }
