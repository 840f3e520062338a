// How a request finds room for its block.

part of undelete

// Meets one request, for `allocate` or `allocate_all`. If no hole fits, `before_sacrifice` is shown
// what's about to be lost. This has no claims, so that the prover reads it in each caller, and can
// see that they make the same calls.
inline fn UndoHeap.request(edit self, size: Size, before_sacrifice: fn(UndoHeap, Victims)) -> Block
    fails NoRoom {
  if @occupy(size) is some(block) { return block }
  stretch = @cheapest_stretch(size) else fail NoRoom { size }
  in_the_way = window.groups_in(@spans, stretch.first, size)
  victims = @victims(in_the_way)
  before_sacrifice(self, victims)
  @sacrifice(victims, size)
}

// Makes a block in a hole, if one fits.
inline fn UndoHeap.occupy(edit self, size: Size) -> Block? {
  claim if result is some(block) {
    @has_met_request(old self, size, block)
  } else {
    identical(self, old self)
  }

  serial = @requests_made + 1
  span = try @spans.occupy(size, serial)
  @requests_made = serial
  proof window.stay_linked(old @spans.slots, @spans.slots)
  proof finder.keeps_tracking(@finder, old @spans, @spans)
  Block { heap_id: @id, span, serial }
}

// A stretch with a step costs at least what the cheapest step does. So if one of that step's blocks
// is large enough, only a stretch with no step can beat it, and the floors find those.
fn UndoHeap.cheapest_stretch(edit self, size: Size) -> Stretch? {
  require size > 0
  claim is_cheapest_of_all(result, @spans.slots, @histories, @spans.slots[0].start, size)

  proof stretches_without_steps_cost_the_same(self, size)
  proof other_stretches_cost_a_step(self, size)
  (step, loss) = @histories.cheapest_step() else return @finder.cheapest_without_steps(@spans, size)
  blocks = @groups.blocks_in(step) else panic("a step is a group")
  block = blocks.first_where(each => each.span.size >= size)
    else return history_window.cheapest_of_all(@spans, @histories, size)

  proof block_costs_its_step(self, step, block.span, size)
  if @finder.cheapest_without_steps(@spans, size) is some(rival) and rival.loss < loss {
    return rival
  }

  Stretch { first: block.span, loss }
}

// Gives up what a stretch loses, and makes a block in the hole that this leaves.
fn UndoHeap.sacrifice(edit self, victims: Victims, size: Size) -> Block {
  @give_up(victims, :older_steps_last)
  @occupy(size) else panic("clearing a stretch leaves a hole that fits")
}
