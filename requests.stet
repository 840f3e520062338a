// How a request finds room for its block.

part of undelete

// Meets one request, for `allocate` or `allocate_all`. If no hole fits, `before_sacrifice` is shown
// what's about to be lost.
//
// Give this no claim, step or `proved require`. Without them the prover reads it in each caller,
// and so can see that both make the same calls.
inline fn UndoHeap.request(edit self, size: Size, before_sacrifice: fn(UndoHeap, Victims)) -> Block
    fails NoRoom {
  if @occupy(size) is some(block) { return block }
  spec original = self
  stretch = @cheapest_stretch(size) else fail NoRoom { size }
  in_the_way = window.groups_in(@spans, stretch.first, size)
  victims = @victims(in_the_way)
  before_sacrifice(self, victims)
  @sacrifice(victims, size, proof_only(stretch), proof_only(original))
}

// Makes a block in a hole, if one fits.
inline fn UndoHeap.occupy(edit self, size: Size) -> Block? {
  spec before = old self
  claim if result is some(block) {
    @has_met_request(before, size, block) and before.is_in_holes(@extent_of(block))
  } else {
    identical(self, before) and size > 0 and not has_hole(@spans.slots, size)
  }

  claim if result is some(block) { @has_lost_least(before, block) } by {
    if result is some(block) { hole_is_free(before, @extent_of(block)) }
  }

  serial = @requests_made + 1
  span = try @spans.occupy(size, serial)
  @requests_made = serial
  proof window.stay_linked(old @spans.slots, @spans.slots)
  proof finder.keeps_tracking(@finder, old @spans, @spans)
  Block { heap_id: @id, span, serial }
}

// A stretch with a step costs at least what the cheapest step does. So if one of that step's blocks
// is large enough, only a stretch with no step can beat it, and the floors find those.
fn UndoHeap.cheapest_stretch(edit self, size: Size) -> Stretch? {
  require size > 0
  claim is_cheapest_of_all(result, @spans.slots, @histories, @spans.slots[0].start, size)
  claim if result is none {
    every start: Size { not (old self).is_available(Extent { start, size }) }
  } by {
    beats_every_address(old self, result, size)
  }

  proof stretches_without_steps_cost_the_same(self, size)
  proof other_stretches_cost_a_step(self, size)
  (step, loss) = @histories.cheapest_step() else return @finder.cheapest_without_steps(@spans, size)
  blocks = @groups.blocks_in(step) else panic("a step is a group")
  block = blocks.first_where(each => each.span.size >= size)
    else return history_window.cheapest_of_all(@spans, @histories, size)

  proof block_costs_its_step(self, step, block.span, size)
  if @finder.cheapest_without_steps(@spans, size) is some(rival) and rival.loss < loss {
    return rival
  }

  Stretch { first: block.span, loss }
}

// Gives up what the cheapest stretch loses, and makes a block in the space that this leaves.
// `original` is the heap before the search, which has only changed its finder.
fn UndoHeap.sacrifice(
  edit self,
  victims: Victims,
  size: Size,
  stretch: ProofOnly<Stretch>,
  original: ProofOnly<UndoHeap>,
) -> Block {
  spec slots = original.spans.slots
  spec start = slots[stretch.first].start
  proved require identical(self, UndoHeap { ..original, finder: @finder })
  proved require size > 0, is_cheapest_of_all(stretch, slots, @histories, slots[0].start, size)
  proved require victims.is_complete(@histories)
  proved require every id: GroupId {
    victims.chosen.has(id) == touches(slots, Int(id), start, start + size)
  }

  claim terminates
  claim @has_given_up(original, victims)
  claim @has_met_request(original, size, result), @has_lost_least(original, result)

  proof beats_every_address(original, stretch, size)
  proof history_window.dooms_the_older_steps(slots, @histories, start, start + size)
  prove every id: GroupId {
    victims.has(id) == dooms(slots, @histories, id, start, start + size)
  }

  @give_up(victims, :older_steps_last)
  prove @is_in_holes(Extent { start, size })
  proof empty_space_is_one_hole(self, start, size)

  // So there's always a hole for the block.
  prove has_hole(@spans.slots, size)
  spec cleared = self
  block = @occupy(size) else panic("clearing a stretch leaves a hole that fits")
  proof carries_on_in_turn(original, cleared, self)
  proof loses_the_same(original, Extent { start, size }, @extent_of(block))
  block
}
