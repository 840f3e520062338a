// Why a search can trust the floors, though they're only refreshed where the heap has changed.

part of floors

pub spec fn is_searchable(spans: Spans) -> Bool { spans.is_valid() and are_linked(spans.slots) }

// There's a leaf for each address, and no node is more than its children.
spec fn Floors.is_shaped(self, spans: Spans) -> Bool {
  @size > 0
    and @shift < 64
    and @tree.size % 2 == 0
    and 0 < @refreshed_at.size <= @tree.size / 2
    and spans.slots.size > 0
    and spans.slots[0].start > 0
    and (spans.slots[0].start - 1) >> @shift < @refreshed_at.size
    and is_in_order(@tree)
    and every changes in @refreshed_at { changes <= spans.zones.changes }
}

spec fn is_in_order(tree: [Loss]) -> Bool {
  every node in 2..tree.size { tree[node / 2].parts() <= tree[node].parts() }
}

// The tree is in order below each node but this one, and `floor` is no more than its children.
spec fn is_in_order_but_for(tree: [Loss], parent: Int, floor: Loss) -> Bool {
  every node in 2..tree.size {
    (if node / 2 == parent { floor } else { tree[node / 2] }).parts() <= tree[node].parts()
  }
}

spec fn Floors.leaf_of(self, span: Span) -> Int {
  @tree.size / 2 + if @shift < 64 { span.start >> @shift } else { 0 }
}

// If a stretch starts at this span, then it costs at least its zone's floor.
spec fn Floors.is_under_stretch(self, slots: [Span], slot: Int) -> Bool {
  if starts_stretch_without_steps(slots, slot, @size) {
    @tree.get(@leaf_of(slots[slot])) is some(floor)
      and floor.parts() <= cost(slots, slots[slot].start, slots[slot].start + @size)
  }
}

spec fn Floors.is_right_about(self, slots: [Span], zone: Int) -> Bool {
  every slot, span in slots {
    if @leaf_of(span) == @tree.size / 2 + zone { @is_under_stretch(slots, slot) }
  }
}

spec fn Floors.is_current(self, slots: [Span]) -> Bool {
  every slot, _ in slots { @is_under_stretch(slots, slot) }
}

// The floors are right about each stretch, unless it has changed since a given change.
spec fn Floors.is_right_until(self, spans: Spans, change: Int) -> Bool {
  every slot, span in spans.slots {
    @is_under_stretch(spans.slots, slot)
      or spans.zones.has_changed(change, span.start, span.start + @size)
  }
}

// This is what's true between searches.
pub spec fn Floors.tracks(self, spans: Spans) -> Bool {
  @is_shaped(spans)
    and @changes_seen <= spans.zones.changes
    and @is_right_until(spans, @changes_seen)
    and every changes in @refreshed_at { changes <= @changes_seen }
}

spec fn Floors.is_catching_up(self, spans: Spans, change: Int) -> Bool {
  @is_shaped(spans) and @is_right_until(spans, change) and every zone, changes in @refreshed_at {
    changes <= @changes_seen or @is_right_about(spans.slots, zone)
  }
}

// A stretch in which nothing has changed was there before, and cost no more then.
pub proof fn keeps_tracking(floors: Floors, before: Spans, after: Spans) {
  require floors.tracks(before),
    before.is_valid(),
    after.is_valid(),
    after.follows(before),
    after.zones.edition == before.zones.edition
  claim floors.tracks(after)

  prove every slot, span in after.slots {
    if not after.zones.has_changed(floors.changes_seen, span.start, span.start + floors.size) {
      floors.is_under_stretch(after.slots, slot)
    }
  } by {
    if starts_stretch_without_steps(after.slots, slot, floors.size) {
      end = span.start + floors.size
      prove starts_stretch_without_steps(before.slots, slot, floors.size),
        before.slots[slot].start == span.start
      window.covering_costs_no_less(before.slots, span.start, end, after.slots, span.start, end)
    }
  }
}

spec fn Search.is_true_of(self, slots: [Span]) -> Bool {
  if @best is some(stretch) { stretch.is_true_of(slots, @size) }
}

spec fn Search.to_beat(self) -> (Int, Int, Int) { (@best?.loss else no_stretch).parts() }

// Says whether a node of the tree is `top`, or one of its descendants.
spec fn is_under(node: Int, top: Int) -> Bool {
  opaque

  require top > 0
  claim if node > 0 and top == 1 { result }
  claim if result { node == top or node >= 2 * top }

  node == top or (node > top and is_under(node / 2, top))
}

proof fn is_under_a_child(node: Int, top: Int) {
  require top > 0, is_under(node, top)
  claim node == top or is_under(node, 2 * top) or is_under(node, 2 * top + 1)

  if node != top and node / 2 != top { is_under_a_child(node / 2, top) }
}

proof fn is_no_less_than_top(tree: [Loss], node: Int, top: Int) {
  require is_in_order(tree), 0 < top, node < tree.size, is_under(node, top)
  claim tree[top].parts() <= tree[node].parts()

  if node != top { is_no_less_than_top(tree, node / 2, top) }
}

// No stretch under a node costs less than it, even if it's longer than the floors were made for.
proof fn node_is_a_floor(floors: Floors, spans: Spans, node: Int, size: Int) {
  spec slots = spans.slots

  require floors.is_shaped(spans), floors.is_current(slots), node > 0, size >= floors.size

  claim every slot, span in slots {
    leaf = floors.leaf_of(span)
    if starts_stretch_without_steps(slots, slot, size) and is_under(leaf, node) {
      leaf < floors.tree.size
        and floors.tree[node].parts() <= cost(slots, span.start, span.start + size)
        and (leaf == node or is_under(leaf, 2 * node) or is_under(leaf, 2 * node + 1))
    }
  } by {
    leaf = floors.leaf_of(span)
    if starts_stretch_without_steps(slots, slot, size) and is_under(leaf, node) {
      is_under_a_child(leaf, node)
      is_no_less_than_top(floors.tree, leaf, node)
      window.covering_costs_no_less(
        slots,
        span.start,
        span.start + floors.size,
        slots,
        span.start,
        span.start + size,
      )
    }
  }
}

// To be right about a run of zones is to be right about each stretch that starts in them.
proof fn is_right_between(floors: Floors, slots: [Span], first: Size, last: Size) {
  require floors.shift < 64
  require every zone in first >> floors.shift..(last >> floors.shift) + 1 {
    floors.is_right_about(slots, zone)
  }

  claim every slot, span in slots {
    if first <= span.start <= last { floors.is_under_stretch(slots, slot) }
  } by {
    prove floors.is_right_about(slots, span.start >> floors.shift)
  }
}
