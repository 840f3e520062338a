// Finds a heap's cheapest stretch with no step, while sliding the window over only a few zones.
//
// A zone's floor is the loss of the cheapest stretch of some size that starts in it. A longer
// stretch never loses less, so a search for that size or more can skip each zone whose floor is no
// better than what it has already found. Stretches that have a step are left out, since what a
// step costs depends on blocks in other zones.

part proofs/floors

import ./prefetch { SpanFetcher }
import ./spans { Span, Spans }
import ./window {
  Loss, Stretch, are_linked, cost, is_cheapest_without_steps, starts_stretch_without_steps,
}
import ./zones

// The floor of a zone in which no stretch starts. Any real loss is less.
const no_stretch = Loss { value: 1 << 100 }

// The floors for one size.
pub type Floors {
  pub readonly size: Size,
  // Its zones are 2^shift bytes wide. They're at least as wide as the heap's zones, and as `size`,
  // so a stretch ends in the zone that it starts in or in the next.
  shift: Size,
  // A binary tree, with its root at 1 and the zones' floors as its second half. Each other node is
  // the lesser of its two children.
  tree: List<Loss>,
  // How many of the heap's changes each zone's floor takes in, and how many all of them do.
  refreshed_at: List<Size>,
  changes_seen: Size = 0,
}

pub data Search { size: Size, best: Stretch? = none, zones_swept: Int = 0 }

// It has to be made again whenever the heap's zones are.
internal fn Floors.new(spans: Spans, size: Size) -> Floors {
  require 0 < size <= spans.capacity()
  proved require is_searchable(spans)
  claim result.size == size, result.tracks(spans)

  shift = max(spans.zones.shift, (size - 1).bit_width())
  last_zone = (spans.capacity() - 1) >> shift
  var floors = Floors {
    size,
    shift,
    tree: List.filled(2 << last_zone.bit_width(), no_stretch),
    refreshed_at: List.filled(last_zone + 1, 0),
  }

  floors.refresh_all(spans)
  floors
}

pub fn Floors.zone_count(self) -> Size { @refreshed_at.size }

internal fn Floors.search(edit self, spans: Spans, size: Size) -> Search {
  require size >= @size
  proved require is_searchable(spans), @tracks(spans)
  claim @tracks(spans)
  claim if result.best is some(stretch) { stretch.is_true_of(spans.slots, size) }
  claim is_cheapest_without_steps(result.best, spans.slots, 0, spans.slots[0].start, size)

  @catch_up(spans)
  var search = Search { size }
  @descend(spans, 1, edit search)
  search
}

fn Floors.descend(self, spans: Spans, node: Size, edit search: Search) {
  decreases max(@tree.size - node, 0)
  claim terminates
  spec slots = spans.slots
  proved require is_searchable(spans), @is_shaped(spans), @is_current(slots), node > 0
  proved require search.size >= @size, search.is_true_of(slots)
  claim search.size == old search.size,
    search.is_true_of(slots),
    search.to_beat() <= (old search).to_beat()
  claim every slot, span in slots {
    if starts_stretch_without_steps(slots, slot, search.size) and is_under(@leaf_of(span), node) {
      search.to_beat() <= cost(slots, span.start, span.start + search.size)
    }
  }

  proof node_is_a_floor(self, spans, node, search.size)
  to_beat = search.best?.loss else no_stretch
  if @tree[node] >= to_beat { return }

  if node >= @first_leaf() {
    search.zones_swept += 1
    if @sweep(spans, node - @first_leaf(), search.size) is some(found) and found.loss < to_beat {
      search.best = found
    }

    return
  }

  cheaper = 2 * node + Int(@tree[2 * node + 1] < @tree[2 * node])

  prove cheaper ^ 1 == 4 * node + 1 - cheaper

  // allow(deep-input): each call goes one level down a tree of at most 32 levels.
  @descend(spans, cheaper, edit search)
  @descend(spans, cheaper ^ 1, edit search)
}

fn Floors.catch_up(edit self, spans: Spans) {
  proved require is_searchable(spans), @tracks(spans)
  claim @tracks(spans), @is_current(spans.slots)

  if not spans.zones.remembers(@changes_seen) {
    @refresh_all(spans)
    return
  }

  for change in @changes_seen..spans.zones.changes {
    // A floor can only be wrong where a change that's still to come was made.
    invariant @is_catching_up(spans, change)

    // A change to a span matters to each stretch that includes the span's first byte.
    address = spans.zones.address_of(change)
    for zone in max(address - @size + 1, 0) >> @shift..=address >> @shift {
      invariant @is_catching_up(spans, change)

      if @refreshed_at[zone] <= change { @refresh(spans, zone) }
    }

    proof is_right_between(self, spans.slots, max(address - @size + 1, 0), address)
  }

  @changes_seen = spans.zones.changes
}

fn Floors.refresh_all(edit self, spans: Spans) {
  proved require is_searchable(spans), @is_shaped(spans)
  claim @tracks(spans), @is_current(spans.slots)

  var fetcher = SpanFetcher()
  for zone in 0..@zone_count() {
    fetcher.reach(spans, zone << @shift)
    @refresh(spans, zone)
  }

  proof is_right_between(self, spans.slots, 0, spans.slots[0].start - 1)
  @changes_seen = spans.zones.changes
}

fn Floors.refresh(edit self, spans: Spans, zone: Size) {
  proved require is_searchable(spans), @is_shaped(spans)
  claim @is_shaped(spans), @is_right_about(spans.slots, zone)
  claim @refreshed_at == (old @refreshed_at).with_item_at(zone, spans.zones.changes)
  claim every leaf in @tree.size / 2..@tree.size {
    leaf == @tree.size / 2 + zone or @tree[leaf] == old @tree[leaf]
  }

  @refreshed_at[zone] = spans.zones.changes
  var node = @first_leaf() + zone, floor = @sweep(spans, zone, @size)?.loss else no_stretch
  spec leaf = node
  spec leaf_floor = floor
  while @tree[node] != floor {
    invariant 0 < node <= leaf, is_in_order_but_for(@tree, node, floor)
    invariant if node == leaf {
      floor == leaf_floor
    } else {
      node < @tree.size / 2 and @tree[leaf] == leaf_floor
    }

    @tree[node] = floor
    if node == 1 { break }

    // The other child of this node's parent.
    prove node ^ 1 == 4 * (node / 2) + 1 - node
    if @tree[node ^ 1] < floor { floor = @tree[node ^ 1] }
    node /= 2
  }
}

fn Floors.sweep(self, spans: Spans, zone: Size, size: Size) -> Stretch? {
  spec slots = spans.slots
  proved require is_searchable(spans), @shift < 64
  claim if result is some(stretch) { stretch.is_true_of(slots, size) }
  claim every slot, span in slots {
    if starts_stretch_without_steps(slots, slot, size) and span.start >> @shift == zone {
      result is some(stretch) and stretch.loss.parts() <= cost(slots, span.start, span.start + size)
    }
  }

  until = min((zone + 1) << @shift, spans.capacity())
  proof if zone << @shift < until {
    zones.first_in_misses_nothing(spans.zones, slots, slots[0].start, zone << @shift, until)
  }

  window.cheapest_without_steps(spans, try spans.zones.first_in(zone << @shift, until), until, size)
}

fn Floors.first_leaf(self) -> Size { @tree.size / 2 }
