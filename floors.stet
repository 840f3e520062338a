// Finds the cheapest stretch in a heap while sliding the window over only a few of its zones.
//
// A zone's floor is the loss of the cheapest stretch of some size that starts in it. A longer
// stretch never loses less, so a search for that size or more can skip each zone whose floor is no
// better than what it has already found.

import ./spans { Spans }
import ./window { Loss, Stretch }

// The floor of a zone in which no stretch starts. Any real loss is less.
const no_stretch = Loss { value: 1 << 100 }

// The floors for one size.
pub type Floors {
  pub readonly size: Size,
  // Its zones are 2^shift bytes wide. They're at least as wide as the heap's zones, and as `size`,
  // so a stretch ends in the zone that it starts in or in the next.
  shift: Size,
  // A binary tree, with its root at 1 and the zones' floors as its second half. Each other node is
  // the lesser of its two children.
  tree: List<Loss>,
  // How many of the heap's changes each zone's floor takes in, and how many all of them do.
  refreshed_at: List<Size>,
  changes_seen: Size = 0,
}

pub data Search { size: Size, best: Stretch? = none, zones_swept: Int = 0 }

// It has to be made again whenever the heap's zones are.
pub fn Floors.new(spans: Spans, size: Size) -> Floors {
  require 0 < size <= spans.capacity()

  shift = max(spans.zones.shift, (size - 1).bit_width())
  last_zone = (spans.capacity() - 1) >> shift
  var floors = Floors {
    size,
    shift,
    tree: List.filled(2 << last_zone.bit_width(), no_stretch),
    refreshed_at: List.filled(last_zone + 1, 0),
  }

  floors.refresh_all(spans)
  floors
}

pub fn Floors.zone_count(self) -> Size { @refreshed_at.size }

pub fn Floors.search(edit self, spans: Spans, size: Size) -> Search {
  require size >= @size

  @catch_up(spans)
  var search = Search { size }
  @descend(spans, 1, edit search)
  search
}

fn Floors.descend(self, spans: Spans, node: Size, edit search: Search) {
  to_beat = search.best?.loss else no_stretch
  if @tree[node] >= to_beat { return }

  if node >= @first_leaf() {
    search.zones_swept += 1
    if @sweep(spans, node - @first_leaf(), search.size) is some(found) and found.loss < to_beat {
      search.best = found
    }

    return
  }

  cheaper = 2 * node + Int(@tree[2 * node + 1] < @tree[2 * node])

  // allow(may-not-terminate): each call goes one level down a tree of at most 32 levels.
  @descend(spans, cheaper, edit search)
  @descend(spans, cheaper ^ 1, edit search)
}

fn Floors.catch_up(edit self, spans: Spans) {
  if not spans.zones.remembers(@changes_seen) {
    @refresh_all(spans)
    return
  }

  for change in @changes_seen..spans.zones.changes {
    // A change to a span matters to each stretch that includes the span's first byte.
    address = spans.zones.address_of(change)
    for zone in max(address - @size + 1, 0) >> @shift..=address >> @shift {
      if @refreshed_at[zone] <= change { @refresh(spans, zone) }
    }
  }

  @changes_seen = spans.zones.changes
}

fn Floors.refresh_all(edit self, spans: Spans) {
  for zone in 0..@zone_count() { @refresh(spans, zone) }
  @changes_seen = spans.zones.changes
}

fn Floors.refresh(edit self, spans: Spans, zone: Size) {
  @refreshed_at[zone] = spans.zones.changes
  var node = @first_leaf() + zone, floor = @sweep(spans, zone, @size)?.loss else no_stretch
  while @tree[node] != floor {
    @tree[node] = floor
    if node == 1 { break }
    if @tree[node ^ 1] < floor { floor = @tree[node ^ 1] }
    node /= 2
  }
}

fn Floors.sweep(self, spans: Spans, zone: Size, size: Size) -> Stretch? {
  until = min((zone + 1) << @shift, spans.capacity())
  window.cheapest(spans, try spans.zones.first_in(zone << @shift, until), until, size)
}

fn Floors.first_leaf(self) -> Size { @tree.size / 2 }
