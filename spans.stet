// The map of a heap: which bytes are live, freed or empty. It's kept apart from the bytes
// themselves, so a freed block needs no header and survives untouched.

part proofs/spans

import ./excerpts { Excerpt }
import ./groups { GroupId }
import ./holes { Holes, SavedHoles }
import ./undelete { Value }
import ./usage { Usage }
import ./window { Loss }
import ./zones { Zones, zones_are_in_order }

pub type SpanId = index of Spans.slots

// A live block has a serial number that no other block of its heap has ever had.
pub type State = hole | live(Int) | freed(Freed)

// A freed block carries all that a search needs to know of its group, so a search only reads spans.
// The group's nearest members on each side tell a window whether it has already counted the group.
// Where there's no such member, the field has the address of that end of the heap.
pub data Freed {
  group: GroupId,
  is_step: Bool,
  serial: Int,
  value: Value,
  previous_member_end: Size,
  next_member_start: Size,
}

// What it costs to lose the block's group, apart from any older steps.
pub fn Freed.loss(self) -> Loss { Loss.of_group(@value, @serial) }

pub data Span { start: Size, size: Size, previous: SpanId, next: SpanId, state: State }

// The spans cover the heap in a ring, in order of address, and no two holes are neighbors.
// A block of no bytes has a span outside the ring, so that it never keeps two holes apart.
pub type Spans {
  pub readonly slots: List<Span>,
  pub readonly usage: Usage = Usage(),
  holes: Holes,
  pub readonly zones: Zones,
}

// This span closes the ring. It starts where the heap ends, and counts as live, so that nothing
// merges with it. Blocks' serial numbers start at 1, so no handle matches it.
pub const edge = SpanId(0)

// What a vacant slot holds.
const no_span = Span { start: 0, size: 0, previous: edge, next: edge, state: :hole }

// The zones are cut finer as spans multiply, so that on average each has between this many and a
// few times more.
pub const spans_per_zone = 4

// They're cut coarser again once they outnumber the spans, unless there are at most this many. So
// few cost little to copy or to sweep, and a heap that fills and empties isn't cut each time.
const few_zones = 1 << 16

pub fn Spans.new(capacity: Size) -> Spans {
  claim result.is_valid(), result.capacity() == capacity
  claim every span in result.slots[1..] { span.state is :hole }

  var spans = Spans {
    slots: [],
    holes: Holes(capacity),
    zones: Zones(capacity, limit: 1, edition: 1),
  }

  _ = spans.store(Span { start: capacity, size: 0, previous: edge, next: edge, state: :live(0) })
  if capacity > 0 { spans.add_hole(edge, 0, capacity) }
  spans
}

pub fn Spans.end_of(self, id: SpanId) -> Size { id.start + id.size }

pub fn Spans.capacity(self) -> Size { edge.start }

pub fn Spans.first(self) -> SpanId { edge.next }

pub fn Spans.is_live(self, id: SpanId, serial: Int) -> Bool {
  @slots.get(Int(id)) is some(span) and span.state is :live(found) and found == serial
}

// Makes a live block at the start of a hole. Returns none if no hole fits.
internal fn Spans.occupy(edit self, size: Size, serial: Int) -> SpanId? {
  proved require @is_valid()
  claim @is_valid(), @follows(old self)
  claim if result is some(id) {
    not is_block(old @slots, id)
      and is_block(@slots, id)
      and keeps_other_blocks(old @slots, @slots, Int(id))
      and @slots[id].size == size
      and @slots[id].state == :live(serial)
  } else {
    identical(self, old self) and size > 0 and not has_hole(@slots, size)
  }

  if size == 0 {
    return @store(Span { start: 0, size, previous: edge, next: edge, state: :live(serial) })
  }

  id = try @holes.find(size)
  @holes.remove(id, id.size)
  spare = id.size - size
  id.size = size
  id.state = :live(serial)
  @zones.note_change(id.start)
  if spare > 0 { @add_hole(id, id.start + size, spare) }
  id
}

// Moves a block between live and freed. It stays where it is.
internal fn Spans.relabel(edit self, id: SpanId, state: State) {
  require @slots[id].state is not :hole, state is not :hole
  proved require @is_valid(), id != edge
  claim @is_valid(), @follows(old self)
  claim @slots == (old @slots).with_item_at(Int(id), Span { ..old @slots[id], state })

  id.state = state
  @zones.note_change(id.start)
}

// Turns a block into empty space, and merges it with the holes beside it.
internal fn Spans.release(edit self, id: SpanId) {
  require @slots[id].state is not :hole
  proved require @is_valid(), id != edge
  claim @is_valid(), @follows(old self)
  claim not is_block(@slots, id), keeps_other_blocks(old @slots, @slots, Int(id))

  if id.size == 0 {
    @vacate(id)
    return
  }

  id.state = :hole
  @zones.note_change(id.start)
  prove @follows(old self)
  if id.next.state is :hole {
    @holes.remove(id.next, id.next.size)
    spec before = self
    @absorb_next(id)
    proof follows_in_turn(old self, before, self)
  }

  var merged = id
  if id.previous.state is :hole {
    merged = id.previous
    @holes.remove(merged, merged.size)
    spec before = self
    @absorb_next(merged)
    proof follows_in_turn(old self, before, self)
  }

  @holes.add(merged, merged.size)
  prove @is_sound()
  prove are_merged(@slots)
  prove are_binned(@slots, @holes.sizes)
}

fn Spans.add_hole(edit self, previous: SpanId, start: Size, size: Size) {
  proved require size > 0, is_ring_with_gap(@slots, Int(previous), start, size)
  proved require are_apart(@slots), are_merged(@slots), are_vacant(@slots, @usage)
  proved require are_binned(@slots, @holes.sizes), @zones.knows(@slots, @slots[0].start)
  claim @is_valid(), @follows(old self)
  claim keeps_other_blocks(old @slots, @slots, -1)

  proof zones_are_in_order(@zones.shift)
  next = previous.next
  id = @store(Span { start, size, previous, next, state: :hole })
  previous.next = id
  next.previous = id
  @holes.add(id, size)
  @zones.add(id, start, previous.start)
  prove is_ring(@slots), are_apart(@slots)
  prove @zones.knows(@slots, @slots[0].start)
  prove @follows(old self)
  if @usage.count >= 2 * spans_per_zone * @zones.limit { @rezone() }
}

// Cuts the zones coarser, if most of the spans that they were cut for have gone. Says whether it
// did.
internal fn Spans.shrink_zones(edit self) -> Bool {
  proved require @is_valid()
  claim @is_valid(), @slots == old @slots, result or identical(self, old self)
  claim @zones.edition >= old @zones.edition

  if @zones.limit <= max(@usage.count, few_zones) { return false }
  @rezone()
  true
}

fn Spans.rezone(edit self) {
  proved require is_ring(@slots), are_apart(@slots)
  claim @zones.knows(@slots, @slots[0].start), @zones.edition > old @zones.edition

  @zones = Zones(@capacity(), max(@usage.count / spans_per_zone, 1), @zones.edition + 1)
  var id = @first()
  while id != edge {
    decreases @slots[0].start - @slots[id].start
    invariant @slots.get(Int(id)) is some(span) and (id == edge or span.size > 0)
    invariant @zones.knows(@slots, @slots[id].start), @zones.edition > old @zones.edition

    @zones.add(id, id.start, id.previous.start)
    id = id.next
  }
}

fn Spans.absorb_next(edit self, id: SpanId) {
  proved require @is_sound(),
    @slots.get(Int(id)) is some(span) and is_hole(span) and is_hole(@slots[span.next])
  claim @is_sound(), @follows(old self), has_absorbed(old @slots, @slots, Int(id))

  absorbed = id.next
  proof zones_are_in_order(@zones.shift)
  next = absorbed.next
  id.size += absorbed.size
  id.next = next
  next.previous = id
  @zones.remove(absorbed, absorbed.start, next, next.start)
  @vacate(absorbed)
}

fn Spans.store(edit self, span: Span) -> SpanId {
  id = SpanId(@usage.occupy())
  if Int(id) == @slots.size { @slots.push(span) } else { @slots[id] = span }
  id
}

fn Spans.vacate(edit self, id: SpanId) {
  @slots[id] = no_span
  @usage.vacate(Int(id))
}

pub type SavedSpans {
  slots: Excerpt<Span>,
  usage: Usage,
  holes: SavedHoles,
  zones: Zones,
  pub readonly original: ProofOnly<Spans>,
}
  claim identical(@slots.original, @original.slots), @slots.is_complete(no_span)
  claim identical(@usage, @original.usage), identical(@zones, @original.zones)
  claim identical(@holes.original, @original.holes)

internal fn Spans.save(self) -> SavedSpans {
  proved require @is_valid()
  claim never panics
  claim identical(result.original, self)

  used = @usage.list()
  SavedSpans {
    slots: Excerpt.of_used(@slots, used),
    usage: @usage,
    holes: @holes.save(used),
    zones: @zones,
    original: proof_only(self),
  }
}

internal fn Spans.put_back(edit self, take saved: SavedSpans) {
  proved require @is_valid()
  claim never panics
  claim identical(self, old saved.original)

  used = @usage.list()
  saved.slots.put_back_used(edit @slots, used, no_span)
  @holes.put_back(take saved.holes, used)
  @usage = take saved.usage
  @zones = take saved.zones
}

// Says whether a slot has a block, live or freed. The edge counts as one.
pub spec fn is_block(slots: [Span], id: SpanId) -> Bool {
  slots.get(Int(id)) is some(span) and span.state is not :hole
}

// No block has come, gone, moved or changed its state, except in this slot, which may be -1.
pub spec fn keeps_other_blocks(before: [Span], after: [Span], changed: Int) -> Bool {
  before.size <= after.size and every i, now in after {
    i == changed
      or if before.get(i) is some(was) and was.state is not :hole {
        now.start == was.start and now.size == was.size and now.state == was.state
      } else {
        now.state is :hole
      }
  }
}

pub spec fn has_hole(slots: [Span], size: Int) -> Bool {
  any span in slots { span.state is :hole and span.size >= size }
}
