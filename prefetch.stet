// Starts to fetch records before a loop needs them. They're scattered in memory, and waiting for
// each in turn would take most of a long call's time. Nothing here changes an answer.
//
// One record often says where the next one is, so they're fetched as a chain. The first is fetched
// `lead` turns before the loop needs it, and the others at even intervals from then on, so that
// each has arrived by the time that it's read.

import ./groups { GroupId, Groups }
import ./histories { Histories }
import ./spans { SpanId, Spans, edge, spans_per_zone }

const lead = 16

// A group leads to its list of blocks, a block to its span, and a span to its neighbors.
const group_lead = lead
const blocks_lead = lead * 3 / 4
const span_lead = lead / 2
const neighbors_lead = lead / 4

// A step leads to its history, and to that history's bottom.
const step_lead = lead
const history_lead = lead / 2

// A span only leads to the next, so this many zones are walked side by side, to wait for many at
// once. Few zones have more spans than the walk reaches.
const zones_at_once = 32
const spans_to_walk = 2 * spans_per_zone

// In each of these, `coming` has what's left of the loop, starting with its present turn.

pub inline fn slots<T>(table: [T], coming: [Size]) {
  if coming.size > lead { table.prefetch(coming[lead]) }
}

pub inline fn groups_and_blocks(groups: Groups, coming: [GroupId]) {
  if coming.size <= lead { return }
  groups.prefetch(coming[group_lead])
  if groups.blocks_in(coming[blocks_lead]) is some(blocks) { blocks.prefetch(0) }
}

pub inline fn groups_and_spans(groups: Groups, spans: Spans, coming: [GroupId]) {
  if coming.size <= lead { return }
  groups_and_blocks(groups, coming)
  if groups.blocks_in(coming[span_lead])?.first() is some(block) {
    spans.slots.prefetch(Int(block.span))
  }

  if groups.blocks_in(coming[neighbors_lead])?.first() is some(block) {
    span = spans.slots[block.span]
    spans.slots.prefetch(Int(span.previous))
    spans.slots.prefetch(Int(span.next))
  }
}

pub inline fn steps_and_histories(histories: Histories, coming: [GroupId]) {
  if coming.size <= lead { return }
  histories.prefetch_step(coming[step_lead])
  if histories.step(coming[history_lead]) is some(step) { histories.prefetch(step.history) }
}

pub inline fn steps_and_bottoms(histories: Histories, coming: [GroupId]) {
  if coming.size <= lead { return }
  steps_and_histories(histories, coming)
  if histories.step(coming[history_lead]) is some(step) { histories.prefetch_bottom(step.history) }
}

// Fetches the spans for a loop that goes up through the heap's addresses.
pub type SpanFetcher { fetched_until: Int = 0 }

pub fn SpanFetcher.new() -> SpanFetcher { SpanFetcher {} }

pub inline fn SpanFetcher.reach(edit self, spans: Spans, address: Size) {
  if address >= @fetched_until { @fetched_until = zones_from(spans, address) }
}

// Fetches the spans of some zones, from this address on, and returns where those end.
fn zones_from(spans: Spans, address: Size) -> Int {
  zone = address >> spans.zones.shift
  var cursors = [edge; zones_at_once]
  for at, edit id in cursors {
    id = spans.zones.first_of(zone + at)
    spans.slots.prefetch(Int(id))
  }

  for _ in 0..spans_to_walk {
    for at, edit id in cursors {
      if spans.end_of(id) >> spans.zones.shift != zone + at { continue }
      id = id.next
      spans.slots.prefetch(Int(id))
    }
  }

  (zone + zones_at_once) << spans.zones.shift
}

// Fetches spans, steps and histories for a loop that goes from span to span. `far` is the span
// whose step is fetched next, and `near` is the one whose history is.
pub type StepFetcher { spans: SpanFetcher = SpanFetcher(), far: SpanId, near: SpanId }

pub fn StepFetcher.new(spans: Spans, from: SpanId) -> StepFetcher {
  var fetcher = StepFetcher { far: from, near: from }
  for _ in 0..step_lead { fetcher.far = fetcher.far.next }
  for _ in 0..history_lead { fetcher.near = fetcher.near.next }
  fetcher
}

// `by_place` has the loop's own record for each history, which is fetched along with it.
pub inline fn StepFetcher.advance<T>(edit self, spans: Spans, histories: Histories, by_place: [T]) {
  @spans.reach(spans, @far.start)
  if @far.state is :freed(freed) { histories.prefetch_step(freed.group) }
  if @near.state is :freed(freed) and histories.step(freed.group) is some(step) {
    histories.prefetch(step.history)
    by_place.prefetch(histories.place_of(step.history))
  }

  @far = @far.next
  @near = @near.next
  spans.slots.prefetch(Int(@far))
}
