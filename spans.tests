import random

// Draws the spans in order, as in "live 4, hole 6".
fn Spans.drawing(self) -> Text {
  @in_order()
    .map(span => "{if span.state is :hole { "hole" } else { "live" }} {span.size}")
    .join(", ")
}

fn Spans.in_order(self) -> List<Span> {
  var found = List<Span>(), id = @first()
  while id != edge {
    found.push(@slots[id])
    id = id.next
  }

  found
}

fn Spans.must_occupy(edit self, size: Size) -> SpanId {
  @occupy(size, 1) else panic("no hole fits")
}

test "a block is cut from the start of a hole, and only if it fits" {
  var spans = Spans(10)
  _ = spans.must_occupy(4)
  expect spans.drawing() == "live 4, hole 6"
  expect spans.occupy(7, 2) is none
  _ = spans.must_occupy(6)
  expect spans.drawing() == "live 4, live 6"
}

test "a released block merges with the holes on both sides" {
  var spans = Spans(10)
  left = spans.must_occupy(2)
  middle = spans.must_occupy(3)
  spans.release(left)
  expect spans.drawing() == "hole 2, live 3, hole 5"
  spans.release(middle)
  expect spans.drawing() == "hole 10"
}

test "a steady turnover needs no more slots" {
  var spans = Spans(10)
  for n in 0..100 { spans.release(spans.must_occupy(n % 10)) }
  expect spans.slots.size == 3
}

type Step = occupy(u8) | release(u8)

test "the spans always tile the heap, with no two holes together" (
  capacity: u8,
  steps: List<Step>,
) {
  var spans = Spans(capacity), live = List<SpanId>()
  for step in steps {
    match step {
      :occupy(size) => if spans.occupy(size % 32, 1) is some(id) { live.push(id) }
      :release(pick) => if not live.is_empty() {
        spans.release(live.swap_remove(Int(pick) % live.size))
      }
    }

    var end = 0
    for span in spans.in_order() {
      expect span.start == end and span.size > 0
      expect spans.slots[spans.slots[span.next].previous] == span
      expect span.state is not :hole or spans.slots[span.next].state is not :hole
      end += span.size
    }

    expect end == capacity
  }
}

test "the zones know their first spans, and the journal has every change" (seed: u32) {
  var rng = random.new(seed), live = List<SpanId>()
  var spans = Spans(rng.between(200, 300))
  for _ in 0..300 {
    before = copy spans
    if rng.below(3) > 0 {
      if spans.occupy(rng.between(1, 6), 1) is some(id) { live.push(id) }
    } else if not live.is_empty() {
      spans.release(live.swap_remove(rng.below(live.size)))
    }

    now = spans.in_order()
    width = 1 << spans.zones.shift
    for from in 0..spans.capacity() by width {
      until = min(from + width, spans.capacity())
      expected = now.first_where(span => from <= span.start < until)
      expect spans.zones.first_in(from, until).map(id => spans.slots[id].start) == expected?.start
    }

    if spans.zones.edition != before.zones.edition { continue }
    count = spans.zones.changes - before.zones.changes
    noted = List.filled_by(count, n => spans.zones.address_of(before.zones.changes + n))
    old_states = Set.of(before.in_order().map(span => (span.start, span.state is :hole)))
    new_states = Set.of(now.map(span => (span.start, span.state is :hole)))
    for (start, _) in old_states.difference(new_states).union(new_states.difference(old_states)) {
      expect noted.has(start)
    }
  }

  expect spans.zones.limit > 1
}
