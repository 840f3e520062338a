import random
import ./groups { GroupId }
import ./spans { Freed, SpanId }
import ./window

fn free_alone(edit spans: Spans, id: SpanId, serial: Int, value: Int) {
  next_member_start = spans.capacity()
  freed = Freed { group: GroupId(0), serial, value, previous_member_end: 0, next_member_start }
  spans.relabel(id, :freed(freed))
}

// The heap fills up as this runs, so its zones are cut again several times. Long bursts of changes
// outrun the journal, and the sizes are too many for each to keep its floors.
test "it finds as cheap a stretch as one sweep of the whole heap does" (seed: u32) {
  var rng = random.new(seed), finder = Finder(), ids = List<SpanId>(), serial = 0
  var spans = Spans(rng.between(3000, 5000))
  for round in 0..400 {
    for _ in 0..if round % 100 == 99 { 500 } else { rng.below(8) } {
      serial += 1
      if rng.below(3) > 0 and spans.occupy(rng.between(1, 16), serial) is some(id) {
        ids.push(id)
        free_alone(edit spans, id, serial, rng.below(100))
      } else if not ids.is_empty() {
        at = rng.below(ids.size)
        match rng.below(8) {
          0 => spans.relabel(ids[at], :live(serial))
          1..=4 => spans.release(ids.swap_remove(at))
          else => free_alone(edit spans, ids[at], serial, rng.below(100))
        }
      }
    }

    size = rng.between(1, 1 << rng.between(2, 9))
    plain = window.cheapest(spans, spans.first(), spans.capacity(), size)
    expect finder.cheapest(spans, size)?.loss == plain?.loss
  }
}

// Every zone has a worthless block that's one byte too short, with a live block after it.
test "a size that's misled by a smaller one's floors gets its own, and old ones are dropped" {
  var spans = Spans(100_000), finder = Finder()
  for serial in 1..=900 {
    free_alone(edit spans, spans.occupy(100, serial) else panic("there's room"), serial, 0)
    _ = spans.occupy(11, serial)
  }

  _ = spans.occupy(100, 1)
  expect finder.cheapest(spans, 100) is not none
  for _ in 0..4 { expect finder.cheapest(spans, 101) is none }
  expect finder.entries.map(entry => entry.floors.size) == [100, 101]

  for size in reverse 1..100 { expect finder.cheapest(spans, size)?.loss.serials == 1 }
  expect finder.entries.map(entry => entry.floors.size) == List.filled_by(max_entries, n => n + 1)
}
