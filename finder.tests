import random
import ./groups { GroupId }
import ./spans { Freed, SpanId }
import ./window

fn free_alone(edit spans: Spans, id: SpanId, serial: Int, value: Int) {
  next_member_start = spans.capacity()
  freed = Freed {
    group: GroupId(0),
    is_step: false,
    serial,
    value,
    previous_member_end: 0,
    next_member_start,
  }

  spans.relabel(id, :freed(freed))
}

// The heap fills up as this runs, so its zones are cut again several times. Long bursts of changes
// outrun the journal, and the sizes are too many for each to keep its floors.
test "it finds as cheap a stretch as one sweep of the whole heap does" (seed: u32) {
  var rng = random.new(seed), finder = Finder(), ids = List<SpanId>(), serial = 0
  var spans = Spans(rng.between(3000, 5000))
  for round in 0..400 {
    for _ in 0..if round % 100 == 99 { 500 } else { rng.below(8) } {
      serial += 1
      if rng.below(3) > 0 and spans.occupy(rng.between(1, 16), serial) is some(id) {
        ids.push(id)
        free_alone(edit spans, id, serial, rng.below(100))
      } else if not ids.is_empty() {
        at = rng.below(ids.size)
        match rng.below(8) {
          0 => spans.relabel(ids[at], :live(serial))
          1..=4 => spans.release(ids.swap_remove(at))
          else => free_alone(edit spans, ids[at], serial, rng.below(100))
        }
      }
    }

    size = rng.between(1, 1 << rng.between(2, 9))
    plain = window.cheapest_without_steps(spans, spans.first(), spans.capacity(), size)
    expect finder.cheapest_without_steps(spans, size)?.loss == plain?.loss
  }
}

// Every zone has a worthless block that's one byte too short, with a live block after it.
test "a size that's misled by a smaller one's floors gets its own, and old ones are dropped" {
  var spans = Spans(100_000), finder = Finder()
  for serial in 1..=900 {
    free_alone(edit spans, spans.occupy(100, serial) else panic("there's room"), serial, 0)
    _ = spans.occupy(11, serial)
  }

  _ = spans.occupy(100, 1)
  expect finder.cheapest_without_steps(spans, 100) is not none
  for _ in 0..4 { expect finder.cheapest_without_steps(spans, 101) is none }
  expect finder.entries.map(entry => entry.floors.size) == [100, 101]

  // Shrinking sizes make fifteen more, so those for 100, which were used longest ago, are dropped.
  for size in reverse 1..100 {
    expect finder.cheapest_without_steps(spans, size)?.loss.serials == 1
  }

  expect finder.entries.map(entry => entry.floors.size)
    == [1, 2, 3, 4, 5, 6, 7, 8, 11, 16, 22, 30, 41, 55, 74, 101]
}

// Returns a map that's full of freed blocks. Each is a group, whose value is at most `top_value`.
fn crowded(sizes: [Size], top_value: Int, edit rng: random.Rng) -> Spans {
  var spans = Spans(sizes.sum())
  for at, size in sizes {
    id = spans.occupy(size, at + 1) else panic("there's room")
    free_alone(edit spans, id, at + 1, rng.between(0, top_value))
  }

  spans
}

// Searches for each size in turn. Returns how many passes over the whole heap that came to, in
// making floors and in sweeping zones that borrowed floors didn't rule out.
fn passes_for(spans: Spans, sizes: [Size]) -> F64 {
  var finder = Finder(), passes = 0.0
  for size in sizes {
    waste_before = Map.of(finder.entries, entry => (entry.floors.size, entry.waste))
    _ = finder.cheapest_without_steps(spans, size)
    for entry in finder.entries {
      // Floors that are new, or whose waste has started again, are counted as one whole pass.
      passes += if waste_before.get(entry.floors.size) is some(before) and before <= entry.waste {
        F64(entry.waste - before) / F64(entry.floors.zone_count())
      } else {
        1.0
      }
    }
  }

  passes
}

test "requests that come largest first don't each cost a pass over the heap" {
  var rng = random.new(1)
  spans = crowded(List.filled(1000, Size(1024)), 1000, edit rng)
  expect passes_for(spans, List.filled_by(1000, n => Size(5000 - n))) < 50.0
}

// One to three runs of requests take turns, and each grows or shrinks by a byte at a time. Each
// crosses about one block's width, so it needs few different floors, whichever way it goes.
test "sizes that drift up or down seldom cost a pass over the heap" (seed: u32) {
  set_time_limit(120s)
  var rng = random.new(seed)
  smallest = rng.between(500, 1500)
  spread = [0, 1000][rng.below(2)]
  blocks = List.filled_by(500, _ => Size(smallest + rng.between(0, spread)))
  spans = crowded(blocks, [0, 3, 1000][rng.below(3)], edit rng)

  runs = List.filled_by(rng.between(1, 3), _ => (rng.between(1001, 12_000), [1, -1][rng.below(2)]))
  var sizes = List<Size>()
  for step in 0..1000 {
    for (first, direction) in runs { sizes.push(first + step * direction) }
  }

  expect passes_for(spans, sizes) < F64(sizes.size) / 10.0
}
