// Cuts a heap's addresses into zones of equal width, so that a search can start at any zone, and
// can tell which zones have changed since it last looked. A span belongs to the zone that it starts
// in.

part proofs/zones

import ./spans { Span, SpanId, edge }

pub type Zones {
  // This rises each time that a heap's zones are cut again.
  pub readonly edition: Int,
  pub readonly limit: Size,
  // A zone is 2^shift bytes wide.
  pub readonly shift: Size,
  // Each zone's first span, or the edge if it has none.
  firsts: List<SpanId>,
  // Where the latest changes were, in a ring with a power of two of places.
  journal: List<Size>,
  pub readonly changes: Size = 0,
  // Where every change has been, including those that the journal has dropped.
  pub readonly full_journal: ProofOnly<List<Size>> = proof_only([]),
}
  claim @full_journal.size == @changes, @limit > 0, is_power_of_two(@journal.size), @shift < 64
  claim every change in max(@changes - @journal.size, 0)..@changes {
    @journal.get(change & (@journal.size - 1)) == @full_journal[change]
  }

// Makes at most `limit` zones, with no spans in them.
pub fn Zones.new(capacity: Size, limit: Size, edition: Int) -> Zones {
  require limit > 0
  claim result.edition == edition, result.knows([], 0)

  shift = (capacity / limit).bit_width()
  count = (capacity >> shift) + 1

  // A reader that's further behind than this would find that most zones had changed anyway.
  Zones {
    edition,
    limit,
    shift,
    firsts: List.filled(count, edge),
    journal: List.filled(2 << count.bit_width(), 0),
  }
}

// Returns the first span that starts in a range of addresses, which has to begin where a zone does.
pub fn Zones.first_in(self, from: Size, until: Size) -> SpanId? {
  require from < until

  @firsts[from >> @shift..=(until - 1) >> @shift].first_where(first => first != edge)
}

// Returns the edge if the zone has no span, or is past the heap's end.
pub fn Zones.first_of(self, zone: Int) -> SpanId { @firsts.get(zone) else edge }

// `previous_start` is where the span before it starts, which is the heap's end for the first span.
pub fn Zones.add(edit self, id: SpanId, start: Size, previous_start: Size) {
  zone = start >> @shift
  if start == 0 or previous_start >> @shift != zone { @firsts[zone] = id }
  @note_change(start)
}

pub fn Zones.remove(edit self, id: SpanId, start: Size, next: SpanId, next_start: Size) {
  zone = start >> @shift
  if @firsts[zone] == id {
    @firsts[zone] = if next_start >> @shift == zone { next } else { edge }
  }

  @note_change(start)
}

// Records that the span which starts here has appeared, vanished or changed its state.
pub fn Zones.note_change(edit self, start: Size) {
  claim @full_journal == old @full_journal + [start]

  prove every change in max(@changes - @journal.size + 1, 0)..@changes {
    change & (@journal.size - 1) != @changes & (@journal.size - 1)
  }

  @journal[@changes & (@journal.size - 1)] = start
  @full_journal = proof_only(@full_journal + [start])
  @changes += 1
}

// Says whether the journal still has every change from this one on.
pub fn Zones.remembers(self, change: Size) -> Bool { @changes - change <= @journal.size }

pub fn Zones.address_of(self, change: Size) -> Size {
  require change < @changes, @remembers(change)
  claim result == @full_journal[change]

  @journal[change & (@journal.size - 1)]
}
