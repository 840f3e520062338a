// What zones know of a heap's spans, and why the journal has the latest changes.

part of zones

spec fn is_power_of_two(n: Size) -> Bool { n > 0 and n & (n - 1) == 0 }

// Each zone has its first span, of those that start before an address.
pub spec fn Zones.knows(self, slots: [Span], until: Int) -> Bool {
  (every zone, first in @firsts {
    first == edge
      or (slots.get(Int(first)) is some(span)
        and span.size > 0
        and span.start < until
        and span.start >> @shift == zone)
  })
    and every span in slots {
      if span.size > 0 and span.start < until {
        @firsts.get(span.start >> @shift) is some(first)
          and first != edge
          and slots.get(Int(first)) is some(found)
          and found.start <= span.start
      }
    }
}

// Says whether one of the changes from `since` on was in a range of addresses.
pub spec fn Zones.has_changed(self, since: Int, from: Int, to: Int) -> Bool {
  any change, address in @full_journal { change >= since and from <= address < to }
}

// A sweep that starts where `first_in` says misses no span.
pub proof fn first_in_misses_nothing(
  zones: Zones,
  slots: [Span],
  capacity: Int,
  from: Size,
  until: Size,
) {
  require zones.knows(slots, capacity), from < until <= capacity
  claim if zones.first_in(from, until) returns some(first) {
    slots.get(Int(first)) is some(span) and span.size > 0
  }

  claim if zones.first_in(from, until) returns found {
    every span in slots {
      if span.size > 0 and from <= span.start < until {
        found is some(first) and slots[Int(first)].start <= span.start
      }
    }
  }
}

pub proof fn zones_are_in_order(shift: Size) {
  require shift < 64
  claim every a: Size {
    every b: Size {
      if a <= b { a >> shift <= b >> shift }
    }
  }
}
