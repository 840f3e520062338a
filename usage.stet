// Which slots of a table are in use. Handles point into the heap's tables, so those can't shrink,
// and may have millions of vacant slots. This lets a call visit just the others.

// Each page has a bit for each of 64 slots. `open` lists the pages that have a vacant one.
pub type Usage { pages: List<u64> = [], open: List<Size> = [], pub readonly count: Int = 0 }

const page_size = 64

pub fn Usage.new() -> Usage {
  claim every slot: Int { not result.has(slot) }

  Usage {}
}

// Returns a vacant slot, which is now in use. It's only a new one if no other is vacant.
pub fn Usage.occupy(edit self) -> Size {
  claim not (old self).has(result)
  claim every slot: Int { @has(slot) == (slot == result or (old self).has(slot)) }

  if @open.is_empty() {
    @open.push(@pages.size)
    @pages.push(0)
  }

  page = @open[@open.size - 1]
  bit = (~@pages[page]).trailing_zeros()
  @pages[page] |= 1 << bit
  if @pages[page] == u64.max_value() { _ = @open.pop() }
  @count += 1
  page * page_size + bit
}

pub fn Usage.vacate(edit self, slot: Size) {
  claim every other: Int { @has(other) == (other != slot and (old self).has(other)) }

  page = slot / page_size
  if @pages[page] == u64.max_value() { @open.push(page) }
  @pages[page] &= ~(u64(1) << (slot % page_size))
  @count -= 1
}

// Returns the slots that are in use, in order.
pub fn Usage.list(self) -> List<Size> {
  claim never panics
  claim terminates
  claim every slot: Size {
    if @has(slot) { result.has(slot) }
  }

  var slots = List<Size>()
  for page, bits in @pages {
    var rest = bits
    while rest != 0 {
      decreases rest
      invariant every slot: Size {
        if @has(slot) and slot / page_size <= page {
          slots.has(slot) or (slot / page_size == page and has_bit(rest, slot % page_size))
        }
      }

      slots.push(page * page_size + rest.trailing_zeros())
      rest &= rest - 1
    }
  }

  slots
}

pub spec fn Usage.has(self, slot: Int) -> Bool {
  slot >= 0 and @pages.get(slot / page_size) is some(bits) and has_bit(bits, slot % page_size)
}

spec fn has_bit(bits: u64, bit: Int) -> Bool { 0 <= bit < 64 and (bits >> bit) & 1 == 1 }
