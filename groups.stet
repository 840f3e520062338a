// The groups of freed blocks that can still be restored.

import ./excerpts { Excerpt }
import ./prefetch
import ./undelete { Block, Value }
import ./usage { Usage }

pub type GroupId = index of Groups.slots

// Serial numbers rise in the order that groups are freed, and are never reused.
// A search reads the value from the group's spans, so here it's only kept for proofs.
pub data Group { serial: Int, blocks: List<Block>, value: ProofOnly<Value> }

pub type Groups { slots: List<Group?> = [], usage: Usage = Usage() }
  // Each vacant slot is empty.
  claim every slot, group in @slots { @usage.has(slot) or group is none }
  claim @slots.size <= 1 << 32

pub fn Groups.new() -> Groups { Groups {} }

pub spec fn Groups.get(self, id: GroupId) -> Group? {
  if Int(id) < @slots.size { @slots[id] } else { none }
}

pub fn Groups.has(self, id: GroupId, serial: Int) -> Bool {
  @slots.get(Int(id)) is some(some(group)) and group.serial == serial
}

pub fn Groups.prefetch(self, id: GroupId) { @slots.prefetch(Int(id)) }

// Returns a group's blocks, or none if no group has this id now.
pub fn Groups.blocks_in(self, id: GroupId) -> [Block]? {
  if @slots.get(Int(id)) is some(some(group)) { group.blocks[..] } else { none }
}

pub fn Groups.add(edit self, take group: Group) -> GroupId {
  claim (old self).get(result) is none, @get(result) == old group
  claim every other: GroupId { other == result or @get(other) == (old self).get(other) }

  id = GroupId(@usage.occupy())
  if Int(id) == @slots.size { @slots.push(group) } else { @slots[id] = group }
  id
}

// Forgets a group, and returns its blocks.
internal fn Groups.remove(edit self, id: GroupId) -> List<Block> {
  proved require @get(id) is not none
  claim (old self).get(id) is some(removed) and result == removed.blocks
  claim @get(id) is none, @slot_count() == (old self).slot_count()
  claim every other: GroupId { other == id or @get(other) == (old self).get(other) }

  group = @slots[id].take() else panic("a group is only removed once")
  @usage.vacate(Int(id))
  group.blocks
}

pub type SavedGroups {
  slots: Excerpt<Group?>,
  usage: Usage,
  pub readonly original: ProofOnly<Groups>,
}
  claim identical(@slots.original, @original.slots), identical(@usage, @original.usage)

pub spec fn SavedGroups.has(self, id: GroupId) -> Bool { @slots.has(Int(id)) }

// Putting it back would make these groups the original ones.
pub spec fn SavedGroups.undoes(self, groups: Groups) -> Bool { @slots.undoes(groups.slots) }

pub spec fn Groups.slot_count(self) -> Int { @slots.size }

// So the groups that have been saved can be removed.
pub proof fn keeps_undoing(saved: SavedGroups, before: Groups, after: Groups) {
  require saved.undoes(before), after.slot_count() == before.slot_count()
  require every id: GroupId { saved.has(id) or after.get(id) == before.get(id) }
  claim saved.undoes(after)
}

// Each group has to be added to this, by `save_groups`, before it's removed.
internal fn Groups.save(self) -> SavedGroups {
  claim identical(result.original, self), result.undoes(self)

  SavedGroups { slots: Excerpt(@slots), usage: @usage, original: proof_only(self) }
}

internal fn Groups.save_groups(self, ids: [GroupId], edit saved: SavedGroups) {
  claim never panics
  claim terminates
  claim identical(saved.original, old saved.original)
  claim if (old saved).undoes(self) { saved.undoes(self) }
  claim every id in ids { @get(id) is none or saved.has(id) }

  for at, id in ids {
    prefetch.groups_and_blocks(self, ids[at..])
    saved.slots.add(@slots, Int(id))
  }
}

internal fn Groups.put_back(edit self, take saved: SavedGroups) {
  proved require saved.undoes(self)
  claim identical(self, old saved.original)

  saved.slots.put_back(edit @slots)
  @usage = take saved.usage
}
