// The groups of freed blocks that can still be restored.

import ./undelete { Block }

pub type GroupId = index of Groups.slots

// Serial numbers rise in the order that groups are freed, and are never reused.
pub data Group { serial: Int, blocks: List<Block> }

pub type Groups { slots: List<Group?> = [], vacant: List<GroupId> = [] }

pub fn Groups.new() -> Groups { Groups {} }

pub fn Groups.has(self, id: GroupId, serial: Int) -> Bool {
  @slots.get(Int(id)) is some(some(group)) and group.serial == serial
}

pub fn Groups.add(edit self, take group: Group) -> GroupId {
  if @vacant.pop() is some(id) {
    @slots[id] = group
    return id
  }

  @slots.push(group)
  GroupId(@slots.size - 1)
}

// Forgets a group, and returns its blocks.
pub fn Groups.remove(edit self, id: GroupId) -> List<Block> {
  group = @slots[id].take() else panic("a group is only removed once")
  @vacant.push(id)
  group.blocks
}
