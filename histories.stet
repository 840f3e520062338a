// Which groups are steps of a history, and in what order. A step only joins or leaves at an end of
// its history, so there's never a gap.

import ./groups { GroupId }
import ./undelete { Value }
import ./window { Loss }

pub type HistoryId = index of Histories.slots

// Its serial number is its group's. `running_total` adds up this step and all that were below it,
// including any that have been lost since, so it never has to be brought up to date.
pub data Step { history: HistoryId, serial: Int, running_total: Loss }

// Its steps are oldest first. `lost` is the running total of the last one that was lost.
data History { name: Int, groups: Deque<GroupId> = Deque(), lost: Loss = Loss {} }

// A history only has a slot while it has steps. `steps` is indexed by group, and stays empty until
// a history is used.
pub type Histories {
  by_name: Map<Int, HistoryId> = Map(),
  slots: List<History> = [],
  vacant: List<HistoryId> = [],
  steps: List<Step?> = [],
}

pub fn Histories.new() -> Histories { Histories {} }

pub fn Histories.is_empty(self) -> Bool { @by_name.is_empty() }

pub fn Histories.slot_count(self) -> Size { @slots.size }

// Returns none for an ordinary group.
pub fn Histories.step(self, group: GroupId) -> Step? { try @steps.get(Int(group)) }

pub fn Histories.prefetch(self, group: GroupId) { @steps.prefetch(Int(group)) }

// Returns a history's steps, oldest first.
pub fn Histories.groups_of(self, name: Int) -> List<GroupId> {
  history = @by_name.get(name) else return []
  history.groups.map(group => group)
}

pub fn Histories.has_newer(self, group: GroupId) -> Bool {
  @step(group) is some(step) and step.history.groups.last() != group
}

// Returns the running total of one of a history's steps, or for none, of the steps that it has
// lost. So the difference between two of these is what lies between them.
pub inline fn Histories.running_total(self, history: HistoryId, group: GroupId?) -> Loss {
  id = group else return history.lost
  @step(id)?.running_total else panic("only a step has a running total")
}

// Makes a group the newest step of a history.
internal fn Histories.add(edit self, group: GroupId, name: Int, serial: Int, value: Value) {
  history = @by_name.get(name) else @open(name)
  below = @running_total(history, history.groups.last())
  running_total = below.plus(Loss { value, groups: 1, serials: serial })
  history.groups.push_back(group)
  @steps.grow_to(Int(group) + 1, none)
  @steps[Int(group)] = Step { history, serial, running_total }
}

// Takes a group out of its history, if it's in one. It has to be the newest step.
internal fn Histories.remove_newest(edit self, group: GroupId) {
  step = @step(group) else return
  @steps[Int(group)] = none
  step.history.groups.pop_back()
  @close_if_empty(step.history)
}

// Takes a group out of its history, if it's in one, along with the older steps. Those are added to
// `older`.
internal fn Histories.cut(edit self, group: GroupId, edit older: List<GroupId>) {
  step = @step(group) else return
  edit history = @slots[step.history]
  history.lost = step.running_total
  while history.groups.pop_front() is some(oldest) {
    @steps[Int(oldest)] = none
    if oldest == group { break }
    older.push(oldest)
  }

  @close_if_empty(step.history)
}

fn Histories.open(edit self, name: Int) -> HistoryId {
  if @vacant.pop() is some(id) {
    @slots[id] = History { name }
    @by_name[name] = id
    return id
  }

  @slots.push(History { name })
  @by_name[name] = HistoryId(@slots.size - 1)
  HistoryId(@slots.size - 1)
}

fn Histories.close_if_empty(edit self, id: HistoryId) {
  if not id.groups.is_empty() { return }
  id.groups = Deque()
  @by_name.swap_remove(id.name)
  @vacant.push(id)
}
