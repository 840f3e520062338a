// Which groups are steps of a history, and in what order. A step only joins or leaves at an end of
// its history, so there's never a gap.

import ./groups { GroupId }
import ./undelete { Value }
import ./window { Loss }

// Its serial number is its group's. `running_total` adds up this step and all that were below it,
// including any that have been lost since, so it never has to be brought up to date.
pub data Step { history: Int, serial: Int, running_total: Loss }

// Its steps are oldest first. `lost` is the running total of the last one that was lost.
data History { groups: Deque<GroupId> = Deque(), lost: Loss = Loss {} }

// A history is only here while it has steps. `steps` is indexed by group, and stays empty until a
// history is used.
pub type Histories { by_name: Map<Int, History> = Map(), steps: List<Step?> = [] }

pub fn Histories.new() -> Histories { Histories {} }

pub fn Histories.is_empty(self) -> Bool { @by_name.is_empty() }

// Returns none for an ordinary group.
pub fn Histories.step(self, group: GroupId) -> Step? { try @steps.get(Int(group)) }

// Returns a history's steps, oldest first.
pub fn Histories.groups_of(self, name: Int) -> List<GroupId> {
  history = @by_name.get(name) else return []
  history.groups.map(group => group)
}

pub fn Histories.has_newer(self, group: GroupId) -> Bool {
  @step(group) is some(step) and @by_name[step.history].groups.last() != group
}

// Returns the steps that would be lost along with a group, oldest first.
pub fn Histories.older_than(self, group: GroupId) -> List<GroupId> {
  step = @step(group) else return []
  groups = @by_name[step.history].groups
  var older = List<GroupId>()
  while groups[older.size] != group { older.push(groups[older.size]) }
  older
}

// What it would cost to lose a step, along with the older ones.
pub fn Histories.loss_of(self, step: Step) -> Loss {
  step.running_total.minus(@by_name[step.history].lost)
}

// Makes a group the newest step of a history.
internal fn Histories.add(edit self, group: GroupId, name: Int, serial: Int, value: Value) {
  edit history = @by_name.get_or_insert(name, History {})
  below = if history.groups.last() is some(newest) {
    @steps[Int(newest)]?.running_total else panic("a history only lists steps")
  } else {
    history.lost
  }

  running_total = below.plus(Loss { value, groups: 1, serials: serial })
  history.groups.push_back(group)
  @steps.grow_to(Int(group) + 1, none)
  @steps[Int(group)] = Step { history: name, serial, running_total }
}

// Forgets a group. If it's a step, it has to be the oldest or the newest.
internal fn Histories.remove(edit self, group: GroupId) {
  step = @step(group) else return
  @steps[Int(group)] = none
  edit history = @by_name[step.history]
  if history.groups.size == 1 {
    @by_name.swap_remove(step.history)
  } else if history.groups.last() == group {
    history.groups.pop_back()
  } else {
    history.groups.pop_front()
    history.lost = step.running_total
  }
}
