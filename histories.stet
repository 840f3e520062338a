// Which groups are steps of a history, and in what order. A step only joins or leaves at an end of
// its history, so there's never a gap.

import ./groups { GroupId }

// Its serial number is its group's.
pub data Step { history: Int, serial: Int }

// Its steps are oldest first.
data History { groups: Deque<GroupId> = Deque() }

// A history is only here while it has steps. `steps` is indexed by group, and stays empty until a
// history is used.
pub type Histories { by_name: Map<Int, History> = Map(), steps: List<Step?> = [] }

pub fn Histories.new() -> Histories { Histories {} }

// Returns none for an ordinary group.
pub fn Histories.step(self, group: GroupId) -> Step? { try @steps.get(Int(group)) }

// Returns a history's steps, oldest first.
pub fn Histories.groups_of(self, name: Int) -> List<GroupId> {
  history = @by_name.get(name) else return []
  history.groups.map(group => group)
}

pub fn Histories.has_newer(self, group: GroupId) -> Bool {
  @step(group) is some(step) and @by_name[step.history].groups.last() != group
}

// Returns the steps that would be lost along with a group, oldest first.
pub fn Histories.older_than(self, group: GroupId) -> List<GroupId> {
  step = @step(group) else return []
  groups = @by_name[step.history].groups
  var older = List<GroupId>()
  while groups[older.size] != group { older.push(groups[older.size]) }
  older
}

// Makes a group the newest step of a history.
internal fn Histories.add(edit self, group: GroupId, name: Int, serial: Int) {
  @by_name.get_or_insert(name, History {}).groups.push_back(group)
  @steps.grow_to(Int(group) + 1, none)
  @steps[Int(group)] = Step { history: name, serial }
}

// Forgets a group. If it's a step, it has to be the oldest or the newest.
internal fn Histories.remove(edit self, group: GroupId) {
  step = @step(group) else return
  @steps[Int(group)] = none
  edit history = @by_name[step.history]
  if history.groups.size == 1 {
    @by_name.swap_remove(step.history)
  } else if history.groups.last() == group {
    history.groups.pop_back()
  } else {
    history.groups.pop_front()
  }
}
