// What's true of the histories between calls, and what their running totals come to.

part of histories

// Says whether they're steps of one history, and the first came before the second.
pub spec fn Histories.is_older(self, group: GroupId, other: GroupId) -> Bool {
  @step(group) is some(a)
    and @step(other) is some(b)
    and a.history == b.history
    and a.serial < b.serial
}

pub spec fn Histories.is_under_any(self, id: GroupId, groups: [GroupId]) -> Bool {
  any newer in groups { @is_older(id, newer) }
}

// This is 0 for an ordinary group.
pub spec fn Histories.serial_of(self, group: GroupId) -> Int { @step(group)?.serial else 0 }

// Each history that has steps is found by its name, and no name leads to a vacant slot.
spec fn are_named(slots: [History], by_name: Map<Int, HistoryId>, usage: Usage) -> Bool {
  (every name, id in by_name {
    usage.has(Int(id)) and slots.get(Int(id)) is some(history) and history.name == name
  })
    and (every id, history in slots {
      history.groups.size == 0 or (by_name.get(history.name) is some(found) and Int(found) == id)
    })
    and every id, history in slots { usage.has(id) or identical(history, no_history()) }
}

// How many steps of its history are older.
spec fn position(history: History, step: Step) -> Int {
  step.running_total.groups - history.lost.groups - 1
}

// Each history lists its own steps, once each and in order.
spec fn are_lined_up(slots: [History], steps: [Step?]) -> Bool {
  (every group, entry in steps {
    if entry is some(step) {
      step.serial > 0
        and slots.get(Int(step.history)) is some(history)
        and step.name == history.name
        and history.groups.items().get(position(history, step)) is some(listed)
        and Int(listed) == group
    }
  })
    and (every id, history in slots {
      every at, group in history.groups.items() {
        steps.get(Int(group)) is some(some(step))
          and Int(step.history) == id
          and position(history, step) == at
      }
    })
    and every first in steps {
      every second in steps {
        if first is some(a)
            and second is some(b)
            and a.history == b.history
            and a.running_total.groups < b.running_total.groups {
          a.serial < b.serial
        }
      }
    }
}

spec fn follows(step: Step, below: Loss) -> Bool {
  if step.running_total.groups == below.groups + 1 {
    step.running_total.value == below.value + step.value
      and step.running_total.serials == below.serials + step.serial
  }
}

// Each running total adds its own step to the one below.
spec fn are_added_up(slots: [History], steps: [Step?]) -> Bool {
  (every entry in steps {
    if entry is some(step) and slots.get(Int(step.history)) is some(history) {
      follows(step, history.lost)
    }
  })
    and every first in steps {
      every second in steps {
        if first is some(a) and second is some(b) and a.history == b.history {
          follows(b, a.running_total)
        }
      }
    }
}

pub spec fn Step.weight(self, part: Part) -> Int {
  match part {
    :value => @value
    :groups => 1
    :serials => max(@serial, 0)
  }
}

// What a group adds to the loss of a history's steps up to a serial number.
pub spec fn Histories.share_up_to(
  self,
  part: Part,
  group: Int,
  history: HistoryId,
  serial: Int,
) -> Int {
  if 0 <= group < 1 << 32
      and @step(GroupId(group)) is some(step)
      and step.history == history
      and step.serial <= serial {
    step.weight(part)
  } else {
    0
  }
}

pub spec fn Histories.total_up_to(self, part: Part, history: HistoryId, serial: Int) -> Int {
  opaque

  all_groups().sum(group => @share_up_to(part, group, history, serial))
}

spec fn Histories.lost(self, history: HistoryId) -> Loss {
  @slots.get(Int(history))?.lost else Loss {}
}

// A running total has what its history has lost, its own step, and each older one.
proof fn totals_are_right(histories: Histories, part: Part, group: GroupId) {
  decreases histories.serial_of(group)
  claim if histories.step(group) is some(step) {
    step.running_total.part(part)
      == histories.lost(step.history).part(part)
        + histories.total_up_to(part, step.history, step.serial)
  }

  if histories.step(group) is some(step) {
    history = histories.slots[step.history]
    below = history.groups.items().get(position(history, step) - 1)
    serial = if below is some(older) { histories.serial_of(older) } else { 0 }
    if below is some(older) { totals_are_right(histories, part, older) }
    sum_differs_at(
      all_groups(),
      Int(group),
      other => histories.share_up_to(part, other, step.history, serial),
      other => histories.share_up_to(part, other, step.history, step.serial),
    )
  }
}

// Each history that has a name has a place of its own, and each place has such a history.
spec fn are_placed(
  slots: [History],
  by_name: Map<Int, HistoryId>,
  usage: Usage,
  roster: Roster,
) -> Bool {
  roster.places.size == slots.size
    and (every _, id in by_name {
      roster.places.get(Int(id)) is some(place)
        and roster.entries.get(Int(place)) is some(entry)
        and entry.history == id
    })
    and (every place, entry in roster.entries {
      slots.get(Int(entry.history)) is some(history)
        and by_name.get(history.name) == entry.history
        and roster.places[Int(entry.history)] == place
    })
    and every id, place in roster.places { usage.has(id) or place == 0 }
}

// Returns the number of the history that has a place.
pub spec fn Histories.history_at(self, place: Int) -> Int {
  if @roster.entries.get(place) is some(entry) { Int(entry.history) } else { -1 }
}

spec fn has_bytes(steps: [Step?], group: GroupId) -> Bool {
  steps.get(Int(group)) is some(some(step)) and step.has_bytes
}

// Each bottom is a step of its history, and knows its loss. No step that has bytes is older.
spec fn are_bottoms(slots: [History], steps: [Step?], roster: Roster) -> Bool {
  (every entry in roster.entries {
    bottom = entry.bottom
    if bottom.group is some(group) {
      steps.get(Int(group)) is some(some(step))
        and step.history == entry.history
        and slots.get(Int(step.history)) is some(history)
        and bottom.loss.value == step.running_total.value - history.lost.value
        and bottom.loss.groups == step.running_total.groups - history.lost.groups
        and bottom.loss.serials == step.running_total.serials - history.lost.serials
    }
  })
    and every slot in steps {
      if slot is some(step) and step.has_bytes {
        roster.places.get(Int(step.history)) is some(place)
          and roster.entries.get(Int(place)) is some(entry)
          and entry.bottom.group is some(group)
          and steps.get(Int(group)) is some(some(lowest))
          and lowest.running_total.groups <= step.running_total.groups
      }
    }
}

// What it would cost to lose a step, with the older ones.
pub spec fn Histories.cost_of(self, group: GroupId) -> (Int, Int, Int) {
  step = @step(group) else return (0, 0, 0)
  (
    @total_up_to(:value, step.history, step.serial),
    @total_up_to(:groups, step.history, step.serial),
    @total_up_to(:serials, step.history, step.serial),
  )
}

proof fn newer_costs_no_less(histories: Histories, older: GroupId, newer: GroupId) {
  require older == newer or histories.is_older(older, newer)
  claim histories.cost_of(older) <= histories.cost_of(newer)

  if histories.step(older) is some(a) and histories.step(newer) is some(b) {
    prove every part: Part {
      histories.total_up_to(part, a.history, a.serial)
        <= histories.total_up_to(part, b.history, b.serial)
    }
  }
}

proof fn bottoms_are_cheapest(histories: Histories) {
  spec roster = histories.roster

  claim every entry in roster.entries {
    if entry.bottom.group is some(group) { entry.bottom.loss.parts() == histories.cost_of(group) }
  } by {
    // Each part of a loss is the difference of two running totals.
    if entry.bottom.group is some(group) {
      totals_are_right(histories, :value, group)
      totals_are_right(histories, :groups, group)
      totals_are_right(histories, :serials, group)
    }
  }

  claim every group: GroupId {
    if histories.step(group) is some(step) and step.has_bytes {
      roster.entries[roster.places[Int(step.history)]].bottom.group is some(lowest)
        and histories.cost_of(lowest) <= histories.cost_of(group)
    }
  } by {
    if histories.step(group) is some(step)
        and step.has_bytes
        and roster.entries[roster.places[Int(step.history)]].bottom.group is some(lowest) {
      newer_costs_no_less(histories, lowest, group)
    }
  }
}

// These are the steps that there were, but for this many of one history's oldest.
spec fn has_lost_oldest(before: Histories, steps: [Step?], id: HistoryId, count: Int) -> Bool {
  history = before.slots.get(Int(id)) else return false
  steps.size == before.steps.size and every group, entry in before.steps {
    is_lost = entry is some(step) and step.history == id and position(history, step) < count
    steps[group] == if is_lost { none } else { entry }
  }
}

// Steps have only been lost, and only their histories' records have changed.
pub spec fn Histories.has_only_cut(self, before: Histories) -> Bool {
  @steps.size == before.steps.size
    and @slots.size == before.slots.size
    and (every group, entry in @steps { entry is none or identical(entry, before.steps[group]) })
    and every id, history in @slots {
      identical(history, before.slots[id]) or any group, entry in before.steps {
        entry is some(step) and Int(step.history) == id and @steps[group] is none
      }
    }
}

pub spec fn SavedHistories.has(self, group: GroupId) -> Bool { @steps.has(Int(group)) }

// Putting it back would make these histories the original ones. With each step, it has that step's
// history.
pub spec fn SavedHistories.undoes(self, histories: Histories) -> Bool {
  @slots.undoes(histories.slots) and @steps.undoes(histories.steps) and every group: GroupId {
    if @has(group) and histories.step(group) is some(step) { @slots.has(Int(step.history)) }
  }
}

// So the steps that have been saved can be cut.
pub proof fn keeps_undoing(saved: SavedHistories, before: Histories, after: Histories) {
  require saved.undoes(before), after.has_only_cut(before)
  require every group: GroupId { saved.has(group) or after.step(group) == before.step(group) }
  claim saved.undoes(after)
}
