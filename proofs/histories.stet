// What's true of the histories between calls, and what their running totals come to.

part of histories

// Says whether they're steps of one history, and the first came before the second.
pub spec fn Histories.is_older(self, group: GroupId, other: GroupId) -> Bool {
  @step(group) is some(a)
    and @step(other) is some(b)
    and a.history == b.history
    and a.serial < b.serial
}

// This is 0 for an ordinary group.
pub spec fn Histories.serial_of(self, group: GroupId) -> Int { @step(group)?.serial else 0 }

// Each history that has steps is found by its name, and no name leads to a vacant slot.
spec fn are_named(slots: [History], by_name: Map<Int, HistoryId>, usage: Usage) -> Bool {
  (every name, id in by_name {
    usage.has(Int(id)) and slots.get(Int(id)) is some(history) and history.name == name
  })
    and (every id, history in slots {
      history.groups.size == 0 or (by_name.get(history.name) is some(found) and Int(found) == id)
    })
    and every id, history in slots { usage.has(id) or identical(history, no_history()) }
}

// How many steps of its history are older.
spec fn position(history: History, step: Step) -> Int {
  step.running_total.groups - history.lost.groups - 1
}

// Each history lists its own steps, once each and in order.
spec fn are_lined_up(slots: [History], steps: [Step?]) -> Bool {
  (every group, entry in steps {
    if entry is some(step) {
      step.serial > 0
        and slots.get(Int(step.history)) is some(history)
        and step.name == history.name
        and history.groups.items().get(position(history, step)) is some(listed)
        and Int(listed) == group
    }
  })
    and (every id, history in slots {
      every at, group in history.groups.items() {
        steps.get(Int(group)) is some(some(step))
          and Int(step.history) == id
          and position(history, step) == at
      }
    })
    and every first in steps {
      every second in steps {
        if first is some(a)
            and second is some(b)
            and a.history == b.history
            and a.running_total.groups < b.running_total.groups {
          a.serial < b.serial
        }
      }
    }
}

spec fn follows(step: Step, below: Loss) -> Bool {
  if step.running_total.groups == below.groups + 1 {
    step.running_total.value == below.value + step.value
      and step.running_total.serials == below.serials + step.serial
  }
}

// Each running total adds its own step to the one below.
spec fn are_added_up(slots: [History], steps: [Step?]) -> Bool {
  (every entry in steps {
    if entry is some(step) and slots.get(Int(step.history)) is some(history) {
      follows(step, history.lost)
    }
  })
    and every first in steps {
      every second in steps {
        if first is some(a) and second is some(b) and a.history == b.history {
          follows(b, a.running_total)
        }
      }
    }
}

pub spec fn Step.weight(self, part: Part) -> Int {
  match part {
    :value => @value
    :groups => 1
    :serials => max(@serial, 0)
  }
}

// What a group adds to the loss of a history's steps up to a serial number.
pub spec fn Histories.share_up_to(
  self,
  part: Part,
  group: Int,
  history: HistoryId,
  serial: Int,
) -> Int {
  if 0 <= group < 1 << 32
      and @step(GroupId(group)) is some(step)
      and step.history == history
      and step.serial <= serial {
    step.weight(part)
  } else {
    0
  }
}

pub spec fn Histories.total_up_to(self, part: Part, history: HistoryId, serial: Int) -> Int {
  opaque

  all_groups().sum(group => @share_up_to(part, group, history, serial))
}

spec fn Histories.lost(self, history: HistoryId) -> Loss {
  @slots.get(Int(history))?.lost else Loss {}
}

// A running total has what its history has lost, its own step, and each older one.
proof fn totals_are_right(histories: Histories, part: Part, group: GroupId) {
  decreases histories.serial_of(group)
  claim if histories.step(group) is some(step) {
    step.running_total.part(part)
      == histories.lost(step.history).part(part)
        + histories.total_up_to(part, step.history, step.serial)
  }

  if histories.step(group) is some(step) {
    history = histories.slots[step.history]
    below = history.groups.items().get(position(history, step) - 1)
    serial = if below is some(older) { histories.serial_of(older) } else { 0 }
    if below is some(older) { totals_are_right(histories, part, older) }
    sum_differs_at(
      all_groups(),
      Int(group),
      other => histories.share_up_to(part, other, step.history, serial),
      other => histories.share_up_to(part, other, step.history, step.serial),
    )
  }
}
