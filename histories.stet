// Which groups are steps of a history, and in what order. A step only joins or leaves at an end of
// its history, so there's never a gap.

part roster, proofs/histories

import ./excerpts { Excerpt }
import ./groups { GroupId }
import ./prefetch
import ./undelete { Value }
import ./usage { Usage }
import ./window { Loss, Part, all_groups }

pub type HistoryId = index of Histories.slots

// Its serial number is its group's. `running_total` adds up this step and all that were below it,
// including any that have been lost since, so it never has to be brought up to date.
// The history's name and the group's value are only kept for proofs.
pub data Step {
  history: HistoryId,
  has_bytes: Bool,
  serial: Int,
  running_total: Loss,
  name: ProofOnly<Int>,
  value: ProofOnly<Value>,
}

// Its steps are oldest first. `lost` is the running total of the last one that was lost.
// `most_steps` is the most that it has had since `groups` last gave memory back.
data History {
  name: Int,
  groups: Deque<GroupId> = Deque(),
  most_steps: Size = 0,
  lost: Loss = Loss {},
}

// What a vacant slot holds.
fn no_history() -> History { History { name: 0 } }

// Returns where one of its steps is in `groups`. Each loss moves them all, so no step stores that.
// But a running total counts the step and all that were ever below it, and `lost` counts those of
// them that have gone.
fn History.position_of(self, step: Step) -> Int { step.running_total.groups - @lost.groups - 1 }

// Gives back the memory of steps that it no longer has.
fn History.trim(edit self) {
  if is_oversized(@groups.size, @most_steps) {
    @groups.shrink_to_fit()
    @most_steps = @groups.size
  }
}

// A history is open while it has steps, and only then has a name, a slot and an entry in `roster`.
// `steps` is indexed by group, and stays empty until a history is used.
pub type Histories {
  by_name: Map<Int, HistoryId> = Map(),
  // The most names that `by_name` has had since it last gave memory back. A copy is as large.
  most_names: Size = 0,
  slots: List<History> = [],
  usage: Usage = Usage(),
  roster: Roster = Roster {},
  steps: List<Step?> = [],
}
  claim are_named(@slots, @by_name, @usage)
  claim are_lined_up(@slots, @steps), are_added_up(@slots, @steps)
  claim are_placed(@slots, @by_name, @usage, @roster)
  claim are_bottoms(@slots, @steps, @roster)

pub fn Histories.new() -> Histories {
  claim every group: GroupId { result.step(group) is none }

  Histories {}
}

// Returns how many histories have steps.
pub fn Histories.count(self) -> Size { @roster.entries.size }

// Each history that has steps has a place of its own, which is less than `count`.
pub fn Histories.place_of(self, history: HistoryId) -> Size { @roster.places[Int(history)] }

// Returns none for an ordinary group.
pub fn Histories.step(self, group: GroupId) -> Step? { try @steps.get(Int(group)) }

pub fn Histories.prefetch(self, history: HistoryId) { @slots.prefetch(Int(history)) }

pub fn Histories.prefetch_bottom(self, history: HistoryId) {
  @roster.entries.prefetch(@place_of(history))
}

pub fn Histories.prefetch_step(self, group: GroupId) { @steps.prefetch(Int(group)) }

// Returns a history's steps, oldest first.
pub fn Histories.groups_of(self, name: Int) -> List<GroupId> {
  claim every group: GroupId {
    result.has(group) == (@step(group) is some(step) and step.name == name)
  }

  claim every j in 0..result.size {
    every i in 0..j { @is_older(result[i], result[j]) }
  }

  history = @by_name.get(name) else return []
  history.groups.map(group => group)
}

pub fn Histories.has_newer(self, group: GroupId) -> Bool {
  claim never panics
  claim result == any other: GroupId { @is_older(group, other) }

  @step(group) is some(step) and step.history.groups.last() != group
}

// Of the steps that have bytes, returns the one that costs least to lose, and what it costs.
pub fn Histories.cheapest_step(self) -> (GroupId, Loss)? {
  claim if result is some((group, loss)) {
    @step(group) is not none and loss.parts() == @cost_of(group)
  }

  claim every group: GroupId {
    if @step(group) is some(step) and step.has_bytes {
      result is some((_, loss)) and loss.parts() <= @cost_of(group)
    }
  }

  proof bottoms_are_cheapest(self)
  var best: (GroupId, Loss)? = none
  for at, entry in @roster.entries {
    invariant every seen in @roster.entries[..at] {
      seen.bottom.group is none
        or (best is some((_, loss)) and loss.parts() <= seen.bottom.loss.parts())
    }

    bottom = entry.bottom
    group = bottom.group else continue
    if best is not some((_, least)) or bottom.loss < least { best = (group, bottom.loss) }
  }

  best
}

// Returns what it would cost to lose a step, on top of losing an older one, or none.
internal inline fn Histories.between(
  self,
  history: HistoryId,
  older: GroupId?,
  newer: GroupId,
) -> Loss {
  spec from = if older is some(id) { @serial_of(id) } else { 0 }
  proved require @step(newer)?.history == history,
    if older is some(id) { @step(id)?.history == history }
  claim every part: Part {
    result.part(part)
      == @total_up_to(part, history, @serial_of(newer)) - @total_up_to(part, history, from)
  } by {
    totals_are_right(self, part, newer)
    if older is some(id) { totals_are_right(self, part, id) }
  }

  @running_total(history, newer).minus(@running_total(history, older))
}

// Makes a group the newest step of a history.
internal fn Histories.add(
  edit self,
  group: GroupId,
  name: Int,
  serial: Int,
  value: Value,
  has_bytes: Bool,
) {
  proved require serial > 0, @step(group) is none
  proved require every other: GroupId { @serial_of(other) < serial }
  claim @step(group) is some(step)
    and step.name == name
    and step.serial == serial
    and step.value == value
    and step.has_bytes == has_bytes
  claim every other: GroupId { other == group or @step(other) == (old self).step(other) }

  history = @by_name.get(name) else @open(name)
  below = @running_total(history, history.groups.last())
  running_total = below.plus(Loss.of_group(value, serial))
  history.groups.push_back(group)
  history.most_steps = max(history.most_steps, history.groups.size)
  @steps.grow_to(Int(group) + 1, none)
  @steps[Int(group)] = Step {
    history,
    has_bytes,
    serial,
    running_total,
    name: proof_only(name),
    value: proof_only(value),
  }

  if not has_bytes { return }
  edit bottom = @roster.bottom_of(history)
  if bottom.group is none {
    bottom = Bottom { group, loss: running_total.minus(history.lost) }
  }
}

// Takes a group out of its history, if it's in one. It has to be the newest step.
internal fn Histories.remove_newest(edit self, group: GroupId) {
  proved require every other: GroupId { not @is_older(group, other) }
  claim every id: GroupId {
    @step(id) == if id == group { none } else { (old self).step(id) }
  }

  step = @step(group) else return
  @steps[Int(group)] = none
  step.history.groups.pop_back()
  edit bottom = @roster.bottom_of(step.history)
  if bottom.group == group { bottom.group = none }
  if step.history.groups.is_empty() { @close(step.history) } else { @slots[step.history].trim() }
}

// Returns the steps that would go with these groups, each once. A history's come oldest first.
pub fn Histories.older_steps(self, groups: [GroupId]) -> List<GroupId> {
  claim terminates
  claim every id: GroupId { result.has(id) == @is_under_any(id, groups) }

  // `listed` says how many of each history's steps are in `older`, by the history's place.
  var older = List<GroupId>(), listed = List<Size>()
  for at, group in groups {
    invariant every id: GroupId { older.has(id) == @is_under_any(id, groups[..at]) }
    invariant every id: GroupId {
      if @step(id) is some(step)
          and position(@slots[step.history], step) < (listed.get(@place_of(step.history)) else 0) {
        older.has(id)
      }
    }

    prefetch.steps_and_histories(self, groups[at..])
    step = @step(group) else continue
    history = @slots[step.history]
    place = @place_of(step.history)
    from = listed.get(place) else 0
    until = history.position_of(step)
    if until <= from { continue }
    spec before = older
    for below in from..until {
      invariant older == before + history.groups.items()[from..below]

      older.push(history.groups[below])
    }

    // Only a later group reads this, so a discard never pays for a list of all the histories.
    if at + 1 < groups.size {
      listed.grow_to(place + 1, 0)
      listed[place] = until
    }
  }

  older
}

// Takes these groups out of any histories that they're in, along with the older steps.
internal fn Histories.cut_all(edit self, groups: [GroupId]) {
  claim terminates
  claim @has_only_cut(old self)
  claim every id: GroupId {
    @step(id)
      == if groups.has(id) or (old self).is_under_any(id, groups) {
        none
      } else {
        (old self).step(id)
      }
  }

  for at, group in groups {
    prefetch.steps_and_bottoms(self, groups[at..])
    @cut(group)
  }
}

// Does that for one group, and then finds its history's new bottom.
inline fn Histories.cut(edit self, group: GroupId) {
  claim terminates
  claim every id: GroupId {
    @step(id)
      == if id == group or (old self).is_older(id, group) { none } else { (old self).step(id) }
  }

  claim @has_only_cut(old self)

  step = @step(group) else return
  edit history = @slots[step.history]
  spec before = (old self).slots[step.history].groups.items()
  spec last = position((old self).slots[step.history], step)
  loop {
    decreases history.groups.size
    invariant before.size - last <= history.groups.size <= before.size
    invariant history.groups.items() == before[before.size - history.groups.size..]
    invariant has_lost_oldest(old self, @steps, step.history, before.size - history.groups.size)

    oldest = history.groups.pop_front() else panic("a history lists each of its steps")
    @steps[Int(oldest)] = none
    if oldest == group { break }
  }

  history.lost = step.running_total
  edit bottom = @roster.bottom_of(step.history)
  if bottom.group is some(id) and @steps[Int(id)] is none {
    bottom.group = first_with_bytes(history.groups, @steps)
  }

  if bottom.group is some(id) {
    lowest = @steps[Int(id)] else panic("a bottom is a step")
    bottom.loss = lowest.running_total.minus(history.lost)
  }

  if history.groups.is_empty() { @close(step.history) } else { history.trim() }
}

// No step is passed over twice, since those go before the one that's found does.
inline fn first_with_bytes(groups: Deque<GroupId>, steps: [Step?]) -> GroupId? {
  claim if result is some(found) { groups.items().has(found) }
  claim every at, group in groups.items() {
    if has_bytes(steps, group) {
      result is some(found) and groups.items()[..at + 1].has(found)
    }
  }

  for at in 0..groups.size {
    invariant every group in groups.items()[..at] { not has_bytes(steps, group) }

    if steps[Int(groups[at])] is some(step) and step.has_bytes { return groups[at] }
  }

  none
}

// Returns the running total of one of a history's steps, or for none, of the steps that it has
// lost.
inline fn Histories.running_total(self, history: HistoryId, group: GroupId?) -> Loss {
  id = group else return history.lost
  @step(id)?.running_total else panic("only a step has a running total")
}

fn Histories.open(edit self, name: Int) -> HistoryId {
  proved require not @by_name.has(name)
  claim @by_name.get(name) == result, @steps == old @steps

  id = HistoryId(@usage.occupy())
  if Int(id) == @slots.size { @slots.push(no_history()) }
  id.name = name
  @by_name[name] = id
  @most_names = max(@most_names, @by_name.size)
  @roster.add(id)
  id
}

// Forgets a history that has no steps left.
fn Histories.close(edit self, id: HistoryId) {
  proved require Int(id) < @slots.size, @by_name.get(@slots[id].name) == id
  proved require @slots[id].groups.is_empty()
  claim @steps == old @steps, @slots.size == old @slots.size
  claim every other, history in @slots { other == Int(id) or identical(history, old @slots[other]) }

  @by_name.swap_remove(id.name)
  if is_oversized(@by_name.size, @most_names) {
    @by_name.shrink_to_fit()
    @most_names = @by_name.size
  }

  @roster.remove(id)
  @slots[id] = no_history()
  @usage.vacate(Int(id))
}

// A collection keeps the memory of its peak. Waiting until it's down to a quarter of that means
// that the removals have paid for moving it.
fn is_oversized(size: Size, peak: Size) -> Bool { peak > 16 and size <= peak / 4 }

pub type SavedHistories {
  by_name: Map<Int, HistoryId>,
  most_names: Size,
  slots: Excerpt<History>,
  usage: Usage,
  entries: List<Entry>,
  places: Excerpt<u32>,
  steps: Excerpt<Step?>,
  pub readonly original: ProofOnly<Histories>,
}
  claim identical(@by_name, @original.by_name), @most_names == @original.most_names
  claim identical(@usage, @original.usage), identical(@entries, @original.roster.entries)
  claim identical(@slots.original, @original.slots), identical(@steps.original, @original.steps)
  claim identical(@places.original, @original.roster.places), @places.is_complete(0)

// Each step has to be added to this, by `save_steps`, before it's cut.
internal fn Histories.save(self) -> SavedHistories {
  claim never panics
  claim identical(result.original, self), result.undoes(self)

  SavedHistories {
    by_name: @by_name,
    most_names: @most_names,
    slots: Excerpt(@slots),
    usage: @usage,
    entries: @roster.entries,
    places: Excerpt.of_used(@roster.places, @usage.list()),
    steps: Excerpt(@steps),
    original: proof_only(self),
  }
}

// Saves the steps among these groups, and their histories.
internal fn Histories.save_steps(self, groups: [GroupId], edit saved: SavedHistories) {
  claim never panics
  claim terminates
  claim identical(saved.original, old saved.original)
  claim if (old saved).undoes(self) { saved.undoes(self) }
  claim every group in groups { @step(group) is none or saved.has(group) }

  for at, group in groups {
    prefetch.steps_and_histories(self, groups[at..])
    step = @step(group) else continue
    saved.slots.add(@slots, Int(step.history))
    saved.steps.add(@steps, Int(group))
  }
}

internal fn Histories.put_back(edit self, take saved: SavedHistories) {
  proved require saved.undoes(self)
  claim never panics
  claim identical(self, old saved.original)

  saved.slots.put_back(edit @slots)
  saved.places.put_back_used(edit @roster.places, @usage.list(), 0)
  saved.steps.put_back(edit @steps)
  @by_name = take saved.by_name
  @most_names = saved.most_names
  @usage = take saved.usage
  @roster.entries = take saved.entries
}
