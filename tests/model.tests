// Checks a heap against a model that's written from SPEC.md and the rules for histories. The model
// knows who owns each byte, and judges each placement by trying every address. It uses only the
// public calls.

import random
import undelete { Block, Gone, NoRoom, NotLive, NotNewest, Ticket, UndoHeap, Value }
import ./helpers { place }

type Owner = nobody | live | group(Int)

fn is_taken(owner: Owner) -> Bool { owner is not :nobody }

data ModelBlock { handle: Block, start: Size, contents: List<u8>, is_live: Bool = true }

// Its members are positions in the model's list of blocks.
data ModelGroup {
  ticket: Ticket,
  members: List<Int>,
  value: Value,
  history: Int?,
  is_intact: Bool = true,
}

// Blocks and groups stay in their lists for good, so that stale handles keep being tried.
type Model {
  heap: UndoHeap,
  owners: List<Owner>,
  blocks: List<ModelBlock> = [],
  groups: List<ModelGroup> = [],
  sacrifices: Int = 0,
}

fn Model.new(capacity: Size, id: Int) -> Model {
  Model { heap: UndoHeap(capacity, id), owners: List.filled(capacity, Owner.nobody) }
}

// Returns a history's remaining steps, oldest first.
fn Model.steps(self, history: Int) -> List<Int> {
  List
    .filled_by(@groups.size, at => at)
    .filter(at => @groups[at].is_intact and @groups[at].history == history)
}

// Returns these groups and the older steps of their histories, each once.
fn Model.with_older_steps(self, groups: [Int]) -> List<Int> {
  var all = Set.of(groups)
  for group in groups {
    history = @groups[group].history else continue
    for older in 0..group {
      if @groups[older].is_intact and @groups[older].history == history { all.add(older) }
    }
  }

  all.keys()
}

fn Model.has_newer_step(self, at: Int) -> Bool {
  history = @groups[at].history else return false
  @groups[at + 1..].any(later => later.is_intact and later.history == history)
}

// Returns the groups that a block here would lose, or none if a live block is in the way.
fn Model.victims(self, start: Size, size: Size) -> List<Int>? {
  var found = List<Int>()
  for owner in @owners[start..start + size] {
    match owner {
      :nobody => {}
      :live => return none
      :group(group) => found.push_unique(group)
    }
  }

  @with_older_steps(found)
}

// The total value, and then the tie-breakers: how many groups, and how recently they were freed.
fn Model.price(self, victims: [Int]) -> (i128, Int, Int) {
  var total: i128 = 0
  for group in victims { total += @groups[group].value }
  (total, victims.size, victims.sum())
}

// Returns the price of the cheapest place for a block, or none if each has a live block.
fn Model.lowest_price(self, size: Size) -> (i128, Int, Int)? {
  var prices = List<(i128, Int, Int)>()
  for start in 0..=@owners.size - size {
    if @victims(start, size) is some(victims) { prices.push(@price(victims)) }
  }

  prices.min()
}

// Expects that a block was put in one of the smallest holes that fit, give or take an eighth.
fn Model.check_hole(self, start: Size, size: Size) {
  smallest = @owners.split_where(is_taken).map(hole => hole.size).filter(n => n >= size).min()
  used = @owners[start..].find_where(is_taken) else @owners.size - start
  expect start == 0 or is_taken(@owners[start - 1])
  expect smallest is some(least) and 8 * used <= 9 * least
}

// Returns whether there was room.
fn Model.allocate(edit self, size: Size) -> ignorable Bool {
  handle = @heap.allocate(size) catch NoRoom { .. } {
    expect @lowest_price(size) is none
    return false
  }

  start = @heap.offset(handle)
  victims = @victims(start, size) else panic("a live block was overwritten")
  if victims.is_empty() {
    if size > 0 { @check_hole(start, size) }
  } else {
    expect @price(victims) == @lowest_price(size)
    for group in victims { @end_group(group, :nobody) }
    @sacrifices += victims.size
    @check_tickets()
  }

  contents = List.filled_by(size, at => u8.wrap(@blocks.size * 31 + at))
  @heap.bytes(handle).copy_from(contents)
  @owners[start..start + size].fill(:live)
  @blocks.push(ModelBlock { handle, start, contents })
  true
}

// Makes the single requests on a copy, where the model judges each. If one is refused, the heap has
// to be as it was. Otherwise it has to agree with the copy.
fn Model.allocate_all(edit self, sizes: [Size]) {
  var singly = copy self
  for size in sizes {
    if singly.allocate(size) { continue }
    expect @heap.allocate_all(sizes) fails NoRoom { size }
    @check()
    return
  }

  handles = @heap.allocate_all(sizes)
  new_blocks = singly.blocks[@blocks.size..]
  expect handles == new_blocks.map(block => block.handle)
  for block in new_blocks { @heap.bytes(block.handle).copy_from(block.contents) }
  swap(edit singly.heap, edit @heap)
  self = singly
  @check()
}

// Overwrites all that `edit_from` lends to change, with bytes that depend on all that it lends.
fn Model.edit_from(edit self, target: Int, source: Int) {
  to = @blocks[target]
  from = @blocks[source]
  if target == source or not (to.is_live and from.is_live) {
    expect @heap.edit_from(to.handle, from.handle, never_lent) fails NotLive { .. }
    return
  }

  contents = to.contents.map(byte => u8.wrap(1 + Int(byte) + from.contents.sum(each => Int(each))))
  @heap.edit_from(to.handle, from.handle, (edit changed, original) => {
    expect changed == to.contents and original == from.contents
    changed.copy_from(contents)
  })

  @blocks[target].contents = contents
}

fn Model.free(edit self, members: [Int], value: Value, history: Int? = none) {
  handles = members.map(member => @blocks[member].handle)
  if Set.of(members).size < members.size or members.any(member => not @blocks[member].is_live) {
    expect @heap.free_group(handles, value, history) fails NotLive { .. }
    return
  }

  ticket = if handles is [only] {
    @heap.free(only, value, history)
  } else {
    @heap.free_group(handles, value, history)
  }

  for member in members { @give(member, :group(@groups.size)) }
  @groups.push(ModelGroup { ticket, members, value, history })
}

fn Model.restore(edit self, at: Int) {
  group = @groups[at]
  if not group.is_intact {
    expect @heap.restore(group.ticket) fails Gone {}
    return
  }

  if @has_newer_step(at) {
    expect @heap.restore(group.ticket) fails NotNewest {}
    return
  }

  expect @heap.restore(group.ticket) == group.members.map(member => @blocks[member].handle)
  @end_group(at, :live)
}

fn Model.discard(edit self, at: Int) {
  @heap.discard(@groups[at].ticket)
  if not @groups[at].is_intact { return }
  for group in @with_older_steps([at]) { @end_group(group, :nobody) }
}

fn Model.end_group(edit self, at: Int, new_owner: Owner) {
  @groups[at].is_intact = false
  for member in copy @groups[at].members { @give(member, new_owner) }
}

fn Model.give(edit self, member: Int, owner: Owner) {
  edit block = @blocks[member]
  block.is_live = owner is :live
  @owners[block.start..block.start + block.contents.size].fill(owner)
}

fn Model.check_tickets(self) {
  for at, group in @groups {
    expect @heap.can_restore(group.ticket) == (group.is_intact and not @has_newer_step(at))
  }

  for history in Set.of(@groups.filter_map(group => group.history)) {
    expect @heap.steps(history) == @steps(history).map(at => @groups[at].ticket)
  }
}

fn Model.check(self) {
  @check_tickets()
  for block in @blocks {
    expect @heap.is_live(block.handle) == block.is_live
    if block.is_live {
      expect @heap.offset(block.handle) == block.start
      expect @heap.bytes(block.handle) == block.contents
    } else {
      expect @heap.offset(block.handle) fails NotLive { .. }
      expect @heap.bytes(block.handle) fails NotLive { .. }
    }
  }
}

// A twin has made the same calls under another id. So it has placed and sacrificed the same blocks,
// and its handles and tickets are as like this heap's own as any can be.
fn Model.check_twin(edit self, twin: Model) {
  expect @blocks.map(block => block.start) == twin.blocks.map(block => block.start)
  expect @groups.map(group => group.is_intact) == twin.groups.map(group => group.is_intact)
  for at, block in twin.blocks {
    own = @blocks[at].handle
    foreign = block.handle
    expect foreign != own and not @heap.is_live(foreign)
    expect @heap.offset(foreign) fails NotLive { block: foreign }
    expect @heap.bytes(foreign) fails NotLive { block: foreign }
    expect @heap.free(foreign, value: 0) fails NotLive { block: foreign }
    if @blocks[at].is_live {
      expect @heap.free_group([own, foreign], value: 0) fails NotLive { block: foreign }
      for (target, source) in [(own, foreign), (foreign, own)] {
        expect @heap.edit_from(target, source, never_lent) fails NotLive { block: foreign }
      }
    }
  }

  for at, group in twin.groups {
    expect group.ticket != @groups[at].ticket and not @heap.can_restore(group.ticket)
    expect @heap.restore(group.ticket) fails Gone {}
    @heap.discard(group.ticket)
  }

  @check()
}

fn never_lent(edit _target: [u8], _source: [u8]) { panic("a refused call lent bytes") }

fn Model.live_blocks(self) -> List<Int> {
  List.filled_by(@blocks.size, at => at).filter(at => @blocks[at].is_live)
}

// A pick counts back from the newest block or group, whether or not that's still in use.
type Pick = Int where 0 <= it <= 7
type Picks = List<Pick> where it.size <= 4
type Small = Int where 0 <= it <= 6
type Sizes = List<Small> where it.size <= 4
type HistoryName = Int where -1 <= it <= 1

type Step =
  | allocate(Small)
  | allocate_all(Sizes)
  | edit_from(Pick, Pick)
  | free(Pick, Value)
  | free_group(Picks, Small)
  | free_step(Picks, Value, HistoryName)
  | restore(Pick)
  | discard(Pick)

fn picked(pick: Pick, count: Int) -> Int { count - 1 - pick % count }

fn run_steps(capacity: Size, id: Int, steps: [Step]) -> Model {
  var model = Model(capacity, id)
  model.allocate(0)
  model.free([], 0)
  for step in steps {
    match step {
      :allocate(size) => model.allocate(size)
      :allocate_all(sizes) => model.allocate_all(sizes.map(size => Size(size)))
      :edit_from(target, source) =>
        model.edit_from(picked(target, model.blocks.size), picked(source, model.blocks.size))
      :free(pick, value) => model.free([picked(pick, model.blocks.size)], value)
      :free_group(picks, value) =>
        model.free(picks.map(pick => picked(pick, model.blocks.size)), value)
      :free_step(picks, value, history) =>
        model.free(picks.map(pick => picked(pick, model.blocks.size)), value, history)
      :restore(pick) => model.restore(picked(pick, model.groups.size))
      :discard(pick) => model.discard(picked(pick, model.groups.size))
    }

    model.check()
  }

  model
}

test "any calls, with stale and foreign handles too, agree with the model" (
  capacity: Small,
  steps: List<Step>,
  id: Int,
  twin_id: Int,
) {
  var model = run_steps(capacity * 3, id, steps)
  if twin_id != id { model.check_twin(run_steps(capacity * 3, twin_id, steps)) }
}

// Picks one of this many histories, or now and then none.
fn pick_history(edit rng: random.Rng, histories: Int) -> Int? {
  if histories == 0 or rng.below(4) == 0 { none } else { rng.below(histories) }
}

// Generated steps seldom fill a heap with freed blocks. This keeps one full of them, in groups
// whose members are scattered, and with values that either tie often or seldom do.
fn run_crowded(seed: u32, id: Int, histories: Int = 0) -> Model {
  var rng = random.new(seed), model = Model(240, id)
  largest = rng.between(2, 12)
  top_value = [0, 3, 1000][rng.below(3)]
  for step in 0..600 {
    live = model.live_blocks()
    roll = rng.below(20)
    if live.size > 10 or model.owners.all(owner => owner is :live) {
      members = rng.sample(live, min(rng.between(if histories > 0 { 0 } else { 1 }, 3), live.size))
      model.free(members, rng.between(0, top_value), pick_history(edit rng, histories))
    } else if roll == 0 and model.groups.size > 0 {
      model.restore(model.groups.size - 1 - rng.below(min(model.groups.size, 20)))
    } else if roll == 1 and model.groups.size > 0 {
      model.discard(rng.below(model.groups.size))
    } else if roll == 3 and not live.is_empty() {
      model.edit_from(live[rng.below(live.size)], live[rng.below(live.size)])
    } else if roll == 4 {
      sizes = List.filled_by(rng.between(0, 4), _ => Size(rng.between(0, 2 * largest)))
      model.allocate_all(sizes + if rng.below(3) == 0 { [rng.between(40, 240)] } else { [] })
    } else {
      model.allocate(rng.between(1, if roll == 2 { 4 * largest } else { largest }))
    }

    if step % 20 == 0 { model.check() }
  }

  model.check()
  model
}

test "a long, crowded run agrees with the model, whatever the id" (seed: u32, id: Int) {
  var model = run_crowded(seed, id)
  expect model.sacrifices > 0
  model.check_twin(run_crowded(seed, ~id))
}

test "a long, crowded run with one history or many agrees with the model" (seed: u32, id: Int) {
  set_time_limit(120s)
  histories = [1, 2, 5, 40][seed % 4]
  var model = run_crowded(seed, id, histories)
  expect model.sacrifices > 0
  model.check_twin(run_crowded(seed, ~id, histories))
}

test "a crowded run goes on after its first ten blocks have filled the heap" {
  expect run_crowded(786_449, id: 0, histories: 2).sacrifices > 0
}

// Frees all but a few live blocks, in groups of up to six. The members of a group are at most
// `reach` blocks from each other, so a short reach interleaves groups within one stretch, and a
// long one scatters them over the heap.
fn Model.free_most(
  edit self,
  edit rng: random.Rng,
  reach: Int,
  top_value: Int,
  histories: Int = 0,
) {
  var live = @live_blocks().sorted_by(at => @blocks[at].start)
  while live.size > 20 {
    from = rng.below(live.size - 6)
    members = List.filled_by(
      rng.between(1, 6),
      _ => live.remove(from + rng.below(min(reach, live.size - from))),
    )
    @free(members, rng.between(0, top_value), pick_history(edit rng, histories))
  }
}

// About 700 blocks make a hundred zones or more. A request is from one byte to many zones wide,
// and of more sizes than the heap keeps floors for. Freeing most blocks at once outruns the
// journal.
test "scattered groups in a heap of many zones agree with the model" (seed: u32) {
  set_time_limit(120s)
  var rng = random.new(seed), model = Model(rng.between(1800, 2200), id: 1)
  reach = [4, 30, 1000][rng.below(3)]
  top_value = [0, 3, 1000][rng.below(3)]
  while model.owners.has(:nobody) { model.allocate(rng.between(1, 5)) }

  for step in 0..150 {
    if step % 50 == 0 { model.free_most(edit rng, reach, top_value) }
    match rng.below(8) {
      0 => model.restore(rng.below(model.groups.size))
      1 => model.discard(rng.below(model.groups.size))
      2 => model.free(rng.sample(model.live_blocks(), 3), rng.between(0, top_value))
      3 => model.allocate(rng.between(1, 1 << rng.between(4, 7)))
      else => model.allocate(rng.between(4, 24))
    }
  }

  model.check()
  expect model.sacrifices > 20
}

// Most requests here fit in the cheapest step, which then only has ordinary groups for rivals. A
// few are larger, so the floors keep missing changes. Some steps have no bytes.
test "tiles of one size, as steps and as ordinary groups, agree with the model" (seed: u32) {
  set_time_limit(120s)
  var rng = random.new(seed)
  tile = rng.between(1, 4)
  var model = Model(80 * tile + rng.below(tile), id: 1)
  top_value = [0, 3, 1000][rng.below(3)]
  histories = [1, 3, 12][rng.below(3)]
  for _ in 0..400 {
    live = model.live_blocks()
    if live.size > 10 {
      members = rng.sample(live, rng.between(0, 2))
      model.free(members, rng.between(0, top_value), pick_history(edit rng, histories))
    } else if rng.below(10) == 0 and model.groups.size > 0 {
      model.restore(model.groups.size - 1 - rng.below(min(model.groups.size, 5)))
    } else {
      model.allocate(if rng.below(10) == 0 { rng.between(0, 2 * tile) } else { tile })
    }
  }

  model.check()
  expect model.sacrifices > 0
}

// A stretch here has many steps of each history, in no order. Every other round has no histories,
// so the floors take over again after changes that they haven't seen.
test "scattered steps, in a heap whose histories come and go, agree with the model" (seed: u32) {
  set_time_limit(120s)
  var rng = random.new(seed), model = Model(rng.between(700, 900), id: 1)
  reach = [4, 30, 1000][rng.below(3)]
  top_value = [0, 3, 1000][rng.below(3)]
  histories = [1, 3, 12][rng.below(3)]
  for round in 0..4 {
    while model.owners.has(:nobody) { model.allocate(rng.between(1, 5)) }
    model.free_most(edit rng, reach, top_value, if round % 2 == 0 { histories } else { 0 })
    for _ in 0..10 { model.allocate(rng.between(4, 40)) }
    for history in 0..histories {
      if model.steps(history).last() is some(newest) { model.discard(newest) }
    }

    model.check()
  }

  expect model.sacrifices > 0
}

// Equal values make many stretches tie, and which of those is taken can depend on the floors that
// earlier requests left. So a refused call mustn't leave a trace even there.
test "after refused calls for several blocks, later ones go where they would have anyway" (
  seed: u32,
) {
  var rng = random.new(seed), model = Model(rng.between(700, 900), id: 1)
  while model.owners.has(:nobody) { model.allocate(rng.between(1, 5)) }
  model.free_most(edit rng, reach: 4, top_value: 0, histories: [0, 0, 3][rng.below(3)])
  var undisturbed = copy model.heap
  for _ in 0..40 {
    sizes = List.filled_by(rng.between(1, 4), _ => Size(rng.between(0, 20)))
    expect model.heap.allocate_all(sizes + [1000]) fails NoRoom { .. }

    size = rng.between(1, 20)
    if model.allocate(size) {
      expect place(edit undisturbed, size) == model.blocks.last()?.start
    } else {
      expect undisturbed.allocate(size) fails NoRoom { size }
    }
  }

  model.check()
}
