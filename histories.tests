import random

test "a history that has lost or restored its last step leaves no record" {
  var histories = Histories()
  for name in 0..100 {
    histories.add(GroupId(0), name, serial: 2 * name + 1, value: 0, has_bytes: true)
    histories.add(GroupId(1), name, serial: 2 * name + 2, value: 0, has_bytes: true)
    histories.remove_newest(GroupId(1))
    expect histories.groups_of(name) == [GroupId(0)]
    if name % 2 == 0 { histories.remove_newest(GroupId(0)) } else { histories.cut(GroupId(0)) }
  }

  expect histories.by_name.is_empty() and histories.slots.size == 1 and histories.steps.size == 2
}

test "the cheapest step with bytes is known as steps come and go" (seed: u32) {
  var rng = random.new(seed), histories = Histories()
  var values = List<Int>()
  for serial in 1..200 {
    name = rng.below(5)
    groups = histories.groups_of(name)
    values.push(rng.below(4))
    match rng.below(8) {
      0 => if groups.last() is some(newest) { histories.remove_newest(newest) }
      1 => if rng.choice(groups) is some(group) { histories.cut(group) }
      2 => if groups.first() is some(oldest) { histories.cut(oldest) }
      else =>
        histories.add(GroupId(serial - 1), name, serial, values[serial - 1], rng.below(2) == 0)
    }

    var prices = Map<GroupId, Loss>()
    for each_name in 0..5 {
      var loss = Loss {}
      for group in histories.groups_of(each_name) {
        loss = loss.plus(Loss { value: values[Int(group)], groups: 1, serials: Int(group) + 1 })
        if histories.step(group)?.has_bytes == true { prices[group] = loss }
      }
    }

    if histories.cheapest_step() is some((group, loss)) {
      expect prices.get(group) == loss and prices.values().min() == loss
    } else {
      expect prices.is_empty()
    }
  }
}
