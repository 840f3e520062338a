test "a history that has lost or restored its last step leaves no record" {
  var histories = Histories()
  for name in 0..100 {
    histories.add(GroupId(0), name, serial: 2 * name + 1, value: 0)
    histories.add(GroupId(1), name, serial: 2 * name + 2, value: 0)
    histories.remove(GroupId(name % 2))
    expect histories.groups_of(name) == [GroupId(1 - name % 2)]
    histories.remove(GroupId(1 - name % 2))
  }

  expect histories.is_empty() and histories.slots.size == 1 and histories.steps.size == 2
}
