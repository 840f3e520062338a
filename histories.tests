test "a history that has lost or restored its last step leaves no record" {
  var histories = Histories(), older = List<GroupId>()
  for name in 0..100 {
    histories.add(GroupId(0), name, serial: 2 * name + 1, value: 0)
    histories.add(GroupId(1), name, serial: 2 * name + 2, value: 0)
    histories.remove_newest(GroupId(1))
    expect histories.groups_of(name) == [GroupId(0)]
    if name % 2 == 0 {
      histories.remove_newest(GroupId(0))
    } else {
      histories.cut(GroupId(0), edit older)
    }
  }

  expect histories.is_empty() and histories.slots.size == 1 and histories.steps.size == 2
}
