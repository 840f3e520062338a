test "a steady turnover needs no more slots" {
  var groups = Groups()
  kept = groups.add(Group { serial: 1, blocks: [], value: proof_only(0) })
  for serial in 2..100 {
    id = groups.add(Group { serial, blocks: [], value: proof_only(0) })
    expect groups.has(id, serial) and not groups.has(id, serial - 1)
    _ = groups.remove(id)
  }

  expect groups.has(kept, 1) and groups.slots.size == 2
}
