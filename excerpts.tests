test "the slots that were added before they changed are put back" (
  before: List<u8>,
  changes: List<(u8, u8)>,
) {
  var excerpt = Excerpt(before), table = copy before
  for (pick, value) in changes {
    excerpt.add(table, pick % 8)
    if pick % 8 < table.size { table[pick % 8] = value }
  }

  excerpt.put_back(edit table)
  expect table == before
}

fn used_in(table: [u8]) -> List<Size> {
  List.filled_by(table.size, slot => Size(slot)).filter(slot => table[slot] != 0)
}

test "a table is put back, whatever has become of it" (before: List<u8>, after: List<u8>) {
  excerpt = Excerpt.of_used(before, used_in(before) + [before.size])
  var table = copy after
  excerpt.put_back_used(edit table, used_in(after) + [after.size], 0)
  expect table == before
}
