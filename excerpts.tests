fn used_in(table: [u8]) -> List<Size> {
  List.filled_by(table.size, slot => Size(slot)).filter(slot => table[slot] != 0)
}

test "a table is put back, whatever has become of it" (before: List<u8>, after: List<u8>) {
  excerpt = Excerpt(before, used_in(before) + [before.size])
  var table = copy after
  excerpt.put_back(edit table, used_in(after) + [after.size], 0)
  expect table == before
}
