import ./rules/study { Study }

test "Mill Lane has no circle, and its sherd is in conflict with two samples" {
  found = Study(mill_lane())
  expect found.circles().is_empty() and found.strays.is_empty()
  expect found.finds.map(find => find.deposit) == [13, 8, 12, 7, 6, 5, 11, 3]
  expect found.conflicts.map(it => (it.older.id, it.younger.id)) == [(2, 1), (2, 3)]
}

test "the bell pit is in a circle with the clay that overhangs it" {
  expect Study(bell_pit()).circles().map(group => group.members) == [[4, 5]]
}
