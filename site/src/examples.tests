import ./rules/excerpt { Excerpt }
import ./rules/study { Study }
import ./wording

test "Mill Lane has no circle, and its sherd is in conflict with two samples" {
  found = Study(mill_lane())
  expect found.circles.is_empty() and found.misplaced.is_empty()
  expect found.finds.map(find => find.deposit) == [13, 8, 12, 7, 6, 5, 11, 3]
  expect found.conflicts.map(it => (it.older.id, it.younger.id)) == [(2, 1), (2, 3)]
}

test "the bell pit is in a circle with the clay that overhangs it" {
  expect Study(bell_pit()).circles.map(group => group.members) == [[4, 5]]
}

test "Mill Lane's two pits are dug, which changes none of its lines or dates" {
  (record, pits) = (mill_lane(), [3, 4])
  expect record.deposits.keys().filter(number => record.is_dug(number)).sorted() == [3, 4]
  var undug = copy record
  for pit in pits {
    undug.put_deposit(pit, Deposit { ..record.deposits[pit], is_dug: false })
  }

  (now, was) = (Study(record), Study(undug))
  expect Excerpt(now, record).lines == Excerpt(was, undug).lines
  expect now.conflicts == was.conflicts and now.questions.is_empty()
  for number in 1..=14 {
    expect wording.dates_text(now, number) == wording.dates_text(was, number)
  }
}
