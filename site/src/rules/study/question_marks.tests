import ../links { Statement }
import ../sketches { pinned, recorded, sample }

fn studied(record: Trench, samples: [Sample]) -> Study { Study(pinned(record, samples)) }

test "an earliest date that an undisputed sample also gives is in no doubt, whichever came first" {
  (in_two, in_three, rival) = (sample(0, 1, 100, 200), sample(1, 1, 100, 200), sample(0, 1, 10, 50))
  samples = each([in_two, in_three, rival], [in_three, in_two, rival], [rival, in_two, in_three])
  found = studied(recorded(["11", "23"]), samples)
  expect found.limits(1).earliest() == 100 and not found.is_in_doubt(1)
  expect found.limits(1).floor?.deposit == 3
}

test "a latest date that an undisputed sample also gives is in no doubt, whichever came first" {
  (in_one, in_two, rival) = (sample(0, 0, 10, 50), sample(1, 0, 10, 50), sample(0, 0, 100, 200))
  found = studied(recorded(["12", "33"]), each([in_one, in_two, rival], [in_two, in_one, rival]))
  expect found.limits(3).latest() == 50 and not found.is_in_doubt(3)
  expect found.limits(3).ceiling?.deposit == 2
}

test "a date is in doubt if the undisputed sample falls a year short of it" {
  samples = [sample(0, 1, 100, 200), sample(1, 1, 99, 200), sample(0, 1, 10, 50)]
  found = studied(recorded(["11", "23"]), samples)
  expect found.limits(1).earliest() == 100 and found.is_in_doubt(1)
  expect found.limits(1).floor?.deposit == 2
}

test "a date that comes both round a circle and straight is in no doubt" {
  // 1 lies over 2 and 4, and 2 is in a circle with 3.
  record = recorded(["11", "24", "3.", "2."])
  (in_three, in_four) = (sample(0, 2, 100, 200), sample(1, 1, 100, 200))
  expect studied(record, [in_three]).is_in_doubt(1)
  expect not studied(record, each([in_three, in_four], [in_four, in_three])).is_in_doubt(1)
}

test "a date that comes by a statement of sameness is in doubt just while that's part of a circle" {
  var record = recorded(["1", "2"])
  record.state(Statement { first: 1, relation: :same_as, second: 2 })
  found = studied(record, [sample(0, 0, 100, 200)])
  expect found.is_in_doubt(2) and not found.is_in_doubt(1)

  record.correct(Contact { upper: 1, lower: 2 }, :set_aside)
  expect not studied(record, [sample(0, 0, 100, 200)]).is_in_doubt(2)
}
