import ./boundaries { survey_of }
import ./sketches { dug, recorded }

fn links_in(record: Trench) -> List<Link> { gather_links(survey_of(record.wall), record) }

fn cuts(later: Number, earlier: Number) -> Link { Link { later, earlier, source: :cutting } }

fn seals(later: Number, earlier: Number) -> Link { Link { later, earlier, source: :sealing } }

test "a contact can be kept, reversed or set aside, and its opposite is left alone" {
  var record = recorded(["1.3", "2.4", "1.."])
  record.correct(Contact { upper: 2, lower: 1 }, :set_aside)
  record.correct(Contact { upper: 3, lower: 4 }, :reversed)
  expect links_in(record) == [
    Link { later: 1, earlier: 2, source: :painted },
    Link { later: 4, earlier: 3, source: :reversed },
  ]
}

test "a correction gives no link once its contact has been painted out" {
  var record = recorded(["3.4"])
  record.correct(Contact { upper: 3, lower: 4 }, :reversed)
  expect links_in(record) == []
}

test "a deposit that caps another is the later, whichever of them is dug" {
  record = recorded(["11111", "12221"])
  expect links_in(dug(record, [2])) == [seals(1, 2)]
  expect links_in(dug(record, [1])) == [cuts(1, 2)]
    and links_in(dug(record, [1, 2])) == [cuts(1, 2)]
}

test "if neither of a pair caps the other, or both do, the later is the only one that's dug" {
  record = recorded(each(["1111", "1221"], ["1", "2", "1"], ["12"]))
  expect links_in(dug(record, [2])) == [cuts(2, 1)] and links_in(dug(record, [1])) == [cuts(1, 2)]
  expect links_in(dug(record, [1, 2])) == []
}

test "a correction keeps a dug pair to its contacts, but only while it's painted" {
  var record = dug(recorded(["11", "12"]), [2])
  record.correct(Contact { upper: 2, lower: 1 }, :set_aside)
  expect links_in(record) == [cuts(2, 1)]
  record.correct(Contact { upper: 1, lower: 2 }, :set_aside)
  expect links_in(record) == []
}

test "a deposit isn't taken as dug because it's stated to be the same as one that is" {
  var record = dug(recorded(["123"]), [1])
  record.state(Statement { first: 1, relation: :same_as, second: 3 })
  expect links_in(record).filter(link => link.source != :equated) == [cuts(1, 2)]
}

test "a reading takes the place of a pair's contacts and corrections, until it's withdrawn" {
  var record = dug(recorded(["1", "2", "1"]), each([], [1]))
  record.correct(Contact { upper: 2, lower: 1 }, :reversed)
  before = links_in(record)
  record.give_reading(Reading { first: 2, verb: :abuts, second: 1 })
  expect links_in(record) == [Link { later: 2, earlier: 1, source: :read(:abuts) }]
  record.give_reading(Reading { first: 1, verb: :no_order, second: 2 })
  expect links_in(record) == []
  record.withdraw_reading(pair_of(1, 2))
  expect links_in(record) == before and before.size == 2
}

test "a reading gives no link while its pair doesn't touch" {
  var record = recorded(["1.", ".2"])
  record.give_reading(Reading { first: 1, verb: :cuts, second: 2 })
  expect links_in(record) == []
}
