import json
import ./sketches { dug, leaving_out, recorded }
import ./study { Study }

const coin = Sample {
  name: "Coin",
  place: Cell { x: 0, y: 1 },
  deposit: 2,
  range: Range { earliest: 70, latest: 79 },
}

fn annotated() -> Trench {
  var record = recorded(["13", "22"])
  record.correct(Contact { upper: 1, lower: 2 }, :reversed)
  record.state(Statement { first: 3, relation: :same_as, second: 2 })
  record.give_reading(Reading { first: 2, verb: :abuts, second: 3 })
  record.put_sample(1, coin)
  record
}

test "a new number follows the deposit onto the wall, and into all that was said of it" {
  var record = annotated()
  expect not record.renumber(2, 3) and record.renumber(2, 20)
  expect record.wall.at(0, 1) == 20 and record.deposits.keys().sorted() == [1, 3, 20]
  expect record.corrections.keys() == [Contact { upper: 1, lower: 20 }]
  expect record.samples[1].deposit == 20
  expect record.statements == [Statement { first: 3, relation: :same_as, second: 20 }]
  expect record.readings == [Reading { first: 20, verb: :abuts, second: 3 }]
}

test "a removed deposit takes its statements with it, and leaves its sample as a stray" {
  var record = annotated()
  expect Study(record).misplaced == []
  record.remove_deposit(2)
  expect record.statements == [] and record.corrections.size == 0 and record.readings == []
  expect Study(record).misplaced == [1] and Study(record).finds == []
}

test "saying twice that two patches are the same, either way round, is one statement" {
  var record = annotated()
  record.state(Statement { first: 2, relation: :same_as, second: 3 })
  expect record.statements.size == 1
  record.withdraw(Statement { first: 2, relation: :same_as, second: 3 })
  expect record.statements == []
}

test "a record reads back from JSON, unless it names a deposit that it doesn't have" {
  text = json.encode(annotated())
  expect json.try_decode<Trench>(text) == annotated()
  expect json.try_decode<Trench>(text.replace(`"cells":[1,`, `"cells":[8,`)) is none
  expect json.try_decode<Trench>(text.replace(`"first":3`, `"first":8`)) is none
  expect json.try_decode<Trench>(text.replace(`"deposit":2`, `"deposit":8`)) is none
}

test "a file is refused if it has a reading for a missing deposit, or two for one pair" {
  text = json.encode(annotated())
  said = `{"first":2,"verb":"abuts","second":3}`
  expect from_text(text.replace(said, said + `,{"first":2,"verb":"cuts","second":1}`)) is not none

  damage = each(
    `{"first":8,"verb":"cuts","second":1}`,
    `{"first":1,"verb":"no_order","second":8}`,
    `{"first":1,"verb":"cuts","second":1}`,
    `{"first":2,"verb":"abuts","second":3}`,
    `{"first":3,"verb":"no_order","second":2}`,
  )
  expect from_text(text.replace(said, "{said},{damage}")) is none
}

test "a file that gives two samples one number is refused, since one of them would be lost" {
  var record = annotated()
  record.put_sample(77, coin)
  expect json.try_decode<Trench>(json.encode(record).replace("[77,", "[78,")) is not none
  expect json.try_decode<Trench>(json.encode(record).replace("[77,", "[1,")) is none
}

expect next_number([]) == 1 and next_number([101, 7]) == 102 and next_number([1, 9999]) == 2

test "a sample in no deposit joins the next that's painted under its pin, and no other" {
  var record = annotated()
  record.paint([coin.place], 3)
  record.remove_deposit(2)
  record.paint([Cell { x: 5, y: 5 }], 3)
  record.renumber(3, 30)
  expect record.samples[1].deposit is none and record.wall.under(coin.place) == 30

  paint: Number = each(1, 30)
  record.paint([coin.place], paint)
  expect record.samples[1].deposit == paint
}

test "a deposit stays left out when it's renumbered, and when its record is read back" {
  var record = leaving_out(annotated(), [2])
  record.renumber(2, 20)
  opened = from_text(json.encode(record)) else panic("the record was refused")
  expect opened.deposits.keys().filter(number => opened.is_left_out(number)) == [20]
}

test "putting all back leaves nothing out of the diagram, and changes nothing else" {
  before = dug(annotated(), [3])
  var record = leaving_out(before, [2, 3])
  record.put_all_back()
  expect record == before
}
