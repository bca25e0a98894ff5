// Everything that the user has recorded about one wall. This is what's saved, and all else is
// worked out from it.
import json { Json }
import ./boundaries { Pair }
import ./contacts { Contact }
import ./dating { Verdict }
import ./links { Correction, Reading, Statement }
import ./wall { Cell, Number, Wall }
import ./years { Range }

// A deposit's kind and material have no effect on the order.
pub type Kind = layer | wall | pit
pub Kind is Json

pub type Material =
  | topsoil
  | loam
  | silt
  | clay
  | sand
  | gravel
  | ash
  | peat
  | refuse
  | mortar
  | stone
  | brick

pub Material is Json

pub data Deposit {
  name: Text = "",
  kind: Kind,
  material: Material,
  is_dug: Bool = false,
  is_left_out: Bool = false,
}

pub Deposit is Json

// A sample is bagged with its deposit's number, so that needn't be what's painted under its pin.
pub data Sample {
  name: Text,
  place: Cell,
  deposit: Number?,
  range: Range,
  verdict: Verdict = :trusted,
}

pub Sample is Json

pub type Trench {
  pub title: Text,
  pub readonly wall: Wall,
  pub readonly deposits: Map<Number, Deposit>,
  pub readonly corrections: Map<Contact, Correction>,
  pub readonly statements: List<Statement>,
  pub readonly samples: Map<Number, Sample>,
  pub readonly readings: List<Reading> = [],
}
  // The wall, the statements, the samples and the readings only name deposits that exist.
  claim every paint in @wall.cells {
    if paint is some(number) { @deposits.has(number) }
  }
  claim every it in @statements { @deposits.has(it.first) and @deposits.has(it.second) }
  claim every _, it in @samples {
    if it.deposit is some(number) { @deposits.has(number) }
  }
  claim every it in @readings { @deposits.has(it.first) and @deposits.has(it.second) }
  // A pair has one reading at most. A file couldn't be tested against `all_distinct` as it's read.
  // allow(slow-guard): each reading is given by hand, so there are few.
  claim every at, it in @readings {
    every earlier in 0..at { @readings[earlier].pair() != it.pair() }
  }
  // No painting, erasing or correcting takes a sample out of its deposit.
  claim every method except [put_sample, drop_pin, remove_sample, renumber, remove_deposit] {
    every id, was in old @samples { was.deposit is none or @samples.get(id) == was }
  }
  // Only these touch the samples at all, and each claims just how.
  claim every method except [put_sample, drop_pin, remove_sample, renumber, remove_deposit, paint] {
    @samples == old @samples
  }

pub Trench is Json {
  is_saved = true
  version = 2
  fn upgrade(take old: TrenchV1) -> Trench { upgraded(old) }
}

// In the first version, a sample belonged to whatever was painted under its pin.
data SampleV1 { name: Text, place: Cell, range: Range, verdict: Verdict = :trusted }
pub SampleV1 is Json

data TrenchV1 {
  title: Text,
  wall: Wall,
  deposits: Map<Number, Deposit>,
  corrections: Map<Contact, Correction>,
  statements: List<Statement>,
  samples: Map<Number, SampleV1>,
}
  where wall.cells.all(paint => if paint is some(number) { deposits.has(number) } else { true })
    and statements.all(it => deposits.has(it.first) and deposits.has(it.second))

pub TrenchV1 is Json

fn upgraded(was: TrenchV1) -> Trench {
  claim (result.title, result.wall, result.deposits) == (was.title, was.wall, was.deposits)
  claim (result.corrections, result.statements) == (was.corrections, was.statements)
  claim result.readings.is_empty()
  claim every id: Number { result.samples.has(id) == was.samples.has(id) }
  claim every id, it in was.samples {
    result.samples.get(id) is some(now)
      and (now.name, now.place, now.range, now.verdict) == (it.name, it.place, it.range, it.verdict)
      and now.deposit == was.wall.under(it.place)
  }

  var samples = Map<Number, Sample>()
  for id, it in was.samples {
    samples[id] = Sample {
      name: it.name,
      place: it.place,
      deposit: was.wall.under(it.place),
      range: it.range,
      verdict: it.verdict,
    }
  }

  Trench {
    title: was.title,
    wall: was.wall,
    deposits: was.deposits,
    corrections: was.corrections,
    statements: was.statements,
    samples,
    readings: [],
  }
}

pub fn Trench.new(title: Str) -> Trench {
  claim result.deposits.size == 0 and result.samples.size == 0
  claim result.corrections.size == 0 and result.statements.is_empty() and result.readings.is_empty()

  Trench {
    title,
    wall: Wall(),
    deposits: Map(),
    corrections: Map(),
    statements: [],
    samples: Map(),
    readings: [],
  }
}

// The number after the highest that's taken, or else the first gap. It's none if all are taken.
pub fn next_number(taken: [Number]) -> Number? {
  // A number that was in use would put a new sample or deposit in the place of an old one.
  claim if result is some(number) { not taken.has(number) }
  claim if result is none {
    every number: Number { taken.has(number) }
  }

  if Number.of((taken.max() else 0) + 1) is some(next) { return next }
  for number in 1..=9999 {
    if not taken.has(number) { return number }
  }

  none
}

pub fn Trench.is_dug(self, number: Number) -> Bool {
  @deposits.get(number) is some(deposit) and deposit.is_dug
}

// Whether a deposit is left out of the diagram. It counts for everything else all the same.
pub fn Trench.is_left_out(self, number: Number) -> Bool {
  @deposits.get(number) is some(deposit) and deposit.is_left_out
}

pub fn Trench.put_all_back(edit self) {
  claim every number: Number {
    @deposits.get(number)
      == if old @deposits.get(number) is some(was) {
        some(Deposit { ..was, is_left_out: false })
      } else {
        none
      }
  }

  claim identical(self, Trench { ..old self, deposits: @deposits })

  for _, edit deposit in @deposits { deposit.is_left_out = false }
}

// Adds a deposit, or describes one afresh.
pub fn Trench.put_deposit(edit self, number: Number, deposit: Deposit) {
  claim @deposits.get(number) == deposit
  claim every other: Number {
    other == number or @deposits.get(other) == old @deposits.get(other)
  }

  claim identical(self, Trench { ..old self, deposits: @deposits })

  @deposits[number] = deposit
}

// Paints cells with a deposit, or leaves them bare. It does nothing if there's no such deposit.
// A sample that's in no deposit joins one that's painted under its pin.
pub fn Trench.paint(edit self, cells: [Cell], paint: Number?) {
  spec is_known = if paint is some(number) { old @deposits.has(number) } else { true }
  claim every cell: Cell {
    @wall.at(cell.x, cell.y)
      == if is_known and cells.has(cell) { paint } else { old @wall.at(cell.x, cell.y) }
  }

  claim every id: Number { @samples.has(id) == old @samples.has(id) }
  claim every id, was in old @samples {
    joins = is_known and was.deposit is none and cells.has(was.place)
    @samples.get(id) == if joins { Sample { ..was, deposit: paint } } else { was }
  }

  claim identical(self, Trench { ..old self, wall: @wall, samples: @samples })

  if paint is some(number) and not @deposits.has(number) { return }
  for cell in cells { @wall.paint(cell, paint) }
  for _, edit sample in @samples {
    if sample.deposit is none and cells.has(sample.place) { sample.deposit = paint }
  }
}

// What was said about the deposit goes with it. Its samples stay pinned, in no deposit.
pub fn Trench.remove_deposit(edit self, number: Number) {
  claim every other: Number {
    @deposits.get(other) == if other == number { none } else { old @deposits.get(other) }
  }

  claim every cell: Cell {
    was = old @wall.at(cell.x, cell.y)
    @wall.at(cell.x, cell.y) == if was == number { none } else { was }
  }

  claim @statements == old @statements.filter(it => it.first != number and it.second != number)
  claim @readings == old @readings.filter(it => it.first != number and it.second != number)
  claim every contact: Contact {
    is_its_own = contact.upper == number or contact.lower == number
    @corrections.get(contact) == if is_its_own { none } else { old @corrections.get(contact) }
  }

  claim are_handed_over(old @samples, @samples, number, none)
  claim @title == old @title

  @wall.repaint(number, none)
  hand_over(edit @samples, number, none)
  @statements.retain(it => it.first != number and it.second != number)
  @readings.retain(it => it.first != number and it.second != number)
  @corrections.retain((contact, _) => contact.upper != number and contact.lower != number)
  @deposits.retain((other, _) => other != number)
}

// Gives all of one deposit's samples to another, or leaves them in none.
fn hand_over(edit samples: Map<Number, Sample>, from: Number, to: Number?) {
  claim are_handed_over(old samples, samples, from, to)

  for _, edit sample in samples {
    if sample.deposit == from { sample.deposit = to }
  }
}

spec fn are_handed_over(
  was: Map<Number, Sample>,
  now: Map<Number, Sample>,
  from: Number,
  to: Number?,
) -> Bool {
  (every id: Number { now.has(id) == was.has(id) }) and every id, it in was {
    now.get(id) == if it.deposit == from { Sample { ..it, deposit: to } } else { it }
  }
}

// Returns false, and changes nothing, if the new number is taken or the old one isn't.
pub fn Trench.renumber(edit self, from: Number, to: Number) -> ignorable Bool {
  claim result == (old @deposits.has(from) and not old @deposits.has(to))
  claim result or identical(self, old self)
  claim if result { is_renumbered(old self, self, from, to) }

  if @deposits.has(to) { return false }
  deposit = @deposits.swap_remove(from) else return false
  @deposits[to] = deposit
  @wall.repaint(from, to)
  hand_over(edit @samples, from, to)
  @statements = @statements.map(it => Statement {
    first: exchanged(it.first, from, to),
    relation: it.relation,
    second: exchanged(it.second, from, to),
  })

  @readings = @readings.map(it => Reading {
    first: exchanged(it.first, from, to),
    verb: it.verb,
    second: exchanged(it.second, from, to),
  })

  var corrections = Map<Contact, Correction>()
  for contact, correction in @corrections {
    invariant every it: Contact {
      corrections.get(exchanged_in(it, from, to))
        == if _rest.has(it) { none } else { @corrections.get(it) }
    }

    upper = exchanged(contact.upper, from, to)
    corrections[Contact { upper, lower: exchanged(contact.lower, from, to) }] = correction
  }

  @corrections = corrections
  true
}

// The two records say the same things, except that one calls a deposit `from` and the other `to`.
spec fn is_renumbered(was: Trench, now: Trench, from: Number, to: Number) -> Bool {
  now.title == was.title
    and (every number: Number {
      now.deposits.get(exchanged(number, from, to)) == was.deposits.get(number)
    })
    and (every cell: Cell {
      paint = was.wall.at(cell.x, cell.y)
      now.wall.at(cell.x, cell.y) == if paint == from { some(to) } else { paint }
    })
    and are_handed_over(was.samples, now.samples, from, to)
    and now.statements.size == was.statements.size
    and (every at, it in was.statements {
      now.statements[at].first == exchanged(it.first, from, to)
        and now.statements[at].relation == it.relation
        and now.statements[at].second == exchanged(it.second, from, to)
    })
    and now.readings.size == was.readings.size
    and (every at, it in was.readings {
      now.readings[at].first == exchanged(it.first, from, to)
        and now.readings[at].verb == it.verb
        and now.readings[at].second == exchanged(it.second, from, to)
    })
    and every contact: Contact {
      now.corrections.get(exchanged_in(contact, from, to)) == was.corrections.get(contact)
    }
}

spec fn exchanged_in(contact: Contact, one: Number, other: Number) -> Contact {
  Contact {
    upper: exchanged(contact.upper, one, other),
    lower: exchanged(contact.lower, one, other),
  }
}

fn exchanged(number: Number, one: Number, other: Number) -> Number {
  claim if number == one { result == other }
  claim if number == other { result == one }
  claim if number != one and number != other { result == number }

  if number == one { other } else if number == other { one } else { number }
}

// With none, the contact counts as it's painted again.
pub fn Trench.correct(edit self, contact: Contact, correction: Correction?) {
  claim @corrections.get(contact) == correction
  claim every other: Contact {
    other == contact or @corrections.get(other) == old @corrections.get(other)
  }

  claim identical(self, Trench { ..old self, corrections: @corrections })

  if correction is some(given) {
    @corrections[contact] = given
  } else {
    @corrections.retain((other, _) => other != contact)
  }
}

pub fn Trench.reading_of(self, pair: Pair) -> Reading? {
  claim every it: Reading { (result == it) == (@readings.has(it) and it.pair() == pair) }

  @readings.first_where(it => it.pair() == pair)
}

// It takes the place of any reading that the pair had. It does nothing if a deposit is missing.
pub fn Trench.give_reading(edit self, reading: Reading) {
  claim @readings
    == if @deposits.has(reading.first) and @deposits.has(reading.second) {
      old @readings.filter(it => it.pair() != reading.pair()) + [reading]
    } else {
      old @readings
    }

  claim identical(self, Trench { ..old self, readings: @readings })

  if not @deposits.has(reading.first) or not @deposits.has(reading.second) { return }
  @withdraw_reading(reading.pair())
  @readings.push(reading)
}

pub fn Trench.withdraw_reading(edit self, pair: Pair) {
  claim @readings == old @readings.filter(it => it.pair() != pair)
  claim identical(self, Trench { ..old self, readings: @readings })

  @readings.retain(it => it.pair() != pair)
}

// "1 is the same as 2" can be said either way round, but "1 is later than 2" can't.
spec fn say_the_same(one: Statement, other: Statement) -> Bool {
  one == other
    or (one.relation == :same_as
      and other.relation == :same_as
      and (one.first, one.second) == (other.second, other.first))
}

pub fn Trench.has_stated(self, statement: Statement) -> Bool {
  claim result == any it in @statements { say_the_same(it, statement) }

  @statements.has(statement)
    or (statement.relation == :same_as and @statements.has(statement.swapped()))
}

// A statement is taken even if it closes a circle, since the mistake may be elsewhere.
pub fn Trench.state(edit self, statement: Statement) {
  spec is_taken = old @deposits.has(statement.first)
    and old @deposits.has(statement.second)
    and not old @has_stated(statement)

  claim @statements == if is_taken { old @statements + [statement] } else { old @statements }
  claim identical(self, Trench { ..old self, statements: @statements })

  are_known = @deposits.has(statement.first) and @deposits.has(statement.second)
  if are_known and not @has_stated(statement) { @statements.push(statement) }
}

pub fn Trench.withdraw(edit self, statement: Statement) {
  claim not @has_stated(statement)
  claim @statements == old @statements.filter(it => not say_the_same(it, statement))
  claim identical(self, Trench { ..old self, statements: @statements })

  @statements.retain(
    it => it != statement and (it.relation != :same_as or it != statement.swapped())
  )
}

// Reads a saved wall or a file. One that was edited by hand may repeat a statement.
pub fn from_text(text: Str) -> Trench? {
  claim (result is none) == (json.try_decode<Trench>(text) is none)
  claim if result is some(opened) and json.try_decode<Trench>(text) is some(written) {
    has_no_repeat(opened.statements)
      and identical(opened, Trench { ..written, statements: opened.statements })
      and every it: Statement { opened.has_stated(it) == written.has_stated(it) }
  }

  var record = try json.try_decode<Trench>(text)
  record.drop_repeats()
  record
}

fn Trench.drop_repeats(edit self) {
  claim has_no_repeat(@statements)
  claim every statement: Statement { @has_stated(statement) == old @has_stated(statement) }
  claim identical(self, Trench { ..old self, statements: @statements })

  var kept = Set<Statement>()
  for it in @statements {
    if it.relation != :same_as or not kept.has(it.swapped()) { kept.add(it) }
  }

  @statements = kept.keys()
}

spec fn has_no_repeat(statements: [Statement]) -> Bool {
  every at, it in statements {
    every earlier in statements[..at] { not say_the_same(earlier, it) }
  }
}

// Adds a sample, or describes one afresh.
pub fn Trench.put_sample(edit self, id: Number, sample: Sample) {
  require if sample.deposit is some(number) { @deposits.has(number) }
  claim @samples.get(id) == sample
  claim every other: Number {
    other == id or @samples.get(other) == old @samples.get(other)
  }

  claim identical(self, Trench { ..old self, samples: @samples })

  @samples[id] = sample
}

// Puts a sample's pin at a place, and gives the sample to whatever is painted there.
pub fn Trench.drop_pin(edit self, id: Number, place: Cell) {
  claim if old @samples.get(id) is some(was) {
    @samples.get(id) == Sample { ..was, place, deposit: @wall.under(place) }
  } else {
    not @samples.has(id)
  }

  claim every other: Number {
    other == id or @samples.get(other) == old @samples.get(other)
  }

  claim identical(self, Trench { ..old self, samples: @samples })

  sample = @samples.get(id) else return
  @samples[id] = Sample { ..sample, place, deposit: @wall.under(place) }
}

pub fn Trench.remove_sample(edit self, id: Number) {
  claim not @samples.has(id)
  claim every other: Number {
    other == id or @samples.get(other) == old @samples.get(other)
  }

  claim identical(self, Trench { ..old self, samples: @samples })

  @samples.retain((other, _) => other != id)
}
