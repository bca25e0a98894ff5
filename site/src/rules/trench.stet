// Everything that the user has recorded about one wall. This is what's saved, and all else is
// worked out from it.
import json { Json }
import ./contacts { Contact }
import ./dating { Verdict }
import ./links { Correction, Statement }
import ./wall { Cell, Number, Wall }
import ./years { Range }

// A deposit's kind and material only change how it's drawn.
pub type Kind = layer | wall | pit
pub Kind is Json

pub type Material =
  | topsoil
  | loam
  | silt
  | clay
  | sand
  | gravel
  | ash
  | peat
  | refuse
  | mortar
  | stone
  | brick

pub Material is Json

pub data Deposit { name: Text = "", kind: Kind, material: Material }
pub Deposit is Json

// A sample belongs to whichever deposit is painted under its pin.
pub data Sample { name: Text, place: Cell, range: Range, verdict: Verdict = :trusted }
pub Sample is Json

pub type Trench {
  pub title: Text,
  pub readonly wall: Wall,
  pub readonly deposits: Map<Number, Deposit>,
  pub readonly corrections: Map<Contact, Correction>,
  pub readonly statements: List<Statement>,
  pub readonly samples: Map<Number, Sample>,
}
  // The wall and the statements only name deposits that exist.
  claim every paint in @wall.cells {
    if paint is some(number) { @deposits.has(number) }
  }
  claim every it in @statements { @deposits.has(it.first) and @deposits.has(it.second) }
  // No painting or correcting takes a sample away, or changes its dates or its verdict.
  claim every method except [put_sample, remove_sample] { @samples == old @samples }

pub Trench is Json

pub fn Trench.new(title: Str) -> Trench {
  Trench {
    title,
    wall: Wall(),
    deposits: Map(),
    corrections: Map(),
    statements: [],
    samples: Map(),
  }
}

// The number after the highest that's taken, or else the first gap. It's none if all are taken.
pub fn next_number(taken: [Number]) -> Number? {
  if Number.of((taken.max() else 0) + 1) is some(next) { return next }
  for number in 1..=9999 {
    if not taken.has(number) { return number }
  }

  none
}

// Adds a deposit, or describes one afresh.
pub fn Trench.put_deposit(edit self, number: Number, deposit: Deposit) {
  @deposits[number] = deposit
}

// Paints cells with a deposit, or leaves them bare. It does nothing if there's no such deposit.
pub fn Trench.paint(edit self, cells: [Cell], paint: Number?) {
  if paint is some(number) and not @deposits.has(number) { return }
  for cell in cells { @wall.paint(cell, paint) }
}

// What was said about the deposit goes with it. Its samples stay pinned to the bare wall.
pub fn Trench.remove_deposit(edit self, number: Number) {
  @wall.repaint(number, none)
  @statements.retain(it => it.first != number and it.second != number)
  @corrections.retain((contact, _) => contact.upper != number and contact.lower != number)
  @deposits.retain((other, _) => other != number)
}

// Returns false, and changes nothing, if the new number is taken or the old one isn't.
pub fn Trench.renumber(edit self, from: Number, to: Number) -> ignorable Bool {
  claim result == (old @deposits.has(from) and not old @deposits.has(to))
  claim result or identical(self, old self)

  if @deposits.has(to) { return false }
  deposit = @deposits.swap_remove(from) else return false
  @deposits[to] = deposit
  @wall.repaint(from, to)
  @statements = @statements.map(it => Statement {
    first: exchanged(it.first, from, to),
    relation: it.relation,
    second: exchanged(it.second, from, to),
  })

  var corrections = Map<Contact, Correction>()
  for contact, correction in @corrections {
    upper = exchanged(contact.upper, from, to)
    corrections[Contact { upper, lower: exchanged(contact.lower, from, to) }] = correction
  }

  @corrections = corrections
  true
}

fn exchanged(number: Number, one: Number, other: Number) -> Number {
  if number == one { other } else if number == other { one } else { number }
}

// With none, the contact counts as it's painted again.
pub fn Trench.correct(edit self, contact: Contact, correction: Correction?) {
  claim @corrections.get(contact) == correction

  if correction is some(given) {
    @corrections[contact] = given
  } else {
    @corrections.retain((other, _) => other != contact)
  }
}

pub fn Trench.has_stated(self, statement: Statement) -> Bool {
  @statements.has(statement)
    or (statement.relation == :same_as and @statements.has(statement.swapped()))
}

// A statement is taken even if it closes a circle, since the mistake may be elsewhere.
pub fn Trench.state(edit self, statement: Statement) {
  are_known = @deposits.has(statement.first) and @deposits.has(statement.second)
  if are_known and not @has_stated(statement) { @statements.push(statement) }
}

pub fn Trench.withdraw(edit self, statement: Statement) {
  claim not @has_stated(statement)

  @statements.retain(
    it => it != statement and (it.relation != :same_as or it != statement.swapped())
  )
}

// Adds a sample, or describes one afresh.
pub fn Trench.put_sample(edit self, id: Number, sample: Sample) {
  claim every other, kept in old @samples { other == id or @samples.get(other) == kept }

  @samples[id] = sample
}

pub fn Trench.remove_sample(edit self, id: Number) {
  claim every other, kept in old @samples { other == id or @samples.get(other) == kept }

  @samples.retain((other, _) => other != id)
}
