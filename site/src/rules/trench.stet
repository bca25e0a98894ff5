// Everything that the user has recorded about one wall. This is what's saved, and all else is
// worked out from it. The changes that can be made to it are in the folder trench, by subject.
import json { Json }
import ./boundaries { Pair }
import ./contacts { Contact }
import ./dating { Verdict }
import ./links { Correction, Reading, Statement }
import ./wall { Cell, Number, Wall }
import ./years { Range }

part trench/deposits, trench/remarks, trench/renumbering, trench/samples, trench/saving

// A deposit's kind and material have no effect on the order.
pub type Kind = layer | wall | pit
pub Kind is Json

pub type Material =
  | topsoil
  | loam
  | silt
  | clay
  | sand
  | gravel
  | ash
  | peat
  | refuse
  | mortar
  | stone
  | brick

pub Material is Json

pub data Deposit {
  name: Text = "",
  kind: Kind,
  material: Material,
  is_dug: Bool = false,
  is_left_out: Bool = false,
}

pub Deposit is Json

// A sample is bagged with its deposit's number, so that needn't be what's painted under its pin.
pub data Sample {
  name: Text,
  place: Cell,
  deposit: Number?,
  range: Range,
  verdict: Verdict = :trusted,
}

pub Sample is Json

pub type Trench {
  pub title: Text,
  pub readonly wall: Wall,
  pub readonly deposits: Map<Number, Deposit>,
  pub readonly corrections: Map<Contact, Correction>,
  pub readonly statements: List<Statement>,
  pub readonly samples: Map<Number, Sample>,
  pub readonly readings: List<Reading> = [],
}
  // The wall, the statements, the samples and the readings only name deposits that exist.
  claim every paint in @wall.cells {
    if paint is some(number) { @deposits.has(number) }
  }
  claim every it in @statements { @deposits.has(it.first) and @deposits.has(it.second) }
  claim every _, it in @samples {
    if it.deposit is some(number) { @deposits.has(number) }
  }
  claim every it in @readings { @deposits.has(it.first) and @deposits.has(it.second) }
  // A pair has one reading at most. A file couldn't be tested against `all_distinct` as it's read.
  // allow(slow-guard): each reading is given by hand, so there are few.
  claim every at, it in @readings {
    every earlier in 0..at { @readings[earlier].pair() != it.pair() }
  }
  // No painting, erasing or correcting takes a sample out of its deposit.
  claim every method except [put_sample, drop_pin, remove_sample, renumber, remove_deposit] {
    every id, was in old @samples { was.deposit is none or @samples.get(id) == was }
  }
  // Only these touch the samples at all, and each claims just how.
  claim every method except [put_sample, drop_pin, remove_sample, renumber, remove_deposit, paint] {
    @samples == old @samples
  }

pub fn Trench.new(title: Str) -> Trench {
  claim result.deposits.size == 0 and result.samples.size == 0
  claim result.corrections.size == 0 and result.statements.is_empty() and result.readings.is_empty()

  Trench {
    title,
    wall: Wall(),
    deposits: Map(),
    corrections: Map(),
    statements: [],
    samples: Map(),
    readings: [],
  }
}

// The number after the highest that's taken, or else the first gap. It's none if all are taken.
pub fn next_number(taken: [Number]) -> Number? {
  // A number that was in use would put a new sample or deposit in the place of an old one.
  claim if result is some(number) { not taken.has(number) }
  claim if result is none {
    every number: Number { taken.has(number) }
  }

  if Number.of((taken.max() else 0) + 1) is some(next) { return next }
  for number in 1..=9999 {
    if not taken.has(number) { return number }
  }

  none
}
