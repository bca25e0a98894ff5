// Makes small records at random, for the tests that try many walls.
import random
import ./rules/contacts { Contact }
import ./rules/dating { Verdict }
import ./rules/links { Reading, Statement, Verb }
import ./rules/sketches { few, leaving_out }
import ./rules/trench { Deposit, Sample, Trench }
import ./rules/wall { Cell, Number }
import ./rules/years { Range }

// The paint fills a square of this many cells to a side, in the wall's corner.
pub const side = 4

// What a record may have besides paint, statements, corrections and samples.
pub type Extra = covered_pins | digs_and_readings | left_out

pub const nothing_dug: List<Extra> = [:covered_pins]
pub const nothing_left_out: List<Extra> = [:covered_pins, :digs_and_readings]
pub const every_extra: List<Extra> = [:covered_pins, :digs_and_readings, :left_out]

// Each extra draws its own numbers, so a seed gives the same record under whichever are added.
pub fn random_record(seed: Int, extras: [Extra]) -> Trench {
  var rng = random.new(seed), record = Trench("Random")
  paint_deposits(edit record, edit rng)
  state_and_correct(edit record, edit rng)
  pin_samples(edit record, edit rng)
  if extras.has(:covered_pins) { cover_pins(edit record, seed) }
  if extras.has(:digs_and_readings) { dig_and_read(edit record, seed + 1) }
  if extras.has(:left_out) { leave_out(edit record, seed + 2) }
  record
}

// Numbers mostly grow downward, or nearly every wall would be one large circle.
fn paint_deposits(edit record: Trench, edit rng: random.Rng) {
  for number in 1..=few {
    record.put_deposit(number, Deposit { kind: :layer, material: :silt })
  }

  for y in 0..side {
    for x in 0..side {
      paint = if rng.below(6) == 0 { rng.below(few + 1) } else { 2 * y + rng.below(2) }
      record.paint([Cell { x, y }], Number.of(paint))
    }
  }
}

fn state_and_correct(edit record: Trench, edit rng: random.Rng) {
  for _ in 0..rng.below(12) {
    (first, second) = (1 + rng.below(few), 1 + rng.below(few))
    if first == second { continue }
    match rng.below(10) {
      0 => record.state(Statement { first, relation: :later_than, second })
      1 | 2 => record.state(Statement { first, relation: :same_as, second })
      3 | 4 => record.correct(Contact { upper: first, lower: second }, :reversed)
      else => record.correct(Contact { upper: first, lower: second }, :set_aside)
    }
  }
}

// Years are few, so that samples often tie.
fn pin_samples(edit record: Trench, edit rng: random.Rng) {
  for id in 1..=rng.below(7) {
    place = Cell { x: rng.below(side), y: rng.below(side) }
    deposit = record.wall.at(place.x, place.y)
    earliest = 1 + rng.below(4)
    range = Range { earliest, latest: earliest + rng.below(3) }
    verdict = if rng.below(3) == 0 { Verdict.all[rng.below(4)] } else { Verdict.trusted }
    record.put_sample(id, Sample { name: "", place, deposit, range, verdict })
  }
}

// Paints over a few of the pins, or rubs out what's under them.
fn cover_pins(edit record: Trench, seed: Int) {
  var rng = random.new(seed)
  for sample in record.samples.values() {
    if rng.below(4) == 0 { record.paint([sample.place], Number.of(rng.below(few + 1))) }
  }
}

// A pair that's given a reading may not touch.
fn dig_and_read(edit record: Trench, seed: Int) {
  var rng = random.new(seed)
  for number in 1..=few {
    record.put_deposit(number, Deposit { kind: :layer, material: :silt, is_dug: rng.below(3) == 0 })
  }

  for _ in 0..rng.below(9) {
    (first, second) = (1 + rng.below(few), 1 + rng.below(few))
    if first != second {
      record.give_reading(Reading { first, verb: Verb.all[rng.below(4)], second })
    }
  }
}

fn leave_out(edit record: Trench, seed: Int) {
  var rng = random.new(seed), numbers = List<Number>()
  for number in 1..=few {
    if rng.below(3) == 0 { numbers.push(number) }
  }

  record = leaving_out(record, numbers)
}
