// Writes records as earlier builds of the page did, and checks that they're read back whole.
import json { Json }
import ./random_records { nothing_dug, nothing_left_out, random_record }
import ./rules/contacts { Contact }
import ./rules/dating { Verdict }
import ./rules/links { Correction, Reading, Statement }
import ./rules/trench { Kind, Material, Trench }
import ./rules/wall { Cell, Number, Wall }
import ./rules/years { Range }

// Each format is named for the change that ended it.
pub table OlderFormat          | has_version: Bool | has_sample_deposits: Bool | has_digging: Bool {
  before_samples_kept_deposits | false             | false                     | false
  before_digging               | true              | true                      | false
  before_leaving_out           | true              | true                      | true
}

// A field that's none isn't written, so these serve for all of the formats.
data OlderDeposit { name: Text, kind: Kind, material: Material, is_dug: Bool? }
OlderDeposit is Json

data OlderSample { name: Text, place: Cell, deposit: Number?, range: Range, verdict: Verdict }
OlderSample is Json

data OlderTrench {
  version: Int?,
  title: Text,
  wall: Wall,
  deposits: Map<Number, OlderDeposit>,
  corrections: Map<Contact, Correction>,
  statements: List<Statement>,
  samples: Map<Number, OlderSample>,
  readings: List<Reading>?,
}

OlderTrench is Json { version as "stet_version" }

// Whatever the format had no place for is dropped.
pub fn older_text(record: Trench, format: OlderFormat) -> Text {
  var deposits = Map<Number, OlderDeposit>(), samples = Map<Number, OlderSample>()
  for number, it in record.deposits {
    is_dug = if format.has_digging { some(it.is_dug) } else { none }
    deposits[number] = OlderDeposit { name: it.name, kind: it.kind, material: it.material, is_dug }
  }

  for id, it in record.samples {
    deposit = if format.has_sample_deposits { it.deposit } else { none }
    samples[id] = OlderSample {
      name: it.name,
      place: it.place,
      deposit,
      range: it.range,
      verdict: it.verdict,
    }
  }

  json.encode(OlderTrench {
    version: if format.has_version { some(2) } else { none },
    title: record.title,
    wall: record.wall,
    deposits,
    corrections: record.corrections,
    statements: record.statements,
    samples,
    readings: if format.has_digging { some(record.readings) } else { none },
  })
}

test "a wall that was saved before samples kept their deposits opens as it was" (seed: u32) {
  record = random_record(seed, [])
  expect json.try_decode<Trench>(older_text(record, :before_samples_kept_deposits)) == record
}

test "a wall that was saved before deposits could be dug opens as it was" (seed: u32) {
  record = random_record(seed, nothing_dug)
  expect json.try_decode<Trench>(older_text(record, :before_digging)) == record
}

test "a wall that was saved before deposits could be left out opens as it was" (seed: u32) {
  record = random_record(seed, nothing_left_out)
  expect json.try_decode<Trench>(older_text(record, :before_leaving_out)) == record
}
