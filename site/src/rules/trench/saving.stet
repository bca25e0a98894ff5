// How a record is saved and read back, in today's format and in the first.
part of trench

pub Trench is Json {
  is_saved = true
  version = 2
  fn upgrade(take old: TrenchV1) -> Trench { upgraded(old) }
}

// Reads a saved wall or a file. One that was edited by hand may repeat a statement.
pub fn from_text(text: Str) -> Trench? {
  claim (result is none) == (json.try_decode<Trench>(text) is none)
  claim if result is some(opened) and json.try_decode<Trench>(text) is some(written) {
    has_no_repeat(opened.statements)
      and identical(opened, Trench { ..written, statements: opened.statements })
      and every it: Statement { opened.has_stated(it) == written.has_stated(it) }
  }

  var record = try json.try_decode<Trench>(text)
  record.drop_repeats()
  record
}

fn Trench.drop_repeats(edit self) {
  claim has_no_repeat(@statements)
  claim every statement: Statement { @has_stated(statement) == old @has_stated(statement) }
  claim identical(self, Trench { ..old self, statements: @statements })

  var kept = Set<Statement>()
  for it in @statements {
    if it.relation != :same_as or not kept.has(it.swapped()) { kept.add(it) }
  }

  @statements = kept.keys()
}

spec fn has_no_repeat(statements: [Statement]) -> Bool {
  every at, it in statements {
    every earlier in statements[..at] { not say_the_same(earlier, it) }
  }
}

// In the first version, a sample belonged to whatever was painted under its pin.
data SampleV1 { name: Text, place: Cell, range: Range, verdict: Verdict = :trusted }
pub SampleV1 is Json

data TrenchV1 {
  title: Text,
  wall: Wall,
  deposits: Map<Number, Deposit>,
  corrections: Map<Contact, Correction>,
  statements: List<Statement>,
  samples: Map<Number, SampleV1>,
}
  where wall.cells.all(paint => if paint is some(number) { deposits.has(number) } else { true })
    and statements.all(it => deposits.has(it.first) and deposits.has(it.second))

pub TrenchV1 is Json

fn upgraded(was: TrenchV1) -> Trench {
  claim (result.title, result.wall, result.deposits) == (was.title, was.wall, was.deposits)
  claim (result.corrections, result.statements) == (was.corrections, was.statements)
  claim result.readings.is_empty()
  claim every id: Number { result.samples.has(id) == was.samples.has(id) }
  claim every id, it in was.samples {
    result.samples.get(id) is some(now)
      and (now.name, now.place, now.range, now.verdict) == (it.name, it.place, it.range, it.verdict)
      and now.deposit == was.wall.under(it.place)
  }

  var samples = Map<Number, Sample>()
  for id, it in was.samples {
    samples[id] = Sample {
      name: it.name,
      place: it.place,
      deposit: was.wall.under(it.place),
      range: it.range,
      verdict: it.verdict,
    }
  }

  Trench {
    title: was.title,
    wall: was.wall,
    deposits: was.deposits,
    corrections: was.corrections,
    statements: was.statements,
    samples,
    readings: [],
  }
}
