// Helpers that let a test write down a small wall or a few links.
import ./links { Link }
import ./trench { Deposit, Sample, Trench }
import ./wall { Cell, Number, Wall, columns, rows }
import ./years { Range, Year }

// Paints the top left corner of a wall. A digit is a deposit's number, and a dot is bare.
pub fn sketch(lines: [Str]) -> Wall {
  var painted = Wall()
  for y, line in lines {
    for x, mark in line.bytes {
      painted.paint(Cell { x, y }, Number.of(mark.to_digit(10) else 0))
    }
  }

  painted
}

// A record of that wall, with a deposit for each of its digits.
pub fn recorded(lines: [Str]) -> Trench {
  painted = sketch(lines)
  var record = Trench("Test")
  for y, line in lines {
    for x in 0..line.size {
      number = painted.at(x, y) else continue
      record.put_deposit(number, Deposit { kind: :layer, material: :silt })
      record.paint([Cell { x, y }], number)
    }
  }

  record
}

// Level layers across the whole wall, numbered from the top down. Each is given the row of its top.
pub fn level_layers(tops: [Int], first: Number = 1) -> Trench {
  var record = Trench("Layers")
  for at, top in tops {
    record.put_deposit(first + at, Deposit { kind: :layer, material: :silt })
    for y in top..rows {
      record.paint(List.filled_by(columns, x => Cell { x, y }), first + at)
    }
  }

  record
}

pub fn dug(take record: Trench, numbers: [Number]) -> Trench {
  for number in numbers {
    record.put_deposit(number, Deposit { ..record.deposits[number], is_dug: true })
  }

  record
}

pub fn leaving_out(take record: Trench, numbers: [Number]) -> Trench {
  for number in numbers {
    record.put_deposit(number, Deposit { ..record.deposits[number], is_left_out: true })
  }

  record
}

pub fn over(later: Number, earlier: Number) -> Link { Link { later, earlier, source: :painted } }

pub fn same(first: Number, second: Number) -> List<Link> {
  [
    Link { later: first, earlier: second, source: :equated },
    Link { later: second, earlier: first, source: :equated },
  ]
}

// Generated links have few deposits to choose from, so that they often form chains and circles.
pub const few = 7
pub type Few = Int where 1 <= it <= few

pub fn links_between(pairs: [(Few, Few)]) -> List<Link> {
  pairs.filter(pair => pair.0 != pair.1).map(pair => over(pair.0, pair.1))
}

pub fn sample(x: Int, y: Int, earliest: Year, latest: Year) -> Sample {
  Sample { name: "", place: Cell { x, y }, deposit: none, range: Range { earliest, latest } }
}

// The samples are numbered from 1, in the order given, and each is in the deposit under its pin.
pub fn pinned(take record: Trench, samples: [Sample]) -> Trench {
  for at, it in samples {
    record.put_sample(at + 1, Sample { ..it, deposit: record.wall.under(it.place) })
  }

  record
}
