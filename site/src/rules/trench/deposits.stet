// Adding, describing, painting and removing deposits.
part of trench

pub fn Trench.is_dug(self, number: Number) -> Bool {
  @deposits.get(number) is some(deposit) and deposit.is_dug
}

// Whether a deposit is left out of the diagram. It counts for everything else all the same.
pub fn Trench.is_left_out(self, number: Number) -> Bool {
  @deposits.get(number) is some(deposit) and deposit.is_left_out
}

pub fn Trench.put_all_back(edit self) {
  claim every number: Number {
    @deposits.get(number)
      == if old @deposits.get(number) is some(was) {
        some(Deposit { ..was, is_left_out: false })
      } else {
        none
      }
  }

  claim identical(self, Trench { ..old self, deposits: @deposits })

  for _, edit deposit in @deposits { deposit.is_left_out = false }
}

// Adds a deposit, or describes one afresh.
pub fn Trench.put_deposit(edit self, number: Number, deposit: Deposit) {
  claim @deposits.get(number) == deposit
  claim every other: Number {
    other == number or @deposits.get(other) == old @deposits.get(other)
  }

  claim identical(self, Trench { ..old self, deposits: @deposits })

  @deposits[number] = deposit
}

// Paints cells with a deposit, or leaves them bare. It does nothing if there's no such deposit.
// A sample that's in no deposit joins one that's painted under its pin.
pub fn Trench.paint(edit self, cells: [Cell], paint: Number?) {
  spec is_known = if paint is some(number) { old @deposits.has(number) } else { true }
  claim every cell: Cell {
    @wall.at(cell.x, cell.y)
      == if is_known and cells.has(cell) { paint } else { old @wall.at(cell.x, cell.y) }
  }

  claim every id: Number { @samples.has(id) == old @samples.has(id) }
  claim every id, was in old @samples {
    joins = is_known and was.deposit is none and cells.has(was.place)
    @samples.get(id) == if joins { Sample { ..was, deposit: paint } } else { was }
  }

  claim identical(self, Trench { ..old self, wall: @wall, samples: @samples })

  if paint is some(number) and not @deposits.has(number) { return }
  for cell in cells { @wall.paint(cell, paint) }
  for _, edit sample in @samples {
    if sample.deposit is none and cells.has(sample.place) { sample.deposit = paint }
  }
}

// What was said about the deposit goes with it. Its samples stay pinned, in no deposit.
pub fn Trench.remove_deposit(edit self, number: Number) {
  claim every other: Number {
    @deposits.get(other) == if other == number { none } else { old @deposits.get(other) }
  }

  claim every cell: Cell {
    was = old @wall.at(cell.x, cell.y)
    @wall.at(cell.x, cell.y) == if was == number { none } else { was }
  }

  claim @statements == old @statements.filter(it => it.first != number and it.second != number)
  claim @readings == old @readings.filter(it => it.first != number and it.second != number)
  claim every contact: Contact {
    is_its_own = contact.upper == number or contact.lower == number
    @corrections.get(contact) == if is_its_own { none } else { old @corrections.get(contact) }
  }

  claim are_handed_over(old @samples, @samples, number, none)
  claim @title == old @title

  @wall.repaint(number, none)
  hand_over(edit @samples, number, none)
  @statements.retain(it => it.first != number and it.second != number)
  @readings.retain(it => it.first != number and it.second != number)
  @corrections.retain((contact, _) => contact.upper != number and contact.lower != number)
  @deposits.retain((other, _) => other != number)
}
