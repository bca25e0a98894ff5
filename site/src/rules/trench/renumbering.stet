// Giving a deposit a new number, wherever the record names it.
part of trench

// Returns false, and changes nothing, if the new number is taken or the old one isn't.
pub fn Trench.renumber(edit self, from: Number, to: Number) -> ignorable Bool {
  claim result == (old @deposits.has(from) and not old @deposits.has(to))
  claim result or identical(self, old self)
  claim if result { is_renumbered(old self, self, from, to) }

  if @deposits.has(to) { return false }
  deposit = @deposits.swap_remove(from) else return false
  @deposits[to] = deposit
  @wall.repaint(from, to)
  hand_over(edit @samples, from, to)
  @statements = @statements.map(it => Statement {
    first: exchanged(it.first, from, to),
    relation: it.relation,
    second: exchanged(it.second, from, to),
  })

  @readings = @readings.map(it => Reading {
    first: exchanged(it.first, from, to),
    verb: it.verb,
    second: exchanged(it.second, from, to),
  })

  var corrections = Map<Contact, Correction>()
  for contact, correction in @corrections {
    invariant every it: Contact {
      corrections.get(exchanged_in(it, from, to))
        == if _rest.has(it) { none } else { @corrections.get(it) }
    }

    upper = exchanged(contact.upper, from, to)
    corrections[Contact { upper, lower: exchanged(contact.lower, from, to) }] = correction
  }

  @corrections = corrections
  true
}

// The two records say the same things, except that one calls a deposit `from` and the other `to`.
spec fn is_renumbered(was: Trench, now: Trench, from: Number, to: Number) -> Bool {
  now.title == was.title
    and (every number: Number {
      now.deposits.get(exchanged(number, from, to)) == was.deposits.get(number)
    })
    and (every cell: Cell {
      paint = was.wall.at(cell.x, cell.y)
      now.wall.at(cell.x, cell.y) == if paint == from { some(to) } else { paint }
    })
    and are_handed_over(was.samples, now.samples, from, to)
    and now.statements.size == was.statements.size
    and (every at, it in was.statements {
      now.statements[at].first == exchanged(it.first, from, to)
        and now.statements[at].relation == it.relation
        and now.statements[at].second == exchanged(it.second, from, to)
    })
    and now.readings.size == was.readings.size
    and (every at, it in was.readings {
      now.readings[at].first == exchanged(it.first, from, to)
        and now.readings[at].verb == it.verb
        and now.readings[at].second == exchanged(it.second, from, to)
    })
    and every contact: Contact {
      now.corrections.get(exchanged_in(contact, from, to)) == was.corrections.get(contact)
    }
}

spec fn exchanged_in(contact: Contact, one: Number, other: Number) -> Contact {
  Contact {
    upper: exchanged(contact.upper, one, other),
    lower: exchanged(contact.lower, one, other),
  }
}

fn exchanged(number: Number, one: Number, other: Number) -> Number {
  claim if number == one { result == other }
  claim if number == other { result == one }
  claim if number != one and number != other { result == number }

  if number == one { other } else if number == other { one } else { number }
}
