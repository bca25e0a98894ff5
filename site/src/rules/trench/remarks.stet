// The user's own word about the order: her corrections, her readings and her statements.
part of trench

// With none, the contact counts as it's painted again.
pub fn Trench.correct(edit self, contact: Contact, correction: Correction?) {
  claim @corrections.get(contact) == correction
  claim every other: Contact {
    other == contact or @corrections.get(other) == old @corrections.get(other)
  }

  claim identical(self, Trench { ..old self, corrections: @corrections })

  if correction is some(given) {
    @corrections[contact] = given
  } else {
    @corrections.retain((other, _) => other != contact)
  }
}

pub fn Trench.reading_of(self, pair: Pair) -> Reading? {
  claim every it: Reading { (result == it) == (@readings.has(it) and it.pair() == pair) }

  @readings.first_where(it => it.pair() == pair)
}

// It takes the place of any reading that the pair had. It does nothing if a deposit is missing.
pub fn Trench.give_reading(edit self, reading: Reading) {
  claim @readings
    == if @deposits.has(reading.first) and @deposits.has(reading.second) {
      old @readings.filter(it => it.pair() != reading.pair()) + [reading]
    } else {
      old @readings
    }

  claim identical(self, Trench { ..old self, readings: @readings })

  if not @deposits.has(reading.first) or not @deposits.has(reading.second) { return }
  @withdraw_reading(reading.pair())
  @readings.push(reading)
}

pub fn Trench.withdraw_reading(edit self, pair: Pair) {
  claim @readings == old @readings.filter(it => it.pair() != pair)
  claim identical(self, Trench { ..old self, readings: @readings })

  @readings.retain(it => it.pair() != pair)
}

// "1 is the same as 2" can be said either way round, but "1 is later than 2" can't.
spec fn say_the_same(one: Statement, other: Statement) -> Bool {
  one == other
    or (one.relation == :same_as
      and other.relation == :same_as
      and (one.first, one.second) == (other.second, other.first))
}

pub fn Trench.has_stated(self, statement: Statement) -> Bool {
  claim result == any it in @statements { say_the_same(it, statement) }

  @statements.has(statement)
    or (statement.relation == :same_as and @statements.has(statement.swapped()))
}

// A statement is taken even if it closes a circle, since the mistake may be elsewhere.
pub fn Trench.state(edit self, statement: Statement) {
  spec is_taken = old @deposits.has(statement.first)
    and old @deposits.has(statement.second)
    and not old @has_stated(statement)

  claim @statements == if is_taken { old @statements + [statement] } else { old @statements }
  claim identical(self, Trench { ..old self, statements: @statements })

  are_known = @deposits.has(statement.first) and @deposits.has(statement.second)
  if are_known and not @has_stated(statement) { @statements.push(statement) }
}

pub fn Trench.withdraw(edit self, statement: Statement) {
  claim not @has_stated(statement)
  claim @statements == old @statements.filter(it => not say_the_same(it, statement))
  claim identical(self, Trench { ..old self, statements: @statements })

  @statements.retain(
    it => it != statement and (it.relation != :same_as or it != statement.swapped())
  )
}
