// Proofs that the dating never misleads, said in terms of what may really have happened. None of
// this file runs.
import ./chains { Steps, has_chain, leads_within, one_fewer }
import ./dating { Find, find_conflicts, holds_up, limits_of }
import ./links { Link }
import ./order { Order }
import ./study { Study }
import ./wall { Number }
import ./years { Year }

// The year in which each deposit formed, at the index of its number.
pub spec data History { years: [Int] }

spec fn year_of(history: History, number: Number) -> Int { history.years.get(number) else 0 }

spec fn follows_links(history: History, links: [Link]) -> Bool {
  every link in links {
    year_of(history, link.later) >= year_of(history, link.earlier)
  }
}

spec fn agrees_with(history: History, find: Find) -> Bool {
  year = year_of(history, find.deposit)
  match find.verdict {
    :trusted => find.range.earliest <= year <= find.range.latest
    :residual => find.range.earliest <= year
    :intrusive => year <= find.range.latest
    :set_aside => true
  }
}

spec fn is_possible(history: History, links: [Link], finds: [Find]) -> Bool {
  follows_links(history, links) and every find in finds { agrees_with(history, find) }
}

// Narrowing never rules out a year in which a deposit could have formed.
pub proof fn no_possible_year_is_ruled_out(
  order: Order,
  finds: [Find],
  history: History,
  number: Number,
) {
  require is_possible(history, order.links, finds)

  spec limits = limits_of(order, finds, number)
  claim if limits.earliest() is some(earliest) { earliest <= year_of(history, number) }
  claim if limits.latest() is some(latest) { year_of(history, number) <= latest }

  if limits.floor is some(floor) { chains_go_back(history, order.links, number, floor.deposit) }
  if limits.ceiling is some(ceiling) {
    // The same argument runs upward, to the sample that sets the latest year.
    chains_go_back(history, order.links, ceiling.deposit, number)
  }
}

// No sample is accused while some history explains them all.
pub proof fn no_false_alarm(order: Order, finds: [Find], history: History) {
  require is_possible(history, order.links, finds)
  claim find_conflicts(order, finds).is_empty()

  if find_conflicts(order, finds).first() is some(conflict) {
    chains_go_back(history, order.links, conflict.older.deposit, conflict.younger.deposit)
  }
}

// When no conflict is reported, there's a history that explains every sample.
pub proof fn no_conflict_is_missed(order: Order, finds: [Find]) {
  require find_conflicts(order, finds).is_empty()
  claim any history: History { is_possible(history, order.links, finds) }

  soonest_is_possible(order, finds, 1, dawn)
}

// Nor could the dates be any narrower: each year that's left has such a history of its own.
pub proof fn every_year_left_is_possible(order: Order, finds: [Find], number: Number, year: Year) {
  require find_conflicts(order, finds).is_empty()

  spec limits = limits_of(order, finds, number)

  require (limits.earliest() else year) <= year <= (limits.latest() else year)

  claim any history: History {
    is_possible(history, order.links, finds) and year_of(history, number) == year
  }

  soonest_is_possible(order, finds, number, year)
  chains.has_empty_chain(order.links, number)
}

// A date with no question mark holds even if every disputed sample is wrong, and so is every link
// of every circle.
pub proof fn unmarked_dates_are_safe(found: Study, history: History, number: Number) {
  require not found.is_in_doubt(number)
  require follows_links(history, found.firm_order.links)
  require every find in found.finds { found.is_disputed(find.id) or agrees_with(history, find) }

  spec limits = found.limits(number)
  claim if limits.earliest() is some(earliest) { earliest <= year_of(history, number) }
  claim if limits.latest() is some(latest) { year_of(history, number) <= latest }

  no_possible_year_is_ruled_out(found.firm_order, found.firm_finds, history, number)
}

// No sample can be dated before this.
const dawn: Year = -4_000_000

// Each deposit forms as soon as its samples allow, except that `delayed` and all that's over it
// wait until `year`.
spec fn soonest(links: [Link], finds: [Find], delayed: Number, year: Year) -> History {
  claim every number: Number {
    year_of(result, number) == soonest_year(links, finds, delayed, year, number)
  }

  History {
    years: range_list(0, 10_000).map(at => if Number.of(at) is some(number) {
      soonest_year(links, finds, delayed, year, number)
    } else {
      0
    }),
  }
}

spec fn soonest_year(
  links: [Link],
  finds: [Find],
  delayed: Number,
  year: Year,
  number: Number,
) -> Int {
  spec start = if has_chain(links, number, delayed) { year } else { dawn }
  claim result >= start
  claim every find in finds {
    if holds_up(links, find, number) { result >= find.range.earliest }
  }

  claim result == start or any find in finds {
    holds_up(links, find, number) and result == find.range.earliest
  }

  last = finds.last() else return if has_chain(links, number, delayed) { year } else { dawn }
  rest = soonest_year(links, finds[..finds.size - 1], delayed, year, number)
  if holds_up(links, last, number) { max(rest, last.range.earliest) } else { rest }
}

proof fn soonest_is_possible(order: Order, finds: [Find], delayed: Number, year: Year) {
  require find_conflicts(order, finds).is_empty()
  require every find in finds {
    if find.verdict.sets_latest and has_chain(order.links, find.deposit, delayed) {
      year <= find.range.latest
    }
  }

  spec history = soonest(order.links, finds, delayed, year)
  claim is_possible(history, order.links, finds)

  prove every link in order.links {
    year_of(history, link.later) >= year_of(history, link.earlier)
  } by {
    chains.extends(order.links, link.later, link)
    prove every below: Number {
      if has_chain(order.links, link.earlier, below) { has_chain(order.links, link.later, below) }
    } by {
      chains.joins(order.links, link.later, link.earlier, below)
    }
  }

  prove every find in finds { agrees_with(history, find) } by {
    chains.has_empty_chain(order.links, find.deposit)
    prove every younger in finds {
      not find_conflicts(order, finds).has(dating.Conflict { older: find, younger })
    }
  }
}

proof fn chains_go_back(history: History, links: [Link], from: Number, to: Number) {
  require follows_links(history, links) and has_chain(links, from, to)
  claim year_of(history, from) >= year_of(history, to)

  prove every steps: Steps {
    if leads_within(links, from, to, steps) { year_of(history, from) >= year_of(history, to) }
  } by {
    steps_go_back(history, links, from, to, steps)
  }
}

proof fn steps_go_back(history: History, links: [Link], from: Number, to: Number, steps: Steps) {
  require follows_links(history, links)
  claim if leads_within(links, from, to, steps) { year_of(history, from) >= year_of(history, to) }
  decreases max(steps.count, 0)

  if steps.count > 0 {
    prove every link in links {
      if leads_within(links, from, link.later, one_fewer(steps)) {
        year_of(history, from) >= year_of(history, link.later)
      }
    } by {
      steps_go_back(history, links, from, link.later, one_fewer(steps))
    }
  }
}
