// Proofs that the dating never misleads, said in terms of what may really have happened. None of
// this file runs.
import ./chains { Steps, has_chain, leads_within, one_fewer }
import ./dating { Find, find_conflicts, limits_of }
import ./links { Link }
import ./order { Order }
import ./wall { Number }

// The year in which each deposit formed.
pub type History = Map<Number, Int>

spec fn year_of(history: History, number: Number) -> Int { history.get(number) else 0 }

spec fn follows_links(history: History, links: [Link]) -> Bool {
  every link in links {
    year_of(history, link.later) >= year_of(history, link.earlier)
  }
}

spec fn agrees_with(history: History, find: Find) -> Bool {
  year = year_of(history, find.deposit)
  match find.verdict {
    :trusted => find.range.earliest <= year <= find.range.latest
    :residual => find.range.earliest <= year
    :intrusive => year <= find.range.latest
    :set_aside => true
  }
}

spec fn is_possible(history: History, links: [Link], finds: [Find]) -> Bool {
  follows_links(history, links) and every find in finds { agrees_with(history, find) }
}

// Narrowing never rules out a year in which a deposit could have formed.
pub proof fn no_possible_year_is_ruled_out(
  order: Order,
  finds: [Find],
  history: History,
  number: Number,
) {
  require is_possible(history, order.links, finds)

  spec limits = limits_of(order, finds, number)
  claim if limits.earliest() is some(earliest) { earliest <= year_of(history, number) }
  claim if limits.latest() is some(latest) { year_of(history, number) <= latest }

  if limits.floor is some(floor) { chains_go_back(history, order.links, number, floor.deposit) }
  if limits.ceiling is some(ceiling) {
    // The same argument runs upward, to the sample that sets the latest year.
    chains_go_back(history, order.links, ceiling.deposit, number)
  }
}

// No sample is accused while some history explains them all.
pub proof fn no_false_alarm(order: Order, finds: [Find], history: History) {
  require is_possible(history, order.links, finds)
  claim find_conflicts(order, finds).is_empty()

  if find_conflicts(order, finds).first() is some(conflict) {
    chains_go_back(history, order.links, conflict.older.deposit, conflict.younger.deposit)
  }
}

proof fn chains_go_back(history: History, links: [Link], from: Number, to: Number) {
  require follows_links(history, links) and has_chain(links, from, to)
  claim year_of(history, from) >= year_of(history, to)

  prove every steps: Steps {
    if leads_within(links, from, to, steps) { year_of(history, from) >= year_of(history, to) }
  } by {
    steps_go_back(history, links, from, to, steps)
  }
}

proof fn steps_go_back(history: History, links: [Link], from: Number, to: Number, steps: Steps) {
  require follows_links(history, links)
  claim if leads_within(links, from, to, steps) { year_of(history, from) >= year_of(history, to) }
  decreases max(steps.count, 0)

  if steps.count > 0 {
    prove every link in links {
      if leads_within(links, from, link.later, one_fewer(steps)) {
        year_of(history, from) >= year_of(history, link.later)
      }
    } by {
      steps_go_back(history, links, from, link.later, one_fewer(steps))
    }
  }
}
