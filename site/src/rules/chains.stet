// Follows links from one deposit to the next. `has_chain` is what the order means, and the search
// here is proved to agree with it.
import ./links { Link }
import ./wall { Number }

// In a `spec data`, a count has no upper limit.
pub spec data Steps { count: Int }

// Whether at most `steps` links lead back in time from one deposit to another.
pub spec fn leads_within(links: [Link], from: Number, to: Number, steps: Steps) -> Bool {
  decreases max(steps.count, 0)

  if from == to { return true }
  steps.count > 0 and any link in links {
    link.earlier == to and leads_within(links, from, link.later, one_fewer(steps))
  }
}

pub spec fn one_fewer(steps: Steps) -> Steps { Steps { count: steps.count - 1 } }

// Every deposit has a chain of no links to itself.
pub spec fn has_chain(links: [Link], from: Number, to: Number) -> Bool {
  any steps: Steps { leads_within(links, from, to, steps) }
}

// No link leads out of the set.
spec fn is_closed(links: [Link], found: Set<Number>) -> Bool {
  every link in links {
    if found.has(link.later) { found.has(link.earlier) }
  }
}

// Returns `start` and every deposit that a chain leads to from it.
pub fn chained_from(links: [Link], start: Number) -> Set<Number> {
  claim every number: Number { result.has(number) == has_chain(links, start, number) }
  claim terminates

  var found = Set<Number>()
  found.add(start)
  proof has_empty_chain(links, start)
  loop {
    invariant found.has(start) and every number in found { has_chain(links, start, number) }
    decreases 10_000 - found.size

    // Each pass but the last adds a deposit, and there are only so many numbers.
    proof pigeonhole_in_range(found.keys(), number => number, 1, 10_000)
    var has_grown = false
    for at, link in links {
      invariant has_grown or is_closed(links[..at], found)

      if found.has(link.later) and not found.has(link.earlier) {
        proof extends(links, start, link)
        found.add(link.earlier)
        has_grown = true
      }
    }

    if not has_grown {
      prove every number: Number {
        every steps: Steps {
          if leads_within(links, start, number, steps) { found.has(number) }
        }
      } by {
        stays_inside(links, found, start, number, steps)
      }

      return found
    }
  }
}

proof fn stays_inside(
  links: [Link],
  found: Set<Number>,
  start: Number,
  number: Number,
  steps: Steps,
) {
  require is_closed(links, found) and found.has(start)
  claim if leads_within(links, start, number, steps) { found.has(number) }
  decreases max(steps.count, 0)

  if steps.count > 0 {
    prove every link in links {
      if leads_within(links, start, link.later, one_fewer(steps)) { found.has(link.later) }
    } by {
      stays_inside(links, found, start, link.later, one_fewer(steps))
    }
  }
}

pub proof fn has_empty_chain(links: [Link], number: Number) {
  claim has_chain(links, number, number)
}

// A chain can go on by any link from where it ends.
pub proof fn extends(links: [Link], start: Number, link: Link) {
  require links.has(link)
  claim if has_chain(links, start, link.later) { has_chain(links, start, link.earlier) }

  prove every steps: Steps {
    if leads_within(links, start, link.later, steps) { has_chain(links, start, link.earlier) }
  } by {
    prove leads_within(links, start, link.earlier, Steps { count: max(steps.count, 0) + 1 })
  }
}

// Two chains that meet make one.
pub proof fn joins(links: [Link], from: Number, middle: Number, to: Number) {
  claim if has_chain(links, from, middle) and has_chain(links, middle, to) {
    has_chain(links, from, to)
  }

  if has_chain(links, from, middle) {
    prove every steps: Steps {
      if leads_within(links, middle, to, steps) { has_chain(links, from, to) }
    } by {
      joins_within(links, from, middle, to, steps)
    }
  }
}

pub proof fn all_join(links: [Link]) {
  claim every from: Number {
    every middle: Number {
      every to: Number {
        if has_chain(links, from, middle) and has_chain(links, middle, to) {
          has_chain(links, from, to)
        }
      }
    }
  }

  prove every from: Number {
    every middle: Number {
      every to: Number {
        if has_chain(links, from, middle) and has_chain(links, middle, to) {
          has_chain(links, from, to)
        }
      }
    }
  } by {
    joins(links, from, middle, to)
  }
}

proof fn joins_within(links: [Link], from: Number, middle: Number, to: Number, steps: Steps) {
  require has_chain(links, from, middle)
  claim if leads_within(links, middle, to, steps) { has_chain(links, from, to) }
  decreases max(steps.count, 0)

  if steps.count > 0 {
    prove every link in links {
      if leads_within(links, middle, link.later, one_fewer(steps)) {
        has_chain(links, from, link.earlier)
      }
    } by {
      joins_within(links, from, middle, link.later, one_fewer(steps))
      extends(links, from, link)
    }
  }
}

// A chain between two deposits has to leave the first by some link.
pub proof fn leaves_by_a_link(links: [Link], from: Number, to: Number) {
  claim if from != to and has_chain(links, from, to) {
    any link in links { link.later == from }
  }

  if every link in links { link.later != from } {
    prove every steps: Steps {
      if leads_within(links, from, to, steps) { from == to }
    } by {
      goes_nowhere(links, from, to, steps)
    }
  }
}

proof fn goes_nowhere(links: [Link], from: Number, to: Number, steps: Steps) {
  require every link in links { link.later != from }
  claim if leads_within(links, from, to, steps) { from == to }
  decreases max(steps.count, 0)

  if steps.count > 0 {
    prove every link in links { not leads_within(links, from, link.later, one_fewer(steps)) } by {
      goes_nowhere(links, from, link.later, one_fewer(steps))
    }
  }
}

// Links that each stand for a chain of others lead nowhere that those others don't.
pub proof fn shortcuts_add_no_chain(shortcuts: [Link], links: [Link], from: Number, to: Number) {
  require every it in shortcuts { has_chain(links, it.later, it.earlier) }
  claim if has_chain(shortcuts, from, to) { has_chain(links, from, to) }

  prove every steps: Steps {
    if leads_within(shortcuts, from, to, steps) { has_chain(links, from, to) }
  } by {
    expands(shortcuts, links, from, to, steps)
  }
}

proof fn expands(shortcuts: [Link], links: [Link], from: Number, to: Number, steps: Steps) {
  require every it in shortcuts { has_chain(links, it.later, it.earlier) }
  claim if leads_within(shortcuts, from, to, steps) { has_chain(links, from, to) }
  decreases max(steps.count, 0)

  if steps.count > 0 {
    prove every it in shortcuts {
      if leads_within(shortcuts, from, it.later, one_fewer(steps)) {
        has_chain(links, from, it.earlier)
      }
    } by {
      expands(shortcuts, links, from, it.later, one_fewer(steps))
      joins(links, from, it.later, it.earlier)
    }
  }
}

// Adding links breaks no chain.
pub proof fn more_links_keep_every_chain(fewer: [Link], links: [Link]) {
  require every link in fewer { links.has(link) }
  claim every from: Number {
    every to: Number {
      if has_chain(fewer, from, to) { has_chain(links, from, to) }
    }
  }

  prove every from: Number {
    every to: Number {
      if has_chain(fewer, from, to) { has_chain(links, from, to) }
    }
  } by {
    shortcuts_add_no_chain(fewer, links, from, to)
  }
}
