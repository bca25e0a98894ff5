// The first of the two stages that give the diagram its lines. This finds which groups come
// directly after which, as if no deposit were left out. Nothing here is shown: excerpt.stet makes
// the lines.
import ./chains { Steps, has_chain, leads_within, one_fewer }
import ./links { Link }
import ./order { Order, is_implied, is_later }
import ./reduction
import ./sequence { are_together, head_of }
import ./wall { Number }

// The heads of two groups, one of which comes directly after the other.
pub data Succession { later: Number, earlier: Number }

fn succession_for(order: Order, link: Link) -> Succession {
  claim are_together(order.links, link.later, result.later)
  claim are_together(order.links, link.earlier, result.earlier)

  Succession { later: head_of(order, link.later), earlier: head_of(order, link.earlier) }
}

spec fn is_needed(links: [Link], link: Link) -> Bool {
  not has_chain(links, link.earlier, link.later) and not is_implied(links, link)
}

// Several links between the same two groups share one succession.
pub fn successions_of(order: Order) -> Set<Succession> {
  claim every succession in result {
    any link in order.links {
      is_needed(order.links, link) and succession == succession_for(order, link)
    }
  }

  claim every link in order.links {
    if is_needed(order.links, link) { result.has(succession_for(order, link)) }
  }

  claim are_successions_of(order, result.keys())

  prove every link in order.links {
    if is_needed(order.links, link) { is_direct(order, succession_for(order, link)) }
  } by {
    needed_links_are_direct(order, link)
  }

  Set.of(
    order.links.filter(link => order.role(link) == :direct).map(link => succession_for(order, link))
  )
}

pub spec fn are_successions_of(order: Order, successions: [Succession]) -> Bool {
  (every it in successions { is_direct(order, it) }) and every link in order.links {
    if is_needed(order.links, link) { successions.has(succession_for(order, link)) }
  }
}

// A succession runs from one head down to another, with no deposit between them.
pub spec fn is_direct(order: Order, succession: Succession) -> Bool {
  head_of(order, succession.later) == succession.later
    and head_of(order, succession.earlier) == succession.earlier
    and is_later(order.links, succession.later, succession.earlier)
    and every middle: Number {
      not (is_later(order.links, succession.later, middle)
        and is_later(order.links, middle, succession.earlier))
    }
}

proof fn needed_links_are_direct(order: Order, link: Link) {
  require order.links.has(link) and is_needed(order.links, link)
  claim is_direct(order, succession_for(order, link))

  succession = succession_for(order, link)
  chains.extends(order.links, link.later, link)
  sequence.stands_for(order.links, link.later, succession.later)
  sequence.stands_for(order.links, link.earlier, succession.earlier)
}

// A chain down to another group comes into it by one of the successions.
pub proof fn arrives_by_a_succession(
  order: Order,
  successions: [Succession],
  from: Number,
  to: Number,
) {
  require are_successions_of(order, successions)
  claim if is_later(order.links, from, to) { has_way_in(order, successions, from, to) }

  spec kept = order.links.filter(link => not is_implied(order.links, link))
  reduction.implied_links_add_no_order(order.links, kept, from, to)
  prove every steps: Steps {
    if leads_within(kept, from, to, steps) and is_later(order.links, from, to) {
      has_way_in(order, successions, from, to)
    }
  } by {
    follow(order, successions, kept, from, to, steps)
  }
}

pub spec fn has_way_in(order: Order, successions: [Succession], from: Number, to: Number) -> Bool {
  any it in successions {
    it.earlier == head_of(order, to) and has_chain(order.links, from, it.later)
  }
}

// Each link that's kept either stays inside a group, or gives a succession.
proof fn follow(
  order: Order,
  successions: [Succession],
  kept: [Link],
  from: Number,
  to: Number,
  steps: Steps,
) {
  require are_successions_of(order, successions) and leads_within(kept, from, to, steps)
  require every link in kept { order.links.has(link) and not is_implied(order.links, link) }
  claim if is_later(order.links, from, to) { has_way_in(order, successions, from, to) }
  decreases max(steps.count, 0)

  if from == to { return }

  prove every last in kept {
    if last.earlier == to
        and leads_within(kept, from, last.later, one_fewer(steps))
        and is_later(order.links, from, to) {
      has_way_in(order, successions, from, to)
    }
  } by {
    follow(order, successions, kept, from, last.later, one_fewer(steps))
    chains.more_links_keep_every_chain(kept, order.links)
    chains.extends(order.links, last.later, last)
    if has_chain(order.links, to, last.later) {
      sequence.heads_tell_groups_apart(order, last.later, to)
      sequence.stands_for(order.links, last.later, to)
    } else {
      // The link leaves its group and isn't implied, so it's needed.
      prove successions.has(succession_for(order, last))
      chains.joins(order.links, from, last.later, head_of(order, last.later))
    }
  }
}
