// A proof that the order can be reduced to the links that no others imply. None of this file runs.
import ./chains { Steps, has_chain, leads_within, one_fewer }
import ./links { Link }
import ./order { is_implied, is_later }
import ./wall { Number }

// Wherever the links make a chain, so do just those that aren't implied.
pub proof fn implied_links_add_no_order(links: [Link], kept: [Link], from: Number, to: Number) {
  require keeps_what_is_needed(links, kept)
  claim if has_chain(links, from, to) { has_chain(kept, from, to) }

  prove every steps: Steps {
    if leads_within(links, from, to, steps) { has_chain(kept, from, to) }
  } by {
    follow(links, kept, from, to, steps)
  }
}

// A link is kept if it's inside a group, or if no deposit comes between its ends.
spec fn keeps_what_is_needed(links: [Link], kept: [Link]) -> Bool {
  every link in links { is_implied(links, link) or kept.has(link) }
}

spec fn is_on_the_way(links: [Link], from: Number, to: Number, number: Int) -> Bool {
  Number.of(number) is some(it) and has_chain(links, from, it) and has_chain(links, it, to)
}

// How many of the deposits that are numbered under `limit` are on a chain between two others.
pub spec fn span(links: [Link], from: Number, to: Number, limit: Int) -> Int {
  decreases max(limit, 0)
  claim result >= 0

  if limit <= 0 { return 0 }
  span(links, from, to, limit - 1) + if is_on_the_way(links, from, to, limit - 1) { 1 } else { 0 }
}

pub const all_numbers = 10_000

// A part of a chain has no larger a span, and has a smaller one if it stops short of either end.
pub proof fn span_shrinks(
  links: [Link],
  from: Number,
  to: Number,
  start: Number,
  end: Number,
  limit: Int,
) {
  require has_chain(links, from, start) and has_chain(links, end, to) and has_chain(links, from, to)
  claim span(links, start, end, limit) <= span(links, from, to, limit)
  claim if (from < limit and not has_chain(links, start, from))
      or (to < limit and not has_chain(links, to, end)) {
    span(links, start, end, limit) < span(links, from, to, limit)
  }

  decreases max(limit, 0)

  if limit <= 0 { return }
  span_shrinks(links, from, to, start, end, limit - 1)
  if Number.of(limit - 1) is some(number) {
    chains.has_empty_chain(links, number)
    chains.joins(links, from, start, number)
  }
}

// An implied link gives way to the two chains through the deposit between its ends. Each of those
// has a smaller span, so this can't go on for ever.
proof fn follow(links: [Link], kept: [Link], from: Number, to: Number, steps: Steps) {
  require keeps_what_is_needed(links, kept) and leads_within(links, from, to, steps)
  claim has_chain(kept, from, to)
  decreases (span(links, from, to, all_numbers), max(steps.count, 0))

  if from == to { return }

  prove every last in links {
    if last.earlier == to and leads_within(links, from, last.later, one_fewer(steps)) {
      has_chain(kept, from, to)
    }
  } by {
    chains.extends(links, last.later, last)
    follow(links, kept, from, last.later, one_fewer(steps))
    if kept.has(last) {
      // A last link that was kept finishes the chain. Otherwise some deposit is between its ends.
      chains.extends(kept, from, last)
    }

    prove every middle: Number {
      if is_later(links, last.later, middle) and is_later(links, middle, to) {
        has_chain(kept, from, to)
      }
    } by {
      chains.joins(links, from, last.later, middle)
      span_shrinks(links, from, to, from, middle, all_numbers)
      span_shrinks(links, from, to, middle, to, all_numbers)
      prove every some_steps: Steps {
        if leads_within(links, from, middle, some_steps) { has_chain(kept, from, middle) }
      } by {
        follow(links, kept, from, middle, some_steps)
      }

      prove every some_steps: Steps {
        if leads_within(links, middle, to, some_steps) { has_chain(kept, middle, to) }
      } by {
        follow(links, kept, middle, to, some_steps)
      }

      // The two halves meet at that deposit.
      chains.joins(kept, from, middle, to)
    }
  }
}
