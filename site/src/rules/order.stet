// The order of the deposits: what's later than what, which links go round in a circle, and which
// are already implied by others.
import ./chains { has_chain }
import ./links { Link }
import ./wall { Number }

pub type Order { pub readonly links: List<Link>, reach: Map<Number, Set<Number>> }
  claim every link in @links { @reach.has(link.later) }
  claim every from, found in @reach {
    every to: Number { found.has(to) == has_chain(@links, from, to) }
  }

pub fn Order.new(links: [Link]) -> Order {
  claim result.links == links

  var reach = Map<Number, Set<Number>>()
  for link in links {
    if not reach.has(link.later) { reach[link.later] = chains.chained_from(links, link.later) }
  }

  Order { links: links.list(), reach }
}

// Whether `from` is known to be no earlier than `to`.
pub fn Order.reaches(self, from: Number, to: Number) -> Bool {
  claim result == has_chain(@links, from, to)

  proof chains.leaves_by_a_link(@links, from, to)
  if @reach.get(from) is some(found) { found.has(to) } else { from == to }
}

// Deposits are `together` if they're the same deposit, or are caught in the same circle.
pub type Standing = later | earlier | together | unordered

pub fn Order.standing(self, first: Number, second: Number) -> Standing {
  spec is_over = has_chain(@links, first, second)
  spec is_under = has_chain(@links, second, first)
  claim (result == :unordered) == (not is_over and not is_under)
  claim (result == :later) == is_later(@links, first, second)
  claim (result == :earlier) == is_later(@links, second, first)

  match (@reaches(first, second), @reaches(second, first)) {
    (true, true) => :together
    (true, false) => :later
    (false, true) => :earlier
    (false, false) => :unordered
  }
}

pub spec fn is_later(links: [Link], first: Number, second: Number) -> Bool {
  has_chain(links, first, second) and not has_chain(links, second, first)
}

// Whether a third deposit comes between the two ends of a link.
pub spec fn is_implied(links: [Link], link: Link) -> Bool {
  any middle: Number {
    is_later(links, link.later, middle) and is_later(links, middle, link.earlier)
  }
}

// What a link adds to the order of all the deposits. It's `direct` if no deposit comes between its
// ends, and `joining` if it makes two patches into one deposit.
pub type Role = direct | implied | circular | joining

pub fn Order.role(self, link: Link) -> Role {
  spec leads_back = has_chain(@links, link.earlier, link.later)
  claim (result == :circular) == (leads_back and link.source != :equated)
  claim (result == :direct) == (not leads_back and not is_implied(@links, link))
  claim (result == :implied) == (not leads_back and is_implied(@links, link))

  if @reaches(link.earlier, link.later) {
    return if link.source == :equated { :joining } else { :circular }
  }

  if @between(link) is none { :direct } else { :implied }
}

// A deposit that comes between the two ends of a link, and so makes the link needless. One that's
// left out of the diagram doesn't.
pub fn Order.between(self, link: Link, left_out: [Number] = []) -> Number? {
  claim (result is none) == every middle: Number {
    left_out.has(middle)
      or not (is_later(@links, link.later, middle) and is_later(@links, middle, link.earlier))
  }

  claim if result is some(middle) {
    is_later(@links, link.later, middle)
      and is_later(@links, middle, link.earlier)
      and not left_out.has(middle)
  }

  prove every middle: Number {
    if is_later(@links, middle, link.earlier) { @reach.has(middle) }
  } by {
    chains.leaves_by_a_link(@links, middle, link.earlier)
  }

  for middle, _ in @reach {
    if @standing(link.later, middle) == :later
        and @standing(middle, link.earlier) == :later
        and not left_out.has(middle) {
      return middle
    }
  }

  none
}
