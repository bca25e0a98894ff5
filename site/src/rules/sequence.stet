// Gathers the deposits into groups, and finds the links that make a group circular. Every deposit
// counts here, even one that's left out of the diagram.
import ./chains { has_chain }
import ./links { Link }
import ./order { Order }
import ./wall { Number }

pub spec fn are_together(links: [Link], first: Number, second: Number) -> Bool {
  has_chain(links, first, second) and has_chain(links, second, first)
}

// Deposits that are the same, or that are caught in one circle, make a group. Its lowest number is
// its head.
pub fn head_of(order: Order, number: Number) -> Number {
  claim are_together(order.links, number, result)
  claim every other: Number {
    if are_together(order.links, number, other) { result <= other }
  }

  prove every other: Number {
    if other != number and are_together(order.links, number, other) {
      any link in order.links { link.later == other }
    }
  } by {
    chains.leaves_by_a_link(order.links, other, number)
  }

  var head = number
  for link in order.links {
    invariant are_together(order.links, number, head) and head <= number

    if link.later < head
        and order.reaches(number, link.later)
        and order.reaches(link.later, number) {
      head = link.later
    }
  }

  head
}

pub proof fn heads_tell_groups_apart(order: Order, first: Number, second: Number) {
  claim (head_of(order, first) == head_of(order, second))
    == are_together(order.links, first, second)

  (one, other) = (head_of(order, first), head_of(order, second))
  chains.joins(order.links, first, one, second)

  // If the two are together, each is together with the other's head, and so neither head is lower.
  chains.joins(order.links, first, second, other)
}

// Deposits that are together have chains to and from the same others.
pub proof fn stands_for(links: [Link], one: Number, other: Number) {
  require are_together(links, one, other)
  claim every third: Number {
    has_chain(links, one, third) == has_chain(links, other, third)
      and has_chain(links, third, one) == has_chain(links, third, other)
  }

  prove every third: Number {
    has_chain(links, one, third) == has_chain(links, other, third)
      and has_chain(links, third, one) == has_chain(links, third, other)
  } by {
    // The other three directions go the same way.
    chains.joins(links, one, other, third)
  }
}

// The links that make a group circular, or none if it isn't. They include any statement that two
// patches are the same, since that may be the mistake.
pub fn circle_links(order: Order, head: Number) -> List<Link> {
  spec is_circular = any link in order.links {
    link.source != :equated and is_inside(order.links, head, link)
  }

  claim every link: Link {
    result.has(link)
      == (is_circular and order.links.has(link) and is_inside(order.links, head, link))
  }

  inside = order.links.filter(
    link => order.standing(head, link.later) == :together
      and order.standing(head, link.earlier) == :together
  )
  if inside.any(link => link.source != :equated) { inside } else { [] }
}

spec fn is_inside(links: [Link], head: Number, link: Link) -> Bool {
  are_together(links, head, link.later) and are_together(links, head, link.earlier)
}

// Every link that leads back to where it began is among those of its group's circle.
pub proof fn no_circle_is_missed(order: Order, link: Link) {
  require order.links.has(link) and order.role(link) == :circular
  claim circle_links(order, head_of(order, link.later)).has(link)

  head = head_of(order, link.later)
  chains.extends(order.links, head, link)
  chains.joins(order.links, link.earlier, link.later, head)
}

// A statement that two patches are the same only counts if its group is circular for another
// reason.
pub fn is_in_a_circle(order: Order, link: Link) -> Bool {
  order.reaches(link.earlier, link.later)
    and (link.source != :equated or not circle_links(order, link.later).is_empty())
}

pub proof fn circles_list_their_own(order: Order, head: Number, link: Link) {
  require order.links.has(link)
  claim circle_links(order, head).has(link)
    == (is_in_a_circle(order, link) and head_of(order, link.later) == head_of(order, head))

  heads_tell_groups_apart(order, link.later, head)
  chains.has_empty_chain(order.links, link.later)
  chains.extends(order.links, link.later, link)
  if are_together(order.links, head, link.later) { stands_for(order.links, head, link.later) }
}

pub data Group { key head: Number, members: List<Number>, circle: List<Link> }

pub fn Group.is_circular(self) -> Bool { not @circle.is_empty() }

pub fn groups(order: Order, numbers: [Number]) -> List<Group> {
  // Each number is in the group that its head names.
  claim every number in numbers {
    any group in result {
      group.head == head_of(order, number) and group.members.has(number)
    }
  }

  claim every group in result {
    group.circle == circle_links(order, group.head)
      and every member in group.members { head_of(order, member) == group.head }
  }

  // It's in no other, and a group holds nothing else.
  claim result.all_distinct(group => group.head)
  claim every group in result {
    not group.members.is_empty() and every member in group.members { numbers.has(member) }
  }

  claim if numbers.all_distinct(number => number) {
    every group in result { group.members.all_distinct(member => member) }
  }

  by_head = numbers.sorted().group_by(number => head_of(order, number))
  prove every number in numbers {
    by_head.get(head_of(order, number)) is some(members) and members.has(number)
  }

  proof permutation_distinct(numbers, numbers.sorted(), number => number)
  prove every head, members in by_head {
    if numbers.all_distinct(number => number) { members.all_distinct(member => member) }
  } by {
    prove members == numbers.sorted().filter(number => head_of(order, number) == head)
  }

  by_head.map((head, members) => Group { head, members, circle: circle_links(order, head) })
}
