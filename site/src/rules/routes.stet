// Finds a short chain to show as the reason for an order. Nothing is decided by it.
import ./links { Link }
import ./wall { Number }

// Returns no links if the two are the same deposit, or if no chain joins them.
pub fn shortest_chain(links: [Link], from: Number, to: Number) -> List<Link> {
  var arrivals = Map<Number, Link>(), waiting = Deque<Number>()
  waiting.push_back(from)
  while waiting.pop_front() is some(number) {
    for link in links {
      if link.later != number or link.earlier == from or arrivals.has(link.earlier) { continue }
      arrivals[link.earlier] = link
      waiting.push_back(link.earlier)
    }
  }

  var chain = List<Link>(), reached = to
  while arrivals.get(reached) is some(link) {
    chain.push(link)
    reached = link.later
  }

  chain.reversed()
}

// The shortest way round a circle that begins with one of its links.
pub fn way_round(circle: [Link], first: Link) -> List<Link> {
  [first] + shortest_chain(circle, first.earlier, first.later)
}
