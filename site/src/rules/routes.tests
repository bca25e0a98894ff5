import ./order { Order }
import ./sketches { Few, links_between, over }

test "the way round a circle takes the short cut" {
  circle = [over(1, 2), over(2, 3), over(3, 4), over(4, 1), over(2, 4)]
  expect way_round(circle, over(1, 2)) == [over(1, 2), over(2, 4), over(4, 1)]
}

test "a chain is found whenever there is one, and is made of real links" (
  pairs: List<(Few, Few)>,
  from: Few,
  to: Few,
) {
  links = links_between(pairs)
  var reached = from
  for link in shortest_chain(links, from, to) {
    expect links.has(link) and link.later == reached
    reached = link.earlier
  }

  expect (reached == to) == Order(links).reaches(from, to)
}
