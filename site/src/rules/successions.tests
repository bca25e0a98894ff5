import ./sketches { Few, few, links_between, over, same }

test "two patches of a deposit have one succession with each neighbor" {
  order = Order(same(5, 3) + [over(1, 3), over(1, 5), over(3, 9), over(5, 9), over(1, 9)])
  expect successions_of(order)
    == Set.of([Succession { later: 1, earlier: 3 }, Succession { later: 3, earlier: 9 }])
}

test "the successions give the whole order, and none of them can be spared" (
  pairs: List<(Few, Few)>,
) {
  order = Order(links_between(pairs))
  var kept = List<Link>()
  for it in successions_of(order) { kept.push(over(it.later, it.earlier)) }

  read_back = Order(kept)
  for a in 1..=few {
    for b in 1..=few {
      expect read_back.standing(head_of(order, a), head_of(order, b)) == order.standing(a, b)
    }
  }

  for link in kept {
    expect not Order(kept.filter(other => other != link)).reaches(link.later, link.earlier)
  }
}
