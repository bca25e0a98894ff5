import ./sketches { Few, few, links_between, over, same }

test "two patches of a deposit are one group, with one line to each neighbor" {
  order = Order(same(5, 3) + [over(1, 3), over(1, 5), over(3, 9), over(5, 9), over(1, 9)])
  expect groups(order, [9, 5, 3, 1]).map(group => group.members) == [[1], [3, 5], [9]]
  expect groups(order, [3, 5]).all(group => group.circle.is_empty())
  expect lines_to_draw(order)
    == Set.of([Line { later: 1, earlier: 3 }, Line { later: 3, earlier: 9 }])
}

test "a circle is given with the contacts and the statement that close it, and no others" {
  order = Order([over(1, 2), over(2, 3), over(3, 4), over(4, 5)] + same(2, 4))
  expect circle_links(order, 2) == [over(2, 3), over(3, 4)] + same(2, 4)
  expect circle_links(order, 1) == []
}

test "the lines give the whole order, and none of them can be spared" (pairs: List<(Few, Few)>) {
  order = Order(links_between(pairs))
  var drawn = List<Link>()
  for line in lines_to_draw(order) { drawn.push(over(line.later, line.earlier)) }

  read_back = Order(drawn)
  for a in 1..=few {
    for b in 1..=few {
      expect read_back.standing(head_of(order, a), head_of(order, b)) == order.standing(a, b)
    }
  }

  for line in drawn {
    expect not Order(drawn.filter(other => other != line)).reaches(line.later, line.earlier)
  }
}
