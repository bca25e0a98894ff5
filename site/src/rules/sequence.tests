import ./sketches { over, same }

test "two patches of a deposit are one group, and no circle" {
  order = Order(same(5, 3) + [over(1, 3), over(1, 5), over(3, 9), over(5, 9), over(1, 9)])
  expect groups(order, [9, 5, 3, 1]).map(group => group.members) == [[1], [3, 5], [9]]
  expect groups(order, [3, 5]).all(group => not group.is_circular())
}

test "a circle is given with the contacts and the statement that close it, and no others" {
  order = Order([over(1, 2), over(2, 3), over(3, 4), over(4, 5)] + same(2, 4))
  expect circle_links(order, 2) == [over(2, 3), over(3, 4)] + same(2, 4)
  expect circle_links(order, 1) == []
}
