import ./sketches { Few, few, links_between, over, same }

fn roles(links: [Link]) -> List<Role> {
  order = Order(links)
  links.map(link => order.role(link))
}

test "a link that skips over a deposit is implied, however long the way round" {
  links = [over(1, 2), over(2, 3), over(3, 4), over(1, 4)]
  expect roles(links) == [:direct, :direct, :direct, :implied]
}

test "two deposits between the same layers stay unordered" {
  order = Order([over(1, 2), over(1, 3), over(2, 4), over(3, 4)])
  expect order.standing(2, 3) == :unordered and order.standing(2, 9) == :unordered
  expect order.standing(1, 4) == :later and order.standing(4, 1) == :earlier
}

test "only the links on a circle are circular" {
  links = [over(1, 2), over(2, 3), over(3, 4), over(4, 2), over(4, 5)]
  expect roles(links) == [:direct, :circular, :circular, :circular, :direct]
}

test "a chain runs through two patches of the same deposit" {
  links = same(2, 3) + [over(1, 2), over(3, 4), over(1, 4)]
  expect roles(links) == [:joining, :joining, :direct, :direct, :implied]
}

test "a deposit can't be the same as one that it lies over" {
  expect roles(same(1, 2) + [over(1, 2)]) == [:joining, :joining, :circular]
}

test "the order agrees with Warshall's algorithm" (pairs: List<(Few, Few)>) {
  var reaches = List.filled_by(few + 1, a => List.filled_by(few + 1, b => a == b))
  for pair in pairs { reaches[pair.0][pair.1] = true }
  for via in 1..=few {
    for a in 1..=few {
      for b in 1..=few {
        if reaches[a][via] and reaches[via][b] { reaches[a][b] = true }
      }
    }
  }

  order = Order(links_between(pairs))
  for a in 1..=few {
    for b in 1..=few { expect order.reaches(a, b) == reaches[a][b] }
  }
}
