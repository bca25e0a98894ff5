import ./sketches { sketch }

fn lengths(painted: Wall) -> List<Text> {
  seen = survey_of(painted)
  seen.pairs().map(it => "{it.low} and {it.high}: {seen.edges_along(:boundary(it))}").sorted()
}

test "a boundary has every edge that a pair shares, over, under or at either side" {
  expect lengths(sketch(["111", "121", "111"])) == ["1 and 2: 4"]
  expect lengths(sketch(["111", "242", "343", "333"]))
    == ["1 and 2: 2", "1 and 4: 1", "2 and 3: 2", "2 and 4: 2", "3 and 4: 3"]
}

test "deposits don't touch at a corner or across a gap" {
  expect lengths(sketch(["1.", ".2"])) == [] and lengths(sketch(["1.2"])) == []
}

test "sides are read in the last row and column, and don't wrap round the edge" {
  var painted = Wall()
  painted.paint(Cell { x: columns - 2, y: rows - 1 }, 2)
  painted.paint(Cell { x: columns - 1, y: rows - 1 }, 1)
  painted.paint(Cell { x: columns - 1, y: 0 }, 3)
  painted.paint(Cell { x: 0, y: 1 }, 4)
  expect lengths(painted) == ["1 and 2: 1"]
}

test "a deposit caps another only if it lies over it for longer than they meet at the side" {
  one_over_two = Contact { upper: 1, lower: 2 }
  expect survey_of(sketch(["11111", "12221"])).caps(one_over_two)
  expect not survey_of(sketch(["1111", "1221"])).caps(one_over_two)
  expect not survey_of(sketch(["22", "11"])).caps(one_over_two)
}
