import ./sketches { sketch }

fn lengths(painted: Wall) -> List<Text> {
  find_contacts(painted).map((it, cells) => "{it.upper} over {it.lower}: {cells.size}").sorted()
}

test "a pit lies over each layer that its sloping side cuts" {
  painted = sketch(["11111", "24442", "33433", "33333"])
  expect lengths(painted) == ["1 over 2: 2", "1 over 4: 3", "2 over 3: 2", "4 over 3: 3"]
}

test "deposits that meet at a side, at a corner or across a gap have no contact" {
  expect lengths(sketch(["12", "12"])) == []
  expect lengths(sketch(["1.", ".2"])) == []
  expect lengths(sketch(["1", ".", "2"])) == []
}

test "a lens has a contact each way with the layer round it" {
  expect lengths(sketch(["111", "121", "111"])) == ["1 over 2: 1", "2 over 1: 1"]
}

test "contacts are read in the last row and column, and don't wrap round the edge" {
  var painted = Wall()
  painted.paint(Cell { x: columns - 1, y: rows - 2 }, 1)
  painted.paint(Cell { x: columns - 1, y: rows - 1 }, 2)
  painted.paint(Cell { x: 0, y: rows - 1 }, 3)
  expect lengths(painted) == ["1 over 2: 1"]
}
