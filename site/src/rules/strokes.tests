import math { pi }
import ./sketches { sketch }

// Paints a 9 with the stroke, and returns as much of the wall as was sketched.
fn after(lines: [Str], shape: Shape, path: [(F64, F64)]) -> List<Text> {
  var painted = sketch(lines)
  for cell in covered_cells(painted, shape, path.map(it => Point { x: it.0, y: it.1 })) {
    painted.paint(cell, 9)
  }

  List.filled_by(
    lines.size,
    y => List
      .filled_by(lines[y].size, x => if painted.at(x, y) is some(number) {
        "{number}"
      } else {
        "."
      })
      .join(""),
  )
}

test "a layer settles on what's there, and passes by a wall" {
  expect after(["..2...", "..2...", "1.2..1", "111111"], :layer, [(0.5, 1.5), (5.5, 1.5)])
    == ["..2...", "992999", "192991", "111111"]
}

test "a layer that's drawn inside a deposit takes its lower part" {
  expect after(["111", "111", "111", "222"], :layer, [(0.5, 1.5), (2.5, 1.5)])
    == ["111", "999", "999", "222"]
}

test "a layer that ends near an edge is carried to it, but not from further off" {
  expect after(["........"], :layer, [(4.5, 0.5), (6.5, 0.5)]) == ["9999999."]
  expect after(["........"], :layer, [(5.5, 0.5), (6.5, 0.5)]) == [".....99."]
  expect covered_cells(Wall(), :layer, [Point { x: 155.5, y: 71.5 }]).map(cell => cell.x)
    == [155, 156, 157, 158, 159]
}

test "an outline is closed and filled, over whatever was there" {
  expect after(["11111", "22222", "33333"], :outline, [(0.0, 0.0), (2.5, 3.0), (5.0, 0.0)])
    == ["99999", "29992", "33933"]
}

type Twelfths = Int where 0 <= it <= 24

test "an outline fills what's drawn round, wherever it starts and however far it runs on" (
  center: Cell,
  start: Twelfths,
  overshoot: Twelfths,
  is_clockwise: Bool,
) {
  (hub, radius) = (middle(center), 12.0)
  path = List.filled_by(12 + overshoot + 1, step => {
    angle = F64(start + if is_clockwise { step } else { -step }) * pi / 6.0
    Point { x: hub.x + radius * angle.cos(), y: hub.y + radius * angle.sin() }
  })

  covered = Set.of(covered_cells(Wall(), :outline, path))
  for y in 0..rows {
    for x in 0..columns {
      cell = Cell { x, y }
      reach = distance(hub, middle(cell))
      if reach < radius - 1.0 { expect covered.has(cell) }
      if reach > radius + 1.0 { expect not covered.has(cell) }
    }
  }
}

test "a block can be dragged from any corner" {
  expect after(["....", "....", "...."], :block, [(2.5, 2.5), (9.0, 9.0), (1.5, 1.5)])
    == ["....", ".99.", ".99."]
}

test "a fast brush leaves no gaps" {
  expect after([".......", "......."], :brush(0.75), [(0.5, 0.5), (5.5, 0.5)])
    == ["999999.", "......."]
}

test "a stroke may wander off the wall" {
  shape = each(Shape.layer, Shape.outline, Shape.block, Shape.brush(3.0))
  path = [Point { x: 80.0, y: 30.0 }, Point { x: -900.0, y: -50.0 }, Point { x: 700.0, y: 400.0 }]
  expect not covered_cells(Wall(), shape, path).is_empty()
}

type Edge = left | right | bottom

// A place beyond an edge, and out of the brush's reach.
fn beyond(edge: Edge, offset: Cell) -> Point {
  (along, out) = (middle(offset), 4.0 + F64(offset.y))
  match edge {
    :left => Point { x: -out, y: along.x }
    :right => Point { x: F64(columns) + out, y: along.x }
    :bottom => Point { x: along.x, y: F64(rows) + out }
  }
}

test "what's drawn beside the wall or under it paints nothing, with any tool" (
  edge: Edge,
  first: Cell,
  rest: List<Cell>,
) {
  path = ([first] + rest).map(offset => beyond(edge, offset))
  for shape in [Shape.layer, Shape.outline, Shape.block, Shape.brush(3.0)] {
    expect covered_cells(Wall(), shape, path) == []
  }
}

test "once a layer's line has left the wall, it doesn't matter where it goes" (
  start: Cell,
  edge: Edge,
  exit: Cell,
  rest: List<Cell>,
) {
  line = [middle(start), beyond(edge, exit)]
  longer = line + rest.map(offset => beyond(edge, offset))
  expect covered_cells(Wall(), :layer, longer).size == covered_cells(Wall(), :layer, line).size
}
