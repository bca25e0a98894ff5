import ../rules/sketches { Few, few }

fn node(head: Number, wall_x: F64 = 0.0) -> Node {
  Node { head, width: 60.0 + 10.0 * F64(head), height: 30.0 + 4.0 * F64(head % 3), wall_x }
}

fn are_apart(a: Frame, b: Frame) -> Bool {
  a.x + a.width < b.x or b.x + b.width < a.x or a.y + a.height < b.y or b.y + b.height < a.y
}

test "an empty diagram has no size" {
  expect lay_out([], []) == Layout { frames: [], routes: [], width: 0.0, height: 0.0 }
}

test "deposits that are side by side on the wall keep their sides" {
  lines = [Line { later: 1, earlier: 2 }, Line { later: 1, earlier: 3 }]
  frames = lay_out([node(1), node(2, wall_x: 0.9), node(3, wall_x: 0.1)], lines).frames
  expect frames[2].x < frames[1].x
}

test "boxes are apart, and each line runs down from its own box to its own" (
  pairs: List<(Few, Few)>,
) {
  var lines = List<Line>()
  for (a, b) in pairs {
    if a != b {
      lines.push_unique(Line { later: max(a, b), earlier: min(a, b) })
    }
  }

  placed = lay_out(List.filled_by(few, at => node(at + 1)), lines)

  for frame in placed.frames {
    expect frame.x >= -0.01 and frame.x + frame.width <= placed.width + 0.01
    expect frame.y >= 0.0 and frame.y + frame.height <= placed.height
    expect placed.frames.all(other => other == frame or are_apart(frame, other))
  }

  expect placed.routes.map(route => route.line) == lines
  for route in placed.routes {
    (from, to) = (placed.frames[route.line.later - 1], placed.frames[route.line.earlier - 1])
    expect from.y + from.height < to.y

    numbers = route.path
      .replace("M", "")
      .replace("V", "")
      .replace("C", "")
      .words()
      .list()
      .filter_map(word => word.to_float())
    expect (numbers[0] - from.x - from.width / 2.0).abs() < 0.1
      and numbers[1] == from.y + from.height
    expect (numbers[numbers.size - 3] - to.x - to.width / 2.0).abs() < 0.1
      and numbers.last() == to.y
  }
}
