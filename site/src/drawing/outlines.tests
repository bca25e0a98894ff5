import ../rules/sketches { sketch }

// Reads a path back, and tests a point against it by the even-odd rule, as a browser does.
fn covers(path: Str, x: F64, y: F64) -> Bool {
  var is_inside = false
  for ring in path.split('M') {
    points = ring.replace("Z", "").trim().split('L').list().filter_map(read_point)
    for at, from in points {
      to = points[(at + 1) % points.size]
      if (from.y <= y) != (to.y <= y)
          and x < from.x + (to.x - from.x) * (y - from.y) / (to.y - from.y) {
        is_inside = not is_inside
      }
    }
  }

  is_inside
}

fn read_point(text: Str) -> Point? {
  (x, y) = text.cut(' ')
  Point { x: try x.to_float(), y: try (try y).to_float() }
}

type Mark = Int where 0 <= it <= 3

test "the middle of each cell is drawn in its own deposit, and in no other" (
  marks: [[Mark; 6]; 5],
) {
  lines = marks.map(line => line.map(mark => "{mark}").join(""))
  painted = sketch(lines.map(line => line[..]))
  traced = trace_outlines(painted)
  for y in 0..6 {
    for x in 0..7 {
      drawn = traced.filter(it => covers(it.path, (F64(x) + 0.5) * scale, (F64(y) + 0.5) * scale))
      expect drawn.size <= 1 and drawn.first()?.number == painted.at(x, y)
    }
  }
}
