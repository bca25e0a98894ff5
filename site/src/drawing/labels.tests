import ../examples
import ../rules/sketches { sketch }

test "every patch of the example is labeled, inside itself and clear of the pins" {
  record = examples.mill_lane()
  pins = record.samples.values().map(sample => sample.place)
  placed = place_labels(record.wall, pins)
  expect placed.all(it => record.wall.at(it.place.x, it.place.y) == it.number)
  expect not placed.any(it => is_near_a_pin(pins, it.place))
  expect Set.of(placed.map(it => it.number)).size == 14
}

test "a speck is labeled only if its deposit has nothing larger" {
  expect place_labels(sketch(["1.111.2"]), []).map(it => (it.number, it.place.x))
    == [(1, 3), (2, 6)]
}
