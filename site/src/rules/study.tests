import ./sketches { pinned, recorded, sample }
import ./wall { Cell }

// A spot is one of the four cells in the wall's corner.
type Spot = Int where 0 <= it < 4
type Paint = Int where 1 <= it <= 3

test "no painting or erasing changes the deposit that a sample dates" (
  pins: List<Spot>,
  strokes: List<(List<Spot>, Paint?)>,
) {
  var record = pinned(recorded(["12", "3."]), pins.map(at => sample(at % 2, at / 2, 100, 200)))
  for (spots, paint) in strokes {
    before = Study(record)
    record.paint(spots.map(at => Cell { x: at % 2, y: at / 2 }), paint.map(it => Number(it)))
    after = Study(record)
    expect before.finds.all(find => after.finds.has(find))
  }
}

test "samples in no deposit are listed after those whose pins are on another" {
  pins = [sample(5, 5, 100, 200), sample(0, 0, 100, 200), sample(1, 0, 100, 200)]
  var record = pinned(recorded(["12"]), pins)
  record.paint([Cell { x: 1, y: 0 }], 1)
  expect Study(record).misplaced == [3, 1]
}
