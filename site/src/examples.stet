// Two invented trenches, painted with the same tools that the user has.
import math { pi }
import ./rules/links { Statement }
import ./rules/strokes { Point, Shape, covered_cells }
import ./rules/trench { Deposit, Material, Sample, Trench }
import ./rules/wall { Cell, Number }
import ./rules/years { Range, Year }

// A Roman building and its yard. One sherd is too old for its place, and a pit cuts the yard in
// two.
pub fn mill_lane() -> Trench {
  var it = Trench("Mill Lane, north face")
  lay(edit it, 14, "River gravel", :gravel, [(0, 62), (40, 65), (90, 62), (160, 66)])
  lay(edit it, 13, "Buried turf", :peat, [(0, 53), (35, 55), (85, 53), (125, 55), (160, 57)])
  it.put_deposit(12, Deposit { name: "Stone wall", kind: :wall, material: :stone })
  draw(edit it, 12, :block, [(57, 50), (78, 58)])
  draw(edit it, 12, :block, [(61, 26), (74, 50)])
  lay(edit it, 11, "Yard, east patch", :sand, [(118, 47), (140, 46), (160, 48)])
  lay(edit it, 10, "Yard, west patch", :sand, [(74, 45), (96, 46), (117, 47)])
  lay(edit it, 9, "Midden", :silt, [(74, 33), (88, 36), (112, 43), (116, 47)])
  lay(edit it, 8, "Clay make-up", :clay, [(0, 44), (30, 46), (62, 45)])
  lay(edit it, 7, "Mortar floor", :mortar, [(0, 38), (30, 40), (62, 39)])
  lay(edit it, 6, "Burnt layer", :ash, [(0, 32), (24, 33), (62, 30)])
  lay(edit it, 5, "Fallen tile", :brick, [(0, 24), (30, 23), (66, 19), (110, 26), (160, 29)])
  dig(edit it, 4, "Posthole", :silt, [(10, 23), (13, 34), (17, 37), (21, 35), (25, 23)])
  dig(edit it, 3, "Rubbish pit", :refuse, [
    (99, 24), (106, 49), (112, 58), (119, 61), (126, 58), (131, 49), (138, 27),
  ])
  lay(edit it, 2, "Ploughsoil", :loam, [
    (0, 15), (28, 13), (62, 10), (100, 15), (128, 18), (160, 16),
  ])
  lay(edit it, 1, "Topsoil", :topsoil, [(0, 7), (28, 5), (60, 3), (104, 7), (134, 9), (160, 7)])
  for pit in [3, 4] {
    it.put_deposit(pit, Deposit { ..it.deposits[pit], is_dug: true })
  }

  it.state(Statement { first: 10, relation: :same_as, second: 11 })

  pin(edit it, "Hazelnut shell", 34, 60, -170, 60)
  pin(edit it, "Iron Age sherd", 44, 51, -450, -250)
  pin(edit it, "Charcoal in mortar", 68, 44, 20, 210)
  pin(edit it, "Coin of Hadrian", 30, 44, 117, 138)
  pin(edit it, "Charred grain", 48, 36, 120, 390)
  pin(edit it, "Hen bone", 148, 39, 210, 340)
  pin(edit it, "Oyster shell", 146, 52, 80, 420)
  pin(edit it, "Glazed jug", 120, 49, 1180, 1350)
  it
}

// A storage pit that widens downward, so that the ground it was dug into seems to lie over it.
// It isn't marked as dug, so that there's a circle to show.
pub fn bell_pit() -> Trench {
  var it = Trench("Barrow Field, bell pit")
  lay(edit it, 6, "Chalk", :mortar, [(0, 44), (70, 46), (160, 43)])
  lay(edit it, 5, "Clay with flints", :clay, [(0, 23), (60, 22), (160, 25)])
  dig(edit it, 4, "Pit fill", :silt, [
    (63, 21), (68, 30), (56, 38), (58, 56), (82, 62), (98, 55), (100, 38), (92, 31), (99, 22),
  ])
  dig(edit it, 3, "Hearth", :ash, [(118, 23), (126, 31), (138, 31), (146, 24)])
  lay(edit it, 2, "Hillwash", :loam, [(0, 12), (70, 13), (160, 17)])
  lay(edit it, 1, "Turf", :topsoil, [(0, 4), (80, 6), (160, 9)])

  pin(edit it, "Spelt grain", 80, 54, -400, -200)
  pin(edit it, "Oak charcoal", 138, 29, -760, -410)
  pin(edit it, "Brooch", 36, 19, -50, 70)
  it
}

fn lay(edit record: Trench, number: Number, name: Str, material: Material, line: [(F64, F64)]) {
  record.put_deposit(number, Deposit { name, kind: :layer, material })
  record.paint(covered_cells(record.wall, :layer, curved(line)), number)
}

fn dig(edit record: Trench, number: Number, name: Str, material: Material, edge: [(F64, F64)]) {
  record.put_deposit(number, Deposit { name, kind: :pit, material })
  draw(edit record, number, :outline, edge)
}

fn draw(edit record: Trench, number: Number, shape: Shape, path: [(F64, F64)]) {
  record.paint(covered_cells(record.wall, shape, path.map(((x, y)) => Point { x, y })), number)
}

// Eases from each height to the next, as soil lies.
fn curved(line: [(F64, F64)]) -> List<Point> {
  var points = List<Point>()
  for at in 1..line.size {
    (from, to) = (line[at - 1], line[at])
    for step in 0..=10 {
      part = F64(step) / 10.0
      eased = (1.0 - (part * pi).cos()) / 2.0
      points.push(Point { x: from.0 + (to.0 - from.0) * part, y: from.1 + (to.1 - from.1) * eased })
    }
  }

  points
}

fn pin(edit record: Trench, name: Str, x: Int, y: Int, earliest: Year, latest: Year) {
  record.put_sample(record.samples.size + 1, Sample {
    name,
    place: Cell { x, y },
    deposit: record.wall.at(x, y),
    range: Range { earliest, latest },
  })
}
