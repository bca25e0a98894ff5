// Helpers that let a test draw a small wall in text.
import ./wall { Cell, Number, Wall }

// Paints the top left corner of a wall. A digit is a deposit's number, and a dot is bare.
pub fn sketch(lines: [Str]) -> Wall {
  var painted = Wall()
  for y, line in lines {
    for x, mark in line.bytes {
      painted.paint(Cell { x, y }, Number.of(mark.to_digit(10) else 0))
    }
  }

  painted
}
