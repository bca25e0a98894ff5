// The side of the trench, as a grid of small squares that each belong to one deposit or to none.
import json { Json }

// The wall is 4 m wide and 1.8 m high.
pub const columns = 160
pub const rows = 72
pub const cell_centimeters = 2.5

// The number that an archaeologist gives to a deposit.
pub type Number = Int where 1 <= it <= 9999, "Use a number from 1 to 9999."

pub type Column = Int where 0 <= it < columns
pub type Row = Int where 0 <= it < rows

// Rows count downward from the top of the wall.
pub data Cell { x: Column, y: Row }
pub Cell is Json

pub fn Cell.index(self) -> Int { @y * columns + @x }

pub type Wall { pub readonly cells: List<Number?> } where cells.size == columns * rows
pub Wall is Json

pub fn Wall.new() -> Wall {
  claim every paint in result.cells { paint is none }

  Wall { cells: List.filled(columns * rows, none) }
}

// The deposit that's painted at a place. It's none where the wall is bare, and off its edges.
pub fn Wall.at(self, x: Int, y: Int) -> Number? {
  claim if result is not none { 0 <= x < columns and 0 <= y < rows }
  claim every cell: Cell { (cell.x, cell.y) != (x, y) or result == @cells[cell.index()] }

  if 0 <= x < columns and 0 <= y < rows { @cells[y * columns + x] } else { none }
}

pub fn Wall.under(self, cell: Cell) -> Number? { @at(cell.x, cell.y) }

pub fn Wall.paint(edit self, cell: Cell, paint: Number?) {
  claim @at(cell.x, cell.y) == paint
  claim every x in 0..columns {
    every y in 0..rows { (x == cell.x and y == cell.y) or @at(x, y) == old @at(x, y) }
  }

  @cells[cell.index()] = paint
}

// Gives all of one deposit's cells to another, or leaves them bare.
pub fn Wall.repaint(edit self, number: Number, paint: Number?) {
  @cells = @cells.map(was => if was == number { paint } else { was })
}
