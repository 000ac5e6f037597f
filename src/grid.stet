// The cells of a card. Column 0 is on the left, and row 0 is at the top.

pub const columns = 38
pub const rows = 18

pub type Column = Int where 0 <= it < columns
pub type Row = Int where 0 <= it < rows

pub data Cell { x: Column, y: Row }

pub table Direction | dx: Int | dy: Int {
  left              | -1      | 0
  right             | 1       | 0
  up                | 0       | -1
  down              | 0       | 1
}

// Returns none at the card's edge.
pub fn Cell.neighbor(self, direction: Direction) -> Cell? {
  claim if result is some(next) { are_adjacent(self, next) }
  claim (result is none) == match direction {
    :left => @x == 0
    :right => @x == columns - 1
    :up => @y == 0
    :down => @y == rows - 1
  }

  Cell { x: try Column.of(@x + direction.dx), y: try Row.of(@y + direction.dy) }
}

pub spec fn are_adjacent(a: Cell, b: Cell) -> Bool { (a.x - b.x).abs() + (a.y - b.y).abs() == 1 }
