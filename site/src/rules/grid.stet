// The plot of ground that the dungeon is dug in, seen from the side. Row 0 is just under the grass.
import json { Json }

pub const column_count = 7
pub const row_count = 5
pub const cell_count = column_count * row_count

pub type Column = Int where 0 <= it < column_count
pub type Row = Int where 0 <= it < row_count

pub data Cell { column: Column, row: Row }
Cell is Json

// The stairs from the surface come down into this cell.
pub const lobby = Cell { column: 3, row: 0 }

pub table Side | across: Int | downward: Int | clockwise: Side | opposite: Side {
  up           | 0           | -1            | :right          | :down
  right        | 1           | 0             | :down           | :left
  down         | 0           | 1             | :left           | :up
  left         | -1          | 0             | :up             | :right
}

Side is Json

// Returns none at the edge of the plot.
pub fn Cell.neighbor(self, side: Side) -> Cell? {
  column = try Column.of(@column + side.across)
  row = try Row.of(@row + side.downward)
  Cell { column, row }
}

// Each cell has its own number, below `cell_count`. That limits a search that repeats no room.
pub spec fn Cell.number(self) -> Int { @row * column_count + @column }

// The name that the map's margins give it, such as "D1".
pub fn Cell.name(self) -> Text { "{column_letter(@column)}{@row + 1}" }

pub fn column_letter(column: Column) -> Text { "{Char(u8(column) + 'A')}" }

pub fn all_cells() -> List<Cell> {
  var cells = List<Cell>()
  for row in 0..row_count {
    for column in 0..column_count { cells.push(Cell { column, row }) }
  }

  cells
}

// The boundary between two cells. `first` is the one that's higher, or further left.
pub data Edge { first: Cell, second: Cell }
Edge is Json

pub fn Edge.between(a: Cell, b: Cell) -> Edge {
  is_in_order = a.row < b.row or (a.row == b.row and a.column <= b.column)
  if is_in_order { Edge { first: a, second: b } } else { Edge { first: b, second: a } }
}

pub fn Edge.touches(self, cell: Cell) -> Bool { cell == @first or cell == @second }

pub fn Edge.is_in_floor(self) -> Bool { @first.column == @second.column }

pub fn Edge.name(self) -> Text { "{@first.name()} and {@second.name()}" }

// An edge is the same from both of its sides, so a door can't be locked from just one.
pub proof fn edges_have_no_direction(a: Cell, b: Cell) {
  claim Edge.between(a, b) == Edge.between(b, a)
}

// A place on the map that something can be put in, or that a way can go through.
pub type Spot = room(Cell) | passage(Edge)
Spot is Json
