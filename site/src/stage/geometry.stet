// Where things are on the map, in the units of its SVG.
import ../rules/grid { Cell, Edge, Side, column_count, lobby, row_count }
import ../rules/keys { Emblem, Keys }

pub const cell_width = 120.0
pub const cell_height = 100.0
pub const margin = 30.0
pub const ground = 112.0

pub const map_width: F64 = F64(column_count) * cell_width + 2.0 * margin
pub const map_height: F64 = ground + F64(row_count) * cell_height + margin

// These measure a room from the top left corner of its cell. A side passage runs from the lintel
// to the floor, and a shaft is in the middle.
pub const left_wall = 11.0
pub const right_wall = 109.0
pub const ceiling = 14.0
pub const floor = 88.0
pub const lintel = 44.0
pub const shaft_left = 46.0
pub const shaft_right = 74.0

pub data Point { x: F64, y: F64 }

pub fn Point.shifted(self, x: F64, y: F64) -> Point { Point { x: @x + x, y: @y + y } }

pub fn Point.toward(self, other: Point, fraction: F64) -> Point {
  @shifted((other.x - @x) * fraction, (other.y - @y) * fraction)
}

pub fn Point.distance_to(self, other: Point) -> F64 { (other.x - @x).hypot(other.y - @y) }

pub fn Point.translation(self) -> Text { "translate({@x.to_fixed(1)} {@y.to_fixed(1)})" }

pub fn corner_of(cell: Cell) -> Point {
  Point { x: margin + F64(cell.column) * cell_width, y: ground + F64(cell.row) * cell_height }
}

pub fn middle_of(cell: Cell) -> Point {
  corner_of(cell).shifted(cell_width / 2.0, cell_height / 2.0)
}

// Where someone stands in a room.
pub fn footing_in(cell: Cell) -> Point { corner_of(cell).shifted(cell_width / 2.0, floor) }

// Where a room's drain, key or chest is.
pub fn alcove_in(cell: Cell) -> Point { corner_of(cell).shifted(91.0, floor) }

// The middle of a door, or of a new wall.
pub fn middle_of_passage(edge: Edge) -> Point {
  if edge.is_in_floor() {
    corner_of(edge.second).shifted(cell_width / 2.0, 1.0)
  } else {
    corner_of(edge.second).shifted(0.0, (lintel + floor) / 2.0)
  }
}

pub const top_of_stairs: Point = corner_of(lobby).shifted(cell_width / 2.0, 0.0)

// The outline of a room as an SVG path, with an arm to the edge of the cell on each of these sides.
pub fn room_outline(sides: [Side]) -> Text {
  var path = "M{left_wall} {ceiling}"
  if sides.has(:up) { path.add("H{shaft_left}V-0.5H{shaft_right}V{ceiling}") }
  path.add("H{right_wall}")
  if sides.has(:right) { path.add("V{lintel}H{cell_width + 0.5}") }
  path.add("V{floor}")
  if sides.has(:down) {
    path.add("H{shaft_right}V{cell_height + 0.5}H{shaft_left}V{floor}")
  }

  path.add(if sides.has(:left) { "H-0.5V{lintel}H{left_wall}Z" } else { "H{left_wall}Z" })
  path
}

// Keys that are in the same place sit side by side.
pub fn fan_out(keys: Keys, emblem: Emblem, spacing: F64) -> F64 {
  together = keys.at(keys.place(emblem))
  (F64(together.count(other => Int(other) < Int(emblem))) - F64(together.size - 1) / 2.0) * spacing
}

pub fn key_on_floor(keys: Keys, emblem: Emblem, cell: Cell) -> Point {
  alcove_in(cell).shifted(fan_out(keys, emblem, 12.0), -18.0)
}
