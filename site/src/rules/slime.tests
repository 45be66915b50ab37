import random
import ./grid { Column, Row }
import ./sketch { Digging, at, dungeon_of, grown, layout_of, names, scattered, walled }

fn route(words: Str) -> Text { names(circuit(layout_of(words)).map(leg => leg.cell)) }

// Coming down the stairs, the slime's left is the right of the map.
expect route("") == "D1"
expect route("C1╶ E1╴ D2╵") == "D1 E1 D1 D2 D1 C1 D1"
expect route("C1┌ C2└ D2─ E2┘ E1┐") == "D1 E1 E2 D2 C2 C1 D1"

const ring = "C1┌ C2│ C3└ D3─ E3┘ E2│ E1┐"

test "a room inside a loop is off the circuit" {
  expect route("{ring} D2╷") == "D1 E1 E2 E3 D3 C3 C2 C1 D1"
}

fn place_at_dawn(words: Str, key_cell: Str) -> Place {
  var keys = Keys()
  keys.put(:sun, :floor(at(key_cell)))
  spend_night(layout_of(words), keys).keys_at_dawn().place(:sun)
}

test "a key is dropped at the next drain along the wall, and not at the nearest" {
  expect place_at_dawn("C1┌* C2│ C3└ D3─ E3┘ E2│ E1┐*", "E2") == :floor(at("C1"))
}

test "a key stays at its drain when the slime passes it again" {
  expect place_at_dawn("E1─ F1─* G1╴ C1╶*", "E1") == :floor(at("F1"))
}

test "a drain that the slime has already passed counts on its way back" {
  expect place_at_dawn("E1─* F1╴", "F1") == :floor(at("E1"))
}

test "the slime has the key if no drain comes after it" {
  expect place_at_dawn("E1╴* C1╶", "C1") == :slime
}

test "a key that's off the circuit stays where it was left" {
  expect place_at_dawn("{ring} D2╷", "D2") == :floor(at("D2"))
}

// Wall following as it's usually taught, by a heading and turns, with no use of Leg.
fn by_left_turns(layout: Layout) -> List<Cell> {
  var cells: List<Cell> = [lobby]
  var (x, y, dx, dy) = (3, 0, 0, 1)
  loop {
    for (across, down) in [(dy, -dx), (dx, dy), (-dy, dx), (-dx, -dy)] {
      if (x, y + down) == (3, -1) { return cells }
      column = Column.of(x + across) else continue
      row = Row.of(y + down) else continue
      if not layout.are_joined(cells[cells.size - 1], Cell { column, row }) { continue }
      cells.push(Cell { column, row })
      (x, y, dx, dy) = (column, row, across, down)
      break
    }
  }
}

test "the circuit is the one that left turns give" (diggings: List<Digging>) {
  layout = grown(diggings)
  expect circuit(layout).map(leg => leg.cell) == by_left_turns(layout)
}

test "the slime follows a new wall like any other" {
  layout = dungeon_of(ring, "wall:D3-E3").layout
  expect names(circuit(layout).map(leg => leg.cell))
    == "D1 E1 E2 E3 E2 E1 D1 C1 C2 C3 D3 C3 C2 C1 D1"
}

test "the circuit is the one that left turns give, among walls too" (seed: u16) {
  var rng = random.new(seed)
  layout = walled(scattered(8 + rng.below(14), edit rng), 1 + rng.below(4), edit rng).layout
  expect circuit(layout).map(leg => leg.cell) == by_left_turns(layout)
}
