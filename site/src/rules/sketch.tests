// Helpers that let a test draw the dungeon that it needs.
import random
import ./dungeon { Dungeon }
import ./grid { Cell, Edge, Side, all_cells, lobby }
import ./hall { Hall, Shape }
import ./keys { Emblem, Keys }
import ./layout { Layout }

pub fn at(name: Str) -> Cell {
  all_cells().first_where(cell => cell.name() == name) else panic("no cell is called {name}")
}

pub fn edge(a: Str, b: Str) -> Edge { Edge.between(at(a), at(b)) }

pub fn names(cells: [Cell]) -> Text { cells.map(cell => cell.name()).join(" ") }

table shape_of(symbol: Str) -> (Shape, Side) {
  "╵"  => (:nook, :up)
  "╶"  => (:nook, :right)
  "╷"  => (:nook, :down)
  "╴"  => (:nook, :left)
  "│"  => (:straight, :up)
  "─"  => (:straight, :right)
  "└"  => (:bend, :up)
  "┌"  => (:bend, :right)
  "┐"  => (:bend, :down)
  "┘"  => (:bend, :left)
  "┴"  => (:fork, :up)
  "├"  => (:fork, :right)
  "┬"  => (:fork, :down)
  "┤"  => (:fork, :left)
  else => (:crossing, :up)
}

// A symbol such as "┌" shows a hall's doorways, and a "*" after it adds a drain.
pub fn hall_like(symbol: Str) -> Hall {
  (shape, facing) = shape_of(symbol.strip_suffix("*") else symbol)
  Hall { shape, facing, theme: :cellar, has_drain: symbol.ends_with("*") }
}

// Builds halls in order around the lobby at D1, from words such as "C1┌ C2╵*".
pub fn layout_of(words: Str) -> Layout {
  var layout = Layout()
  for word in words.words() {
    if not layout.build(hall_like(word[2..]), at(word[..2])) { panic("{word} doesn't fit") }
  }

  layout
}

// A hall to try building. Generated lists of these grow into layouts of every shape.
pub data Digging { spot: u8, shape: Shape, facing: Side, has_drain: Bool }

pub fn grown(diggings: [Digging]) -> Layout {
  var layout = Layout()
  for Digging { spot, shape, facing, has_drain } in diggings {
    hall = Hall { shape, facing, theme: :cellar, has_drain }
    cells = all_cells().filter(cell => layout.can_build(hall, cell))
    if not cells.is_empty() { _ = layout.build(hall, cells[Int(spot) % cells.size]) }
  }

  layout
}

// Furnishes a layout from words such as "sun:D1-E1" for a door, "sun:C2" for a key, "chest:E1" and
// "wall:C1-D1".
pub fn dungeon_of(halls: Str, furniture: Str = "") -> Dungeon {
  var dungeon = Dungeon(layout_of(halls))
  for word in furniture.words() {
    (thing, some(place)) = word.cut(':') else panic("{word} has no place")
    does_fit = match (Emblem.from_name(thing), place.cut('-')) {
      (some(emblem), (a, some(b))) => dungeon.hang_door(emblem, edge(a, b))
      (some(emblem), (_, none)) => dungeon.leave_key(emblem, at(place))
      (none, (a, some(b))) => dungeon.put_up_wall(edge(a, b))
      (none, _) => dungeon.leave_chest(at(place))
    }

    if not does_fit { panic("{word} doesn't fit") }
  }

  dungeon
}

// Where to try hanging a door and leaving its key.
pub data Lock { emblem: Emblem, door_spot: u8, key_spot: u8 }

pub fn furnished(layout: Layout, locks: [Lock], chest_spots: [u8]) -> Dungeon {
  var dungeon = Dungeon(layout)
  passages = layout.passages()
  rooms = layout.halls.keys()
  if passages.is_empty() { return dungeon }
  for Lock { emblem, door_spot, key_spot } in locks {
    _ = dungeon.hang_door(emblem, passages[Int(door_spot) % passages.size])
    _ = dungeon.leave_key(emblem, rooms[Int(key_spot) % rooms.size])
  }

  for spot in chest_spots { _ = dungeon.leave_chest(rooms[Int(spot) % rooms.size]) }
  dungeon
}

// A dungeon with about this many halls, and a try at placing every door, key and chest.
pub fn scattered(hall_count: Int, edit rng: random.Rng) -> Dungeon {
  diggings = List.filled_by(hall_count, _ => Digging {
    spot: u8(rng.below(256)),
    shape: Shape.all[rng.below(4)],
    facing: Side.all[rng.below(4)],
    has_drain: rng.chance(0.25),
  })

  locks = Emblem.all.map(emblem => Lock {
    emblem,
    door_spot: u8(rng.below(256)),
    key_spot: u8(rng.below(256)),
  })

  furnished(grown(diggings), locks, rng.bytes(4))
}

// Puts up this many walls at random, or as many as there's a place for.
pub fn walled(take dungeon: Dungeon, wall_count: Int, edit rng: random.Rng) -> Dungeon {
  for _ in 0..wall_count {
    offered = dungeon.layout.passages().filter(passage => dungeon.can_take_wall(passage))
    expect dungeon.put_up_wall(rng.choice(offered) else break)
  }

  dungeon
}

// The rooms that anyone could reach with a full map, picking up keys as they go.
pub fn reachable(dungeon: Dungeon, keys: Keys) -> Set<Cell> {
  var rooms = Set.of([lobby])
  for _ in 0..dungeon.layout.halls.size {
    for passage in dungeon.layout.passages() {
      if dungeon.door_on(passage) is some(emblem) {
        if not (keys.place(emblem) is :floor(cell) and rooms.has(cell)) { continue }
      }

      if rooms.has(passage.first) { rooms.add(passage.second) }
      if rooms.has(passage.second) { rooms.add(passage.first) }
    }
  }

  rooms
}
