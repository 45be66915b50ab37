// The things that the landlord places, and which spots they can go in.
import json { Json }
import ./dungeon { Dungeon }
import ./grid { Cell, Edge, Spot, all_cells }
import ./hall { Hall }
import ./keys { Emblem }

pub type Card = hall(Hall) | door(Emblem) | key(Emblem) | chest | wall
Card is Json

pub data Piece { card: Card, spot: Spot }
Piece is Json

// Returns false, and does nothing, if the card doesn't fit the spot.
pub fn put_down(edit dungeon: Dungeon, piece: Piece) -> Bool {
  claim piece.card is :hall(_) or identical(dungeon.layout.halls, old dungeon.layout.halls)

  match (piece.card, piece.spot) {
    (:hall(hall), :room(cell)) => dungeon.build(hall, cell)
    (:door(emblem), :passage(edge)) => dungeon.hang_door(emblem, edge)
    (:key(emblem), :room(cell)) => dungeon.leave_key(emblem, cell)
    (:chest, :room(cell)) => dungeon.leave_chest(cell)
    (:wall, :passage(edge)) => dungeon.put_up_wall(edge)
    else => false
  }
}

// Returns false, and does nothing, if the piece isn't one of the dungeon's `movable_pieces`.
pub fn pick_up(edit dungeon: Dungeon, piece: Piece) -> Bool {
  claim identical(dungeon.layout.halls, old dungeon.layout.halls)
  claim every emblem: Emblem {
    dungeon.doors.get(emblem)
      == if result and piece.card == :door(emblem) { none } else { old dungeon.doors.get(emblem) }
  }

  if not movable_pieces(dungeon).has(piece) { return false }
  match (piece.card, piece.spot) {
    (:door(emblem), _) => dungeon.lift_door(emblem)
    (:key(emblem), _) => dungeon.lift_key(emblem)
    (:chest, :room(cell)) => dungeon.lift_chest(cell)
    (:wall, :passage(edge)) => dungeon.lift_wall(edge)
    else => false
  }
}

// The pieces that can be moved on any evening, which is all but the halls.
pub fn movable_pieces(dungeon: Dungeon) -> List<Piece> {
  var pieces = dungeon.chests.map(cell => Piece { card: :chest, spot: :room(cell) })
  for emblem in Emblem.all {
    if dungeon.keys.place(emblem) is :floor(cell) {
      pieces.push(Piece { card: :key(emblem), spot: :room(cell) })
    }

    if dungeon.doors.get(emblem) is some(edge) {
      pieces.push(Piece { card: :door(emblem), spot: :passage(edge) })
    }
  }

  pieces + dungeon.layout.walls.map(edge => Piece { card: :wall, spot: :passage(edge) })
}

pub fn all_pieces(dungeon: Dungeon) -> Set<Piece> {
  halls = dungeon.layout.halls.map((cell, hall) => Piece { card: :hall(hall), spot: :room(cell) })
  Set.of(halls + movable_pieces(dungeon))
}

// Two dungeons are alike if they have the same pieces, whatever order those were put down in, and
// however often a hall was turned to get its doorways.
pub fn are_alike(a: Set<Piece>, b: Set<Piece>) -> Bool { squared_up(a) == squared_up(b) }

fn squared_up(pieces: Set<Piece>) -> Set<Piece> {
  Set.of(pieces.map(piece => match piece.card {
    :hall(hall) => Piece { ..piece, card: :hall(hall.squared_up()) }
    else => piece
  }))
}

pub fn spots_for(dungeon: Dungeon, card: Card) -> List<Spot> {
  match card {
    :hall(hall) => rooms_where(cell => dungeon.layout.can_build(hall, cell))
    :key(_) | :chest => rooms_where(cell => dungeon.has_space(cell))
    :door(_) => passages_where(dungeon, edge => dungeon.can_take_door(edge))
    :wall => passages_where(dungeon, edge => dungeon.can_take_wall(edge))
  }
}

fn rooms_where(is_wanted: fn(Cell) -> Bool) -> List<Spot> {
  all_cells().filter(is_wanted).map(cell => Spot.room(cell))
}

fn passages_where(dungeon: Dungeon, is_wanted: fn(Edge) -> Bool) -> List<Spot> {
  dungeon.layout.passages().filter(is_wanted).map(edge => Spot.passage(edge))
}
