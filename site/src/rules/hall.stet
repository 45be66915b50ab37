// A hall is a card that the landlord is dealt, and then a room of the dungeon.
import json { Json }
import ./grid { Side }

pub type Shape = nook | straight | bend | fork | crossing
Shape is Json

// The furnishings are only for looks, and give the reviews something to call a room.
pub type Theme = lobby | library | crypt | cellar | grotto | armory | gallery | kitchen | mine
Theme is Json

// There's always a doorway on the side that a hall is `facing`, and its shape gives the others.
pub data Hall { shape: Shape, facing: Side, theme: Theme, has_drain: Bool = false }
Hall is Json

pub fn Hall.has_doorway(self, side: Side) -> Bool {
  match @shape {
    :nook => side == @facing
    :straight => side == @facing or side == @facing.opposite
    :bend => side == @facing or side == @facing.clockwise
    :fork => side != @facing.opposite
    :crossing => true
  }
}

pub fn Hall.turned_to(self, facing: Side) -> Hall { Hall { ..self, facing } }

// A straight or a crossing has the same doorways facing more than one way. This picks one of them.
pub fn Hall.squared_up(self) -> Hall {
  match (@shape, @facing) {
    (:crossing, _) | (:straight, :down) => @turned_to(:up)
    (:straight, :left) => @turned_to(:right)
    else => self
  }
}

// Two halls square up alike just when the landlord couldn't tell them apart.
pub proof fn squared_halls_match_by_looks(a: Hall, b: Hall) {
  claim (a.squared_up() == b.squared_up())
    == ((a.theme, a.has_drain) == (b.theme, b.has_drain)
      and every side: Side { a.has_doorway(side) == b.has_doorway(side) })
}
