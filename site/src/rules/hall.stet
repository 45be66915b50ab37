// A hall is a card that the landlord is dealt, and then a room of the dungeon.
import json { Json }
import ./grid { Side }

pub type Shape = nook | straight | bend | fork | crossing
Shape is Json

// The furnishings are only for looks, and give the reviews something to call a room.
pub type Theme = lobby | library | crypt | cellar | grotto | armory | gallery | kitchen | mine
Theme is Json

// There's always a doorway on the side that a hall is `facing`, and its shape gives the others.
pub data Hall { shape: Shape, facing: Side, theme: Theme, has_drain: Bool = false }
Hall is Json

pub fn Hall.has_doorway(self, side: Side) -> Bool {
  match @shape {
    :nook => side == @facing
    :straight => side == @facing or side == @facing.opposite
    :bend => side == @facing or side == @facing.clockwise
    :fork => side != @facing.opposite
    :crossing => true
  }
}

pub fn Hall.turned_to(self, facing: Side) -> Hall { Hall { ..self, facing } }
