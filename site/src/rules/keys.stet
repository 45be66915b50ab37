// Where the keys are. Each has a single place, so none can be in two places or in none.
import json { Json }
import ./grid { Cell }

// A key opens the door that has the same emblem.
pub type Emblem = heart | sun | moon | star
Emblem is Json

pub type Holder = landlord | guests
pub type Place = floor(Cell) | slime | pocket(Holder)

pub type Keys { places: [Place; 4] }

// Every key starts in the landlord's pocket.
pub fn Keys.new() -> Keys {
  claim every emblem: Emblem { result.place(emblem) == :pocket(:landlord) }

  Keys { places: [Place.pocket(:landlord); 4] }
}

pub fn Keys.place(self, emblem: Emblem) -> Place { @places[Int(emblem)] }

pub fn Keys.at(self, place: Place) -> List<Emblem> {
  Emblem.all.filter(emblem => @place(emblem) == place)
}

pub fn Keys.guests_have(self, emblem: Emblem) -> Bool { @place(emblem) == :pocket(:guests) }

pub fn Keys.put(edit self, emblem: Emblem, place: Place) {
  claim @place(emblem) == place
  claim every other: Emblem { other == emblem or @place(other) == old @place(other) }

  @places[Int(emblem)] = place
}

// The keys after all those in one place have gone to another.
pub fn Keys.moved(self, from: Place, to: Place) -> Keys {
  claim every emblem: Emblem {
    result.place(emblem) == if @place(emblem) == from { to } else { @place(emblem) }
  }

  var places = @places
  for edit place in places {
    if place == from { place = to }
  }

  Keys { places }
}
