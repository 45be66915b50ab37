// What a party asks for besides a good visit: a figure of the dungeon and the slime's night in it.
import ./keys { Emblem }
import ./layout { Layout }
import ./slime { Night }

pub type Measure = drains_with_keys | rooms_on_circuit | keys_spared | longest_ride | furthest_room

pub data Request { measure: Measure, wanted: Int }

pub fn Measure.figure(self, layout: Layout, night: Night) -> Int {
  match self {
    :drains_with_keys => layout.halls.count((cell, hall) => {
      hall.has_drain and not night.keys_at_dawn().at(:floor(cell)).is_empty()
    })
    :rooms_on_circuit => layout.halls.count((cell, _) => night.legs.any(leg => leg.cell == cell))
    :keys_spared => Emblem.all.count(emblem => {
      night.keys[0].place(emblem) is :floor(_) and legs_inside(night, emblem) == 0
    })
    :longest_ride =>
      Emblem.all.map(emblem => ride(night, emblem)).max() else panic("there are keys")
    :furthest_room =>
      layout.steps_from_lobby().values().max() else panic("there's always the lobby")
  }
}

// How often the slime leaves a room with this key inside it.
fn legs_inside(night: Night, emblem: Emblem) -> Int {
  night.keys.count(keys => keys.place(emblem) == :slime)
}

// A key stays at the drain where it's dropped, so it has one ride at most.
fn ride(night: Night, emblem: Emblem) -> Int {
  if night.keys_at_dawn().place(emblem) == :slime { 0 } else { legs_inside(night, emblem) }
}
