// A line under the map that says what to do next, and why something can't be done.
import ../rules/piece { Card, Piece }
import ../rules/week { Week }
import ./names { card_name, listed, spot_phrase }

const wall_rule = "A wall can't share with a door, or cut a room off from the lobby."

pub fn hint(week: Week, held: Card?, has_spot: Bool) -> Text {
  card = held else return hint_with_no_card_held(week)
  if not has_spot {
    nowhere = "There's nowhere for this {card_name(card)} just now."
    return if card == :wall { "{nowhere} {wall_rule}" } else { nowhere }
  }

  match card {
    :hall(_) => "Choose where to build it. To turn it, choose the card again or press R."
    :door(_) => "Choose a passage. Guests can see through the bars, so let them see something good."
    :key(_) => "Choose a room. The slime will carry the key along its trail to the next drain."
    :chest => "Choose a room. A chest is best when it's seen early and reached late."
    :wall => "Choose a passage to brick up. {wall_rule}"
  }
}

fn hint_with_no_card_held(week: Week) -> Text {
  if week.day == :monday and week.halls.size > 2 {
    return "You're the landlord, and guests love a loop. Pick a hall below, and join C3 to E2."
  }

  // Walls are optional, so they're never asked for.
  fittings = week.hand().filter(card => card is :door(_) | :key(_) | :chest)
  if fittings.size > 3 {
    return "You have {fittings.size} doors, keys and chests to place."
  }

  if not fittings.is_empty() {
    return "Still to place: {listed(fittings.map(card => "a {card_name(card)}"))}."
  }

  "Build on, move tonight's halls or any door, key, chest or wall, try a dry run, or open up. Unused halls will keep."
}

// This is none unless the piece is a hall that other rooms depend on.
pub fn why_hall_stays(week: Week, piece: Piece) -> Text? {
  if piece.card is not :hall(_) { return none }
  beyond = week.dungeon.layout.rooms_beyond(piece.spot).map(room => room.name())
  if beyond.is_empty() { return none }
  "The {card_name(piece.card)} {spot_phrase(piece.spot)} can't be picked up while it's the only way to {listed(beyond.sorted())}."
}
