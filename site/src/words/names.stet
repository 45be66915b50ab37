// What the page calls things.
import ../rules/grid { Side, Spot }
import ../rules/keys { Place }
import ../rules/piece { Card }

pub fn capitalized(text: Str) -> Text {
  text.first_bytes(1).upper_ascii() + text[text.first_bytes(1).size..]
}

// Joins words as in "a, b and c".
pub fn listed(words: [Text]) -> Text {
  if words.size < 2 { return words.join("") }
  "{words[..words.size - 1].join(", ")} and {words[words.size - 1]}"
}

// A small number as a word, and any other in figures.
pub fn in_words(number: Int) -> Text {
  words = ["no", "one", "two", "three", "four", "five", "six", "seven", "eight", "nine"]
  if words.get(number) is some(word) { word } else { "{number}" }
}

pub fn card_name(card: Card) -> Text {
  match card {
    :hall(hall) => hall.shape.name
    :door(emblem) => "{emblem.name} door"
    :key(emblem) => "{emblem.name} key"
    :chest => "chest"
    :wall => "wall"
  }
}

// All that a card's picture shows, for someone who can't see it.
pub fn card_description(card: Card) -> Text {
  name = capitalized(card_name(card))
  :hall(hall) = card else return name
  doorways = Side.all.filter(side => hall.has_doorway(side)).map(side => Text(side.name))
  "{name}, open {listed(doorways)}{if hall.has_drain { ", with a drain" } else { "" }}"
}

pub fn spot_phrase(spot: Spot) -> Text {
  match spot {
    :room(cell) => "at {cell.name()}"
    :passage(edge) => "between {edge.name()}"
  }
}

pub fn place_phrase(place: Place) -> Text {
  match place {
    :floor(cell) => "on the floor at {cell.name()}"
    :slime => "inside the slime"
    :pocket(:landlord) => "in your pocket"
    :pocket(:guests) => "in a guest's pocket"
  }
}

expect listed([]) == "" and listed(["a"]) == "a" and listed(["a", "b", "c"]) == "a, b and c"
expect in_words(3) == "three" and in_words(9) == "nine" and in_words(10) == "10"
