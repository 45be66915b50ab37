// The halls that a week deals, in order. The same number always gives the same deck.
import random
import ./grid { Side }
import ./hall { Hall, Shape, Theme }

pub const last_deal = 9999

pub type DealNumber = Int where 1 <= it <= last_deal, "Choose a number from 1 to 9999."

// That's more halls than the plot has room for, even with a full hand left over.
const batch_count = 10

// Every four halls have a bend, a straight, a fork and one drain, so no deal is hopeless.
pub fn shuffled_deck(number: DealNumber) -> List<Hall> {
  claim result.size == 4 * batch_count

  var rng = random.new(number)
  var themes = List<Theme>()
  var deck = List<Hall>()
  for _ in 0..batch_count {
    var shapes = [Shape.bend, :straight, :fork, [Shape.bend, :bend, :nook, :crossing][rng.below(4)]]
    rng.shuffle(edit shapes)
    drained = rng.below(4)
    for i, shape in shapes {
      if themes.is_empty() { themes = rng.sample(Theme.all[1..], Theme.all.size - 1) }
      theme = themes.pop() else panic("there were just some themes")
      deck.push(Hall { shape, facing: Side.all[rng.below(4)], theme, has_drain: i == drained })
    }
  }

  deck
}
