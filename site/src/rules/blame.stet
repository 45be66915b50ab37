// Which door to name, when more than one stopped the guests.
import ./grid { Cell }
import ./visit { Snag }
import ./walk { Walk }

// A door that stopped them, and the rooms that lie behind it if the doors further in stand open.
// Two doors that lead into one loop have the same rooms behind them.
data Barrier { snag: Snag, behind: List<Cell> }

fn Barrier.shuts_in(self, other: Barrier) -> Bool {
  other.snag.key is :floor(cell) and @behind.has(cell)
}

// The blame goes to the door that holds up the most others. So it never goes to a door that's only
// waiting for another, which holds up that door and all that it does.
pub fn worst_of(snags: [Snag], walk: Walk) -> Snag? {
  claim (result is none) == snags.is_empty()
  claim if result is some(snag) { snags.has(snag) }

  entered = walk.chart.rooms.keys()
  barriers = snags.map(snag => {
    Barrier { snag, behind: walk.dungeon.layout.rooms_from(snag.far, avoiding: entered) }
  })

  barriers.max_by(barrier => count_held_up(barriers, barrier))?.snag
}

// The door itself, those whose keys it shuts in, those whose keys they shut in, and so on.
fn count_held_up(barriers: [Barrier], first: Barrier) -> Int {
  var held_up: List<Barrier> = [first]
  for _ in barriers {
    held_up = barriers.filter(next => next == first or held_up.any(held => held.shuts_in(next)))
  }

  held_up.size
}
