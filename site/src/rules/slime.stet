// The slime's nightly circuit. It slips under doors, so nothing here knows about them.
import ./grid { Cell, Edge, Side, column_count, lobby, row_count }
import ./keys { Emblem, Keys, Place }
import ./layout { Layout }

// One pass through a room, which the slime comes into by its `entry` side.
pub data Leg { cell: Cell, entry: Side }

pub const first_leg = Leg { cell: lobby, entry: :up }

// The stairs are the one way out that isn't a passage.
pub fn is_open(layout: Layout, cell: Cell, side: Side) -> Bool {
  layout.through(cell, side) is not none or (cell == lobby and side == :up)
}

// How far clockwise one side is from another, from 1 to 4.
spec fn quarter_turns(from: Side, to: Side) -> Int { (Int(to) - Int(from) + 3) % 4 + 1 }

// With the wall on its left it goes clockwise round a room, and leaves by the first way out. That
// comes to turning left if it can, or else going straight on, or else right, or else back.
pub fn Leg.exit(self, layout: Layout) -> Side {
  claim result == @entry or is_open(layout, @cell, result)
  claim every side: Side {
    if is_open(layout, @cell, side) { quarter_turns(@entry, result) <= quarter_turns(@entry, side) }
  }

  if is_open(layout, @cell, @entry.clockwise) { return @entry.clockwise }
  if is_open(layout, @cell, @entry.opposite) { return @entry.opposite }
  if is_open(layout, @cell, @entry.opposite.clockwise) { return @entry.opposite.clockwise }
  @entry
}

// Returns none when the slime goes back up the stairs.
fn Leg.next(self, layout: Layout) -> Leg? {
  side = @exit(layout)
  Leg { cell: try layout.through(@cell, side), entry: side.opposite }
}

proof fn paths_never_merge(layout: Layout, a: Leg, b: Leg) {
  require is_open(layout, a.cell, a.entry) and is_open(layout, b.cell, b.entry)
  claim if a != b and a.next(layout) is some(after) { b.next(layout) != after }
}

const leg_count = column_count * row_count * 4

spec fn number_of(leg: Leg) -> Int {
  (leg.cell.row * column_count + leg.cell.column) * 4 + Int(leg.entry)
}

// Every pass that the slime makes, from coming down the stairs to going back up them.
pub fn circuit(layout: Layout) -> List<Leg> {
  claim terminates
  claim result.first() == first_leg
  claim every i in 1..result.size { result[i - 1].next(layout) == result[i] }
  claim every i in 1..result.size { layout.are_joined(result[i - 1].cell, result[i].cell) }
  claim every i in 1..result.size {
    not layout.walls.has(Edge.between(result[i - 1].cell, result[i].cell))
  }

  claim result.last() is some(last) and last.cell == lobby and last.exit(layout) == :up
  claim every j in 0..result.size {
    every i in 0..j { result[i] != result[j] }
  }

  var legs: List<Leg> = [first_leg]
  while legs[legs.size - 1].next(layout) is some(leg) {
    // No pass is made twice, and there are only so many, so the slime always gets home.
    invariant legs.size <= leg_count and legs.all_distinct(number_of)
    invariant every made in legs { is_open(layout, made.cell, made.entry) }
    invariant every i in 1..legs.size { legs[i - 1].next(layout) == legs[i] }
    decreases leg_count - legs.size

    // A repeat would need two passes that lead to the same one.
    prove every i in 1..legs.size { legs[i] != leg } by {
      paths_never_merge(layout, legs[i - 1], legs[legs.size - 1])
    }

    prove every made in legs { number_of(made) != number_of(leg) }
    legs.push(leg)
    proof pigeonhole_in_range(legs, number_of, 0, leg_count)
  }

  legs
}

// The keys once the slime has passed through a room.
fn after_passing(keys: Keys, layout: Layout, cell: Cell) -> Keys {
  if layout.has_drain(cell) {
    keys.moved(:slime, :floor(cell))
  } else {
    keys.moved(:floor(cell), :slime)
  }
}

// Where a key should be after the slime has passed through a room, in the words of the rules.
spec fn place_after(before: Place, cell: Cell, has_drain: Bool) -> Place {
  match before {
    :floor(room) => if room == cell and not has_drain { :slime } else { before }
    :slime => if has_drain { :floor(cell) } else { :slime }
    :pocket(_) => before
  }
}

// `keys[i]` is where the keys are as the slime comes to `legs[i]`, and the last is at dawn.
pub data Night { legs: List<Leg>, keys: List<Keys> } where keys.size == legs.size + 1

pub fn Night.keys_at_dawn(self) -> Keys { @keys[@legs.size] }

pub fn spend_night(layout: Layout, keys_at_dusk: Keys) -> Night {
  claim result.legs == circuit(layout) and result.keys[0] == keys_at_dusk
  claim every i, leg in result.legs {
    every emblem: Emblem {
      result.keys[i + 1].place(emblem)
        == place_after(result.keys[i].place(emblem), leg.cell, layout.has_drain(leg.cell))
    }
  }

  // However the night goes, a key is never left somewhere new unless there's a drain there.
  claim every emblem: Emblem {
    match result.keys_at_dawn().place(emblem) {
      :floor(cell) => layout.has_drain(cell) or keys_at_dusk.place(emblem) == :floor(cell)
      :slime => true
      :pocket(holder) => keys_at_dusk.place(emblem) == :pocket(holder)
    }
  }

  legs = circuit(layout)
  var keys: List<Keys> = [keys_at_dusk]
  for i, leg in legs { keys.push(after_passing(keys[i], layout, leg.cell)) }
  Night { legs, keys }
}
