import ../rules/report { open_up }
import ../rules/sketch { dungeon_of }

test "a wait is only said to be too long if it's more than 10 steps" {
  expect waited(1) == "1 step" and waited(10) == "10 steps"
  expect waited(11) == "11 steps, though only 10 count"
}

test "a long wait for a chest says how much of it counts" {
  // The chest is seen from the lobby, through a door that has no key, so they go the long way
  // round.
  dungeon = dungeon_of("C1┌ C2│ C3│ C4│ C5└ D5─ E5┘ E4│ E3│ E2│ E1┐", "heart:D1-E1 chest:E1")
  expect comment(open_up(dungeon, :monday), :anticipation)
    == "We had our eye on the chest in the cellar at E1 for 11 steps, though only 10 count."
}
