import ./rating { Tally, tally_of }
import ./sketch { dungeon_of }
import ./visit { make_visit }

// The slime is left out here, so that the keys lie where the test puts them.
fn diary_of(halls: Str, furniture: Str) -> List<Entry> {
  dungeon = dungeon_of(halls, furniture)
  write_diary(make_visit(dungeon, dungeon.keys, [:left, :down, :right, :up]).walk)
}

fn events(diary: [Entry]) -> List<(Text, Event)> {
  diary.flat_map(entry => entry.events.map(event => (entry.cell.name(), event)))
}

const ring = "C1┌ C2│ C3└ D3─ E3┘ E2│ E1┐"

test "a loop that ends at the door where it began is the perfect visit" {
  diary = diary_of(ring, "sun:D1-E1 sun:C3 chest:E1")
  expect events(diary) == [
    ("D1", :rattled(:sun)),
    ("C3", :pocketed(:sun)),
    ("E1", :looted(7)),
    ("D1", :unlocked(:sun, 8)),
    ("D1", :shortcut(6, true)),
  ]

  expect tally_of(diary) == Tally { anticipation: 15, shortcuts: 12, steps: 8, retraced: 0 }
}

test "a shortcut without a door counts once" {
  expect tally_of(diary_of(ring, "")) == Tally { shortcuts: 6, steps: 8 }
}

test "a shortcut is measured against the shortest way that they'd walked" {
  // They walk D1 C1 C2 D2 D3 E3 E2, then across to D2 and up to D1. Each closes a loop of four.
  diary = diary_of("C1┌ C2└ D2┼ D3└ E3┘ E2┐", "")
  expect events(diary) == [("D2", :shortcut(2, false)), ("D1", :shortcut(2, false))]
}

test "a dead end is walked twice" {
  diary = diary_of("C1─ B1╶", "")
  expect diary.map(entry => entry.is_retraced) == [false, false, false, true, true]
}

test "there's no suspense in a door whose key they already hold" {
  diary = diary_of("C1─ B1─ A1╶", "sun:A1-B1 sun:C1")
  expect events(diary) == [("C1", :pocketed(:sun)), ("A1", :unlocked(:sun, 0))]
}

test "a long wait counts for ten steps, and one that never ends for nothing" {
  halls = "E1╴ C1─ B1─ A1┌ A2│ A3│ A4╵"
  expect tally_of(diary_of(halls, "sun:D1-E1 sun:A4 chest:E1")).anticipation == 20
  expect tally_of(diary_of(halls, "sun:D1-E1 chest:E1")).anticipation == 0
}
