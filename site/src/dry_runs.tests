import random
import test_tabs { BrowserTab, css, open_tab, wait }
import ./rules/calendar { Day }
import ./saves { load, untouched_wednesday }
import ./steps { close_the_loop, open_and_skip, place, skip_days, skip_to }

with test_tabs

test "a dry run gives the figures that the guests then give" {
  tab = open_tab("/")
  tab.click("Dry run (3)")
  figures = tab.texts(css(".notes dd"))
  expect figures == ["14 of 15 points", "0 of 12 points", "5 of 10 steps retraced, 50%"]
  expect tab.is_visible("Dry run: 6 of 15 stars") and tab.count(css(".tread")) == 10
  open_and_skip(tab)
  expect tab.texts(css(".figure")) == figures
  tab.click("Build for Tuesday")
  expect tab.count(css(".notes")) == 0 and not tab.is_disabled("Dry run (3)")
}

test "a dry run is put away once the dungeon changes, and isn't wasted on the same one" {
  tab = open_tab("/")
  tab.click("Dry run (3)")
  expect tab.is_disabled("Dry run (2)")
  place(tab, "Fork", "at F2")
  expect tab.count(css(".notes")) == 0 and tab.count(css(".tread")) == 0
  tab.click("Dry run (2)")
  expect tab.has_text(css(".notes"), "Stuck! The heart door between D1 and E1 stayed locked.")
}

test "neither Undo nor a reload wins a dry run back" {
  tab = open_tab("/")
  close_the_loop(tab)
  for left in [3, 2] {
    tab.click("Dry run ({left})")
    tab.click("Undo")
  }

  expect tab.count(css(".room")) == 6
  tab.click("Dry run (1)")
  tab.reload()
  expect tab.is_disabled("Dry run (0)")
}

test "starting the same deal again leaves no old dry run behind" {
  tab = open_tab("/")
  tab.click("Dry run (3)")
  tab.click("New week")
  tab.type("Deal number", "1")
  tab.click("Start digging")
  expect tab.count(css(".notes")) == 0 and not tab.is_disabled("Dry run (3)")
}

test "a dry run that has been paid for is still there after a reload" {
  tab = open_tab("/")
  tab.click("Dry run (3)")
  tab.reload()
  expect tab.is_visible("Dry run: 6 of 15 stars") and tab.count(css(".tread")) == 10
  expect tab.is_disabled("Dry run (2)")
}

test "going back to a dungeon that was tried earlier shows its dry run again" {
  tab = open_tab("/")
  tab.click("Dry run (3)")
  close_the_loop(tab)
  tab.click("Dry run (2)")
  expect tab.is_visible("Dry run: 15 of 15 stars")
  tab.click("Undo")
  tab.click("Undo")
  expect tab.is_visible("Dry run: 6 of 15 stars") and tab.is_disabled("Dry run (1)")
}

test "a chest that's picked up and put back doesn't cost another dry run" {
  tab = open_tab("/")
  skip_days(tab, from: :monday, to: :wednesday)
  place(tab, "Chest", "at C2")
  tab.click("Dry run (3)")
  tab.click("Pick up the chest at E1")
  tab.click("Put the chest at E1")
  expect tab.count(css(".notes")) == 1 and tab.is_disabled("Dry run (2)")
}

fn turn_in_place(tab: BrowserTab, hall: Str, turns: Int) {
  tab.click("Pick up the {hall}")
  for _ in 0..turns { tab.click("Turn") }
  tab.click("Put the {hall}")
}

test "a straight that's turned twice and put back keeps its dry run, until it's moved" {
  tab = open_tab("/")
  close_the_loop(tab)
  tab.click("Dry run (3)")
  turn_in_place(tab, "straight at D3", 2)
  expect tab.is_visible("Dry run: 15 of 15 stars") and tab.is_disabled("Dry run (2)")
  tab.reload()
  expect tab.is_visible("Dry run: 15 of 15 stars") and tab.is_disabled("Dry run (2)")
  tab.click("Pick up the straight at D3")
  tab.click("Put the straight at D2")
  expect tab.count(css(".notes")) == 0 and tab.is_enabled("Dry run (2)")
}

test "a crossing that's turned and put back keeps its dry run" {
  tab = open_tab("/")
  load(tab, `{"deal":2}`)
  place(tab, "Crossing", "at D2")
  tab.click("Dry run (3)")
  turn_in_place(tab, "crossing at D2", 1)
  expect tab.is_visible("Dry run: 13 of 15 stars") and tab.is_disabled("Dry run (2)")
}

table Deed    | weight: F64 {
  try_out     | 4.0
  move_chest  | 6.0
  undo        | 3.0
  reload      | 2.0
  switch_tabs | 2.0
  next_day    | 1.0
}

// The test below moves only chests, so those tell one dungeon from another.
fn chest_rooms(tab: BrowserTab) -> List<Text> {
  rooms: List<Text> = ["C1", "C2", "E1"]
  rooms.filter(room => tab.count(css("[data-chest={room}]")) == 1)
}

fn move_chest(tab: BrowserTab, edit rng: random.Rng) {
  from = rng.choice(chest_rooms(tab)) else return
  tab.click("Pick up the chest at {from}")
  free = ["C1", "C2", "E1"].filter(room => not chest_rooms(tab).has(room))
  tab.click("Put the chest at {free[rng.below(free.size)]}")
}

test "a dry run shows just when this dungeon has had one this evening" {
  set_time_limit(120s)
  var rng = random.new(each(0..4))
  var (tab, other) = (open_tab("/"), open_tab("/"))
  load(tab, untouched_wednesday)
  place(tab, "Chest", "at C2")

  var paid_for = Map<List<Text>, List<Text>>()
  var day = Day.wednesday
  for _ in 0..30 {
    match Deed.all[
      rng.weighted(Deed.all.map(deed => deed.weight)) else panic("they have weights")
    ] {
      :try_out => {
        if paid_for.size == 3 or paid_for.has(chest_rooms(tab)) { continue }
        tab.click("Dry run ({3 - paid_for.size})")
        expect tab.count(css(".notes")) == 1
        paid_for[chest_rooms(tab)] = tab.texts(css(".notes"))
      }
      :move_chest => move_chest(tab, edit rng)
      :undo => tab.press("ctrl+z")
      :reload => tab.reload()
      :switch_tabs => (tab, other) = (other, tab)
      :next_day => {
        day = day.next() else return
        skip_to(tab, day)
        paid_for.clear()
      }
    }

    wait(1s)
    notes = paid_for.get(chest_rooms(tab))
    expect tab.texts(css(".notes")) == (notes else [])
    expect tab.is_disabled("Dry run ({3 - paid_for.size})")
      == (notes is not none or paid_for.size == 3)
  }
}
