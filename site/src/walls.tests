// Earning walls and putting them up.
import test_tabs { BrowserTab, css, open_tab, wait }
import ./devices { open_window }
import ./saves { load, old_tuesday }
import ./steps {
  build, choose, close_the_loop, hand, key_list, open_and_skip, place, skip_days, skip_to, so_far,
  tuesday_after_loop,
}

with test_tabs

fn wall_cards(tab: BrowserTab) -> List<Text> { hand(tab).filter(card => card.starts_with("Wall")) }

fn hold_wall(tab: BrowserTab) { choose(tab, wall_cards(tab)[0]) }

fn wall_up(tab: BrowserTab, rooms: Str) { place(tab, wall_cards(tab)[0], "between {rooms}") }

test "Monday's rosette gives two walls, for any passage of the loop but the door's" {
  tab = open_tab("/")
  close_the_loop(tab)
  expect so_far(tab) == "1 of 1" and wall_cards(tab).is_empty()
  open_and_skip(tab)
  expect tab.is_visible("Monday: 15 stars and a rosette")
  expect tab.is_visible("The rosette adds 2 walls to your next hand.")
  tab.click("Build for Tuesday")
  expect wall_cards(tab) == ["Wall ×2"]
  tab.click("Wall, 2 in hand")
  expect tab.count(css("#spots .doorway")) == 7
  expect tab.is_visible("Put the wall between C1 and D1")
    and not tab.is_visible("Put the wall between D1 and E1")
  expect tab.texts(css(".hint")) == [
    "Choose a passage to brick up. A wall can't share with a door, or cut a room off from the lobby.",
  ]
}

test "a stuck visit earns no walls" {
  tab = open_tab("/")
  tab.click("Pick up the heart door between D1 and E1")
  tab.click("Put the heart door between C1 and D1")
  open_and_skip(tab)
  expect not tab.is_visible("The rosette adds 2 walls to your next hand.")
  tab.click("Build for Tuesday")
  expect tab.is_visible("Monday: 3 stars") and wall_cards(tab).is_empty()
}

test "without a loop a wall has nowhere to go, and the hint says why" {
  tab = open_tab("/")
  skip_to(tab, :tuesday)
  expect tab.is_visible("Monday: 6 stars and a rosette") and wall_cards(tab) == ["Wall ×2"]
  hold_wall(tab)
  expect tab.count(css("#spots .doorway")) == 0
  expect tab.texts(css(".hint")) == [
    "There's nowhere for this wall just now. A wall can't share with a door, or cut a room off from the lobby.",
  ]
}

test "a wall breaks the loop, and a dry run shows only with the walls that it had" {
  tab = tuesday_after_loop()
  wall_up(tab, "D3 and E3")
  expect tab.attribute(css("[data-wall]"), "transform") == "translate(510.0 378.0)"
  expect wall_cards(tab) == ["Wall ×1"]
  hold_wall(tab)
  expect tab.count(css("#spots .doorway")) == 0
  choose(tab, "Sun door")
  expect tab.count(css("#spots .doorway")) == 6
    and not tab.is_visible("Put the sun door between D3 and E3")
  tab.click("Dry run (3)")
  expect tab.texts(css(".notes dd"))
    == ["18 of 22 points", "0 of 20 points", "7 of 14 steps retraced, 50%"]
  expect tab.is_visible("Dry run: 6 of 15 stars")
  tab.click("Undo")
  expect wall_cards(tab) == ["Wall ×2"] and tab.count(css("[data-wall], .notes")) == 0
  wall_up(tab, "C3 and D3")
  expect tab.count(css(".notes")) == 0
  tab.click("Undo")
  wall_up(tab, "D3 and E3")
  tab.reload()
  expect tab.is_visible("Dry run: 6 of 15 stars") and tab.is_disabled("Dry run (2)")
}

test "guests can't pass a wall or see through it" {
  tab = tuesday_after_loop()
  wall_up(tab, "C1 and D1")
  expect key_list(tab)[0] == "Heart key goes from E2 to the C3 drain."
  open_and_skip(tab)
  expect tab.count(css("[data-wall]")) == 1 and tab.count(css(".tread")) == 0
  expect tab.count(css(".unseen[data-shade=C1]")) == 1
  expect tab.texts(css(".blame")) == [
    "The heart door between D1 and E1 stayed locked. The heart key was lying at C3, where they couldn't get to it.",
  ]
}

test "a second rosette makes four walls" {
  tab = tuesday_after_loop()
  expect so_far(tab) == "1 of 2"
  build(tab, "Fork", "up, right and left, with a drain", "B1")
  place(tab, "Sun key", "at C2")
  expect so_far(tab) == "2 of 2"
  expect key_list(tab)
    == ["Heart key goes from E2 to the C3 drain.", "Sun key goes from C2 to the B1 drain."]
  skip_to(tab, :wednesday)
  expect tab.is_visible("Tuesday: 12 stars and a rosette") and wall_cards(tab) == ["Wall ×4"]
}

test "a wall lengthens Friday's ride, and is moved for Saturday's survey" {
  tab = tuesday_after_loop()
  skip_days(tab, from: :tuesday, to: :friday)
  expect so_far(tab) == "3 of 10"
  hold_wall(tab)
  tab.hover("Put the wall between C3 and D3")
  expect so_far(tab) == "9 of 10" and tab.count(css("[data-wall]")) == 1
  tab.click("Put the wall between C3 and D3")
  expect so_far(tab) == "9 of 10"
  tab.click("Pick up the chest at E1")
  tab.click("Pick up the heart key at E2")
  tab.click("Put the heart key at E1")
  expect so_far(tab) == "10 of 10"
  open_and_skip(tab)
  expect tab.count(css(".blame")) == 0 and tab.is_visible("Friday: 3 stars and a rosette")
  tab.click("Build for Saturday")
  expect wall_cards(tab) == ["Wall ×3"] and so_far(tab) == "4 of 10"
  tab.click("Pick up the wall between C3 and D3")
  tab.click("Put the wall between E1 and E2")
  expect wall_cards(tab) == ["Wall ×3"] and so_far(tab) == "6 of 10"
}

test "no hint asks for a wall to be placed" {
  tab = tuesday_after_loop()
  expect tab.texts(css(".hint")) == ["Still to place: a sun door and a sun key."]
  place(tab, "Sun door", "between C1 and C2")
  place(tab, "Sun key", "at C1")
  expect tab.has_text(css(".hint"), "or open up") and wall_cards(tab) == ["Wall ×2"]
}

fn has_only_wall(tab: BrowserTab, rooms: Str) -> Bool {
  tab.count(css("[data-wall]")) == 1 and tab.attribute(css("[data-wall]"), "data-wall") == rooms
}

test "a wall can be put up, moved and taken back from the keyboard" {
  tab = tuesday_after_loop()
  tab.press("7")
  tab.press("tab")
  expect tab.is_focused("Put the wall between C1 and D1")
  tab.press("enter")
  expect has_only_wall(tab, "C1 and D1")
  tab.press_in("Pick up the wall between C1 and D1", "enter")
  tab.press("tab")
  tab.press("tab")
  tab.press("enter")
  expect has_only_wall(tab, "C1 and C2")
  tab.press("ctrl+z")
  tab.press("ctrl+z")
  expect has_only_wall(tab, "C1 and D1") and wall_cards(tab) == ["Wall ×1"]
}

test "a wall can be put up and moved by touch, on a phone" {
  tab = open_window(320, 640, has_touch: true)
  close_the_loop(tab)
  skip_to(tab, :tuesday)
  for button in [
    "Wall, 2 in hand",
    "Put the wall between C1 and D1",
    "Pick up the wall between C1 and D1",
    "Put the wall between E1 and E2",
  ] {
    tab.tap(button)
    wait(1s)
  }

  expect has_only_wall(tab, "E1 and E2") and not tab.overflows_horizontally(css("html"))
}

test "a dry run's footprints aren't drawn through a wall that's held over a passage" {
  tab = tuesday_after_loop()
  tab.click("Dry run (3)")
  hold_wall(tab)
  expect tab.count(css(".tread")) == 8
  tab.hover("Put the wall between D3 and E3")
  expect tab.count(css(".tread")) == 0
  tab.hover("Undo")
  expect tab.count(css(".tread")) == 8
}

test "two tabs that each hold a wall can't cut a room off between them" {
  (tab, other) = (tuesday_after_loop(), open_tab("/"))
  hold_wall(tab)
  wall_up(other, "D3 and E3")
  wait(1s)
  expect has_only_wall(tab, "D3 and E3") and wall_cards(tab) == ["Wall ×1"]
  expect tab.count(css("#spots .doorway")) == 0
}

test "a game that was saved before there were walls gains them, and keeps its dry run" {
  tab = open_tab("/")
  load(tab, old_tuesday)
  expect tab.is_visible("Monday: 6 stars and a rosette") and wall_cards(tab) == ["Wall ×2"]
  expect tab.is_visible("Dry run: 5 of 15 stars") and tab.is_disabled("Dry run (2)")
}
