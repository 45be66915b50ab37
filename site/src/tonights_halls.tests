// Picking up a hall that was built this evening.
import test_tabs { BrowserTab, css, open_tab }
import ./rules/grid { all_cells }
import ./saves { stored_game }
import ./steps {
  build, close_the_loop, hand, held, key_list, open_and_skip, place, skip_to, so_far,
  tuesday_after_loop,
}

with test_tabs

fn cells_with(tab: BrowserTab, attribute: Str) -> List<Text> {
  names = all_cells().map(cell => cell.name())
  names.filter(name => tab.count(css("[{attribute}={name}]")) > 0)
}

fn marked(tab: BrowserTab) -> List<Text> { cells_with(tab, "data-scaffolding") }

fn stands(tab: BrowserTab, cell: Str) -> Bool { cells_with(tab, "data-cell").has(cell) }

fn trail(tab: BrowserTab) -> Text? { tab.attribute(css(".smear"), "d") }

fn loop_without_d3() -> BrowserTab {
  tab = open_tab("/")
  close_the_loop(tab)
  tab.click("Pick up the straight at D3")
  tab
}

test "tonight's halls wear scaffolding, until the dungeon opens" {
  tab = open_tab("/")
  expect marked(tab).is_empty()
  close_the_loop(tab)
  tab.reload()
  expect marked(tab) == ["D3", "E3"]
  expect tab.attribute(css("[data-scaffolding=D3]"), "transform") == "translate(390.0 312.0)"
  tab.click("Open the dungeon")
  expect marked(tab).is_empty()
  tab.click("Skip")
  tab.click("Build for Tuesday")
  expect marked(tab).is_empty()
}

test "the loop's first hall is picked up and held as it stood, and the trail follows" {
  never_built = open_tab("/", browser: "another")
  expect never_built.count(css(".hall")) == 0
  build(never_built, "Bend", "up and left", "E3")
  tab = loop_without_d3()
  expect hand(tab) == ["Bend", "Fork", "Straight"] and held(tab) == "Straight, open right and left"
  expect not stands(tab, "D3") and stands(tab, "E3") and marked(tab) == ["E3"]
  expect trail(tab) == trail(never_built)

  // No other hall is offered until this one is let go of.
  expect tab.count(css(".hall")) == 0
  tab.press("escape")
  expect tab.count(css(".hall")) == 1 and tab.is_visible("Pick up the bend at E3")
}

test "a hall that's picked up can be built somewhere else, and stays there once the guests are in" {
  tab = loop_without_d3()
  tab.click("Put the straight at D2")
  expect marked(tab) == ["D2", "E3"] and tab.count(css(".hall")) == 2
  tab.click("Open the dungeon")
  expect marked(tab).is_empty() and tab.count(css(".hall")) == 0
  tab.click("Skip")
  expect tab.texts(css(".figure"))
    == ["17 of 15 points", "8 of 12 points", "4 of 12 steps retraced, 33%"]
  expect tab.is_visible("Monday: 11 stars and a rosette")
}

test "Undo puts back a hall that was picked up, and then takes back the one built after it" {
  tab = loop_without_d3()
  tab.click("Undo")
  expect marked(tab) == ["D3", "E3"] and hand(tab) == ["Bend", "Fork"] and held(tab) is none
  tab.click("Undo")
  expect stands(tab, "D3") and not stands(tab, "E3")
}

test "a dry run is put away with the hall, and shows again when it's put back" {
  tab = open_tab("/")
  close_the_loop(tab)
  tab.click("Dry run (3)")
  expect tab.is_visible("Dry run: 15 of 15 stars")
  tab.click("Pick up the straight at D3")
  expect tab.count(css(".notes, .tread")) == 0 and not tab.is_disabled("Dry run (2)")
  tab.click("Put the straight at D3")
  expect tab.is_visible("Dry run: 15 of 15 stars") and tab.is_disabled("Dry run (2)")
}

test "a hall that's picked up and kept lasts through reloads, as if it was never built" {
  tab = open_tab("/")
  close_the_loop(tab)
  build(tab, "Fork", "up, right and left, with a drain", "D2")
  tab.reload()
  tab.click("Pick up the fork at D2")
  tab.reload()
  expect tab.is_visible("Fork, open up, right and left, with a drain") and not stands(tab, "D2")
  skip_to(tab, :tuesday)
  expect tab.is_visible("Monday: 15 stars and a rosette")
  expect hand(tab)[..5].sorted() == ["Bend", "Bend", "Fork", "Fork", "Sun door"]
  expect tab.count(css(".dealt .drain")) == 1
  expect tab.is_visible("Fork, open up, right and left, with a drain")
  expect marked(tab).is_empty() and tab.count(css(".hall")) == 0
}

test "the forecast and the request's figure follow a drain that's moved" {
  tab = tuesday_after_loop()
  build(tab, "Fork", "up, right and left, with a drain", "F1")
  place(tab, "Sun key", "at C2")
  expect so_far(tab) == "1 of 2"
  expect key_list(tab)[1] == "Sun key stays in the slime! No drain comes after C2."
  tab.click("Pick up the fork at F1")
  tab.click("Put the fork at B1")
  expect so_far(tab) == "2 of 2" and key_list(tab)[1] == "Sun key goes from C2 to the B1 drain."
  open_and_skip(tab)
  expect tab.is_visible("Tuesday: 12 stars and a rosette")
}

test "a hall's key, door and wall go back to the hand with it, and one Undo returns them all" {
  tab = tuesday_after_loop()
  build(tab, "Bend", "up and left", "D2")
  for (card, spot) in [
    ("Sun key", "at D2"),
    ("Sun door", "between D1 and D2"),
    ("Wall ×2", "between C2 and D2"),
  ] {
    place(tab, card, spot)
  }

  before = tab.screen()
  tab.click("Pick up the bend at D2")
  expect hand(tab)[3..] == ["Bend", "Sun door", "Sun key", "Wall ×2"]
  expect held(tab) == "Bend, open up and left" and tab.count(css(".piece")) == 3
  tab.click("Undo")
  expect tab.screen() == before
}

test "a hall that's the only way to other rooms stays, and says which" {
  tab = open_tab("/")
  build(tab, "Straight", "right and left", "B2")
  build(tab, "Bend", "right and down", "A2")
  build(tab, "Bend", "up and right", "A3")
  saved = stored_game(tab)
  tab.click("Pick up the straight at B2")
  expect tab.is_visible(
    "The straight at B2 can't be picked up while it's the only way to A2 and A3."
  )
  expect stored_game(tab) == saved and held(tab) is none

  // Another way round frees it.
  build(tab, "Fork", "up, right and left", "B3")
  tab.click("Pick up the straight at B2")
  expect marked(tab) == ["A2", "A3", "B3"]
}

test "a hall can be picked up, turned and built again from the keyboard" {
  tab = open_tab("/")
  close_the_loop(tab)
  tab.focus(css("#spots"))
  tab.press("tab")
  expect tab.is_focused("Pick up the straight at D3")
  for key in ["enter", "r", "r", "tab"] { tab.press(key) }
  expect tab.is_focused("Put the straight at B1")
  tab.press("enter")
  expect marked(tab) == ["B1", "E3"]
}

test "two tabs can't both pick up one hall" {
  saved = stored_game(loop_without_d3())
  behind = open_tab("/", browser: "another")
  close_the_loop(behind)
  behind.store(:local, "game", saved, is_heard: false)
  behind.click("Pick up the straight at D3")
  expect stored_game(behind) == saved
  expect hand(behind) == ["Bend", "Fork", "Straight"] and held(behind) is none
}
