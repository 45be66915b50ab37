import test_tabs { BrowserTab, css, open_tab, wait }
import ./saves { load }
import ./steps { build, choose, close_the_loop, hand, held, key_list, skip_to, tuesday_after_loop }

with test_tabs

fn room_count(tab: BrowserTab) -> Int { tab.count(css(".room")) }

test "a hall leaves the hand, joins the map and is still there after a reload" {
  tab = open_tab("/")
  expect hand(tab) == ["Straight", "Bend", "Bend", "Fork"]
  build(tab, "Straight", "right and left", "D3")
  tab.reload()
  expect hand(tab) == ["Bend", "Bend", "Fork"] and room_count(tab) == 7
  expect tab.attribute(css(".room[data-cell=D3] .inside"), "d") == "M11 14H109V88H-0.5V44H11Z"
}

test "pointing at a spot shows the hall there, until the pointer leaves" {
  tab = open_tab("/")
  choose(tab, "Straight")
  tab.hover("Put the straight at D2")
  expect room_count(tab) == 7
  tab.hover("Undo")
  expect room_count(tab) == 6 and hand(tab).size == 4
}

test "a hall that doesn't fit is turned first, and built by a second click" {
  tab = open_tab("/")
  choose(tab, "Straight")
  tab.click("Turn the straight at B1")
  expect hand(tab).size == 4
  tab.click("Put the straight at B1")
  expect hand(tab).size == 3 and tab.count(css(".room[data-cell=B1]")) == 1
}

test "a right click on a plot turns the held hall, and builds nothing" {
  tab = open_tab("/")
  choose(tab, "Straight")
  expect held(tab) == "Straight, open up and down"
  tab.right_click("Put the straight at D2")
  expect held(tab) == "Straight, open right and left"
  expect hand(tab) == ["Straight", "Bend", "Bend", "Fork"] and tab.is_disabled("Undo")
}

test "a door, a key and a chest can each be moved" {
  tab = open_tab("/")
  tab.click("Pick up the heart door between D1 and E1")
  tab.click("Put the heart door between C1 and C2")
  tab.click("Pick up the heart key at E2")
  expect tab.texts(css(".dealt[aria-pressed=true]")) == ["Heart key"]

  // The lobby, the drain and the chest's room aren't offered, which leaves C1, C2 and E2.
  expect tab.count(css(".plot")) == 3
  tab.click("Put the heart key at C2")
  tab.click("Pick up the chest at E1")
  tab.click("Put the chest at E2")
  expect tab.attribute(css("[data-door=heart]"), "transform") == "translate(330.0 213.0)"
  expect tab.count(css("[data-door=heart] .flat")) == 1
  expect tab.attribute(css("[data-key=heart]"), "transform") == "translate(361.0 282.0)"
  expect tab.count(css("[data-chest=E2]")) == 1 and hand(tab).size == 4
}

test "a key that's picked up and forgotten waits in the hand" {
  tab = open_tab("/")
  tab.click("Pick up the heart key at E2")
  tab.click("Pick up the chest at E1")
  tab.reload()
  expect hand(tab)[4..] == ["Heart key", "Chest"] and tab.count(css("[data-key]")) == 0
}

test "Undo takes back one move at a time" {
  tab = open_tab("/")
  expect tab.is_disabled("Undo")
  close_the_loop(tab)
  tab.click("Undo")
  expect room_count(tab) == 7
  tab.click("Undo")
  expect hand(tab) == ["Straight", "Bend", "Bend", "Fork"] and tab.is_disabled("Undo")
}

test "a card that another tab has played is no longer held" {
  (first, second) = (open_tab("/"), open_tab("/"))
  choose(first, "Straight")
  expect first.count(css(".plot")) > 0
  build(second, "Straight", "right and left", "D3")
  wait(1s)
  expect room_count(first) == 7 and first.count(css(".plot")) == 0
}

test "a save that can't be read starts a new game" {
  tab = open_tab("/")
  load(tab, `{"deal": -4, "moves": 7}`)
  expect room_count(tab) == 6 and hand(tab).size == 4

  // The first move is saved, and the text that it replaces is kept.
  build(tab, "Straight", "right and left", "D3")
  tab.reload()
  expect room_count(tab) == 7 and tab.stored(:local, "game.unread") == `{"deal": -4, "moves": 7}`
}

test "the briefing gives the day's targets" {
  tab = open_tab("/")
  expect tab.texts(css(".target")) == ["15 points", "12 points", "20% or less"]
  expect tab.texts(css(".habit kbd")) == ["←", "↓", "→", "↑"]
  skip_to(tab, :tuesday)
  expect tab.texts(css(".target")) == ["22 points", "20 points", "20% or less"]
  expect tab.texts(css(".habit kbd")) == ["↓", "←", "→", "↑"]
}

test "the forecast follows a new drain, even before it's built" {
  tab = open_tab("/")
  expect key_list(tab) == ["Heart key goes from E2 to the C3 drain."]
  choose(tab, "Fork")
  tab.hover("Put the fork at F2")
  expect key_list(tab) == ["Heart key goes from E2 to the F2 drain."]
  expect tab.attribute(css("[data-forecast=heart]"), "transform") == "translate(721.0 282.0)"
}

test "the forecast warns of a key that the guests won't find" {
  tab = open_tab("/")
  close_the_loop(tab)
  tab.click("Pick up the heart key at E2")
  expect key_list(tab) == ["Heart key is still in your pocket."]
  tab.click("Put the heart key at C1")
  expect key_list(tab) == ["Heart key stays in the slime! No drain comes after C1."]
}

test "a key in a room inside the loop is safe from the slime" {
  tab = open_tab("/")
  close_the_loop(tab)
  build(tab, "Bend", "right and down", "D2")
  tab.click("Pick up the heart key at E2")
  tab.click("Put the heart key at D2")
  expect key_list(tab) == ["Heart key stays at D2, off the circuit."]
}

test "the hint follows what's in hand" {
  tab = open_tab("/")
  expect tab.has_text(css(".hint"), "join C3 to E2")
  close_the_loop(tab)
  expect tab.texts(css(".hint")) == [
    "Build on, move tonight's halls or any door, key, chest or wall, try a dry run, or open up. Unused halls will keep.",
  ]

  tab.click("Pick up the heart key at E2")
  expect tab.has_text(css(".hint"), "to the next drain")
  tab.click("Pick up the chest at E1")
  tab.press("escape")
  expect tab.texts(css(".hint")) == ["Still to place: a heart key and a chest."]
}

test "the hint lists three things that are still to place, and only counts more" {
  tab = tuesday_after_loop()
  skip_to(tab, :wednesday)
  expect tab.texts(css(".hint")) == ["Still to place: a sun door, a sun key and a chest."]
  skip_to(tab, :thursday)
  expect tab.texts(css(".hint")) == ["You have 5 doors, keys and chests to place."]
}

test "the slime greets only on Monday evening, and a hand that's all played is made up to four" {
  greeting = "I eat keys, and spit them out at the next drain."
  tab = open_tab("/")
  expect tab.is_visible(greeting)
  close_the_loop(tab)
  build(tab, "Bend", "right and down", "B2")
  build(tab, "Fork", "up, right and left, with a drain", "D2")
  expect tab.texts(css(".cards")) == ["That's everything placed."] and tab.is_visible(greeting)
  tab.click("Open the dungeon")
  expect not tab.is_visible(greeting)
  tab.click("Skip")
  expect tab.texts(css(".total")) == ["14 of 15 stars"]
  expect tab.is_visible("Word gets around! Your next hand has four halls, not three.")
  tab.click("Build for Tuesday")
  expect not tab.is_visible(greeting)
  expect hand(tab)[..5] == ["Fork", "Bend", "Crossing", "Straight", "Sun door"]
}

test "a hall can be chosen, turned, built and undone from the keyboard" {
  tab = open_tab("/")
  tab.press("1")
  tab.press("r")
  tab.press("tab")
  expect tab.is_focused("Put the straight at B1") and room_count(tab) == 7
  tab.press("enter")
  expect hand(tab) == ["Bend", "Bend", "Fork"]
  tab.press("9")
  expect tab.count(css(".plot")) == 0
  tab.press("ctrl+z")
  expect room_count(tab) == 6
}

test "the keyboard can't build or undo during a visit" {
  tab = open_tab("/")
  close_the_loop(tab)
  tab.click("Open the dungeon")
  tab.press("1")
  tab.press("ctrl+z")
  expect room_count(tab) == 8 and tab.count(css(".plot")) == 0 and tab.is_visible("Pause")
}

test "the slime's trail takes in a new hall, round its outer wall" {
  round_e3 = "L614.5 330.5L614.5 395.5L525.5 395.5"
  tab = open_tab("/")
  expect not (tab.attribute(css(".smear"), "d") else "").contains(round_e3)
  close_the_loop(tab)
  expect (tab.attribute(css(".smear"), "d") else "").contains(round_e3)
}
