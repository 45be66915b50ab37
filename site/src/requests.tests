// The parties' requests, and the rosettes that they give.
import test_tabs { css, open_tab }
import ./steps { build, choose, close_the_loop, open_and_skip, skip_to, so_far, tuesday_after_loop }

with test_tabs

test "the booking gives the request, and its figure follows a piece that's held over a spot" {
  tab = open_tab("/")
  close_the_loop(tab)
  expect tab.texts(css("aside .wish"))
    == ["“Could you get a key into 1 drain by dawn? It's for our coursework.”"]
  expect tab.texts(css("aside .measure")) == ["Drains that hold a key at dawn"]
  expect so_far(tab) == "1 of 1"
  tab.click("Pick up the heart key at E2")
  tab.hover("Put the heart key at C2")
  expect so_far(tab) == "0 of 1" and tab.count(css(".met")) == 0
  tab.hover("Put the heart key at D3")
  expect so_far(tab) == "1 of 1" and tab.count(css(".met")) == 1
  tab.hover("Undo")
  expect so_far(tab) == "0 of 1"
}

test "Wednesday counts the slime's rooms, and Thursday the keys that it misses" {
  tab = tuesday_after_loop()
  skip_to(tab, :wednesday)
  expect so_far(tab) == "8 of 16"
  skip_to(tab, :thursday)
  expect so_far(tab) == "0 of 2"
  build(tab, "Bend", "down and left", "D2")
  choose(tab, "Sun key")
  tab.click("Put the sun key at D2")
  expect so_far(tab) == "1 of 2"
}

type Phase = building | watching | reviewed

test "the whole week's requests can be read at any time" {
  tab = open_tab("/")
  match each(Phase.all) {
    :building => {}
    :watching => tab.click("Open the dungeon")
    :reviewed => open_and_skip(tab)
  }

  tab.click("The week's requests")
  expect tab.texts(css("dialog .wanted")) == [1, 2, 16, 2, 10, 10, 4].map(n => "{n} or more")
  expect tab.texts(css("dialog .measure")) == [
    "Drains that hold a key at dawn",
    "Drains that hold a key at dawn",
    "Rooms that the slime passes through",
    "Keys left in a room and never swallowed",
    "Steps in one key's ride to a drain",
    "Steps from the lobby to the furthest room",
    "Drains that hold a key at dawn",
  ]

  tab.click("Close")
  expect tab.count(css("dialog")) == 0
}
