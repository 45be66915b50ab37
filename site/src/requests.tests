// The parties' requests, and the rosettes that they give.
import test_tabs { BrowserTab, css, open_tab, wait }
import ./saves { load, old_week }
import ./steps { build, close_the_loop, open_and_skip, place, skip_to, so_far, tuesday_after_loop }

with test_tabs

test "the booking gives the request, and its figure follows a piece that's held over a spot" {
  tab = open_tab("/")
  close_the_loop(tab)
  expect tab.texts(css("aside .wish"))
    == ["“Could you get a key into 1 drain by dawn? It's for our coursework.”"]
  expect tab.texts(css("aside .measure")) == ["Drains that hold a key at dawn"]
  expect so_far(tab) == "1 of 1"
  tab.click("Pick up the heart key at E2")
  tab.hover("Put the heart key at C2")
  expect so_far(tab) == "0 of 1" and tab.count(css(".met")) == 0
  tab.hover("Put the heart key at D3")
  expect so_far(tab) == "1 of 1" and tab.count(css(".met")) == 1
  tab.hover("Undo")
  expect so_far(tab) == "0 of 1"
}

test "Wednesday counts the slime's rooms, and Thursday the keys that it misses" {
  tab = tuesday_after_loop()
  skip_to(tab, :wednesday)
  expect so_far(tab) == "8 of 16"
  skip_to(tab, :thursday)
  expect so_far(tab) == "0 of 2"
  build(tab, "Bend", "down and left", "D2")
  place(tab, "Sun key", "at D2")
  expect so_far(tab) == "1 of 2"
}

type Phase = building | watching | reviewed

test "the whole week's requests can be read at any time" {
  tab = open_tab("/")
  match each(Phase.all) {
    :building => {}
    :watching => tab.click("Open the dungeon")
    :reviewed => open_and_skip(tab)
  }

  tab.click("The week's requests")
  expect tab.texts(css("dialog .wanted")) == [1, 2, 16, 2, 10, 10, 4].map(n => "{n} or more")
  expect tab.texts(css("dialog .measure")) == [
    "Drains that hold a key at dawn",
    "Drains that hold a key at dawn",
    "Rooms that the slime passes through",
    "Keys left in a room and never swallowed",
    "Steps in one key's ride to a drain",
    "Steps from the lobby to the furthest room",
    "Drains that hold a key at dawn",
  ]

  tab.click("Close")
  expect tab.count(css("dialog")) == 0
}

fn outcome(tab: BrowserTab) -> Text { tab.texts(css(".outcome")).join(" ") }

test "a rosette is revealed with the review, and then shows beside the day's stars" {
  tab = open_tab("/")
  close_the_loop(tab)
  tab.click("Dry run (3)")
  expect outcome(tab) == "Rosette earned! Drains that hold a key at dawn: 1 of 1."
  expect tab.count(css(".days .rosette")) == 0
  tab.click("Open the dungeon")
  expect outcome(tab) == "" and tab.count(css(".rosette")) == 0
  tab.click("Skip")
  expect outcome(tab) == "Rosette earned! Drains that hold a key at dawn: 1 of 1."
  expect tab.count(css(".days [aria-current] .rosette")) == 1
  tab.click("Build for Tuesday")
  open_and_skip(tab)
  expect outcome(tab)
    == "No rosette: the request isn't met. Drains that hold a key at dawn: 1 of 2."
  expect tab.count(css(".days .rosette")) == 1 and tab.is_visible("Tuesday: 11 stars")
  tab.click("Monday: 15 stars and a rosette")
  expect tab.count(css("dialog .outcome .rosette")) == 1
}

test "a stuck visit gives no rosette, though the request is met" {
  tab = open_tab("/")
  tab.click("Pick up the heart door between D1 and E1")
  tab.click("Put the heart door between C1 and D1")
  expect so_far(tab) == "1 of 1"
  refusal = "No rosette: the visit is stuck. Drains that hold a key at dawn: 1 of 1."
  tab.click("Dry run (3)")
  expect outcome(tab) == refusal
  open_and_skip(tab)
  expect outcome(tab) == refusal
  expect tab.is_visible("Monday: 3 stars") and tab.count(css(".rosette")) == 0
}

test "a visit that's stuck and falls short gives both reasons" {
  tab = open_tab("/")
  tab.click("Pick up the heart key at E2")
  open_and_skip(tab)
  expect outcome(tab)
    == "No rosette: the visit is stuck, and the request isn't met. Drains that hold a key at dawn: 0 of 1."
}

test "a week that was saved before there were requests has its rosettes in the verdict" {
  tab = open_tab("/")
  load(tab, old_week)
  expect tab.texts(css(".rosettes")) == ["1 rosette of 7"]
  tab.click("Copy the result")
  wait(1s)
  expect tab.copied()
    == "The Slime Has the Key, deal 12\nDungeon of the Year: 93 of 105 stars, 1 rosette of 7\n15 · 14 · 13 · 14 · 11 · 14 · 12"
}
