import test_tabs { css, open_tab }
import ./steps { choose, held, key_list, open_and_skip }

with test_tabs

test "the map shows the inherited rooms, with walls that open where they join" {
  tab = open_tab("/")
  expect tab.count(css(".room")) == 6
  expect tab.count(css(".room[data-cell=C3] .drain")) == 1 and tab.count(css(".room .drain")) == 1

  // C1 opens to the right and downward, and nowhere else.
  outline = tab.attribute(css(".room[data-cell=C1] .inside"), "d")
  expect outline == "M11 14H109V44H120.5V88H74V100.5H46V88H11Z"
}

test "the key is drawn in E2, and its forecast at the drain in C3" {
  tab = open_tab("/")
  expect tab.attribute(css("[data-key=heart]"), "transform") == "translate(601.0 282.0)"
  expect tab.attribute(css("[data-forecast=heart]"), "transform") == "translate(361.0 382.0)"
  expect tab.attribute(css("[data-door=heart]"), "transform") == "translate(510.0 178.0)"
  expect tab.attribute(css("[data-chest=E1]"), "transform") == "translate(601.0 200.0)"
}

test "the first evening plays as README.md shows it" {
  tab = open_tab("/")
  expect key_list(tab) == ["Heart key goes from E2 to the C3 drain."]
  for (card, turned, plot) in [
    ("Straight", "Straight, open right and left", "straight at D3"),
    ("Bend", "Bend, open up and left", "bend at E3"),
  ] {
    choose(tab, card)
    tab.click("Turn")
    expect held(tab) == turned
    tab.click("Put the {plot}")
  }

  open_and_skip(tab)
  expect tab.texts(css(".total")) == ["15 of 15 stars"]
  expect tab.has_text(css(".outcome"), "Rosette earned!")
  tab.click("Build for Tuesday")
  expect tab.is_visible("Booked for Tuesday")
}

test "the rules can be opened and closed" {
  tab = open_tab("/")
  tab.click("How to play")
  expect tab.is_visible("At night, the slime does its round")
  tab.press("escape")
  expect not tab.is_visible("At night, the slime does its round")
}

test "the rules give the week's requests, and what a rosette pays" {
  tab = open_tab("/")
  tab.click("How to play")
  expect tab.texts(css("dialog .wanted")) == [1, 2, 16, 2, 10, 10, 4].map(n => "{n} or more")
  expect tab.has_text(css("dialog"), "Each rosette adds 2 walls to your hand")
}

test "the rules give the size of a hand" {
  tab = open_tab("/")
  tab.click("How to play")
  expect tab.has_text(css("dialog"), "made up to three halls, or to four after 11 stars or more.")
}

test "the rules say how to pick up tonight's halls, and when that can't be done" {
  tab = open_tab("/")
  tab.click("How to play")
  expect tab.has_text(css("dialog"), "With no card held, choose its room to pick it up.")
  expect tab.is_visible("It can't be picked up while it's the only way to another room.")
}
