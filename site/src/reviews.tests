import test_tabs { BrowserTab, css, open_tab }
import ./rules/calendar { Day }
import ./saves { load, walled_week }
import ./steps {
  build, close_the_loop, hand, key_list, open_and_skip, place, skip_days, tuesday_after_loop,
}

with test_tabs

fn treads(tab: BrowserTab) -> List<Int> {
  [
    tab.count(css(".tread.fresh")), tab.count(css(".tread.shortcut")),
    tab.count(css(".tread.retraced")),
  ]
}

test "an untouched dungeon is walked there and back, and reviewed to match" {
  tab = open_tab("/")
  open_and_skip(tab)
  expect tab.texts(css(".figure"))
    == ["14 of 15 points", "0 of 12 points", "5 of 10 steps retraced, 50%"]
  expect tab.texts(css(".stars")) == ["★★★★☆", "★☆☆☆☆", "★☆☆☆☆"]
  expect tab.texts(css(".total")) == ["6 of 15 stars"]
  expect tab.texts(css(".comment"))[1..] == [
    "We never came out anywhere that we knew.",
    "Our longest trudge over old ground was 3 steps.",
  ]

  expect treads(tab) == [5, 0, 5] and tab.count(css(".culprit")) == 0
  expect ["D1", "C3", "E1", "E2"].flat_map(cell => tab.texts(css("[data-step={cell}]")))
    == ["0", "3", "7", "8"]
  expect tab.is_visible("A review of 11 stars or more earns an extra hall.")
  tab.click("Build for Tuesday")
  expect hand(tab) == ["Straight", "Bend", "Bend", "Fork", "Sun door", "Sun key", "Wall ×2"]
}

test "the closed loop gets every star, and an extra hall" {
  tab = open_tab("/")
  close_the_loop(tab)
  open_and_skip(tab)
  expect tab.texts(css("blockquote")) == ["“Better than wizard school. Wick cried.”"]
  expect tab.texts(css(".comment")) == [
    "We wondered about the heart door for 8 steps.",
    "The door back into the lobby at D1 saved us 6 steps.",
    "We never walked the same passage twice.",
  ]

  expect treads(tab) == [7, 1, 0]
  expect tab.attribute(css(".tread.shortcut"), "d") == "M567 194L447 194"
  tab.click("Build for Tuesday")
  expect hand(tab)[4..] == ["Sun door", "Sun key", "Wall ×2"] and tab.is_disabled("Undo")

  // The night and the visit leave no mess: the key is back where the landlord put it.
  expect tab.is_visible("Pick up the heart key at E2")
}

test "a stuck visit names the door, and the slime that has its key" {
  tab = open_tab("/")
  close_the_loop(tab)
  tab.click("Pick up the heart key at E2")
  tab.click("Put the heart key at C1")
  build(tab, "Bend", "up and right", "F2")
  tab.click("Pick up the heart door between D1 and E1")
  tab.click("Put the heart door between E2 and F2")
  open_and_skip(tab)
  expect tab.texts(css(".blame")) == [
    "The heart door between E2 and F2 stayed locked. The slime has the heart key: it met no drain after swallowing it.",
  ]

  expect tab.texts(css(".bubble")) == ["Thank you, but we couldn't open the heart door."]
  expect tab.texts(css(".total")) == ["3 of 15 stars"] and tab.count(css(".culprit")) == 2
  expect tab.count(css(`.culprit[transform="translate(630.0 278.0)"]`)) == 1
}

test "a stuck visit finds the key that a new drain left behind its own door" {
  tab = open_tab("/")
  place(tab, "Fork", "at F2")
  open_and_skip(tab)
  expect tab.texts(css(".blame")) == [
    "The heart door between D1 and E1 stayed locked. The heart key was lying at F2, where they couldn't get to it.",
  ]

  expect tab.count(css(`.culprit[transform="translate(721.0 282.0)"]`)) == 1
}

test "a stuck visit finds the key in the landlord's pocket" {
  tab = open_tab("/")
  tab.click("Pick up the heart key at E2")
  open_and_skip(tab)
  expect tab.has_text(css(".blame"), "The heart key was still in your pocket.")
  expect tab.count(css(".culprit")) == 1
}

// The heart door is still between D1 and E1, so the moon door is out of the guests' sight.
fn thursday_with_three_doors() -> BrowserTab {
  tab = tuesday_after_loop()
  skip_days(tab, from: :tuesday, to: :thursday)
  place(tab, "Sun door", "between C1 and D1")
  place(tab, "Moon door", "between E2 and E3")
  place(tab, "Sun key", "at E3")
  tab
}

fn expect_blame(tab: BrowserTab, blame: Str) {
  tab.click("Dry run (3)")
  expect tab.texts(css(".warning-note")) == ["Stuck! {blame}"]
  expect tab.is_visible("Dry run: 3 of 15 stars")
  open_and_skip(tab)
  expect tab.texts(css(".blame")) == [blame] and tab.texts(css(".total")) == ["3 of 15 stars"]
}

test "a door isn't blamed for a key that a further door would still keep from the guests" {
  tab = thursday_with_three_doors()
  if each(true, false) { place(tab, "Moon key", "at D3") }
  expect_blame(
    tab,
    "The sun door between C1 and D1 stayed locked. The sun key was lying at C3, where they couldn't get to it.",
  )

  expect tab.count(css(".culprit")) == 2
  for piece in ["[data-door=sun]", "[data-key=sun]"] {
    position = tab.attribute(css(piece), "transform") else panic("it's on the map")
    expect tab.count(css(".culprit[transform='{position}']")) == 1
  }
}

test "a door is blamed for a key beyond a further door, if the guests could open that one" {
  tab = thursday_with_three_doors()
  build(tab, "Fork", "up, right and left, with a drain", "F2")
  tab.click("Pick up the heart key at E2")
  tab.click("Put the heart key at D3")
  place(tab, "Moon key", "at E2")
  expect key_list(tab) == [
    "Heart key goes from D3 to the C3 drain.",
    "Sun key goes from E3 to the C3 drain.",
    "Moon key goes from E2 to the F2 drain.",
  ]

  expect_blame(
    tab,
    "The heart door between D1 and E1 stayed locked. The heart key was lying at C3, where they couldn't get to it.",
  )
}

test "an old save keeps its stars and rosettes, and its review says how much of a wait counts" {
  tab = open_tab("/")
  load(tab, walled_week)
  open_and_skip(tab)
  for i, stars in [3, 6, 4, 5, 3, 4, 4] {
    expect tab.is_visible("{Day.all[i].title}: {stars} stars and a rosette")
  }

  expect tab.texts(css(".comment"))[0]
    == "We wondered about the sun door for 21 steps, though only 10 count."
}
