import test_tabs { BrowserTab, css, open_tab, wait }
import ./devices { open_window }
import ./steps { close_the_loop, key_list }

with test_tabs

fn opened_loop() -> BrowserTab {
  tab = open_tab("/")
  tab.set_frame_rate(10)
  close_the_loop(tab)
  tab.click("Open the dungeon")
  tab
}

fn wait_for_remark(tab: BrowserTab, remark: Str) {
  for _ in 0..200 {
    if tab.texts(css(".bubble p")).has(remark) { return }
    wait(100ms)
  }

  panic("nobody said: {remark}")
}

fn shaded(tab: BrowserTab, shade: Str) -> List<Str> {
  ["C1", "D1", "E1", "C2", "E2", "C3", "D3", "E3"].filter(
    cell => tab.count(css(".{shade}[data-shade={cell}]")) == 1
  )
}

test "the key goes from the floor to the slime, the drain and a pocket, and is always drawn once" {
  tab = opened_loop()
  var places = List<Text>()
  while not tab.is_disabled("Skip") {
    expect tab.count(css("[data-key=heart]")) == 1
    if places.last() != key_list(tab)[0] { places.push(key_list(tab)[0]) }
    wait(250ms)
  }

  expect places == [
    "Heart key is on the floor at E2.",
    "Heart key is inside the slime.",
    "Heart key is on the floor at C3.",
    "Heart key is in a guest's pocket.",
  ]
}

test "the slime leaves the key where the forecast said" {
  tab = opened_loop()
  wait_for_remark(tab, "Locked. We need the heart key.")
  expect tab.attribute(css("[data-key=heart]"), "transform") == "translate(361.0 382.0)"
}

test "rooms stay dark until the guests have seen them" {
  tab = opened_loop()
  wait_for_remark(tab, "Locked. We need the heart key.")
  expect shaded(tab, "entered") == ["D1"] and shaded(tab, "glimpsed") == ["C1", "E1"]
  wait_for_remark(tab, "The heart key!")
  expect shaded(tab, "glimpsed") == ["E1", "D3"] and shaded(tab, "unseen") == ["E2", "E3"]
  expect tab.attribute(css("[data-guest=\"0\"]"), "transform")
    == "translate(330.0 400.0) scale(1 1)"
}

test "the door and the score wait for the guests, and the stars wait for the end" {
  tab = opened_loop()
  wait_for_remark(tab, "Treasure! +7 anticipation")
  expect tab.texts(css(".running dd"))
    == ["7 of 15 points", "0 of 12 points", "0 of 7 steps retraced, 0%"]
  expect tab.count(css("[data-door=heart] .open")) == 0 and tab.texts(css(".days b"))[0] == "·"
  wait_for_remark(tab, "The heart door, at last! +8 anticipation")
  expect tab.count(css("[data-door=heart] .open")) == 1
  tab.click("Skip")
  expect tab.texts(css(".days b"))[0] == "15★"
}

test "guests who find a key before its door, and no chest, have nothing to look forward to" {
  tab = open_tab("/")
  tab.set_frame_rate(10)
  close_the_loop(tab)
  tab.click("Pick up the chest at E1")
  tab.click("Pick up the heart door between D1 and E1")
  tab.click("Put the heart door between C3 and D3")
  tab.click("Open the dungeon")
  var said = List<Text>()
  while not tab.is_disabled("Skip") {
    for remark in tab.texts(css(".bubble:not(.squelchy) p")) {
      if said.last() != remark { said.push(remark) }
    }

    wait(250ms)
  }

  expect said == [
    "The heart key!",
    "We already have the heart key.",
    "Oh, it comes out here! +6 shortcut",
    "Thank you for having us!",
  ]

  expect tab.texts(css(".total")) == ["9 of 15 stars"]
  expect tab.texts(css(".comment"))[..2] == [
    "There was nothing to look forward to.",
    "The way back into the lobby at D1 saved us 6 steps.",
  ]
}

test "it can be paused, wound back, hurried and watched again" {
  tab = opened_loop()
  wait(2s)
  tab.click("Pause")
  paused_at = tab.value("Time")
  wait(2s)
  expect tab.value("Time") == paused_at and paused_at != "0"
  tab.click("Skip")
  tab.type("Time", "0")
  expect key_list(tab) == ["Heart key is on the floor at E2."] and tab.is_visible("Play")
  tab.click("Fast")
  tab.click("Play")
  wait(10s)
  tab.click("Watch again")
  expect tab.value("Time") == "0" and tab.is_visible("Pause")
}

test "a reload in the middle of a visit doesn't take it back" {
  tab = opened_loop()
  wait(1s)
  tab.reload()
  expect tab.is_visible("Watch again") and tab.texts(css(".days b"))[0] == "15★"
  expect tab.count(css(".piece")) == 0
}

test "with reduced motion, nothing plays until it's asked for" {
  tab = open_window(1280, 800, has_motion: false)
  tab.click("Open the dungeon")
  expect tab.is_visible("Watch again")
}

test "a key is drawn with whoever has it, and a chest opens when it's reached" {
  tab = opened_loop()

  // The slime is halfway down the right wall of E2, with the key in its middle.
  wait_for_remark(tab, "Gulp. In with the heart key.")
  wait(600ms)
  expect tab.attribute(css(".slime"), "transform")
    == "translate(619.0 263.0) rotate(-90) scale(1 1.00)"
  expect tab.attribute(css("[data-key=heart]"), "transform") == "translate(606.0 263.0)"

  // The leader stands in C3, with the key overhead.
  wait_for_remark(tab, "The heart key!")
  wait(600ms)
  expect tab.attribute(css("[data-key=heart]"), "transform") == "translate(330.0 343.0)"
  expect tab.count(css("[data-chest=E1] .coins")) == 0
  wait_for_remark(tab, "Treasure! +7 anticipation")
  expect tab.count(css("[data-chest=E1] .coins")) == 1
}

test "the slime crawls between its stops" {
  tab = opened_loop()

  // It waits for 0.6 seconds at x = 520, and then sets off leftward at 330 units a second.
  tab.type("Time", "7")
  expect (tab.attribute(css(".slime"), "transform") else "").starts_with("translate(487.0 112.0)")
}
