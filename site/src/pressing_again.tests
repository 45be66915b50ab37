// A press that's made again, on the same key or in the same place, costs no evening and no week.
// views/pressing_again.stet has the code that sees to it.
import json
import random
import test_tabs { BoundingBox, BrowserTab, css, open_tab, role, wait }
import ./rules/game { Game }
import ./devices { Device, open_on, open_window }
import ./saves {
  load, reviewed_monday, reviewed_tuesday, stored_game, tuesday_with_chest_in_hand,
  untouched_wednesday,
}
import ./steps {
  build, choose, close_the_loop, finish_week, hand, held, open_and_skip, tuesday_after_loop,
}

with test_tabs

const open_button = "Open the dungeon"

// The deal, and how many of its evenings have been spent.
fn progress(tab: BrowserTab) -> (Int, Int) {
  game = json.decode<Game>(stored_game(tab))
  (game.deal, game.moves.count(move => move == :open))
}

test "a double click opens the dungeon once, and doesn't skip the visit" {
  tab = open_tab("/")
  tab.double_click("Open the dungeon")
  expect tab.is_visible("Pause") and tab.count(css(".review")) == 0
}

test "a double click builds one hall" {
  tab = open_tab("/")
  choose(tab, "Bend")
  tab.double_click("Put the bend at D2")
  expect hand(tab) == ["Straight", "Bend", "Fork"]
}

test "a double click that builds a hall doesn't pick it up again" {
  tab = open_tab("/")
  choose(tab, "Straight")
  while held(tab) != "Straight, open right and left" { tab.click("Turn") }
  tab.double_click("Put the straight at D3")
  expect tab.attribute(css("[data-scaffolding]"), "data-scaffolding") == "D3"
  expect tab.count(css("[data-scaffolding]")) == 1 and hand(tab).size == 3 and held(tab) is none
}

test "a double click on a new hall picks it up, and doesn't build it again" {
  tab = open_window(1280, 800)
  close_the_loop(tab)
  wait(1s)
  tab.double_click("Pick up the straight at D3")
  expect tab.texts(css(".dealt[aria-pressed=true]")) == ["Straight"]
}

test "Enter twice on New week keeps the week, and a number and Enter start another" {
  tab = tuesday_after_loop()
  tab.press_in("New week", "enter")
  wait(each(100ms, 2s))
  tab.press("enter")
  expect tab.is_visible("Booked for Tuesday") and tab.is_visible("Monday: 15 stars and a rosette")
  tab.reload()
  expect tab.is_visible("Booked for Tuesday") and tab.is_visible("Monday: 15 stars and a rosette")
  tab.press_in("New week", "enter")
  expect tab.has_text(css("dialog"), "this week's is 1.")
  tab.type("Deal number", "2")
  tab.press("enter")
  expect tab.is_visible("Booked for Monday") and tab.count(css("dialog")) == 0
  tab.click("New week")
  expect tab.has_text(css("dialog"), "this week's is 2.")
}

test "a week that has had its verdict gets no warning, so Enter twice starts another" {
  tab = open_tab("/")
  close_the_loop(tab)
  finish_week(tab)
  expect tab.texts(css(".score")) == ["70 of 105 stars"]
  expect tab.texts(css(".plaque h2")) == ["A Respectable Pit"]
  tab.press_in("Play another week", "enter")
  expect tab.count(css("dialog .warning")) == 0 and tab.is_focused("Deal number")
  tab.press("enter")
  expect tab.is_visible("Booked for Monday") and tab.texts(css(".days b")) == List.filled(7, "·")

  // Only a verdict shows the best week.
  finish_week(tab)
  expect tab.has_text(css(".record"), "Your best week is 70 stars.")
}

// Every button that can be pressed and has a name of its own, but the one that opens the dungeon.
fn buttons(tab: BrowserTab) -> List<Text> {
  // The screen gives a button as [its name], or [its name: its text].
  shown = tab.screen().split('[').list()[1..].map(rest => Text(rest.cut(']').0))
  names = shown.filter(it => not it.ends_with(", disabled")).map(it => Text(it.cut_last(':').0))
  names.filter(name => name != open_button and tab.count(role(:button, name)) == 1)
}

test "no button loses an evening or a week to a key that's pressed again and again" {
  set_time_limit(120s)
  (saved, key) = (each(tuesday_with_chest_in_hand, reviewed_monday), each("enter", "space"))
  tab = open_tab("/")
  tab.set_frame_rate(4)
  load(tab, saved)
  expect buttons(tab).has("New week") and buttons(tab).size > 6
  for button in buttons(tab) {
    load(tab, saved)
    tab.focus(role(:button, button))
    for pause in [100ms, 1s, 5s, 100ms] {
      tab.press(key)
      wait(pause)
      expect (button, progress(tab)) == (button, (1, 1))
    }
  }
}

test "Enter keeps a week that another tab played while the dialog was open" {
  (is_heard, moves) = (each(true, false), each(`{"deal":1}`, reviewed_monday))
  tab = open_tab("/")
  load(tab, moves)
  tab.press_in("New week", "enter")
  tab.store(:local, "game", tuesday_with_chest_in_hand, is_heard: is_heard)

  // A tab that missed those moves finds out when it tries to start.
  if not is_heard { tab.press_in("Deal number", "enter") }
  wait(1s)
  expect tab.is_visible("The dungeon that you're building will be filled in.")
  tab.press("enter")
  expect progress(tab) == (1, 1)
}

// Presses a place in the window, whatever is there, and waits until it's no longer a double press.
fn press_at(tab: BrowserTab, x: F64, y: F64, is_by_touch: Bool = true) {
  layer = css(if tab.count(css("dialog")) > 0 { "dialog" } else { "html" })
  corner = tab.bounding_box(layer)
  if is_by_touch {
    tab.finger_down(layer, x - corner.x, y - corner.y)
    tab.finger_up()
  } else {
    tab.point_at(layer, x - corner.x, y - corner.y)
    tab.pointer_down()
    tab.pointer_up()
  }

  wait(1s)
}

test "two clicks on Undo undo two changes, though the hand loses a row" {
  set_time_limit(120s)
  tab = tuesday_after_loop()
  build(tab, "Fork", "up, right and left, with a drain", "B1")
  tab.click("Pick up the heart key at E2")
  tab.click("Pick up the chest at E1")
  button = tab.bounding_box("Undo")
  tab.point_at("Undo", button.width / 2.0, button.height / 2.0)
  for _ in 0..2 {
    wait(1s)
    tab.pointer_down()
    tab.pointer_up()
  }

  expect progress(tab) == (1, 1) and tab.count(css("[data-cell=B1]")) == 1
  expect tab.is_visible("Pick up the chest at E1") and tab.is_visible("Pick up the heart key at E2")
  open_and_skip(tab)
  expect tab.texts(css(".total")) == ["10 of 15 stars"]
}

test "two taps on the lower edge of Dry run make one dry run, on a tablet" {
  set_time_limit(120s)
  tab = open_on(:sideways_tablet)
  close_the_loop(tab)
  button = tab.bounding_box("Dry run (3)")

  // A browser gives a tap that's on nothing, or nearly so, to a button close by.
  inset = each(6.0, 1.0)
  for _ in 0..2 {
    press_at(tab, button.x + button.width / 2.0, button.y + button.height - inset)
  }

  expect progress(tab) == (1, 0)
  expect tab.is_visible("Dry run: 15 of 15 stars") and tab.is_visible("Dry run (2)")
}

// Moves the pointer to a button, with the page scrolled down or left as it is, and says where it
// is.
fn point_at(tab: BrowserTab, button: Str, is_scrolled_down: Bool) -> BoundingBox {
  if is_scrolled_down { tab.scroll_by(css("aside"), 0.0, 3000.0) }
  tab.hover(role(:button, button))
  wait(200ms)
  tab.bounding_box(role(:button, button))
}

fn click_there(tab: BrowserTab) {
  tab.pointer_down()
  tab.pointer_up()
  wait(600ms)
}

type Kind = menu | spot | piece | card | undo | tool

fn kind_of(button: Str) -> Kind {
  match button.words().list() {
    ["Put" | "Turn", "the", ..] => :spot
    ["Pick", ..] => :piece
    ["Undo"] => :undo
    ["Turn" | "Dry", ..] => :tool
    ["The" | "How" | "New", ..] | [_, _, "stars", ..] => :menu
    else => :card
  }
}

test "whatever is pressed while building, the tools stay put, and Open doesn't come to that place" {
  set_time_limit(120s)
  device = each(Device.all)
  var rng = random.new(Int(device))
  tab = open_on(device)

  // Wednesday's hand has nine cards, and fills more than one row in most windows.
  load(tab, untouched_wednesday)
  for _ in 0..24 {
    choices = buttons(tab).filter(name => kind_of(name) != :menu)
    kind =
      rng.choice(Set.of(choices.map(name => kind_of(name))).keys()) else panic("there's a card")
    button = rng.choice(choices.filter(name => kind_of(name) == kind)) else panic("it has one")
    place = point_at(tab, button, is_scrolled_down: rng.chance(0.5))
    tools = tab.bounding_boxes(css(".tools button"))
    click_there(tab)
    expect (button, tab.bounding_box(open_button).overlaps(place)) == (button, false)

    // Picking something up may scroll the whole map into view.
    if kind != :piece {
      expect (button, tab.bounding_boxes(css(".tools button"))) == (button, tools)
    }
  }
}

fn tap_twice(tab: BrowserTab, place: BoundingBox) {
  for _ in 0..2 {
    press_at(tab, place.x + place.width * 0.75, place.y + place.height / 2.0)
  }
}

test "two taps on Build for Tuesday don't spend Tuesday, on a phone" {
  set_time_limit(120s)
  tab = open_window(390, 540, has_touch: true)
  load(tab, reviewed_monday)
  tap_twice(tab, point_at(tab, "Build for Tuesday", is_scrolled_down: true))
  expect progress(tab) == (1, 1) and tab.is_visible("Booked for Tuesday")
}

test "two taps on Start digging don't spend the new Monday, on a phone" {
  set_time_limit(120s)
  tab = open_on(:phone)
  tab.tap("New week")
  tab.type("Deal number", "2")
  wait(1s)
  tap_twice(tab, tab.bounding_box("Start digging"))
  expect progress(tab) == (2, 0) and tab.is_visible("Booked for Monday")
}

test "the button that goes on to an evening is never in line with Open, however far it's scrolled" {
  set_time_limit(120s)
  tab = open_on(each(Device.all))

  // Wednesday has the longest name.
  load(tab, reviewed_tuesday)
  onward = tab.bounding_box("Build for Wednesday")
  expect not tab.overflows_horizontally("Build for Wednesday")
  tab.click("Build for Wednesday")
  opener = tab.bounding_box(open_button)
  expect not opener.overlaps(BoundingBox { ..onward, y: opener.y })
  expect not tab.overflows_horizontally(css(".tools, .tools button"))
}

test "Start digging never comes up where New week was pressed" {
  set_time_limit(120s)
  tab = open_on(each(Device.all))
  load(tab, tuesday_with_chest_in_hand)
  place = tab.bounding_box("New week")
  tab.click("New week")
  wait(1s)
  expect not tab.bounding_box("Start digging").overlaps(place)
  expect tab.bounding_box(css("dialog .warning")).y >= tab.bounding_box(css("dialog")).y
}

fn middle_of_overlap(a: BoundingBox, b: BoundingBox) -> (F64, F64) {
  (
    (max(a.x, b.x) + min(a.x + a.width, b.x + b.width)) / 2.0,
    (max(a.y, b.y) + min(a.y + a.height, b.y + b.height)) / 2.0,
  )
}

// A finger never lands quite where it did before.
fn expect_no_opening_at(tab: BrowserTab, place: (F64, F64), is_by_touch: Bool) {
  for drift in [0.0, 0.0, 3.0] {
    press_at(tab, place.0 + drift, place.1, is_by_touch: is_by_touch)
  }

  expect not tab.is_visible("Skip") and tab.is_visible(open_button)
}

test "presses that close a dialog don't go on to open the dungeon beneath it" {
  set_time_limit(120s)
  device = each(Device.small_phone, Device.phone, Device.laptop)
  tab = open_on(device)
  load(tab, tuesday_with_chest_in_hand)
  opener = tab.bounding_box(open_button)
  for menu_item in [
    "New week",
    "How to play",
    "The week's requests",
    "Monday: 6 stars and a rosette",
  ] {
    tab.click(menu_item)
    wait(1s)

    // A press outside a dialog closes it too.
    buttons_over = tab.bounding_boxes(css("dialog button")).filter(box => box.overlaps(opener))
    for box in buttons_over + [opener] {
      load(tab, tuesday_with_chest_in_hand)
      tab.click(menu_item)
      wait(1s)
      expect_no_opening_at(tab, middle_of_overlap(box, opener), device.has_touch)
    }

    load(tab, tuesday_with_chest_in_hand)
  }
}

test "a press that Open refuses gets a notice, and one beside it or by keyboard opens" {
  set_time_limit(120s)
  tab = open_on(:laptop)
  opener = tab.bounding_box(open_button)
  (x, y) = middle_of_overlap(opener, opener)
  tab.click("New week")
  wait(1s)
  press_at(tab, x, y, is_by_touch: false)
  expect tab.count(css("dialog")) == 0
  press_at(tab, x, y, is_by_touch: false)
  expect tab.is_visible("Booked for Monday") and not tab.is_visible("Skip")
  expect tab.is_visible(
    "You'd just pressed there. To open the dungeon, press another part of its button."
  )

  if each(true, false) {
    press_at(tab, x - 40.0, y, is_by_touch: false)
  } else {
    tab.press_in(open_button, "enter")
  }

  expect progress(tab) == (1, 1) and tab.is_visible("Skip")
}

test "presses that dismiss a notice don't open the dungeon beneath it, and one elsewhere does" {
  set_time_limit(120s)
  tab = open_window(390, 500, has_touch: true)
  tab.store(:local, "game", tuesday_with_chest_in_hand, is_heard: false)
  tab.tap("Dry run (3)")
  wait(1s)
  (dismiss, opener) = (tab.bounding_box("Dismiss"), tab.bounding_box(open_button))
  expect dismiss.overlaps(opener)
  expect_no_opening_at(tab, middle_of_overlap(dismiss, opener), true)
  wait(10s)
  tab.tap(open_button)
  expect progress(tab) == (1, 2)
}
