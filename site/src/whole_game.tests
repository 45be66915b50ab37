// Tests of the page with a dungeon at its full size.
import json
import random
import test_tabs { BrowserTab, css, open_tab, wait }
import ./devices { open_window }
import ./rules/game { Game }
import ./rules/keys { Emblem }
import ./rules/piece { Piece, spots_for }
import ./rules/week { Move, Week }
import ./saves { load, walled_week }
import ./steps { key_list, place }
import ./words/names { card_name, spot_phrase }

with test_tabs

// Places every card at random, and opens up.
fn random_day(take week: Week, edit rng: random.Rng) -> (Week, List<Move>) {
  var moves = List<Move>()
  for card in week.hand() {
    spot = rng.choice(spots_for(week.dungeon, card)) else continue
    moves.push(:place(Piece { card, spot }))
    expect week.play(moves[moves.size - 1])
  }

  expect week.play(:open)
  (week, moves + [Move.open])
}

// A game up to Sunday's opening, in which each day is the best of several random tries.
fn game_until_sunday() -> Game {
  var rng = random.new(3), game = Game { deal: 12 }
  for _ in 0..7 {
    game.play(:move_on)
    week = game.week()
    tries = List.filled_by(12, _ => random_day(week, edit rng))
    (_, moves) = tries.max_by(((tried, _)) => tried.stars()) else panic("there were some tries")
    game.moves += moves
  }

  _ = game.moves.pop()
  game
}

test "a full dungeon fits a phone, and its visit plays to the end" {
  set_time_limit(120s)
  tab = open_window(360, 740)
  load(tab, json.encode(game_until_sunday()))
  expect tab.count(css(".room")) >= 28 and not tab.overflows_horizontally(css("html"))
  tab.click("Open the dungeon")
  tab.click("Fast")
  for _ in 0..20 {
    wait(2s)
    expect tab.count(css("[data-key]")) == 4 and not tab.overflows_horizontally(css("html"))
  }

  expect tab.is_visible("See the Guide's verdict")
}

fn key_transforms(tab: BrowserTab, attribute: Str) -> List<Text?> {
  Emblem.all.map(emblem => {
    target = css("[{attribute}={emblem.name}]")
    if tab.count(target) == 1 { tab.attribute(target, "transform") } else { none }
  })
}

test "in a full dungeon, the guests find all four keys where the forecast said" {
  set_time_limit(120s)
  tab = open_window(1280, 800)
  load(tab, json.encode(game_until_sunday()))
  (at_dusk, forecast) = (key_transforms(tab, "data-key"), key_transforms(tab, "data-forecast"))
  outlooks = key_list(tab)
  expect at_dusk.all(transform => transform is not none)
    and forecast.count(it => it is not none) >= 2

  tab.click("Open the dungeon")
  tab.click("Pause")
  var tenths = 0
  while not tab.is_visible("Morning: the guests explore") {
    tenths += 5
    tab.type("Time", "{tenths}")
  }

  for i, transform in key_transforms(tab, "data-key") {
    expect transform is some(drawn) and drawn == ((forecast[i] else at_dusk[i]) else "")
    (_, some(room)) = key_list(tab)[i].cut_text(" floor at ") else panic("a key isn't on the floor")
    expect outlooks[i].ends_with(" to the {room[..2]} drain.")
      or outlooks[i].contains(" stays at {room[..2]},")
  }
}

test "nothing that's clicked at random breaks the page" {
  set_time_limit(120s)
  tab = open_tab("/")
  tab.set_frame_rate(4)
  tab.run_random_steps(150)
}

test "a week with every rosette and all twelve walls fits a phone, and gets its verdict" {
  set_time_limit(120s)
  tab = open_window(320, 640)
  load(tab, walled_week)
  expect tab.count(css("[data-wall]")) == 12 and tab.texts(css(".so-far")) == ["4 of 4"]
  tab.click("Open the dungeon")
  expect tab.count(css(".days .rosette")) == 6
  tab.click("Skip")
  expect tab.count(css(".days .rosette")) == 7 and not tab.overflows_horizontally(css("html"))

  // Sunday's rosette has no next hand to add to.
  expect not tab.is_visible("The rosette adds 2 walls to your next hand.")
  tab.click("See the Guide's verdict")
  expect tab.texts(css(".rosettes")) == ["7 rosettes of 7"]
}

test "in a full dungeon, each new hall can be picked up and put back, or says why not" {
  set_time_limit(120s)
  tab = open_window(360, 740)
  load(tab, json.encode(game_until_sunday()))
  halls = game_until_sunday().week().tonights_halls()
  expect halls.size >= 3 and tab.count(css("[data-scaffolding]")) == halls.size
  before = tab.texts(css("main"))
  var lifted = 0
  for piece in halls {
    name = "{card_name(piece.card)} {spot_phrase(piece.spot)}"
    tab.click("Pick up the {name}")
    wait(1s)
    if not tab.has_text(css("body"), "The {name} can't be picked up") {
      expect tab.count(css("[data-scaffolding]")) == halls.size - 1
      lifted += 1
      tab.click("Undo")
    }

    expect tab.texts(css("main")) == before
  }

  expect lifted > 0
}
