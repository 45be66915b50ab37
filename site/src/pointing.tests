// Picking up a piece that has another close beside it.
import json
import test_tabs { BrowserTab, css, wait }
import ./devices { open_window }
import ./rules/game { Game }
import ./rules/piece { Card, Piece, movable_pieces }
import ./rules/sketch { at, edge }
import ./saves { load }
import ./steps { build, close_the_loop, key_list, place, skip_to }
import ./words/names { card_name, spot_phrase }

with test_tabs

// Points at a share of the way across and down a picture. It fails if that's not on the button.
fn point_at_picture(tab: BrowserTab, button: Str, picture: Str, across: F64, down: F64) {
  (outer, inner) = (tab.bounding_box(button), tab.bounding_box(css(picture)))
  tab.point_at(
    button,
    inner.x + inner.width * across - outer.x,
    inner.y + inner.height * down - outer.y,
  )
}

fn point_all_over(tab: BrowserTab, button: Str, picture: Str) {
  for (across, down) in [(0.15, 0.15), (0.85, 0.15), (0.5, 0.5), (0.15, 0.85), (0.85, 0.85)] {
    point_at_picture(tab, button, picture, across, down)
  }
}

test "a click on a chest picks up the chest, and not the door beside it" {
  tab = open_window(each(360, 1280), 800)
  for button in [
    "Pick up the chest at E1",
    "Put the chest at C1",
    "Pick up the heart door between D1 and E1",
    "Put the heart door between C1 and D1",
  ] {
    tab.click(button)
    wait(1s)
  }

  point_at_picture(tab, "Pick up the chest at C1", "[data-chest=C1]", 0.8, 0.5)
  tab.pointer_down()
  tab.pointer_up()
  expect tab.texts(css(".dealt[aria-pressed=true]")) == ["Chest"]
}

// Saturday's four doors are in the walls, floors and a ceiling of rooms that hold something.
fn crowded_game(in_library: Card) -> Game {
  var game = Game {}
  for _ in 0..5 { game.moves += [:open, :move_on] }
  game.play(:lift(Piece { card: :key(:heart), spot: :room(at("E2")) }))
  for piece in [
    Piece { card: :door(:sun), spot: :passage(edge("C1", "D1")) },
    Piece { card: :door(:moon), spot: :passage(edge("C1", "C2")) },
    Piece { card: :door(:star), spot: :passage(edge("E1", "E2")) },
    Piece { card: :key(:moon), spot: :room(at("C2")) },
    Piece { card: in_library, spot: :room(at("C1")) },
  ] {
    game.play(:place(piece))
  }

  game
}

test "every part of a piece's picture picks up that piece" {
  set_time_limit(120s)
  tab = open_window(each(320, 1280), 800)
  for card in [Card.chest, :key(:heart), :key(:star)] {
    game = crowded_game(card)
    load(tab, json.encode(game))
    pieces = movable_pieces(game.week().dungeon)
    expect pieces.size == 7 and tab.count(css(".piece")) == 7
    for piece in pieces {
      button = "Pick up the {card_name(piece.card)} {spot_phrase(piece.spot)}"
      picture = match (piece.card, piece.spot) {
        (:door(emblem), _) => "[data-door={emblem.name}]"
        (:key(emblem), _) => "[data-key={emblem.name}]"
        (_, :room(cell)) => "[data-chest={cell.name()}]"
        else => panic("a chest is in a room")
      }

      point_all_over(tab, button, picture)
    }
  }
}

test "a chest with a wall beside it and a wall below can be picked up, and so can each wall" {
  set_time_limit(120s)
  tab = open_window(each(320, 1280), 800)
  close_the_loop(tab)
  build(tab, "Fork", "up, right and left", "D2")
  skip_to(tab, :tuesday)
  for button in [
    "Pick up the chest at E1",
    "Put the chest at C2",
    "Wall, 2 in hand",
    "Put the wall between C2 and D2",
    "Wall, 1 in hand",
    "Put the wall between C2 and C3",
  ] {
    tab.click(button)
    wait(1s)
  }

  expect tab.count(css("[data-wall]")) == 2
  point_all_over(tab, "Pick up the chest at C2", "[data-chest=C2]")
  for rooms in ["C2 and D2", "C2 and C3"] {
    point_all_over(tab, "Pick up the wall between {rooms}", "[data-wall='{rooms}']")
  }
}

// Tuesday's new hall at D2 holds a key, and has a door or a wall on three of its sides.
fn hem_in_new_hall(tab: BrowserTab) {
  close_the_loop(tab)
  build(tab, "Fork", "up, right and left, with a drain", "B2")
  skip_to(tab, :tuesday)
  build(tab, "Fork", "up, right and left", "D2")
  for (card, spot) in [
    ("Sun key", "at D2"),
    ("Sun door", "between C2 and D2"),
    ("Wall ×2", "between D1 and D2"),
    ("Wall ×1", "between D2 and E2"),
  ] {
    place(tab, card, spot)
    wait(1s)
  }
}

test "a crowded new hall is picked up by its middle, and what's in it by its picture" {
  set_time_limit(120s)
  tab = open_window(each(320, 1280), 800)
  hem_in_new_hall(tab)
  point_all_over(tab, "Pick up the sun key at D2", "[data-key=sun]")
  point_all_over(tab, "Pick up the sun door between C2 and D2", "[data-door=sun]")
  for rooms in ["D1 and D2", "D2 and E2"] {
    point_all_over(tab, "Pick up the wall between {rooms}", "[data-wall='{rooms}']")
  }

  for (across, down) in [(0.25, 0.3), (0.55, 0.3), (0.5, 0.5), (0.25, 0.75), (0.55, 0.75)] {
    point_at_picture(tab, "Pick up the fork at D2", "[data-scaffolding=D2]", across, down)
  }

  tab.pointer_down()
  tab.pointer_up()
  expect tab.texts(css(".dealt[aria-pressed=true]")) == ["Fork"]
}

test "a crowded new hall can be moved by touch, on a phone" {
  set_time_limit(120s)
  tab = open_window(320, 640, has_touch: true)
  hem_in_new_hall(tab)
  tab.tap("Pick up the fork at D2")
  wait(1s)
  expect tab.count(css("[data-cell=D2]")) == 0
  tab.tap("Put the fork at F2")
  expect tab.count(css("[data-scaffolding=F2]")) == 1
    and not tab.overflows_horizontally(css("html"))
}

// The mouse stays where it was clicked, as a player's does.
fn tab_with_drain_picked_up() -> BrowserTab {
  tab = open_window(1280, 800)
  build(tab, "Fork", "up, right and left", "F2")
  expect key_list(tab) == ["Heart key goes from E2 to the F2 drain."]
  wait(1s)
  tab.point_at("Pick up the fork at F2", 30.0, 40.0)
  tab.pointer_down()
  tab.pointer_up()
  wait(1s)
  tab.point_at("Put the fork at F2", 32.0, 41.0)
  tab
}

test "a hall that's picked up is gone at once, though the mouse is still over its plot" {
  tab = tab_with_drain_picked_up()
  expect tab.count(css("[data-cell=F2]")) == 0
  expect key_list(tab) == ["Heart key goes from E2 to the C3 drain."]

  // It's shown there again if it's turned, or the mouse comes back.
  if each(true, false) {
    tab.press("r")
  } else {
    tab.hover("Undo")
    tab.hover("Put the fork at F2")
  }

  expect tab.count(css("[data-cell=F2]")) == 1
}
