// One saved game, open in more than one tab.
import test_tabs { BrowserTab, css, open_tab, wait }
import ./saves { stored_game, untouched_tuesday }
import ./steps { build, open_and_skip }

with test_tabs

// A tab that the browser has frozen doesn't hear what's played in another.
fn tab_that_missed(saved: Str) -> BrowserTab {
  tab = open_tab("/")
  tab.store(:local, "game", saved, is_heard: false)
  tab
}

test "a tab that still shows Monday doesn't open Tuesday's dungeon" {
  tab = tab_that_missed(untouched_tuesday)
  tab.click("Open the dungeon")
  expect tab.is_visible("Booked for Tuesday") and tab.is_disabled("Tuesday: no review yet")
}

test "a tab that shows an untouched dungeon doesn't fill in another without a warning" {
  tab = tab_that_missed(untouched_tuesday)
  tab.click("New week")
  tab.click("Start digging")
  expect tab.is_visible("The dungeon that you're building will be filled in.")
  tab.click("Cancel")
  expect tab.is_visible("Booked for Tuesday")
}

// Each thing that a player can do to the saved game.
type Deed = build | lift | undo | dry_run | open | move_on | new_week

fn carry_out(tab: BrowserTab, deed: Deed) {
  match deed {
    :build => build(tab, "Bend", "up and left", "D3")
    :lift => tab.click("Pick up the heart key at E2")
    :undo => tab.click("Undo")
    :dry_run => tab.click("Dry run (3)")
    :open => tab.click("Open the dungeon")
    :move_on => tab.click(css("aside .primary"))
    :new_week => {
      tab.click("New week")
      tab.click("Start digging")
    }
  }
}

// A Monday on which this deed can be done.
fn tab_ready_for(deed: Deed) -> BrowserTab {
  tab = open_tab("/")
  tab.click("Pick up the chest at E1")
  tab.press("escape")
  if deed == :move_on { open_and_skip(tab) }
  tab
}

test "a deed changes the saved game just when that's the game that's shown" {
  (deed, is_behind) = (each(Deed.all), each(true, false))
  tab = tab_ready_for(deed)

  // The deed would be allowed in the other tab's game too, which is a day ahead.
  if is_behind {
    saved = stored_game(tab)
    ahead = saved.replace(`"moves":[`, `"moves":["open","move_on",`)
    tab.store(:local, "game", ahead, is_heard: false)
  }

  before = stored_game(tab)
  carry_out(tab, deed)
  expect (stored_game(tab) == before) == is_behind
  if is_behind {
    expect tab.texts(css(".days [aria-current] span")) == ["Tue"] and not tab.is_visible("Pause")
  }
}

test "the game goes on when nothing can be saved" {
  deed = each(Deed.all)
  tab = tab_ready_for(deed)
  tab.set_storage_full(true)
  if deed != :move_on {
    build(tab, "Straight", "up and down", "D2")
    expect tab.has_text(css("body"), "Your changes couldn't be saved on this device.")
  }

  before = tab.texts(css("main"))
  carry_out(tab, deed)
  expect tab.texts(css("main")) != before
}

test "a pause in Monday's visit doesn't hide the review that another tab gets on Tuesday" {
  (tab, other) = (open_tab("/"), open_tab("/"))
  tab.click("Open the dungeon")
  wait(3s)
  tab.click("Pause")
  other.click("Build for Tuesday")
  open_and_skip(other)
  wait(1s)
  expect tab.texts(css(".total")) == ["5 of 15 stars"] and tab.is_visible("Watch again")
}

test "the guest book doesn't open by itself after another tab has started a new week" {
  (tab, other) = (open_tab("/"), open_tab("/"))
  open_and_skip(tab)
  tab.click("Monday: 6 stars and a rosette")
  carry_out(other, :new_week)
  wait(1s)
  if tab.count(css("dialog")) > 0 { tab.click("Close") }
  open_and_skip(tab)
  expect tab.count(css("dialog")) == 0
}

type Pastime = watching | paused | wound_back | reading

test "whatever a tab was doing, it shows another tab's moves as that tab does" {
  set_time_limit(120s)
  (pastime, first_deed) = (each(Pastime.all), each(Deed.move_on, Deed.new_week))
  (tab, other) = (open_tab("/"), open_tab("/"))
  tab.set_frame_rate(4)
  tab.click("Open the dungeon")
  wait(2s)
  match pastime {
    :watching => {}
    :paused => tab.click("Pause")
    :wound_back => tab.type("Time", "0")
    :reading => {
      tab.click("Skip")
      tab.click("Monday: 6 stars and a rosette")
    }
  }

  for i, deed in [first_deed, :dry_run, :open, :move_on, :open] {
    if deed == :open { open_and_skip(other) } else { carry_out(other, deed) }
    wait(1s)

    // What they were reading may stay open until they close it.
    if i == 0 and tab.count(css("dialog")) > 0 { tab.click("Close") }
    expect tab.screen() == other.screen()
  }
}
