// One saved game, open in more than one tab.
import test_tabs { BrowserTab, open_tab }

with test_tabs

const tuesday = `{"deal":1,"moves":["open","move_on"]}`

// A tab that the browser has frozen doesn't hear what's played in another.
fn tab_that_missed(saved: Str) -> BrowserTab {
  tab = open_tab("/")
  tab.store(:local, "game", saved, is_heard: false)
  tab
}

test "a tab that still shows Monday doesn't open Tuesday's dungeon" {
  tab = tab_that_missed(tuesday)
  tab.click("Open the dungeon")
  expect tab.is_visible("Booked for Tuesday") and tab.is_disabled("Tuesday: no review yet")
}

test "a tab that shows an untouched dungeon doesn't fill in another without a warning" {
  tab = tab_that_missed(tuesday)
  tab.click("New week")
  tab.click("Start digging")
  expect tab.is_visible("The dungeon that you're building will be filled in.")
  tab.click("Cancel")
  expect tab.is_visible("Booked for Tuesday")
}
