// Saved games for the page tests to start from.
import test_tabs { BrowserTab }

// These are all deal 1, with no hall built.
pub const reviewed_monday = `{"deal":1,"moves":["open"]}`
pub const untouched_tuesday = `{"deal":1,"moves":["open","move_on"]}`
pub const tuesday_with_chest_in_hand = `{"deal":1,"moves":["open","move_on",{"lift":{"card":"chest","spot":{"room":{"column":4,"row":0}}}}]}`
pub const reviewed_tuesday = `{"deal":1,"moves":["open","move_on","open"]}`
pub const untouched_wednesday = `{"deal":1,"moves":["open","move_on","open","move_on"]}`

// Earlier builds wrote these. The first two are from before there were requests or walls.
pub const old_tuesday: Str = embed "rules/saved_tuesday.json"
pub const old_week: Str = embed "rules/saved_week.json"
pub const walled_week: Str = embed "rules/walled_week.json"

pub fn load(tab: BrowserTab, saved: Str) {
  tab.store(:local, "game", saved)
  tab.reload()
}

pub fn stored_game(tab: BrowserTab) -> Text {
  tab.stored(:local, "game") else panic("no game has been saved")
}
