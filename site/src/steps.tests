// Things that a player does, for the page tests to share.
import test_tabs { BrowserTab, css, open_tab }
import ./rules/calendar { Day }

pub fn hand(tab: BrowserTab) -> List<Text> { tab.texts(css(".dealt")) }

// The held card as a screen reader gives it, such as "Straight, open up and down".
pub fn held(tab: BrowserTab) -> Text? {
  card = css(".dealt[aria-pressed=true]")
  if tab.count(card) == 0 { none } else { tab.attribute(card, "aria-label") }
}

pub fn key_list(tab: BrowserTab) -> List<Text> { tab.texts(css(".key-list li")) }

// The figure that the booking gives for tonight's request.
pub fn so_far(tab: BrowserTab) -> Text { tab.texts(css(".so-far")).join(" ") }

pub fn choose(tab: BrowserTab, name: Str) {
  position = hand(tab).find(name) else panic("there's no {name} in the hand")
  tab.click(css(".dealt:nth-of-type({position + 1})"))
}

// Chooses a card by its caption, such as "Sun key" or "Wall ×2", and puts it down as it's held.
pub fn place(tab: BrowserTab, card: Str, spot: Str) {
  choose(tab, card)
  tab.click("Put the {card.cut_text(" ×").0.lower_ascii()} {spot}")
}

// Chooses a hall, turns it until its doorways are the ones described, and builds it.
pub fn build(tab: BrowserTab, shape: Str, doorways: Str, cell: Str) {
  choose(tab, shape)
  for _ in 0..3 {
    label = held(tab) else ""
    if not label.contains("open {doorways}") { tab.click("Turn") }
  }

  tab.click("Put the {shape.lower_ascii()} at {cell}")
}

pub fn close_the_loop(tab: BrowserTab) {
  build(tab, "Straight", "right and left", "D3")
  build(tab, "Bend", "up and left", "E3")
}

pub fn open_and_skip(tab: BrowserTab) {
  tab.click("Open the dungeon")
  tab.click("Skip")
}

// Opens the dungeon as it stands, and goes on to the next evening.
pub fn skip_to(tab: BrowserTab, tomorrow: Day) {
  open_and_skip(tab)
  tab.click("Build for {tomorrow.title}")
}

// Does that on each evening from one day until it's the evening of another.
pub fn skip_days(tab: BrowserTab, from: Day, to: Day) {
  for tomorrow in Day.all[Int(from) + 1..Int(to) + 1] { skip_to(tab, tomorrow) }
}

// Plays from Monday evening to the verdict, with the dungeon as it stands.
pub fn finish_week(tab: BrowserTab) {
  skip_days(tab, from: :monday, to: :sunday)
  open_and_skip(tab)
  tab.click("See the Guide's verdict")
}

pub fn tuesday_after_loop() -> BrowserTab {
  tab = open_tab("/")
  close_the_loop(tab)
  skip_to(tab, :tuesday)
  tab
}
