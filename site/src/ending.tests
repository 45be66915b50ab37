import test_tabs { BrowserTab, css, open_tab, wait }
import ./rules/calendar { Day }
import ./steps { close_the_loop, finish_week, hand, open_and_skip, skip_days, skip_to }

with test_tabs

// A click here and then on "Open the dungeon" would need the pointer's position, and so Chromium.
fn start_deal(tab: BrowserTab, number: Str) {
  tab.click("New week")
  tab.type("Deal number", number)
  tab.press_in("Start digging", "enter")
}

test "the Guide adds up the week, and the result can be copied" {
  tab = open_tab("/")
  close_the_loop(tab)
  finish_week(tab)

  // The loop earns 15 and 12 points every day, and falls further behind the rising targets.
  expect tab.texts(css(".days b")) == ["15★", "11★", "10★", "9★", "9★", "8★", "8★"]
  expect tab.texts(css(".score")) == ["70 of 105 stars"]
  tab.click("Copy the result")
  wait(1s)
  expect tab.copied()
    == "The Slime Has the Key, deal 1\nA Respectable Pit: 70 of 105 stars, 1 rosette of 7\n15 · 11 · 10 · 9 · 9 · 8 · 8"

  start_deal(tab, "42")
  finish_week(tab)
  tab.reload()
  expect tab.texts(css(".plaque h2")) == ["A Hole in the Ground"]
  expect tab.texts(css(".record")) == ["Deal 42. Your best week is 70 stars."]
}

test "an earlier review can be read again" {
  tab = open_tab("/")
  skip_to(tab, :tuesday)
  expect tab.is_disabled("Tuesday: no review yet")
  tab.click("Monday: 6 stars and a rosette")
  expect tab.texts(css("dialog .total")) == ["6 of 15 stars"]
  tab.click("Close")
  expect tab.count(css(".review")) == 0
}

test "a new week warns before it fills in the dungeon, and needs a proper number" {
  tab = open_tab("/")
  close_the_loop(tab)
  tab.click("New week")
  expect tab.is_visible("The dungeon that you're building will be filled in.")
  tab.type("Deal number", each("", "0", "10000", "slime"))
  expect tab.is_disabled("Start digging")
  tab.click("Cancel")
  expect tab.count(css(".room")) == 8
}

test "a new week can be started in the middle of a visit, and a number repeats its deal" {
  tab = open_tab("/")
  first_hand = hand(tab)
  start_deal(tab, "7")
  expect hand(tab) != first_hand
  tab.click("Open the dungeon")
  start_deal(tab, "1")
  expect hand(tab) == first_hand and tab.texts(css(".days b"))[0] == "·"
}

test "a week counts as the best though the landlord never asked for the verdict" {
  tab = open_tab("/")
  close_the_loop(tab)
  skip_days(tab, from: :monday, to: :sunday)
  open_and_skip(tab)
  start_deal(tab, "42")
  finish_week(tab)
  expect tab.texts(css(".record")) == ["Deal 42. Your best week is 70 stars."]
}

type Leaving = mid_visit | at_review | after_reload | from_another_tab | after_moving_on

test "the best week is the best that had all seven reviews, however it was left" {
  set_time_limit(120s)
  (last_day, leaving) = (each(Day.saturday, Day.sunday), each(Leaving.all))
  var tab = open_tab("/")
  close_the_loop(tab)
  skip_days(tab, from: :monday, to: last_day)
  tab.click("Open the dungeon")
  match leaving {
    :mid_visit => {}
    :at_review => tab.click("Skip")
    :after_reload => tab.reload()
    :from_another_tab => tab = open_tab("/")
    :after_moving_on => {
      tab.click("Skip")
      tab.click(css("aside .primary"))
    }
  }

  // The loop has 62 stars by Saturday, which also beats the untouched dungeon's week.
  start_deal(tab, "42")
  finish_week(tab)
  expect tab.texts(css(".score")) == ["30 of 105 stars"]
  expect tab.texts(css(".record"))
    == ["Deal 42. Your best week is {if last_day == :sunday { 70 } else { 30 }} stars."]
}
