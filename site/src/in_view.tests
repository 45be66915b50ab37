// The visit plays where the landlord can see it.
import test_tabs { BrowserTab, css, wait }
import ./devices { Device, open_on }
import ./steps { close_the_loop }

with test_tabs

fn expect_in_view(tab: BrowserTab, device: Device, targets: [Text]) {
  wait(1s)
  for target in targets {
    box = tab.bounding_box(target)
    is_in_view = 0.0 <= box.x <= F64(device.width) - box.width
      and 0.0 <= box.y <= F64(device.height) - box.height
    expect (target, is_in_view) == (target, true)
  }
}

test "on a phone held sideways, the visit is in view on opening and on watching again" {
  set_time_limit(120s)
  device = each(Device.sideways_phone, Device.small_sideways_phone)
  tab = open_on(device)
  close_the_loop(tab)
  tab.tap("Open the dungeon")
  expect_in_view(tab, device, [css(".board"), "Pause", "Skip"])
  expect tab.bounding_box(css(".board")).width >= 350.0
  tab.tap("Skip")

  // This leaves the button at the very top of the window.
  tab.scroll_by(css(".controls"), 0.0, tab.bounding_box("Watch again").y)
  wait(1s)
  expect tab.bounding_box("Watch again").y.abs() < 1.0
  tab.tap("Watch again")
  expect_in_view(tab, device, [css(".board"), "Pause", "Skip"])
}
