// The visit plays where the landlord can see it.
import test_tabs { BrowserTab, css, wait }
import ./devices { Device, open_on, open_window }
import ./steps { close_the_loop }

with test_tabs

fn expect_in_view(tab: BrowserTab, window: (Int, Int), targets: [Text]) {
  wait(1s)
  for target in targets {
    box = tab.bounding_box(target)
    is_in_view =
      0.0 <= box.x <= F64(window.0) - box.width and 0.0 <= box.y <= F64(window.1) - box.height
    expect (window, target, is_in_view) == (window, target, true)
  }
}

test "on a phone held sideways, the visit is in view on opening and on watching again" {
  set_time_limit(120s)
  device = each(Device.sideways_phone, Device.small_sideways_phone)
  window = (device.width, device.height)
  tab = open_on(device)
  close_the_loop(tab)
  tab.tap("Open the dungeon")
  expect_in_view(tab, window, [css(".board"), "Pause", "Skip"])
  expect tab.bounding_box(css(".board")).width >= 350.0
  tab.tap("Skip")

  // This leaves the button at the very top of the window.
  tab.scroll_by(css(".controls"), 0.0, tab.bounding_box("Watch again").y)
  wait(1s)
  expect tab.bounding_box("Watch again").y.abs() < 1.0
  tab.tap("Watch again")
  expect_in_view(tab, window, [css(".board"), "Pause", "Skip"])
}

// Phones either way up, some with the browser's bars showing, and windows of awkward shapes.
const windows: List<(Int, Int)> = [
  (320, 480), (360, 640), (430, 740), (480, 320), (568, 320), (740, 280), (861, 400), (932, 430),
  (560, 501), (560, 565), (620, 510), (860, 600), (900, 901), (1280, 450), (1366, 600), (1920, 970),
]

test "in any window, the map and its controls come into view, and a phone's map stays large" {
  set_time_limit(120s)
  (width, height) = each(windows)
  tab = open_window(width, height, has_touch: width < 1000, has_motion: each(true, false))
  for button in ["Open the dungeon", "Watch again"] {
    // Pressing the button scrolls back up only as far as it has to.
    tab.scroll_by(css("aside"), 0.0, 3000.0)
    wait(1s)
    tab.click(button)
    expect_in_view(tab, (width, height), [css(".board"), css("#play"), "Skip"])
    expect not tab.overflows_horizontally(css("html, .controls, .controls button"))
    map = tab.bounding_box(css(".board"))
    expect map.width >= if width < 480 { F64(width - 16) } else { 350.0 }
    if tab.is_enabled("Skip") { tab.click("Skip") }
  }
}
