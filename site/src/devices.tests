// The windows that the page's layout is tested in.
import test_tabs { BrowserTab, open_blank_tab }

pub table Device       | width: Int | height: Int | has_touch: Bool {
  small_phone          | 320        | 568         | true
  phone                | 390        | 664         | true
  tall_phone           | 412        | 860         | true
  sideways_phone       | 844        | 390         | true
  small_sideways_phone | 667        | 375         | true
  tablet               | 768        | 1024        | true
  sideways_tablet      | 1024       | 768         | true
  narrow_window        | 600        | 700         | false
  small_window         | 900        | 700         | false
  low_laptop           | 1366       | 650         | false
  laptop               | 1280       | 800         | false
}

pub fn open_on(device: Device) -> BrowserTab {
  open_window(device.width, device.height, has_touch: device.has_touch)
}

// A low frame rate makes it cheap to wait through a visit.
pub fn open_window(
  width: Int,
  height: Int,
  has_touch: Bool = false,
  has_motion: Bool = true,
) -> BrowserTab {
  tab = open_blank_tab()
  if has_touch { tab.add_touch_screen() }
  tab.set_reduced_motion(not has_motion)
  tab.resize(width, height)
  tab.set_frame_rate(10)
  tab.visit("/")
  tab
}
