// Picking up a piece that has another close beside it.
import test_tabs { BrowserTab, css, open_blank_tab, wait }

with test_tabs

fn tab_of_width(width: Int) -> BrowserTab {
  tab = open_blank_tab()
  tab.resize(width, 800)
  tab.visit("/")
  tab
}

// Points at a share of the way across and down a picture. It fails if that's not on the button.
fn point_at_picture(tab: BrowserTab, button: Str, picture: Str, across: F64, down: F64) {
  (outer, inner) = (tab.bounding_box(button), tab.bounding_box(css(picture)))
  tab.point_at(
    button,
    inner.x + inner.width * across - outer.x,
    inner.y + inner.height * down - outer.y,
  )
}

test "a click on a chest picks up the chest, and not the door beside it" {
  tab = tab_of_width(each(360, 1280))
  for button in [
    "Pick up the chest at E1",
    "Put the chest at C1",
    "Pick up the heart door between D1 and E1",
    "Put the heart door between C1 and D1",
  ] {
    tab.click(button)
    wait(1s)
  }

  point_at_picture(tab, "Pick up the chest at C1", "[data-chest=C1]", 0.8, 0.5)
  tab.pointer_down()
  tab.pointer_up()
  expect tab.texts(css(".dealt[aria-pressed=true]")) == ["Chest"]
}
