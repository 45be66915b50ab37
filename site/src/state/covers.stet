// A dialog or a notice can lie over "Open the dungeon", and the press that closes it leaves that
// button under the pointer.

// A finger never lands quite where it did before.
const same_place_pixels = 16.0

// This is none once anything but that button has been pressed on the page beneath.
var last_press: PointerEvent? = none

pub fn note_press(event: PointerEvent) { @last_press = event }

pub fn forget_press() { @last_press = none }

pub fn is_pressed_again(click: PointerEvent) -> Bool {
  last = @last_press else return false
  is_by_pointer = click.click_count > 0
  is_by_pointer
    and (click.client_x - last.client_x).abs() <= same_place_pixels
    and (click.client_y - last.client_y).abs() <= same_place_pixels
}
