// Pressing again, in the same place or on the same key, never spends an evening or loses a week.
// This file and its style sheet keep that rule, and ../pressing_again.tests tries it.
//
// - The tools stay put under the pointer: `SteadyFrame`.
// - "Open the dungeon" refuses a press where one has just closed a dialog or a notice that lay over
//   it: `Dialog`, `Notices`, `Beneath` and `OpenButton`.
// - "Build for Tuesday" is never in line with "Open the dungeon": `--onward-width`.
// - Skip and the pieces on the map ignore the end of a double click: `is_repeat`.
//
// Two other files play a part. style.css puts nothing that changes size above the tools, and
// `DealForm` in ending.stet puts the keyboard on Cancel whenever there's a week to lose.
import page
import widgets/dialog
import widgets/toasts
import ../state/play

// Enter or Space on a button makes a click too.
pub fn is_by_keyboard(click: PointerEvent) -> Bool { click.click_count == 0 }

// Whether this is the second click of a double click, or a later one.
pub fn is_repeat(click: PointerEvent) -> Bool { click.click_count > 1 }

// How far down the page the window reaches. If the page got shorter than that, as it might when a
// dry run's notes go, the browser would scroll it, and move the buttons from under the pointer.
var scrolled_height = 0.0

task follow_scrolling {
  loop {
    await Window.wait_for(["scrollend", "resize"])
    frame = page.rect(".steady") else continue
    @scrolled_height = min(frame.height, F64(Window.size().1) - frame.y)
  }
}

// The whole page goes in this.
pub view SteadyFrame(children: view(), ...div) {
  <div
    class="steady"
    style.min-height={if play.is_building { "{@scrolled_height}px" } else { none }}
    ...
  >
    children()
  </div>
}

// The latest press on a dialog or a notice, until there's one on the page beneath them.
var covering_press: PointerEvent? = none

// Every dialog is one of these. package.stet lets no other file draw `dialog.Dialog`.
pub view Dialog(on.close, children: view(), ...dialog) {
  <dialog.Dialog on.pointerdown={@covering_press = event} on.close={on.close()} ...>
    children()
  </dialog.Dialog>
}

pub view Notices() {
  <toasts.ToastList on.pointerdown={@covering_press = event}/>
}

// The part of the page that the game is played in.
pub view Beneath(children: view()) {
  <main on.pointerdown={@covering_press = none}>children()</main>
}

// A finger never lands quite where it did before.
const same_place_pixels = 16.0

fn is_in_same_place(click: PointerEvent) -> Bool {
  last = @covering_press else return false
  not is_by_keyboard(click)
    and (click.client_x - last.client_x).abs() <= same_place_pixels
    and (click.client_y - last.client_y).abs() <= same_place_pixels
}

pub view OpenButton(on.open, children: view(), ...button) {
  <button
    // `Beneath` would take this for a press elsewhere, and forget the one on a dialog or a notice.
    on.pointerdown={event.stop_propagation()}
    on.click={
      if is_in_same_place(event) {
        toasts.show(
          "You'd just pressed there. To open the dungeon, press another part of its button."
        )
      } else {
        on.open()
      }
    }
    ...
  >
    children()
  </button>
}
