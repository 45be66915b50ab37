import page
import widgets/toasts
import ./state/commands
import ./state/covers
import ./state/play
import ./views/board { Board }
import ./views/controls { Controls }
import ./views/ending { NewWeekDialog }
import ./views/hand { Hand }
import ./views/masthead { Masthead }
import ./views/sidebar { Sidebar }

// How far down the page the window reaches. If the page got shorter than that, as it might when a
// dry run's notes go, the browser would scroll it, and move the buttons from under the pointer.
var scrolled_height = 0.0

task follow_scrolling {
  loop {
    await Window.wait_for(["scrollend", "resize"])
    game = page.rect(".game") else continue
    @scrolled_height = min(game.height, F64(Window.size().1) - game.y)
  }
}

view Page() {
  <div
    class="game dark"
    style.min-height={if play.is_building { "{@scrolled_height}px" } else { none }}
    on.keydown={commands.hear(event)}
  >
    <Masthead/>
    <main on.pointerdown={covers.forget_press()}>
      <div class="table" class.watching={not play.is_building}>
        <Board/>
        <div class="tray">
          if play.is_building { <Hand/> } else { <Controls/> }
        </div>
      </div>
      <Sidebar/>
    </main>
    <NewWeekDialog/>
    <toasts.ToastList on.pointerdown={covers.note_press(event)}/>
  </div>
}
