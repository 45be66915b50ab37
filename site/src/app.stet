import widgets/toasts
import ./state/commands
import ./state/playback
import ./views/board { Board }
import ./views/controls { Controls }
import ./views/ending { NewWeekDialog }
import ./views/hand { Hand }
import ./views/masthead { Masthead }
import ./views/sidebar { Sidebar }

view Page() {
  <div class="game dark" on.keydown={commands.hear(event)}>
    <Masthead/>
    <main>
      <div class="table">
        <Board/>
        <div class="tray">
          if playback.report is none { <Hand/> } else { <Controls/> }
        </div>
      </div>
      <Sidebar/>
    </main>
    <NewWeekDialog/>
    <toasts.ToastList/>
  </div>
}
