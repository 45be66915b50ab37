import ./state/commands
import ./state/play
import ./views/board { Board }
import ./views/controls { Controls }
import ./views/ending { NewWeekDialog }
import ./views/hand { Hand }
import ./views/masthead { Masthead }
import ./views/pressing_again { Beneath, Notices, SteadyFrame }
import ./views/sidebar { Sidebar }

view Page() {
  <SteadyFrame class="game dark" on.keydown={commands.hear(event)}>
    <Masthead/>
    <Beneath>
      <div class="table" class.watching={not play.is_building}>
        <Board/>
        <div class="tray">
          if play.is_building { <Hand/> } else { <Controls/> }
        </div>
      </div>
      <Sidebar/>
    </Beneath>
    <NewWeekDialog/>
    <Notices/>
  </SteadyFrame>
}
