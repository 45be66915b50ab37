import ./state/builder
import ./state/play
import ./state/playback
import ./views/board { Board }
import ./views/briefing { Briefing, Forecast }
import ./views/commentary { Commentary }
import ./views/controls { Controls }
import ./views/hand { Hand }
import ./views/masthead { Masthead }

view Page() {
  <div class="game dark">
    <Masthead/>
    <main>
      <div class="table">
        <Board/>
        <div class="tray">
          if playback.report is none { <Hand/> } else { <Controls/> }
        </div>
      </div>
      <aside>
        if playback.report is some(report) and playback.beat is some(beat) {
          <Commentary report={report} beat={beat}/>
        } else {
          <Forecast day={play.week.day} dungeon={builder.preview}/>
          <Briefing day={play.week.day}/>
        }
      </aside>
    </main>
  </div>
}
