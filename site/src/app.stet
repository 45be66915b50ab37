import ./state/builder
import ./state/play
import ./views/board { Board }
import ./views/briefing { Briefing, Forecast }
import ./views/hand { Hand }
import ./views/masthead { Masthead }

view Page() {
  <div class="game dark">
    <Masthead/>
    <main>
      <div class="table">
        <Board/>
        <div class="tray"><Hand/></div>
      </div>
      <aside>
        <Forecast day={play.week.day} dungeon={builder.preview}/>
        <Briefing day={play.week.day}/>
      </aside>
    </main>
  </div>
}
