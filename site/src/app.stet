import ./views/board { Board }
import ./views/hand { Hand }

view Page() {
  <div class="game dark">
    <main>
      <div class="table">
        <Board/>
        <div class="tray"><Hand/></div>
      </div>
    </main>
  </div>
}
