// The Guide's verdict at the end of the week, and starting another.
import icons { Icon }
import widgets/toasts
import ../rules/deck { DealNumber, last_deal }
import ../state/days
import ../state/play
import ../words/guide { boast, listing_for, most_stars, rosette_count }
import ./pressing_again { Dialog }
import ./sprites { Key, RosetteIcon, Slime }

var is_choosing_deal = false

pub fn ask_for_new_week() { @is_choosing_deal = true }

action copy_result() {
  skip if running

  if await Clipboard.write(boast(play.week, play.game.deal)) {
    toasts.show("Copied. A friend can play the same deal.", kind: :success)
  } else {
    toasts.show("This browser wouldn't copy it.", kind: :error)
  }
}

pub view Ending() {
  live listing = listing_for(play.week.stars())

  <article class="plaque" aria-label="The Guide's verdict">
    <p class="publisher">"The Good Dungeon Guide"</p>
    <svg viewBox="-34 -46 70 52" aria-hidden="true">
      <Slime/>
      <g transform="translate(6 -10) rotate(70) scale(0.6)"><Key emblem={:sun}/></g>
      <path
        d="M-14-24l-2-14 7 6 5-9 5 9 7-6-2 14z"
        fill="#ffd04a"
        stroke="#35261b"
        stroke-linejoin="round"
      />
    </svg>
    <h2>{@listing.title}</h2>
    <p class="entry">{@listing.entry}</p>
    <p class="score"><b>{play.week.stars()}</b>" of {most_stars} stars"</p>
    <p class="rosettes"><RosetteIcon/>{rosette_count(play.week)}</p>
    <p class="record">"Deal {play.game.deal}. Your best week is {play.best_stars} stars."</p>
  </article>
  <button class="primary" on.click={ask_for_new_week()}>"Play another week"</button>
  <button on.click={copy_result()}><Icon name={icons.clipboard}/>"Copy the result"</button>
}

pub view NewWeekDialog() {
  if @is_choosing_deal {
    <Dialog aria-label="Start a new week" on.close={@is_choosing_deal = false}>
      <DealForm/>
    </Dialog>
  }
}

view DealForm() {
  var deal: DealNumber? = 1 + Random.below(last_deal)
  live has_week_to_lose = play.week.stage != :over and not play.game.moves.is_empty()

  // With the warning, the keyboard goes to Cancel, so that Enter is safe to press again.
  task offer_to_keep {
    run while @has_week_to_lose

    Window.focus("keep-week")
  }

  fn start() {
    if days.start_week(@deal else return) {
      @is_choosing_deal = false
    } else {
      Window.focus("keep-week")
    }
  }

  <form on.submit={start()}>
    <h2>"Start a new week"</h2>
    if @has_week_to_lose {
      <p class="alert warning">"The dungeon that you're building will be filled in."</p>
    }
    <label>
      "Deal number"
      <input aria-label="Deal number" inputmode="numeric" value={edit @deal}/>
      <small>
        "From 1 to {last_deal}. The same number deals the same halls, and this week's is {play.game.deal}."
      </small>
    </label>
    <footer>
      <button id="keep-week" type="button" on.click={@is_choosing_deal = false}>"Cancel"</button>
      <button class="primary" disabled={@deal is none}>"Start digging"</button>
    </footer>
  </form>
}
