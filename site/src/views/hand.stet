// The landlord's cards, and the buttons that go with building.
import icons { Icon }
import ../rules/grid { Side }
import ../rules/piece { Card }
import ../state/builder
import ../state/days
import ../state/dry_run
import ../state/play
import ../words/hints { hint }
import ../words/names { capitalized, card_description, card_name }
import ./footprints { Legend }
import ./pressing_again { OpenButton, is_by_keyboard }
import ./rooms { Interior, Masonry }
import ./sprites { Chest, Door, Key, Wall }

pub view Hand() {
  <div class="hint" role="status">
    if dry_run.report is not none and builder.held is none {
      <Legend/>
    } else {
      {hint(play.week, builder.held, not builder.offered_spots.is_empty())}
    }
  </div>
  <div class="cards" role="group" aria-label="Your hand">
    for position, dealt in builder.hand key position {
      is_held = builder.held_position == position
      <CardButton
        card={if is_held { builder.held else dealt } else { dealt }}
        count={if dealt == :wall { play.week.walls_in_hand() } else { none }}
        aria-pressed={is_held}
        on.click={
          builder.choose(position)

          // A click that came from the keyboard takes the focus on to the map.
          if is_by_keyboard(event) { Window.focus("spots") }
        }
      />
    }
    if builder.hand.is_empty() { <p class="muted">"That's everything placed."</p> }
  </div>
  <div class="tools">
    <button disabled={builder.held is not some(:hall(_))} on.click={builder.turn()}>
      <Icon name={icons.rotate_cw}/>"Turn"
    </button>
    <button disabled={not play.game.can_undo()} on.click={builder.undo()}>
      <Icon name={icons.undo_2}/>"Undo"
    </button>
    <button disabled={not dry_run.is_available} on.click={dry_run.start()}>
      <Icon name={icons.footprints}/>"Dry run ({play.week.dry_runs_left})"
    </button>
    <OpenButton
      class="primary"
      on.open={
        days.let_guests_in()
        if not play.is_building { Window.focus("play") }
      }
    >
      <Icon name={icons.door_open}/>"Open the dungeon"
    </OpenButton>
  </div>
}

// `count` is for a card that stands for several.
view CardButton(card: Card, count: Int?, ...button) {
  <button
    class="plain dealt"
    aria-label="{card_description(card)}{count.map(n => ", {n} in hand") else ""}"
    ...
  >
    <svg viewBox="-10 -10 140 122" aria-hidden="true">
      match card {
        :hall(hall) => {
          sides = Side.all.filter(side => hall.has_doorway(side))
          <Masonry sides={sides}/>
          <Interior hall={hall} sides={sides}/>
          for side in sides {
            <g transform="translate({60 + side.across * 64} {if side.across == 0 { 51 + side.downward * 53 } else { 66 }})">
              <path class="doorway" d="M-17 7 0-8 17 7z" transform="rotate({Int(side) * 90})"/>
            </g>
          }
        }
        :door(emblem) => <g transform="translate(60 52) scale(2.3)"><Door emblem={emblem}/></g>
        :key(emblem) => <g transform="translate(60 52) scale(2.9)"><Key emblem={emblem}/></g>
        :chest => <g transform="translate(60 88) scale(2.9)"><Chest/></g>
        :wall => <g transform="translate(60 52) scale(2.3)"><Wall is_flat={true}/></g>
      }
    </svg>
    <span>"{capitalized(card_name(card))}{count.map(n => " ×{n}") else ""}"</span>
  </button>
}
