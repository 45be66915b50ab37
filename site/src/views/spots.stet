// The buttons that lie over the map: pieces to pick up, and spots to put the held card in.
import ../rules/grid { Spot }
import ../rules/piece { Card, Piece, movable_pieces }
import ../stage/geometry { Point, alcove_in, map_height, map_width, middle_of, middle_of_passage }
import ../state/builder
import ../state/play
import ../words/names { card_name, spot_phrase }
import ./pressing_again { is_by_keyboard, is_repeat }

pub view Spots() {
  <div id="spots" class="spots" role="group" aria-label="Spots on the map" tabindex="-1">
    if builder.held is some(card) {
      for spot in builder.offered_spots key spot { <Target card={card} spot={spot}/> }
    } else {
      for piece in play.week.tonights_halls() key piece { <Handle piece={piece}/> }
    }
    for piece in movable_pieces(play.week.dungeon) key piece { <Handle piece={piece}/> }
  </div>
}

view Handle(piece: Piece) {
  <MapButton
    kind={match (piece.card, piece.spot) {
      (:hall(_), _) => "hall"
      (_, :room(_)) => "piece"
      (:wall, :passage(edge)) => if edge.is_in_floor() { "piece flat-wall" } else { "piece wall" }
      (_, :passage(edge)) => if edge.is_in_floor() { "piece trapdoor" } else { "piece door" }
    }}
    at={match (piece.card, piece.spot) {
      (:hall(_), :room(cell)) => middle_of(cell)
      (_, :room(cell)) => alcove_in(cell).shifted(0.0, -18.0)
      (_, :passage(edge)) => middle_of_passage(edge)
    }}
    aria-label="Pick up the {card_name(piece.card)} {spot_phrase(piece.spot)}"
    on.click={
      // The second half of a double click would pick up what the first half put down.
      if is_repeat(event) { return }
      builder.lift(piece, is_by_pointer: not is_by_keyboard(event))
      if builder.held is not none { Window.focus("spots") }
    }
  />
}

view Target(card: Card, spot: Spot) {
  live does_fit = builder.fitting_spots.has(spot)

  <MapButton
    kind={if spot is :passage(_) { "doorway" } else if @does_fit { "plot" } else { "misfit" }}
    at={match spot {
      :room(cell) => middle_of(cell)
      :passage(edge) => middle_of_passage(edge)
    }}
    aria-label="{if @does_fit { "Put" } else { "Turn" }} the {card_name(card)} {spot_phrase(spot)}"
    on.click={builder.use_spot(spot)}
    on.pointerenter={builder.point_at(spot)}
    on.pointerleave={builder.point_at(none)}
    on.focus={builder.point_at(spot)}
    on.blur={builder.point_at(none)}
    on.contextmenu.prevent={builder.turn()}
  />
}

view MapButton(kind: Literal, at: Point, ...button) {
  <button
    class="plain {kind}"
    style.left="{at.x * 100.0 / map_width}%"
    style.top="{at.y * 100.0 / map_height}%"
    ...
  ></button>
}
