// The rules, for a player.
import widgets/shortcuts
import ../rules/rating { easy_percent, longest_wait, percent_a_star }
import ../rules/week { dry_runs_a_day, good_review, hand_size, larger_hand_size, walls_a_rosette }
import ../state/commands { tool_commands }
import ../words/names { in_words }
import ./pressing_again { Dialog }
import ./requests { WeeksRequests }

pub view Help(on.close) {
  <Dialog class="help" aria-label="How to play" on.close={on.close()}>
    <header>
      <h2>"How to play"</h2>
      <button on.click={on.close()}>"Close"</button>
    </header>
    <p>"Your dungeon lives on good reviews, and you have seven days of bookings."</p>
    <div class="parts">
      <section>
        <h3>"At dusk, you build"</h3>
        <p>
          "Where a doorway meets another room, the builders knock through. A hall can be moved until you open, and is then there for good. Doors, keys, chests and new walls can be moved on any evening. A room holds one drain, key or chest. A dry run shows how the visit would go, and you get {dry_runs_a_day} a day."
        </p>
      </section>
      <section>
        <h3>"At night, the slime does its round"</h3>
        <p>
          "It follows the left-hand wall, along the green trail, and slips under doors. It swallows each key that it passes, and drops them all at the next drain. If there's no next drain, the slime has the key."
        </p>
      </section>
      <section>
        <h3>"By day, guests explore"</h3>
        <p>
          "They see one room ahead, even through a door, and make for the nearest room that they haven't been in. Then they take the shortest way out that they know. If a door keeps them from any room, they're stuck."
        </p>
      </section>
    </div>
    <h3>"Tonight's halls"</h3>
    <ul>
      <li>
        "A hall that you built this evening wears scaffolding. With no card held, choose its room to pick it up. You can turn it and build it wherever it fits, or keep it."
      </li>
      <li>
        "A key or a chest in it goes back to your hand too, and so does any door or wall between it and a neighbor."
      </li>
      <li>"It can't be picked up while it's the only way to another room."</li>
      <li>"Picking it up costs nothing, and Undo takes that back as one change."</li>
    </ul>
    <h3>"The stars"</h3>
    <ul>
      <li>
        <b>"Anticipation."</b>
        " A point for each step from finding a door locked to opening it, and from seeing a chest to reaching it, up to {longest_wait} for each."
      </li>
      <li>
        <b>"Shortcuts."</b>
        " When a new passage leads them back to a room they've been in, a point for each step that it saves. A door doubles that."
      </li>
      <li>
        <b>"Little backtracking."</b>
        " Five stars if at most {easy_percent}% of their steps are down a passage they've walked before, and one fewer for each further {percent_a_star}% or part of it. The share is first rounded down to a whole percent."
      </li>
    </ul>
    <p>
      "Anticipation and shortcuts each get one star, and another for every quarter of the day's target. A stuck visit gets 3 of the 15. Each evening your hand is made up to {in_words(hand_size)} halls, or to {in_words(larger_hand_size)} after {good_review} stars or more."
    </p>
    <h3>"Requests and rosettes"</h3>
    <p>
      "Each party also has a request, about the evening's dungeon and the night that follows. The booking shows its figure as you build. They give a rosette if the figure is at least what they wanted and the visit isn't stuck. A dry run tells you whether they would. Rosettes don't change the stars, and the Guide counts them out of seven."
    </p>
    <WeeksRequests/>
    <p>
      "A room counts once, however often the slime passes through, and the lobby is one. A ride runs from the room where a key is swallowed to the drain where it's dropped, so a key that's never dropped counts 0. The furthest room is measured by the shortest way, with doors taken as open."
    </p>
    <h3>"Walls"</h3>
    <ul>
      <li>
        "Each rosette adds {walls_a_rosette} walls to your hand, from the next evening on. You don't have to use them."
      </li>
      <li>
        "A wall bricks up a passage that has no door, and no door can hang where a wall stands."
      </li>
      <li>
        "The slime follows it like any other wall, and can't slip under. Guests can't pass it or see through it. It's as if the passage weren't there."
      </li>
      <li>
        "A wall can't go where it would cut a room off from the lobby, with doors taken as open."
      </li>
      <li>
        "Like a door, it can be picked up or moved on any evening, and Undo takes that back. A dry run shows only with the walls that it was run with."
      </li>
    </ul>
    <div class="wide-only">
      <h3>"The keyboard"</h3>
      <p>
        "1 to 9 choose a card, Tab goes from spot to spot, and Enter puts it there. With no card held, Tab goes to tonight's halls and all else that can be moved, and Enter picks one up."
      </p>
      <shortcuts.Sheet commands={tool_commands}/>
    </div>
  </Dialog>
}
