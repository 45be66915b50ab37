# The Slime Has the Key

You're the landlord of a small dungeon that lives on good reviews, and you have a week of bookings.

- **At dusk,** place the halls, doors, keys and chests that you're dealt. Choose a card, and then a
  spot on the map. Doors, keys and chests can be moved on any evening, and you get three dry runs.
- **At night,** the slime follows the left-hand wall. It slips under doors, swallows keys and drops
  them at the next drain. The map shows its trail, and where each key will end up.
- **By day,** adventurers explore. They give up to five stars each for anticipation, shortcuts and
  how little they had to backtrack. You can pause the visit and wind it back.

After Sunday, the Good Dungeon Guide gives its verdict. The game is saved in the browser, and a deal
number gives a friend the same halls. "How to play", on the page, has the scoring and the keyboard.

    stet run --watch    # serves it at http://127.0.0.1:8080
    stet test           # needs Node 22.15 or later, and Chromium
    stet prove
    stet release        # writes the site to site/dist

It's written in Stet, whose pages are experimental. It has only been tried in Chromium.

## Where the brief was silent

- The slime makes one whole circuit before the guests come. A key that has no drain after it stays
  in the slime. Each evening, the keys go back to where the landlord left them.
- A room holds one drain, key or chest, so only the slime can put a key at a drain.
- One doorway is enough to join two rooms, so the dungeon can't be sealed by accident.
- Guests see one room ahead, and doors have bars. A visit is stuck if a door keeps them out of any
  room, and then gets 3 stars of 15. A locked door that they can walk round doesn't count.
- If several doors stop them, the blame goes to the one that holds up the most others, by shutting
  in their keys, or the keys of doors that do. So it never goes to a door that's only waiting for
  another. In a tie it goes to the door whose room they came to first, and then clockwise from up.

## The rules that it keeps

**Each key is always in exactly one place: the floor, the slime or a pocket.** The type `Keys` has
one place for each key, so nothing else can be written. A key that hasn't been placed is in the
landlord's pocket. It's proved that at night a key moves only by being swallowed in a room that the
slime is in, or dropped at the next drain, and that by day it moves only into a guest's pocket, from
the floor of the room that they've come to. That the page draws it once, and there, is only tested.

**The slime is predictable.** It's proved that it leaves each room by the first opening along its
left-hand wall, and that it always gets back to the stairs. Its circuit is worked out from the halls
alone. That the trail and the forecast on the page match the night is only tested.

**Adventurers choose routes using only rooms that they've seen.** It's proved that their chart holds
just the ways out of the rooms that they've stood in, that each step is the first of a route chosen
from that chart, the keys in their pocket and their habit, and that every room on the route has been
seen. It's also proved that they never go through a wall, or through a door without its key. That
they pick the nearest new room is only tested.

**A visit that gets stuck ends politely, and names the door and key responsible.** It's proved that
when a visit ends, the party is back in the lobby and has taken every way to a new room that it
could. A door is named if, and only if, there's a room next to one of theirs that they didn't get
into. It stands between those two rooms, and its key is where the report says, which is somewhere
that they didn't reach. These are only tested: that every visit does end, that the blame goes to the
door that shuts in another door's key, and the wording of the review.

It's also proved that a stuck visit gets 3 stars, that a better figure never gets fewer stars, and
that no move changes a hall or a review. Undo can take back this evening's halls, but is proved
never to remove an opening or a dry run.

All of these take the passages as given. Those are proved to go both ways, but working them out from
the halls' shapes is only tested. So are counting the points, dealing the cards, saving, and all
that's drawn.

## The code

| In site/src | What it has |
|-|-|
| rules/ | The game, as plain functions with their claims. Start at week.stet and report.stet |
| stage/ | Where things are on the map, and a day laid out in time |
| words/ | The parties, reviews and hints |
| state/ | The saved game, the card that's held, and the playback |
| views/ | The markup and drawings, each with its style sheet |

A saved game is its deal and its moves, which are played again on loading. So a change to the rules
or the deck changes the games that people have saved.

The page uses Stet's look, icons, dialogs, toasts and shortcuts. It leaves out these parts:

- extra/undo keeps copies in memory. Here the saved moves are already the history, and last through
  a reload.
- extra/zoomable puts its buttons over a corner of the map, which is a room to build in, and zooms
  on a double click. The whole map fits a phone, and the browser's own pinch works.
- Tooltips don't show on a touch screen, so the hints are on the page.
