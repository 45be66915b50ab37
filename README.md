# The Slime Has the Key

You're the landlord of a small dungeon that lives on good reviews, and you have a week of bookings.

- **At dusk,** place the halls, doors, keys, chests and walls in your hand. Choose a card, and then
  a spot on the map. A hall can be moved until you open, and the rest on any evening. You get three
  dry runs.
- **At night,** the slime follows the left-hand wall. It slips under doors, swallows keys and drops
  them at the next drain. The map shows its trail, and where each key will end up.
- **By day,** adventurers explore. They give up to five stars each for anticipation, shortcuts and
  how little they had to backtrack, and a rosette if their request is met. You can pause the visit
  and wind it back.

After Sunday, the Good Dungeon Guide gives its verdict. The game is saved in the browser, and a deal
number gives a friend the same halls. "How to play", on the page, has the scoring and the keyboard.

    stet run --watch    # serves it at http://127.0.0.1:8080
    stet test           # needs Node 22.15 or later, and Chromium
    stet prove
    stet release        # writes the site to site/dist

It's written in Stet, whose pages are experimental. It has only been tried in Chromium.

## Requests and walls

Each party has a request, which is a figure of that evening's dungeon and the night that follows.
They give a rosette just when the figure is at least what they wanted and their visit isn't stuck.

| Day | The figure | Wanted |
|-|-|-|
| Monday | Drains that hold a key at dawn | 1 |
| Tuesday | The same | 2 |
| Wednesday | Different rooms that the slime passes through, lobby included | 16 |
| Thursday | Keys that were left in a room and are never swallowed | 2 |
| Friday | The most steps that one key rides in the slime. One that's never dropped counts 0 | 10 |
| Saturday | Steps to the furthest room from the lobby, by the shortest way, with doors open | 10 |
| Sunday | As on Monday | 4 |

- Each rosette adds two walls to the hand from the next evening on. Using them is optional.
- A wall bricks up a passage that has no door, and no door can hang where a wall stands. For the
  slime and the guests, that passage isn't there.
- A wall can't go where it would cut a room off from the lobby, with doors taken as open.
- Like a door, a wall can be picked up or moved on any evening.
- Rosettes count for nothing in the stars, the halls that are dealt or the best week.
- The booking gives tonight's figure, and "Requests" in the menu gives the whole week's requests.

## Tonight's halls

- A hall that was built this evening wears scaffolding, and can be picked up until the dungeon
  opens. With no card held, choose its room. The starting rooms and earlier halls never move or
  turn.
- It goes back to the hand and is held, turned as it stood, with its furnishings and its drain. Its
  plot is bare earth again. That costs nothing, and Undo takes it back as one change.
- A double click that builds a hall doesn't pick it up again.
- A mouse that has just picked up a hall doesn't preview it on the same plot, until the mouse has
  left or the hall is turned.
- A hall can't be picked up while it's the only way to another room, with doors taken as open. It
  keeps its scaffolding, and choosing it names the rooms that depend on it.
- A key or a chest in the hall goes back to the hand with it, and so does any door or wall between
  it and a neighbor. Undo puts them all back, but building the hall again doesn't.
- A held hall is previewed on the plot that it's held over, by touch too, and the forecast follows
  it. It isn't built, and opening gives no warning of that.

## Settled rules and limits

- One door holds up another when, with just that one taken away, the guests would find the other's
  key, passing any other door only with its key. Of the doors that stopped them, the blame goes to
  the one that holds up most of the others. In a tie it goes to the door whose room they came to
  first, and then clockwise from up. It's worked out afresh for a saved game's reviews.
- A dry run shows for the rest of the evening, whenever the same halls stand in the same places with
  the same doorways, however often they were turned, and all else is as it was for that run.
- Turn, Undo, "Dry run" and "Open the dungeon" are just under the map, and stay put whatever is
  pressed while building. Opening takes one press, with no question. The button that goes on to the
  next evening is never in line with it.
- On opening, and on "Watch again", the whole map comes into view with Pause and Skip. On a phone
  held sideways they're beside it, and it's at least 350 pixels wide if the window is 258 high.
  While building, the map there keeps its full width, and the page scrolls.
- Whenever "New week" warns that the dungeon will be filled in, the keyboard starts on Cancel, so
  Enter again keeps the week. "Start digging" starts a new one, and so does Enter in the deal
  number. A week that hasn't begun, or has had its verdict, gets no warning.
- Backtracking is rounded down before it's judged, so 5 steps of 24, or 20.8%, meet a target of 20%.
- A review that tells of a wait of more than 10 steps ends that sentence ", though only 10 count."
- Saves have no versions, so **no change may alter a saved game's halls, stars, rosettes or dry
  runs.** A game from before there were requests gains the rosettes and walls that it would have
  earned.
- If a saved game can't be read, the page starts deal 1 without a word, and keeps the old text in
  the browser under "game.unread". A build from before walls can't read a game that has one.
- An older build needn't read a newer save. One from before halls could be picked up skips that move
  without a word, so it may show other halls and stars.
- A browser that's killed may lose the last minute of play.

## Where the brief was silent

- A dialog or a notice can lie over "Open the dungeon". After the press that closes it, another
  within 16 pixels of that place doesn't open the dungeon, and a notice says why. A press anywhere
  else on the button does, and so does the keyboard.
- The slime makes one whole circuit before the guests come. A key that has no drain after it stays
  in the slime. Each evening, the keys go back to where the landlord left them.
- A room holds one drain, key or chest, so only the slime can put a key at a drain.
- One doorway is enough to join two rooms, so the dungeon can't be sealed by accident.
- Guests see one room ahead, and doors have bars. A visit is stuck if a door keeps them out of any
  room, and then gets 3 stars of 15. A locked door that they can walk round doesn't count.
- While a wall is held over a passage, a dry run's footprints are put away and its notes stay.
- A week counts toward the best as soon as Sunday's guests come in.
- Tabs share one game. If a tab has missed another's moves, its next move isn't made: it catches up,
  and says so.

## The rules that it keeps

**Each key is always in exactly one place: the floor, the slime or a pocket.** The type `Keys` has
one place for each key, so nothing else can be written. A key that hasn't been placed is in the
landlord's pocket. It's proved that at night a key moves only by being swallowed in a room that the
slime is in, or dropped at the next drain, and that by day it moves only into a guest's pocket, from
the floor of the room that they've come to. The next evening, it's where the landlord left it. That
the page draws it once, and there, is only tested.

**The slime is predictable.** It's proved that it leaves each room by the first opening along its
left-hand wall, that it always gets back to the stairs, and that the night in every review is that
circuit of that dungeon. Its circuit is worked out from the halls and walls alone. That the trail
and the forecast on the page match the night is only tested.

**Adventurers choose routes using only rooms that they've seen.** They keep a chart, and choose a
route afresh at every step. It's proved that the chart holds just the ways out of the rooms that
they've stood in, and that the choice depends only on the chart, the keys in their pocket and the
order in which that party tries directions. Every room on the route has been seen. It leads to the
nearest new room that the chart lets them reach, or to the lobby if there's none. They never go
through a wall, or through a door without its key. Which of two rooms they pick when both are as
near is only tested.

**A visit that gets stuck ends politely, and names the door and key responsible.** It's proved that
every visit ends, within 1,260 steps and without a panic, and that the party is then back in the
lobby and has taken every way to a new room that it could. A door is named if, and only if, there's
a hall that they didn't get into. It stands between a room that they reached and one that they
didn't, and its key is where the report says, which is somewhere that they couldn't get it. It's
never a door that's only waiting for another, and choosing among doors picks one that holds up the
most. Those proofs reckon which keys the guests would find without a door, and don't send them in
again. That they really would find those keys is only tested, by taking each door off its hinges in
turn. Ties and the wording of the review are only tested too.

**No wall ever cuts a room off from the lobby, and neither slime nor guest goes through one.** It's
proved that every hall of every dungeon can be walked to from the lobby, with doors taken as open,
and that no step of the slime's circuit or of a visit crosses a wall. The guests' chart has no way
through one either. It's also proved that a wall in hand is accepted in the evening just when the
passage has no door and no hall would be cut off. That those are the spots that the page offers is
only tested.

**The walls standing and in hand always total twice the rosettes of earlier days.** That's proved of
every week, with the number in hand never below zero, and the hand has a wall card just when that
number is above zero. The count that's drawn on the card is only tested.

**A rosette is given just when its request is met on a visit that isn't stuck.** It's proved that a
review has a rosette just when the day's figure, for that dungeon and its night, is at least what's
wanted, and the guests got into every hall. The table of requests and the counting of each figure
are only tested, against a separate, plain version in rules/request.tests.

**Only tonight's halls ever move or turn, and no hall is lost or doubled.** It's proved that the
starting rooms and the halls of earlier evenings never change. Building a hall takes it out of the
hand and puts it on the bare plot that was chosen. It can then be picked up until the dungeon opens,
unless it's the only way to another room, and goes back to the hand just as it stood. A new evening
keeps the halls in hand. That a hall keeps its shape, furnishings and drain when it's turned or
built is only tested. So are the scaffolding, which card is held, and that dealing loses or doubles
no hall.

**Pressing again in the same place, or on the same key, never spends an evening or wipes out a week
that wasn't asked for.** That's only tested: by keyboard on the buttons of an evening and a review,
by random presses in eleven windows, and where a dialog or a notice lies over "Open the dungeon". A
browser without the `scrollend` event may move the tools down, if the page gets shorter while it's
scrolled to its end.

These are also proved:

- **The dungeon.** There's a passage just where two halls are side by side, either has a doorway and
  no wall stands. A door hangs in a passage of its own, and the landlord can't put a key or a chest
  in a room that has a drain, a key or a chest.
- **A review.** The landlord can open up on any evening, and the review that's added is of that
  dungeon, with that day's guests. It records the visit's rooms and keys, step by step, and marks a
  step as retraced just when they'd walked that passage before.
- **The stars.** A stuck visit gets 3 of 15. Otherwise anticipation, shortcuts and backtracking each
  get five just when they meet their target, and doing better never gets fewer. Backtracking is
  judged as a percentage, rounded down.
- **Moves.** No move panics, or changes a review. A key, a door or a wall that's put down goes in
  the spot that was chosen, one that's picked up leaves the dungeon, and the other keys, doors and
  walls stay put. A hall that's picked up takes with it just its own key, chest, doors and walls.
  The deck lasts the week.
- **Dry runs.** Each evening starts with three. A dry run uses up one, and changes nothing else in
  the week. The saved game keeps a note of each, until the guests come.
- **Undo.** It removes this evening's latest change from the saved moves, if there is one. Played
  again, they come to the same day, with the same reviews and the same dry runs left. That the
  dungeon is then as it was before is only tested.

The proofs stop at site/src/rules, and suppose that memory doesn't run out. All of this is only
tested:

- The points, the count of retraced steps, and the stars between one and five. They're compared with
  a separate, plain version of a visit on drawn dungeons, in rules/plain_visit.tests. So are the
  routes.
- Which doorways each shape of hall has, and which targets each day's guests have.
- Setting up a week, which is tried for every deal, and dealing the cards.
- That a card can be put on any spot that's offered, and a chest goes in the spot that was chosen.
- That any door, key or chest can be picked up, and none is lost or doubled.
- Telling whether a dungeon is one that has had a dry run. It's proved just that two halls count as
  the same when their doorways, furnishings and drain are, and at no other time.
- Reading and writing the saved game and the best week, playing in several tabs, the controls,
  what's in view, and all that's drawn or said.

## The code

| In site/src | What it has |
|-|-|
| rules/ | The game, as plain functions with their claims. Start at week.stet and report.stet |
| rules/proofs/ | The longer lemmas, such as why a party is never lost |
| stage/ | Where things are on the map, and a day laid out in time |
| words/ | The parties, requests, reviews and hints |
| state/ | The saved game, the card that's held, the playback, and presses on dialogs |
| views/ | The markup and drawings, each with its style sheet |

A saved game is its deal, its moves and the evening's dry runs. The moves are played again on
loading, so a change to the rules, the requests or the deck would change the games that people have
saved. The .json files in rules/ are such games, which tests play through.

The page uses Stet's look, icons, dialogs, toasts and shortcuts. It leaves out these parts:

- extra/undo keeps copies in memory. Here the saved moves are already the history, and last through
  a reload.
- extra/zoomable puts its buttons over a corner of the map, which is a room to build in, and zooms
  on a double click. The map is never wider than a phone, and the browser's own pinch works.
- extra/data_table is for rows to sort, search or select. The week's requests are seven quotations
  in a fixed order, so they're a list of the cards that the booking uses.
- Tooltips don't show on a touch screen, so the hints are on the page.
