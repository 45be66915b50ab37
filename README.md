# The Slime Has the Key

This is a puzzle game for the browser. You're the landlord of a small dungeon that lives on good
reviews, and you have a week of bookings. Each evening you add halls, doors, keys and chests. At
night a slime carries your keys off, and by day adventurers explore and rate the place.

It's written in Stet, whose pages are experimental, and has only been tried in Chromium. You need
Node 22.15 or later, and Chromium for the tests.

    stet run --watch    # serves the game at http://127.0.0.1:8080
    stet test
    stet prove
    stet release        # writes the site to site/dist

## Your first evening

A first game is deal 1. Its rooms make a horseshoe, two halls short of a loop. The heart key lies
behind its own door, but the forecast says "Heart key goes from E2 to the C3 drain."

1. Choose the Straight, and press Turn once, so that it's open right and left. Choose the plot at
   D3.
2. Choose the first Bend, and press Turn once, so that it's open up and left. Choose the plot at E3.
3. Press "Open the dungeon", and watch. The slime drops the key at C3. The guests find the door
   locked, go round the loop, pick up the key, and unlock the door from behind.

The review gives "15 of 15 stars" and says "Rosette earned!" Press "Build for Tuesday" to go on.

## The rules

Each subject ends with what's proved of it and what's only tested. The proofs cover site/src/rules,
and suppose that memory doesn't run out. All that the page draws, says or offers is only tested.
"How to play", on the page, also has the keyboard.

### The week

You build in the evening, and one press opens the dungeon. The day's review is settled at once,
though you can pause the visit and wind it back. After Sunday, the Good Dungeon Guide gives its
verdict. A week counts toward your best as soon as Sunday's guests come in.

Each evening your hand is made up to three halls, or to four on Monday and after 11 stars or more.
The same deal number always gives the same halls.

It's proved that you can open on any evening, that the review is of that dungeon with that day's
guests, that no move panics or changes a review, and that the deck lasts the week. Setting up a week
and dealing are only tested.

### Halls

One doorway is enough to make a passage between two halls that are side by side. Every room can
always be reached from the lobby, with doors taken as open, so no hall can be built or picked up,
and no wall put up, if that would leave a room cut off.

A hall wears scaffolding on the evening that it's built, and after that it never moves or turns.
Until you open, you can pick it up for free by choosing its room with no card held. It's then held
just as it stood, and any key, chest, door or wall in it or its doorways goes back to your hand, to
be placed afresh. If other rooms depend on it, a notice names them instead.

It's proved where the passages are, that no room is ever cut off, that the starting rooms and
earlier evenings' halls never change, and that any of tonight's can be picked up unless a room
depends on it. It's also proved that a hall goes only between the hand and the chosen plot, takes
just its own pieces with it, and stays in the hand overnight. Each shape's doorways are only tested.
So is that turning, building and dealing never alter, lose or double a hall.

### Doors, keys and chests

These can be moved on any evening. A door hangs in a passage of its own. A room holds one drain, key
or chest, so only the slime can put a key at a drain. Each key is always in exactly one place: the
floor, the slime or a pocket, which is yours until you place it. Every evening, the keys are back
where you left them.

The type `Keys` has one place for each key, so nothing else can be written. It's proved what a
passage or a room may hold, that a night and a visit leave the dungeon as it was, and that a door or
a key goes in the chosen spot and disturbs no other. For a chest, that last is only tested. So is
that any of the three can be placed and picked up, and that none is lost or doubled.

### Walls

Each rosette adds two walls to your hand from the next evening on, and you needn't use them. A wall
bricks up a passage that has no door, and can be moved on any evening. For the slime, the guests and
a new door, that passage isn't there.

It's proved that the walls standing and in hand total twice the rosettes of earlier days, and that a
wall in hand is accepted just where there's no door and no room would be cut off. It's proved that
it can be picked up again, that it disturbs no other, and that nobody goes through it.

### The slime

The slime makes one circuit before the guests come. It follows the left-hand wall, slips under
doors, swallows each key that it passes, and drops them all at the next drain. A key that has no
drain after it stays in the slime.

All of that is proved, and so is that the slime always gets back to the stairs and that every
review's night is that circuit. That the trail and the forecast match the night is only tested.

### The guests

Guests see one room ahead, even through a door, and choose routes using only rooms that they've
seen. They make for the nearest room that they haven't been in, and for the lobby when there's none
that they can reach. In a tie they pick a room with loot in sight, or else go by their party's order
of directions. They pocket the keys in each room that they enter, and need a door's key to pass it.

All of that is proved but the ties, which are only tested. It's also proved that every visit ends in
the lobby within 1,260 steps, having tried every way that it could, and that its review has each
step's room and keys, and whether it was retraced.

### A stuck visit

A visit is stuck if a door keeps the guests out of any room, so a door that they can walk round
doesn't count. They leave politely, give 3 stars of 15, and name the door and key responsible.

One door holds up another when, with just that one taken away, the guests would find the other's
key. Of the doors that stopped them, the blame goes to the one that holds up most of the others. In
a tie it goes to the door whose room they came to first, and then clockwise from up.

It's proved that a door is named just when they missed a hall, that it really stopped them, and that
its key is where the review says, out of their reach. It's proved that the choice holds up the most,
and so is never a door that's only waiting for another. Those proofs reckon which keys the guests
would find without a door. That they really would find them is only tested, and so are ties.

### Stars

Guests give up to five stars for each of three things. The first two get one star, and another for
each quarter of the day's target in points.

- **Anticipation** earns a point for each step from finding a door locked to opening it, or from
  seeing a chest to reaching it. Only 10 steps of a wait count, and the review of a longer one says
  so.
- **Shortcuts** earn a point for each step saved by a new passage into a room that they've been in,
  and a door doubles that.
- **Backtracking** gets five stars if at most 20% of their steps are retraced, and one fewer for
  each further 8% or part of it. The share is rounded down first, so 5 steps of 24 get five stars.

It's proved that a stuck visit gets 3, that otherwise each gets five just when it meets its target,
and that doing better never gets fewer. The targets are only tested. So are the points, the count of
retraced steps and the stars in between, against a plain version of the whole visit in
rules/plain_visit.tests.

### Requests and rosettes

Each party gives a rosette just when its figure is at least what it wanted and the visit isn't
stuck. Rosettes count for nothing in the stars, the halls that are dealt or the best week. The
booking shows tonight's figure, and "Requests" shows what the whole week wants.

| Day | The figure | Wanted |
|-|-|-|
| Monday | Drains that hold a key at dawn | 1 |
| Tuesday | The same | 2 |
| Wednesday | Different rooms that the slime passes through, lobby included | 16 |
| Thursday | Keys that were left in a room and are never swallowed | 2 |
| Friday | The most steps that one key rides in the slime. One that's never dropped counts 0 | 10 |
| Saturday | Steps to the furthest room from the lobby, by the shortest way, with doors open | 10 |
| Sunday | As on Monday | 4 |

When a rosette is given is proved. The table and the counting of each figure are only tested,
against a plain version in rules/request.tests.

### Dry runs and Undo

You get three dry runs an evening, and each tells you how the visit would go. It shows again, for
free, whenever that evening's dungeon looks as it did then, however often a hall was turned. Undo
takes back the evening's latest change, and picking up a hall with its pieces is one change.

It's proved that a dry run costs one of the three and nothing else, and is kept until the guests
come. Two halls are proved to count as the same just when their doorways, furnishings and drain are.
It's proved that Undo removes that one move, and can't change the day, a review or the dry runs
left. Comparing whole dungeons is only tested, and so is that Undo leaves the dungeon as it was.

### Pressing again

Pressing again in the same place, or on the same key, never spends an evening or wipes out a week.

- The tools under the map stay put whatever is pressed while building, and the button that goes on
  to the next evening is never in line with "Open the dungeon". A browser without the `scrollend`
  event may move the tools if the page shrinks while it's scrolled to its end.
- "Open the dungeon" refuses a press within 16 pixels of one that has just closed a dialog or a
  notice, and says why. The rest of the button works, and so does the keyboard.
- A double click doesn't pick up the hall that it built, or skip the visit that it opened.
- When "New week" warns that the dungeon will be filled in, the keyboard starts on Cancel. "Start
  digging" goes ahead, and so does Enter in the deal number. A week that hasn't begun, or has had
  its verdict, gets no warning, so there Enter twice does start another.

All of this is only tested, in part by random presses in eleven windows.

### The map

A held card is previewed on the spot that it's over, by touch too, and the forecast follows it. It
isn't placed until you choose that spot, and opening gives no warning of that. A hall that the mouse
has just picked up isn't previewed on its plot until the mouse leaves or the hall is turned. While a
wall is previewed, a dry run's footprints are put away and its notes stay.

Opening and "Watch again" bring the whole map into view with Pause and Skip. On a phone held
sideways those go beside the map, which is at least 350 pixels wide if the window is 258 high.

All of this is only tested.

### Saved games

The browser saves the deal, the moves and the evening's dry runs, and plays the moves again on
loading. Saves have no versions, so **no change to the program may alter a saved game's halls,
stars, rosettes or dry runs.** A game from before there were requests gains the rosettes and walls
that it would have earned. An older build needn't read a newer save, and may misread one without a
word.

If a save can't be read, the page quietly starts deal 1, and keeps the old text under "game.unread".
A browser that's killed may lose the last minute of play. Tabs share one game, and a tab that has
missed another's moves catches up and says so, in place of making its next move.

It's proved that the saved moves give the week that was played. Storing them and sharing them are
only tested, and the tests play through the real saves in rules/*.json.

## The code

| In site/src | What it has |
|-|-|
| rules/ | The game is here, as plain functions with their claims. Start at week.stet and report.stet. |
| rules/week_claims.stet | This spells out what's proved of every move, by the subjects above. |
| rules/proofs/ | These are the longer lemmas, such as why a party is never lost. |
| stage/ | This says where things are on the map, and lays a day out in time. |
| words/ | These are the parties, requests, reviews and hints. |
| state/ | This holds the saved game, the held card and the playback. |
| views/ | These are the markup and drawings. A new dialog starts from `Dialog` in pressing_again.stet. |
| *.tests | These are the page tests, which share steps.tests, devices.tests and saves.tests. |

The page uses Stet's look, icons, dialogs, toasts and shortcuts. It leaves out these parts:

- extra/undo keeps copies in memory. Here the saved moves are already the history, and last through
  a reload.
- extra/zoomable puts its buttons over a corner of the map, which is a room to build in, and zooms
  on a double click. The map is never wider than a phone, and the browser's own pinch works.
- extra/data_table is for rows to sort, search or select. The week's requests are seven quotations
  in a fixed order, so they're a list of the cards that the booking uses.
- Tooltips don't show on a touch screen, so the hints are on the page.
