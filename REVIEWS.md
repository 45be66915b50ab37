# Reviews

## 2027-01-08, of commit fbb065b

Two bugs were found. The steps below are on deal 1, and "the loop" is Monday's straight at D3, open
left and right, and then a bend at E3, open up and left.

### Bugs, worst first

**1. Clicking Undo twice can open the dungeon, which can't be taken back.**

- Input: in a window of 1280 by 800, build the loop, open, and go on to Tuesday. Build the fork with
  a drain at B1, open up, left and right. Pick up the heart key, and then the chest. Click the
  middle of Undo, and click again a second later without moving the mouse.
- Right answer: the chest and the key are both put back, and it's still Tuesday evening, with a
  dungeon worth 10 stars. Clicking Undo again is the ordinary way to take back two changes, and it
  shouldn't spend the day.
- What it did: after the first click, "Open the dungeon" is where Undo was. The second lets the
  guests in, with the heart key still in hand. Tuesday gets 4 stars, and still has them after a
  reload.
- It's the same at 1440 by 790, and by touch at 844 by 390. By touch at 1024 by 768, it happens if
  the fork isn't built. Clicks 0.6 seconds apart opened it, and clicks 0.4 apart didn't. These steps
  were harmless at 1366 by 650, 1536 by 730, 1920 by 970 and 390 by 800.

**2. A dry run is lost, and charged for again, when a hall is put back with the same doorways.**

- Input: build the loop, and try a dry run, which gives 15 stars. Pick up D3, press R twice, and put
  it back at D3. The card reads "Straight, open right and left" both times.
- Right answer: the dry run shows again, and two are left. README.md says that it shows "whenever
  the dungeon is as it was for that run", and the hall is drawn and played exactly as before.
- What it did: no dry run shows. Asking for one gives the same 15 stars, and leaves one of the
  three. A crossing loses its dry run after a single turn, as deal 2's does at D2 on Monday.

### For the owner to decide

- **By touch, a hall that's only held can look as if it's built.** Build the fork with a drain at
  F2, open up, left and right, and double tap it. It goes to the hand, but stays drawn at F2 without
  scaffolding, and the forecast still says "Heart key goes from E2 to the F2 drain." Open, and F2 is
  bare. One tap on a plot marked ↻ also draws a hall that's gone on opening. The preview is
  deliberate, but should opening warn of it?
- **An older build shows a wrong score for a newer save, without a word.** The ticket's case 2 has
  11 stars and the straight at D2. Commit 72ad416 shows that save with 15 stars and the straight at
  D3. README.md gives this limit and the next two.
- **A save that's cut short starts deal 1 without a word.** Its text is kept under "game.unread",
  but the page offers no way back to it.
- **A killed browser loses the latest play.** Killed a second after Monday's loop was opened, it
  came back with no moves at all.

### What else was tried, with no bug found

All of it was on the built page, in Chromium. Touch was emulated.

- 100 random weeks on 100 deals, compared after every move with a separate model of the rules. They
  had 20,501 moves, 3,107 halls picked up and 448 refused, 930 walls, 318 stuck visits and up to 28
  rooms. The hand, offered spots, scaffolding, Undo, forecasts, requests, dry runs, points, stars,
  rosettes and best week all agreed, and each blamed door and key was one that stopped the guests.
- Double clicks and double taps on plots, pieces, "Dry run", "Open the dungeon" and "Build for
  Tuesday". Building by keyboard, and shortcuts while a dialog is open.
- Two tabs picking up, undoing, opening and starting a new week. Odd deal numbers. Storage that's
  full or blocked, where the page warns and plays on.
- The saved week with twelve walls. With 1,000 more moves in it, a click takes under 0.2 seconds.

## 2027-01-09, of commit b724a3b

The code is as it was for the review above, so its two bugs still stand. This review looked where
that one didn't, and found two more. "The loop" is as above, on deal 1.

### Bugs, worst first

**1. A stuck visit can blame a door that's only waiting for another.**

- Input: build the loop, and open on Monday, Tuesday and Wednesday with no other change. On
  Thursday, hang the sun door between C1 and D1, and the moon door between E2 and E3. Leave the sun
  key at E3 and the moon key at D3. The heart door is still between D1 and E1, and the slime takes
  all three keys to the C3 drain. Try a dry run, or open.
- Right answer: the sun door and its key. The sun door alone keeps the guests from C3, and so from
  every key. The heart door leads only to E1, E2 and the locked moon door, and its key lies behind
  the sun door. SPEC.md asks for "the door and key responsible", and README.md says that the blame
  "never goes to a door that's only waiting for another".
- What it did: "The heart door between D1 and E1 stayed locked. The heart key was lying at C3, where
  they couldn't get to it." The map rings that door and key, and the farewell names that door.
- A landlord who takes away the heart door, as that suggests, is still stuck with 3 stars, and only
  then hears of the sun door. Taking away just the sun door gives a whole visit, and 9 stars.

**2. Tapping "Dry run" twice can open the dungeon, which can't be taken back.** It's like the first
bug above, but needs no Undo and no change in the hand.

- Input: by touch at 1024 by 768, build the loop. Tap the lowest third of "Dry run", and tap the
  same place a second later.
- Right answer: one dry run, and it's still Monday evening. A dry run is for trying a dungeon
  without spending the day, and asking again for the same one should do nothing.
- What it did: after the first tap, "Open the dungeon" covers the lowest 14 of the 44 pixels where
  "Dry run" was. The second tap lets the guests in, and Monday is still reviewed after a reload.
- It's the same by touch at 768 by 1024 and 667 by 375, and by mouse at 900 by 700, in the lowest 6
  pixels. Taps 0.6 seconds apart opened it, and taps 0.4 apart didn't. The buttons didn't overlap
  in this way on upright phones, or at 844 by 390, 1280 by 800, 1366 by 650 or 1920 by 970.

### For the owner to decide

- **Enter, pressed twice on "New week", wipes out the week.** A Thursday's game gave way to a random
  deal, with the presses only 0.1 seconds apart. The dialog does warn, but Enter means "Start
  digging" from the moment that it opens. Undo doesn't bring the week back, and no copy is kept.
  Holding Enter down is harmless.
- **On a phone held sideways, the visit can play out of sight.** At 844 by 390, the map is 591
  pixels high, though README.md says that "the whole map fits a phone". Scroll down to open the
  loop, and the page stays there, showing the floor of row 3 and bare earth. The player has to know
  to scroll back up.

### What else was tried, with no bug found

All of it was on the built page, in Chromium. Touch was emulated.

- Watching 315 visits, from random weeks on 45 deals, at widths of 320, 390 and 1280. Of those, 190
  were stuck, and they had up to 29 rooms. Each was wound through in half seconds. Every key on the
  map was drawn once, and was at dawn where the forecast said. The points that the guests called
  out, the running score, the footprints, the review and the week's total agreed. No stars showed
  early, and no speech bubble left the page.
- In those weeks, the middle of each of 15,891 spots offered for a held card was clear of other
  buttons.
- The time slider by click, drag and keyboard, also while playing. Pause, Fast, Skip and "Watch
  again". The week with twelve walls plays at 60 frames a second on a processor slowed four times.
- The verdict, the best week, "Copy the result", and starting another week from there.
- Where the keyboard's focus goes when a button is disabled or removed, Enter pressed again and
  again on Undo and on a plot, and a capital R.
- Going back to the page after another tab has played on. Closing a notice with a double tap, when
  it lies over "Open the dungeon". Forced colors, and the guest book and rules in small windows.
