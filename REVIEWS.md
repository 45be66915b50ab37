# Reviews

## 2027-01-08, of commit fbb065b

Two bugs were found. The steps below are on deal 1, and "the loop" is Monday's straight at D3, open
left and right, and then a bend at E3, open up and left.

### Bugs, worst first

**1. Clicking Undo twice can open the dungeon, which can't be taken back.**

- Input: in a window of 1280 by 800, build the loop, open, and go on to Tuesday. Build the fork with
  a drain at B1, open up, left and right. Pick up the heart key, and then the chest. Click the
  middle of Undo, and click again a second later without moving the mouse.
- Right answer: the chest and the key are both put back, and it's still Tuesday evening, with a
  dungeon worth 10 stars. Clicking Undo again is the ordinary way to take back two changes, and it
  shouldn't spend the day.
- What it did: after the first click, "Open the dungeon" is where Undo was. The second lets the
  guests in, with the heart key still in hand. Tuesday gets 4 stars, and still has them after a
  reload.
- It's the same at 1440 by 790, and by touch at 844 by 390. By touch at 1024 by 768, it happens if
  the fork isn't built. Clicks 0.6 seconds apart opened it, and clicks 0.4 apart didn't. These steps
  were harmless at 1366 by 650, 1536 by 730, 1920 by 970 and 390 by 800.

**2. A dry run is lost, and charged for again, when a hall is put back with the same doorways.**

- Input: build the loop, and try a dry run, which gives 15 stars. Pick up D3, press R twice, and put
  it back at D3. The card reads "Straight, open right and left" both times.
- Right answer: the dry run shows again, and two are left. README.md says that it shows "whenever
  the dungeon is as it was for that run", and the hall is drawn and played exactly as before.
- What it did: no dry run shows. Asking for one gives the same 15 stars, and leaves one of the
  three. A crossing loses its dry run after a single turn, as deal 2's does at D2 on Monday.

### For the owner to decide

- **By touch, a hall that's only held can look as if it's built.** Build the fork with a drain at
  F2, open up, left and right, and double tap it. It goes to the hand, but stays drawn at F2 without
  scaffolding, and the forecast still says "Heart key goes from E2 to the F2 drain." Open, and F2 is
  bare. One tap on a plot marked ↻ also draws a hall that's gone on opening. The preview is
  deliberate, but should opening warn of it?
- **An older build shows a wrong score for a newer save, without a word.** The ticket's case 2 has
  11 stars and the straight at D2. Commit 72ad416 shows that save with 15 stars and the straight at
  D3. README.md gives this limit and the next two.
- **A save that's cut short starts deal 1 without a word.** Its text is kept under "game.unread",
  but the page offers no way back to it.
- **A killed browser loses the latest play.** Killed a second after Monday's loop was opened, it
  came back with no moves at all.

### What else was tried, with no bug found

All of it was on the built page, in Chromium. Touch was emulated.

- 100 random weeks on 100 deals, compared after every move with a separate model of the rules. They
  had 20,501 moves, 3,107 halls picked up and 448 refused, 930 walls, 318 stuck visits and up to 28
  rooms. The hand, offered spots, scaffolding, Undo, forecasts, requests, dry runs, points, stars,
  rosettes and best week all agreed, and each blamed door and key was one that stopped the guests.
- Double clicks and double taps on plots, pieces, "Dry run", "Open the dungeon" and "Build for
  Tuesday". Building by keyboard, and shortcuts while a dialog is open.
- Two tabs picking up, undoing, opening and starting a new week. Odd deal numbers. Storage that's
  full or blocked, where the page warns and plays on.
- The saved week with twelve walls. With 1,000 more moves in it, a click takes under 0.2 seconds.
