# Reviews

Bugs 1 to 3 have since been fixed, and so have the way back to the best and the window that's left
open. The owner has accepted the other findings as limits, which README.md lists.

## 2027-01-09, at bfdda5a

Six bugs were seen, all in the built page in a real Chromium. Only the third is likely in everyday
play. The first two are rare, but lose a best for good.

Unless it says otherwise, a case is in First Light, in a fresh browser. A and B are TICKET.md's
drawings, which score 10 each. "The whole HI" is `draw_hi` in site/src/player.tests, which scores 41.
`#slow` and `#no_reading` are the troubles in test/support/player.py, and `mend()` ends them.

### Bugs, worst first

**1. With localStorage quite full, a worse flight in a second window destroys a saved best.**

- Input: fly A. Fill localStorage with other keys until nothing more fits, and open a second window.
  In the first, fly the whole HI and reload. It says "Your best: 41 of 41", so that was saved. Close
  it. Two seconds later, fly three stray puffs in the second window, and reload.
- Right answer: 41 of 41. README.md says that a best is never lost to a worse one, and this is none
  of its three accepted limits: one copy was saved, and the flights were seconds apart.
- Seen: the second window shows 10 of 41 throughout, and still does after the reload. The 41 is gone.
  It happens with 0 or 20 characters of room left, and not with 40 or more.

**2. A best that's flown while IndexedDB is unread gets no spare, so a killed browser loses it.**

- Input: open with `#no_reading`, fly the whole HI, kill the browser a second later, and open the
  page normally. Or open with `#slow`, fly the whole HI, `mend()` and reload, then cut the last
  character off the `written-in-wind` text and reload.
- Right answer: 41 of 41. README.md says that a spare is written at every flight, so that a best
  outlasts a killed browser and text that can't be read. No accepted limit covers this.
- Seen: there's no best in either case. With `#slow` there's no warning, and with `#no_reading` the
  only one is about the drawing. The same kill with no trouble keeps the best.

**3. A double click on a row of Your greetings draws a puff in that greeting's kept drawing.**

- Input: at 1280 by 900, open `?sky=noon&greeting=BOB` and draw A ("Vapor 207 of 230"). Go to First
  Light, open Your greetings, and double-click BOB. Gaps of 60, 150 and 300 ms all do it.
- Right answer: the drawing as it was left, with 207. The player only opened it.
- Seen: "Vapor 206 of 230", with a puff where the row was, also after a reload. Each double click
  adds another, and one that misses the dots costs a point. A double click on Play in Write your own
  does the same: ANNA in Thermal opens with "Vapor 229 of 230".

**4. A drawing is lost without warning if the player changes sky before the kept drawings load.**

- Input: open `?sky=noon&greeting=BOB#slow`, draw A, click Crosswind, and `mend()`. Wait three
  seconds, open Your greetings, and then open BOB's address again.
- Right answer: BOB is listed, and A is on its easel. README.md says that each puzzle's unfinished
  drawing is kept, including what's drawn before the kept one loads.
- Seen: the list says "None yet", and the easel has "Vapor 230 of 230". First Light loses A too.

**5. A choice is dropped when an older best loads late.**

- Input: fly the whole HI, and clear localStorage, as a killed browser can. Open with `#slow`, fly A,
  fly B, and press Use this one. The link holds B's 21 puffs. Then `mend()`.
- Right answer: B still loops. The ticket says that a choice lasts until another is made or a *later*
  flight sets a high score, and neither has happened.
- Seen: the old 41 loops, and the link holds its 90 puffs, also after a reload.

**6. Undo stops after 1,000 steps.** This is slight.

- Input: draw A and reload. Press Clear, then 500 times tap a puff and erase it. Press Undo until
  it's disabled.
- Right answer: A is back. README.md says "Undo goes back to when the page was opened".
- Seen: it's disabled after 1,000 presses, with an empty easel.

### For the owner to decide

README.md allows each of these, but they could hurt a player.

- **Should a window that's been left open save over a newer drawing?** Open a window on a kept
  drawing of 3 puffs, and go to Crosswind without touching it. In a second window, draw the whole HI
  in its place, and leave. Back in First Light, the first window still shows the 3 puffs. One tap
  there replaces the 90 that were kept, with no warning, and neither Undo nor a reload brings them
  back.
- **Should the player be told when their choice can't be read?** Choose B over A, and open with
  `#no_reading`. Watch and share links to A, the drawing that they didn't want to send, and nothing
  says so.
- **Should a link that's been altered be refused?** B's link with one character changed plays another
  drawing, and says "They scored 8 of 41." In the old form and cut after ten puffs, it says 5 of 41.

### What was tried, and held

- 850 random steps in two windows, over four skies and greetings such as `A&B?` and `ZOË, I'M 4`:
  flying, choosing, Improve, Undo, Try again and reloading. The scores, ghosts, vapor, button and
  links matched a separate model of the wind, the score and the ticket's rules.
- About 12,000 greetings in all eight skies, through a native build of rules/. None panicked or took
  over 40 ms, and each that was offered had its dots in the sky and its answer within the vapor.
- The largest drawing, of 1,700 puffs and with five ghosts: opened, flown, chosen and shared.
- Thirteen odd or broken links, a new best landing while Watch and share is open, Back to a page that
  missed another window's choice, a killed browser, blocked localStorage, a stroke let go outside the
  sky, and Use this one at eight screen sizes.

Only Chromium was tried, and phones were emulated.

## 2027-01-09, at 93e5823

This second review looked where the first didn't. Three more bugs were seen, all in the released page
in a real Chromium. Each needs some trouble that was brought on by hand, so the first two questions
for the owner are likelier to meet a player. The code hasn't changed, so the six bugs above stand.

The terms are those above, and the window is 1280 by 900 unless a case says otherwise.

### Bugs, worst first

**7. Once the browser has restarted its graphics, the sky is never wiped again.** A browser does
that after a crash of its GPU process or a reset of the driver.

- Input: fly A, and press Try again. Send the DevTools command `Browser.crashGpuProcess`, and wait a
  few seconds, in which the canvases get `contextlost` and `contextrestored`. Draw a stroke from
  (500, 110) to (600, 110), and press Undo. Then draw and fly anything.
- Right answer: the sky as it was, with its arrows and A's ghost, and without the stroke that was
  undone. SPEC.md says that the player sees the currents, and that ghosts stay visible. The small
  loop does recover.
- Seen: the backdrop, the arrows and the ghost are gone, and each frame is painted over the last. The
  hint becomes a solid white H that looks like cloud, and the undone stroke stays, beside "Vapor 130
  of 130". A flight smears the cloud and the balloon across the sky. Waiting and flying don't mend
  it, but opening another sky does. It happens with an accelerated canvas and without one.

**8. If the page misses the mouse's release, the pen goes on drawing with no button down.**

- Input: press at (500, 100), and drag to (600, 100), which leaves "Vapor 120 of 130". With no
  release, move to (800, 100) and back to (500, 100), with `buttons: 0`. These events were sent by
  DevTools. They stand for a menu or another window taking the release, which wasn't tried.
- Right answer: the stroke ends where the button was last down, with about 120 left, and is kept.
  Moving a mouse with no button down shouldn't draw.
- Seen: the page gets `lostpointercapture`, and draws on, down to "Vapor 71 of 130". Undo is still
  disabled, and after a reload the whole stroke is gone, with its first ten puffs.

**9. One damaged puff in the journal can end a choice, and raise the best.** This is slight.

- Input: fly A with one more puff at (100, 60), for 9. Try again, fly B's stroke alone, for 9, and
  press Use this one. In the `written-in-wind` text, change the first `"x":100,"y":60` to
  `"x":100,"y":-60`, and reload.
- Right answer: B's stroke still loops, and the link holds its 20 puffs. The choice and the spare are
  both whole, and no flight has set a high score. README.md says that damage costs only the damaged
  part.
- Seen: it says "Your best: 10 of 41", which no flight scored, and the link holds A's 23 puffs.

Bug 3 is wider than it was reported. On a phone at 844 by 390, a double tap on Try it yourself, or on
Close in Watch and share, also draws a puff.

### For the owner to decide

- **Should there be a way back to the best, after choosing a worse flight?** Fly the whole HI. Try
  again, fly three stray puffs, press Use this one, and reload. It still says "Your best: 41 of 41",
  but the loop, the link and Improve all have the three puffs, and Undo is disabled. No control
  reaches the best, and no score can beat it, so the player has to draw it again. The ticket allows
  this, but one wrong click has the effect of losing the best.
- **Should "Happy birthday, Anna" be refused in every sky?** Seven skies say "Too long for this sky,
  even on three lines". Without its comma it's offered in five, and the longer "Happy birthday
  Grandma" in four. Of 80 names with no accent, "Happy birthday NAME" fits somewhere for all, and
  "Happy birthday, NAME!" for one. This follows README.md's rule for room, but the limit that was
  accepted is about accents, and nothing tells the player that dropping the comma would do.
- **Should a stroke that begins just outside the sky draw?** In Switchback, one of the hints for BYE
  MUM begins at x = 999.8, on the sky's edge. Pressed at the nearest pixel of the screen, that whole
  stroke draws nothing, and following the hints scores 81 of 85. A pixel further in, it scores 85.
- **Should a phone show which sky is open?** At 390 wide, `?sky=night` leaves its tab out of sight
  to the right, so no tab in view is marked, and the sky's name isn't shown.

### What was tried, and held

- Five earlier releases were built and played, from 7e77049 to fcff322. Their links and bests score
  the same in this one, and the drawings that they kept come back. A flight in a window that still
  ran one of them left this release's best, choice and ghosts alone.
- About 9,000 greetings in all eight skies, through a native build of rules/, this time for their
  refusals. No word that was called too wide could be played by itself, and none was torn apart. Four
  greetings that need all of their vapor got full marks from their hints, by mouse and by finger.
- Twelve greetings such as `.`, `..`, `&` and `Å`: flown, chosen, shared, reloaded and listed. Pasting
  100,000 characters, emoji or markup into Write your own.
- A killed storage process, a frozen window, site data cleared in play, IndexedDB full and then freed,
  leaving straight after a stroke, plain HTTP, a lost network, and scripts missing from the server.
- Shortcuts after the focused button has gone, keys held down, a dialog opened or a phone turned in
  mid-stroke, and the dialogs at three phone and tablet sizes. Memory leveled off over 32 rounds of
  opening dialogs and changing skies.

Only Chromium was tried, without a screen, and phones were emulated.
