# Reviews

## 2027-01-09, at bfdda5a

Six bugs were seen, all in the built page in a real Chromium. Only the third is likely in everyday
play. The first two are rare, but lose a best for good.

Unless it says otherwise, a case is in First Light, in a fresh browser. A and B are TICKET.md's
drawings, which score 10 each. "The whole HI" is `draw_hi` in site/src/player.tests, which scores 41.
`#slow` and `#no_reading` are the troubles in test/support/player.py, and `mend()` ends them.

### Bugs, worst first

**1. With localStorage quite full, a worse flight in a second window destroys a saved best.**

- Input: fly A. Fill localStorage with other keys until nothing more fits, and open a second window.
  In the first, fly the whole HI and reload. It says "Your best: 41 of 41", so that was saved. Close
  it. Two seconds later, fly three stray puffs in the second window, and reload.
- Right answer: 41 of 41. README.md says that a best is never lost to a worse one, and this is none
  of its three accepted limits: one copy was saved, and the flights were seconds apart.
- Seen: the second window shows 10 of 41 throughout, and still does after the reload. The 41 is gone.
  It happens with 0 or 20 characters of room left, and not with 40 or more.

**2. A best that's flown while IndexedDB is unread gets no spare, so a killed browser loses it.**

- Input: open with `#no_reading`, fly the whole HI, kill the browser a second later, and open the
  page normally. Or open with `#slow`, fly the whole HI, `mend()` and reload, then cut the last
  character off the `written-in-wind` text and reload.
- Right answer: 41 of 41. README.md says that a spare is written at every flight, so that a best
  outlasts a killed browser and text that can't be read. No accepted limit covers this.
- Seen: there's no best in either case. With `#slow` there's no warning, and with `#no_reading` the
  only one is about the drawing. The same kill with no trouble keeps the best.

**3. A double click on a row of Your greetings draws a puff in that greeting's kept drawing.**

- Input: at 1280 by 900, open `?sky=noon&greeting=BOB` and draw A ("Vapor 207 of 230"). Go to First
  Light, open Your greetings, and double-click BOB. Gaps of 60, 150 and 300 ms all do it.
- Right answer: the drawing as it was left, with 207. The player only opened it.
- Seen: "Vapor 206 of 230", with a puff where the row was, also after a reload. Each double click
  adds another, and one that misses the dots costs a point. A double click on Play in Write your own
  does the same: ANNA in Thermal opens with "Vapor 229 of 230".

**4. A drawing is lost without warning if the player changes sky before the kept drawings load.**

- Input: open `?sky=noon&greeting=BOB#slow`, draw A, click Crosswind, and `mend()`. Wait three
  seconds, open Your greetings, and then open BOB's address again.
- Right answer: BOB is listed, and A is on its easel. README.md says that each puzzle's unfinished
  drawing is kept, including what's drawn before the kept one loads.
- Seen: the list says "None yet", and the easel has "Vapor 230 of 230". First Light loses A too.

**5. A choice is dropped when an older best loads late.**

- Input: fly the whole HI, and clear localStorage, as a killed browser can. Open with `#slow`, fly A,
  fly B, and press Use this one. The link holds B's 21 puffs. Then `mend()`.
- Right answer: B still loops. The ticket says that a choice lasts until another is made or a *later*
  flight sets a high score, and neither has happened.
- Seen: the old 41 loops, and the link holds its 90 puffs, also after a reload.

**6. Undo stops after 1,000 steps.** This is slight.

- Input: draw A and reload. Press Clear, then 500 times tap a puff and erase it. Press Undo until
  it's disabled.
- Right answer: A is back. README.md says "Undo goes back to when the page was opened".
- Seen: it's disabled after 1,000 presses, with an empty easel.

### For the owner to decide

README.md allows each of these, but they could hurt a player.

- **Should a window that's been left open save over a newer drawing?** Open a window on a kept
  drawing of 3 puffs, and go to Crosswind without touching it. In a second window, draw the whole HI
  in its place, and leave. Back in First Light, the first window still shows the 3 puffs. One tap
  there replaces the 90 that were kept, with no warning, and neither Undo nor a reload brings them
  back.
- **Should the player be told when their choice can't be read?** Choose B over A, and open with
  `#no_reading`. Watch and share links to A, the drawing that they didn't want to send, and nothing
  says so.
- **Should a link that's been altered be refused?** B's link with one character changed plays another
  drawing, and says "They scored 8 of 41." In the old form and cut after ten puffs, it says 5 of 41.

### What was tried, and held

- 850 random steps in two windows, over four skies and greetings such as `A&B?` and `ZOË, I'M 4`:
  flying, choosing, Improve, Undo, Try again and reloading. The scores, ghosts, vapor, button and
  links matched a separate model of the wind, the score and the ticket's rules.
- About 12,000 greetings in all eight skies, through a native build of rules/. None panicked or took
  over 40 ms, and each that was offered had its dots in the sky and its answer within the vapor.
- The largest drawing, of 1,700 puffs and with five ghosts: opened, flown, chosen and shared.
- Thirteen odd or broken links, a new best landing while Watch and share is open, Back to a page that
  missed another window's choice, a killed browser, blocked localStorage, a stroke let go outside the
  sky, and Use this one at eight screen sizes.

Only Chromium was tried, and phones were emulated.
