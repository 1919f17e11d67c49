# Welcome, Written in Wind

The cloud folk want to greet a passing balloon, but the wind stretches whatever they write. So you
write it crooked, upwind, and let the air put it straight just as the visitors arrive.

    stet run --watch    # serves it at http://127.0.0.1:8080
    stet test --scripts # the page's tests need Chromium, and the scripts in test/ need Python
    stet release        # writes the site to site/dist

It's written in Stet, whose pages are experimental. It has been tried only in Chromium.

## How to play

Pick one of eight skies, and draw with a mouse, a finger, or Shift and the arrow keys. Arrows show
the currents, and a feather at your pointer shows where a puff would go. While the keys steer, a
blue ring marks the pen's place. Then **let the wind blow**. Afterward you can rewind the flight,
touch the drawing up or try again.

- Your last five drawings stay in the sky as ghosts, marked with the puffs that hit and strayed.
- Your best loops beside the sky, until you press **Use this one** beside another flight's score.
  **Use my best** goes back to it. **Watch and share** gives a link that plays the looping drawing
  for a friend, and **Improve** puts it on the easel.
- **Write your own** traces a name or a short greeting through each wind, and shows where it fits.
- **Your greetings** lists the ones that you've flown or begun, and takes you back to them.

The brief left these open. **Accepted limits**, below, has the exceptions.

- A stroke leaves a puff every 10 pixels of a 1000 by 600 sky, and each costs one vapor. Erasing
  gives it back.
- A press on the sky neither draws nor erases if it comes within half a second and 40 screen pixels
  of a click or tap on anything else. It's taken for the second half of a double click.
- A puff covers every dot within 18 pixels. One that covers none is a stray, even if it has blown
  out of the sky, so a score can be negative. Stars come at 35%, 65% and 90% of the dots.
- In the last four skies, the feather shows only part of the flight. Each flight earns a hint,
  which shows where one letter starts and doesn't affect the score.
- A tie doesn't replace the best.
- Leaving in mid-flight calls the flight off, with no score, ghost or best. The drawing stays on the
  easel.
- Any flight that has landed can be chosen, whatever it scored, unless its drawing already loops.
  The choice belongs to that greeting in that sky, and lasts until you choose another, press Use my
  best, or beat your best there. Neither button adds a ghost, earns a hint or touches the easel.
  Both move the focus to Watch and share.
- "Your best", the skies' stars and Your greetings go by your highest score, whatever loops. While
  another drawing loops, a line under it says what that one scored, and offers Use my best.
- Each puzzle's best, choice, ghosts and unfinished drawing are kept in this browser. If two windows
  draw or choose in one puzzle at the same moment, the later change is kept. Undo goes back up to
  1,000 steps, but not past the page's opening or another window's drawing. There's no Redo.
- While you touch up, a red cross marks each dot that the last flight missed. The crosses go with
  Try again, with a reload, or when Improve or another window brings some other drawing.

## Greetings of your own

A greeting has up to 30 characters: A to Z, 0 to 9, spaces, `! ? ' , . - &`, and
Á À Â Ä Ã Å Ç É È Ê Ë Í Ì Î Ï Ñ Ó Ò Ô Ö Õ Ú Ù Û Ü. Small letters, a curly apostrophe that faces
either way, and a letter followed by a combining accent spell the same greeting, typed or in a link.
The characters are counted after that, with single spaces between the words. Any other character is
refused by name, or by its number if it wouldn't show, as a no-break space wouldn't.

**Where it goes.** Each sky has a banner, where its own greeting is written. A greeting that can be
written there, on one line and with the sky's vapor, is set there as it always was. One that's too
long for that, would start outside the sky, needs too much vapor, or would hang a comma or a cedilla
behind the balloon is *given room*, by this rule:

1. Its letters are 90 pixels tall. Its lines are broken at spaces and centered on each other, with
   36 pixels between the lowest stroke of one and the highest of the next, accents included.
2. One line is tried, then two, then three. Of the ways to break it into so many, the one whose
   longest line is shortest comes first, and in a tie, the one that breaks earlier.
3. Each way is tried at every fifth pixel, across and down. A place is open if each dot is 18 pixels
   clear of the sky's edges, the balloon, the cloud bank and the folk, and starts at least 4 pixels
   inside the sky.
4. The first way that has open places takes the one that's nearest to their average, and in a tie,
   the higher and then the one further left. If its hints wouldn't score full marks there, the
   search goes on.
5. Its vapor is a quarter more than it needs, rounded up to a multiple of ten, or the sky's own if
   that's more. The wind, tick, feather and scoring are the sky's.

If there's no place, the refusal names each word that has none in that sky even by itself. Three
lines only just fit above the balloon, so most three-line greetings with an accent have no room.
Hints go letter by letter in reading order, each accent with its letter.

**Your greetings** has a row for each greeting and sky with a best, a spare or an unfinished drawing
in this browser, apart from a sky's own greeting in that sky. It's sorted by greeting, where an
accent only breaks a tie, and then by the skies' order.

## The rules, and how they're kept

The proofs are about the functions in rules/. No proof says what a view draws, or that the page
hands those functions the open puzzle. That's tested, in Chromium. Each rule holds apart from the
accepted limits, which follow them.

A *puzzle*, or *level*, is one greeting in one sky. Its *logbook* holds its best and its ghosts. The
*journal* is all the logbooks, saved as one text, and a *spare* is a second copy of a best.

**The wind is identical on every attempt.** It's proved that where a puff lands depends only on its
starting pixel and the level, and that a sky always has the same wind and tick, whatever the
greeting. The score is settled before the animation starts. It's proved that the track which is
animated passes through the scored landing at the announced tick. The wind's arithmetic, picking a
frame from the track, and that the frame rate and a hidden tab change nothing are only tested.

**A sky or a layout never changes once it has shipped,** so the same greeting in the same sky is the
same puzzle for everyone, and old bests and links, which hold a drawing and no score, always score
as they did. This is only tested. rules/shipped.tests has what was first released for each sky's
wind, tick, vapor and dots, for every character, for greetings that are given room in each sky, and
for ten links. To change a sky, add a new one.

**Room is given only where it's needed.** It's proved that a greeting stays on its sky's banner,
with the sky's vapor, if tracing it there succeeds and no dot is hidden. It's also proved that any
other greeting that's offered gets the vapor in step 5 above.

Every puzzle is checked as it's made, so it's proved that none has a dot out of the sky, or in the
areas that are kept for the balloon and the cloud bank. That the scenery stays inside those areas is
only tested. So are the spelling, the 30 characters, breaking and spacing the lines, the choice of
place, the refusals, and that fewer lines wouldn't do.

**The score is the dots covered, minus the stray puffs, at the announced tick.** It's proved that:

- An attempt is scored that way from where its puffs land, and a puff reaches 18 pixels, give or
  take rounding.
- A dot counts once, and full marks go only to a whole greeting with no strays.
- A puff that hits never costs a point, and one that misses costs exactly one.
- Stars come at exactly 35%, 65% and 90%, and the goals are the least scores that earn them.
- The puffs to mark as strays are the ones that cost a point, and the dots to cross as missed are
  the ones that earned none.

When the crosses show, and that they're for the last flight, are only tested.

**Every greeting is traced backward first, and has to fit the sky and the vapor.** This is checked
on every call that makes a level: at build time for the eight greetings, and in the browser for your
own or a link's. The traced strokes are drawn with the player's pen and blown forward again. A dot
that they miss gets an extra puff, from where it traces back to, if that's in the sky and covers it.
The puff counts in the vapor that's needed, and is a pink ring in its letter's hint.

It's proved that no level exists without a drawing that's inside the sky, is within the vapor and
scores full marks, and that this drawing is made from the strokes and extra puffs that the hints
come from. The tracing, the lettering, the pen and painting the hints are only tested. No proof says
that a greeting which could be written is accepted, so that's only tested too.

**Vapor is limited.** It's proved that a drawing never holds more puffs than its vapor, and that
nothing with more than the level's vapor is scored, whether it comes from the pen, storage or a
link. It's proved that drawing adds a puff at the nearest pixel to each of the pen's points that's
in the sky, in order, until the vapor runs out, and disturbs none that's there. The pen's spacing,
the eraser's size, and that the easel gets the open sky's vapor are only tested.

**Ghosts are the last five drawings.** It's proved that a flight puts its drawing first, keeps the
four latest others in their order, and counts as one flight. Painting them is only tested.

**The best result is never lost to a worse one.** It's proved that a flight replaces the journal's
best only if it scores higher or there was none, and always does then. It's also proved that it
leaves other puzzles' logbooks alone, and that the journal's text reads back exactly. Saving is only
tested, with a reload, two windows and a full storage.

**Nothing that the player does changes a best or its spare, except a flight.** The compiler checks
this for every control and task, including those that are added later:

- Claims in app.stet say that the journal's text is written, and `spares.keep` is called, only while
  logging a flight, and that a flight is logged only as it lands.
- The spares are private to state/spares, and package.stet lets other modules use only `keep` and
  four names that read. So a new function that removes one can't be called.
- package.stet lets only state/journal, state/spares, state/drafts and state/choices use storage.

The compiler would miss two things: a task that's added to state/spares, and code in one of those
four modules that opens the spares by their stored name. So controls.tests also uses each control,
and checks that neither copy has changed.

**Damage to one puzzle's logbook costs no other.** In the journal, a damaged puff is dropped, and
the rest of its drawing is kept and scored as it stands. It's proved that damage inside one logbook
doesn't affect another, and that a best keeps every puff that can be read. Both proofs start from a
text that has been split into logbooks and their parts. The splitting, and mending the ghosts, are
only tested. A spare, a choice or an unfinished drawing is a record of its own, which is read whole
or not at all.

If the text can't be split up, since it isn't JSON or repeats a name, what couldn't be split starts
afresh. At the next flight, the old text is copied to the key `written-in-wind.unread`, or to
`written-in-wind.replaced` if some of it was read. Saves that were set aside aren't read back.

**Each best has a spare copy,** in IndexedDB, which is written at every flight in its puzzle. So a
best outlasts a killed browser, two windows that save at once, and text that can't be read, though
ghosts may not. A spare's key spells out its drawing, so a window that hasn't read another's spare
can't write over it, and a puzzle may have several until its next flight. It's proved that:

- Two drawings in a puzzle never share a key.
- The spares that are picked for removal score no more than the best that's saved in their place.
- No spare of a puzzle, nor its logbook's best, is better than the one that's used. The same goes
  for the two bests when a window that couldn't save catches up with another.

Writing and removing the spares, reading them back, and that the older wins a tie are only tested.
test/spares.py does that in a real Chromium, with windows that know nothing of each other. A spare
from an earlier release is read, and never changed.

A spare is written even if IndexedDB hasn't answered a read, or has refused one. If the browser
refuses the write, or hasn't made it in two seconds, the page says so at that flight.

**A chosen flight loops until the best is beaten.** Picking the drawing that loops is proved. It's the
best if nothing was chosen, and otherwise the chosen flight, whatever that scored, until a flight
beats the best and takes over.

Those proofs assume that the choice is still saved. The page deletes it at Use my best and at a new
high score, and it's only tested that a tie or a worse flight doesn't delete it too. The buttons,
the focus and saving the choice are only tested. So are these rules:

- **The best can always be played, sent and improved,** after one press of Use my best at most.
- **The link that's copied plays the drawing that's looping, puff for puff,** even if that changes
  while Watch and share is open.
- **Choosing in one puzzle changes nothing in another.** Each choice is a record of its own, in
  IndexedDB, apart from the journal.

The best loops in the moment before a choice has loaded. A choice that can't be saved lasts until
the page closes, and the page says that it couldn't save. test/choosing.py holds back or refuses the
read in a real Chromium.

**Every own greeting with a best or a kept drawing is listed, once for each sky.** It's proved that
every puzzle with a best in the journal is found. It's also proved that, of the puzzles that are
found, the list has just your own greetings, each once. Finding the spares and the drawings, and
putting the three together, are only tested. So are the order, the scores, and dropping a row that
damage has left with nothing to open. If the browser refuses to read what's kept, the list says that
some may be missing.

**A link plays the drawing that was sent, or none if it's cut short.** Its drawing comes last, and
begins with a count of its puffs, as in `cloud=x3-7c5t6g7r5ma5`. Cut anywhere in that, it gets the
"torn by the wind" warning, and cut earlier, it at most opens a puzzle. It's proved that a drawing
which is spelled out for a link reads back puff for puff, and that no shorter start of that text
holds any puffs. The rest of the link, and the warning, are only tested. The longest link that has
been found has 1,700 puffs, and is under 7,000 bytes.

Old links have no count. It's proved that a drawing reads back without its count too. But the proofs
cover only this release's spelling. That links from earlier releases still play is only tested.

**Opening the page never costs a kept drawing.** Nothing is saved over one that has yet to load.
Whatever is drawn in the moment before it loads is added after it, as far as the vapor goes, and
Undo takes that back. If the browser refuses the read, the player can still draw, and is told that
the new drawing isn't saved. This is only tested, by test/opening.py, which holds back or refuses
the read in a real Chromium.

**Every window's easel has the drawing that was last kept.** Opening a puzzle or returning to a
window doesn't change that drawing. Taking it in waits for a stroke that's under way, which then
wins as the later change, and for a flight that's in the air or showing its score. After that
flight, Touch up and Try again both show the newer drawing, and Improve replaces it as a step that
Undo takes back. If the browser refuses to read it, nothing is saved over it, and the player is
told. Windows hear of each other's drawings, spares and choices even when localStorage is full. A
window whose own save has failed says so, and goes on with its own drawing, which it saves when it
can. This is only tested, by windows.tests and test/windows.py.

**Tracing doesn't hold up the page.** Write your own and Your greetings do it in workers, or on the
page if there are none. Opening a link or a row traces that one greeting on the page. This is only
tested, by test/largest.py, which times the hardest greetings and fifty rows in a real Chromium.

Everything else is only tested: keeping an unfinished drawing, earning hints, Undo, the controls,
double clicks and what's painted. The page tests read back the figures and the canvas's pixels. They
look at the flight, the loop, the stars, a ghost, a hint, the feather and the pen's ring in every
sky. Of the scenery, only the balloon's arrival, the currents and what could hide a dot have tests.

## Accepted limits

A best can still be lost in two ways:

- Neither copy can be saved, and no later flight is saved before the page closes. The page says that
  it couldn't save.
- It has no spare, and the journal is damaged, or is lost to a killed browser or to two windows that
  save within a few milliseconds. It has none if its puzzle was last flown in a release that kept
  none, or if the browser refused to write one or hadn't done so when the page closed. The page
  warns of those two at the flight, and the puzzle's next flight tries again.

REVIEWS.md has the steps for the rest.

- What's drawn before the kept drawings load is lost if you change sky and don't come back in that
  visit. If you do come back, that's when it's added to the kept drawing.
- A choice ends if an older, higher best loads after it was made.
- If a choice can't be read, the best loops and is shared, and nothing says so.
- One damaged puff in the journal can raise a best to a score that no flight earned, and so end a
  choice.
- Undo stops after 1,000 steps.
- Once the browser has restarted its graphics, the backdrop, arrows and ghosts go and flights smear,
  until another sky is opened.
- If the page misses the mouse's release, the pen draws on with no button down, and the stroke isn't
  kept until the next press.
- A stroke that begins outside the sky draws nothing, though a hint may begin on the very edge.
- A link that has been altered may play another drawing. So may an old one that's cut between two
  puffs.
- A comma can make a greeting too long, as in "Happy birthday, Anna", and the refusal doesn't say
  that dropping it would do.
- On a phone, the open sky's tab can be out of sight.

## The code

It's all in site/src, apart from the scripts in test/.

| Folder | What's in it |
|-|-|
| rules/ | The wind, the score, lettering, finding room, levels, logbooks, spares and choices, with their claims. It has no vars or views. |
| state/ | What changes as you play, and saving it |
| paint/ | What goes on a canvas |
| views/ | The markup |

The page uses Stet's look, icons, tabs, dialog, toasts, shortcuts and extra/undo, and
extra/data_table for Your greetings. The skies in Write your own aren't a table, since they're a
list of choices with nothing to sort or filter. It leaves out tooltips, since the buttons have words
wherever there's room. It also leaves out extra/zoomable and extra/gestures, since a drag draws, and
aiming needs the whole sky in view.
