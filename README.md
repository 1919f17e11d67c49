# Welcome, Written in Wind

This is a drawing game for the browser. The cloud folk want to greet a passing balloon, but the wind
stretches whatever they write. So you write the greeting crooked and upwind, and let the air put it
straight just as the visitors arrive. You can then send the animation to a friend.

To start it, run this in the project's folder, and open <http://127.0.0.1:8080>.

    stet run --watch

The game is written in Stet, whose pages are experimental. It has been tried only in Chromium.

## Play a first flight, and send it

1. The page opens in First Light, the first of eight skies. The gold dots spell HI, and the dashes
   to their left show where the H has to start.
2. Drag along the leftmost dashes, from top to bottom. That leaves about 23 puffs of cloud.
3. Press **Let the wind blow**. Three seconds later the balloon arrives, and your stroke has become
   the left side of the H. A steady hand gets "10 of 41 dots − 0 stray puffs = 10".
4. Press **Watch and share**, and then **Copy link**. The link holds your whole drawing.

This is the link for one such flight:

<http://127.0.0.1:8080/?sky=dawn&greeting=HI&cloud=x23-7c5t7866746f706o6s716n7b6j7k6g7t6d86698g668p62935v9c5s9m5o9v5na95laj5kat5jb75hbg5gbq5fc45eca>

It plays the stroke over and over, and says "Someone wrote this in the wind for you" and "They
scored 10 of 41." A friend can open your links once the site is on a host that they can reach.

To go on, press **Touch up** and add the other strokes, or **Try again** for a clear sky. **Write
your own** shows which skies a name or a short greeting fits in, and **Your greetings** takes you
back to the ones that you've begun.

## Words used below

- A *puzzle*, or *level*, is one greeting in one sky. Its *vapor* is how many puffs you may draw.
- The *easel* holds the drawing that you're working on, which the sky shows until you let it fly.
  Each puzzle's last drawing is *kept* for your next visit.
- A puzzle's *logbook* holds its best flight and its *ghosts*, which are your latest drawings. The
  *journal* is all the logbooks, and a *spare* is a second copy of a best.
- The *loop* is the animation beside the sky. A *choice* is a flight that you've picked to loop in
  place of your best.

## What's proved, and what's only tested

The proofs are about the functions in site/src/rules, and hold for every input. No proof says what
the page shows or saves, or that it hands those functions the open puzzle. Tests check that in
Chromium, by reading back the figures and the canvas's pixels.

| | This is proved | This is only tested |
|-|-|-|
| **Wind** | A puff's landing depends only on its starting pixel and the puzzle. A sky has one wind and tick for every greeting. The animation's track passes through the scored landing. | The wind's arithmetic is right, each frame is picked from that track, and nothing that has shipped has changed. |
| **Score** | The points, stars and goals follow the rules, and so do the lists of strays and missed dots. A puff that hits never costs a point. A puff's reach is right, give or take rounding. | The crosses show at the right times, and for the last flight. |
| **Vapor** | No drawing on the easel or in flight has more puffs than its vapor. The pen's points become puffs in order, and disturb no other. | The pen and the eraser are the right size, and the easel gets the open puzzle's vapor. |
| **Greetings** | No puzzle exists unless its hints score full marks within the sky and the vapor, and its dots are in view. Each is checked for that as it's made. Room is given only where it's needed, and comes with the right vapor. | Spelling, lettering, tracing, placing and refusing follow the rules. A greeting that could be written is accepted. The scenery stays where no dot may go. |
| **Bests and ghosts** | A flight replaces the journal's best just when it scores higher or there was none. It keeps the right ghosts, and leaves other puzzles alone. The journal's text reads back exactly. | They're saved, with two windows or a full storage too. |
| **Spares** | Two drawings in a puzzle never share a key. No spare that's picked for removal is better than the one that replaces it. The best that's used is as good as any copy. | They're written, removed and read back, and the older wins a tie. |
| **Damage** | Once the journal is split into logbooks, damage in one costs no other, and a best keeps every puff that can be read. | The text is split correctly, and the ghosts are mended. |
| **The loop** | The right drawing is picked, so long as the choice is still saved. | The choice is saved and deleted at the right times, and the buttons work. |
| **Links** | A drawing reads back puff for puff, with or without its count. One with a count holds no puffs if it's cut short. | The rest of the link works, and so do earlier releases' links. |
| **Your greetings** | Every best in the journal is found. Of the puzzles that are found, just your own are listed, each once. | Spares and drawings are found too, and the order and the scores are right. |

The compiler also checks that only a flight can change a best or its spare, by the claims in
app.stet and the limits in package.stet. It would miss a task that's added to state/spares, or a
module that may use storage and opens the spares by name. So a test uses each control as well.

Everything else is only tested, including kept drawings, Undo, windows, earning hints, double
clicks, speed and what's painted. Of the scenery, only the balloon's arrival, the currents and what
could hide a dot have tests.

## The rules

Each rule holds apart from the accepted limits, which follow.

### Drawing

- You draw with a mouse, a finger, or Shift and the arrow keys. While the keys steer, a blue ring
  marks the pen's place.
- A stroke leaves a puff every 10 pixels of a 1000 by 600 sky, at the nearest whole pixel. Each puff
  costs one vapor, and erasing gives it back. Nothing is drawn outside the sky or without vapor.
- Arrows show the currents, and a feather at your pointer shows where a puff would go. In the last
  four skies, it shows only part of the flight.
- Each flight earns a hint, which shows where one letter starts and doesn't affect the score. Hints
  go in reading order, each accent with its letter.
- Undo doesn't go back past the page's opening, and there's no Redo.
- A press on the sky neither draws nor erases if it comes within half a second and 40 screen pixels
  of a click or tap on anything else. It's taken for the second half of a double click.

### Flying and scoring

- The wind is identical on every attempt. The score is settled before the animation starts, so the
  frame rate, a hidden tab and rewinding the flight change nothing.
- The score is the dots that are covered, minus the stray puffs, at the announced tick. A puff
  covers every dot within 18 pixels, and a dot counts once. A puff that covers none is a stray, even
  if it has blown out of the sky, so a score can be negative.
- Stars come at 35%, 65% and 90% of the dots, and the goals are the least scores that earn them.
- Leaving in mid-flight calls the flight off, with no score, ghost or best. The drawing stays on the
  easel.
- Your last five different drawings stay in the sky as ghosts, marked with the puffs that hit and
  strayed.
- While you touch up, a red cross marks each dot that the last flight missed. The crosses go with
  Try again, with a reload, or when Improve or another window brings some other drawing.

### Your best, and the loop

- Only a flight changes your best, and only by scoring higher, so a tie doesn't. "Your best", the
  skies' stars and Your greetings all go by it.
- Your best loops beside the sky. **Watch and share** sends the drawing that's looping, even if that
  changes while it's open, and **Improve** puts it on the easel.
- **Use this one** loops the flight that has just landed instead, whatever it scored, unless its
  drawing already loops. A line under the loop then says what it scored, and offers **Use my best**.
  So your best is never more than one press away.
- A choice belongs to one puzzle. It lasts until you choose another, press Use my best, or beat your
  best there. Your best loops in the moment before a choice has loaded.
- Neither button adds a ghost, earns a hint or touches the easel. Both move the focus to Watch and
  share.

### Links

- A link holds a puzzle and a drawing, but no score. The drawing comes last, and begins with a count
  of its puffs. Links from before there was a count still play.
- A link that's cut anywhere in its drawing plays nothing, and gets the "torn by the wind" warning.
  One that's cut earlier at most opens a puzzle. The longest link that has been found has 1,700
  puffs, and is under 7,000 bytes.
- A sky or a layout never changes once it has shipped. So a puzzle is the same for everyone, and old
  bests and links score as they did. To change a sky, add a new one.

### Greetings of your own

A greeting has up to 30 characters: A to Z, 0 to 9, spaces, `! ? ' , . - &`, and
Á À Â Ä Ã Å Ç É È Ê Ë Í Ì Î Ï Ñ Ó Ò Ô Ö Õ Ú Ù Û Ü. Small letters, a curly apostrophe that faces
either way, and a letter followed by a combining accent spell the same greeting, typed or in a link.
The characters are counted after that, with single spaces between the words. Any other character is
refused by name, or by its number if it wouldn't show, as a no-break space wouldn't.

Every greeting is traced backward through the wind before it's offered. The traced strokes are drawn
with the player's pen and blown forward again, and have to score full marks. A dot that they miss
gets an extra puff, from where it traces back to, if that's in the sky and covers it. That puff
counts in the vapor that's needed, and is a pink ring in its letter's hint.

Each sky has a *banner*, where its own greeting is written. A greeting that can be written there, on
one line and with the sky's vapor, is set there. One that's too long for that, would start outside
the sky, needs too much vapor, or would hang a comma or a cedilla behind the balloon is *given room*
by this rule:

1. Its letters are 90 pixels tall. Its lines are broken at spaces and centered on each other, with
   36 pixels between the lowest stroke of one and the highest of the next, accents included.
2. One line is tried, then two, then three. Of the ways to break it into so many, the one whose
   longest line is shortest comes first, and in a tie, the one that breaks earlier.
3. Each way is tried at every fifth pixel, across and down. A place is open if each dot is 18 pixels
   clear of the sky's edges, the balloon, the cloud bank and the folk, and starts at least 4 pixels
   inside the sky. A dot's start is judged on the dot's nearest row of pixels.
4. The first way that has open places takes the one that's nearest to their average, and in a tie,
   the higher and then the one further left. If its hints wouldn't score full marks there, the
   search goes on.
5. Its vapor is a quarter more than it needs, rounded up to a multiple of ten, or the sky's own if
   that's more. The wind, tick, feather and scoring are the sky's.

If there's no place, the refusal names each word that has none in that sky even by itself.

**Your greetings** has one row for each puzzle with a best, a spare or a kept drawing, apart from a
sky's own greeting in that sky. It's sorted by greeting, where an accent only breaks a tie, and then
by the skies' order. A row is dropped if damage has left it nothing to open. If the browser refuses
to read what's kept, the list says that some may be missing.

Tracing doesn't hold up the page. Write your own and Your greetings do it in workers, or on the page
if there are none. Opening a link or a row traces that one greeting on the page.

### Saving

Everything is saved in this browser. The journal is one text in localStorage. Each spare, choice and
kept drawing is a record of its own in IndexedDB, which is read whole or not at all.

- **A spare is written at every flight,** even if IndexedDB hasn't answered a read or has refused
  one. So a best outlasts a killed browser, two windows that save at once, and a journal that can't
  be read, though ghosts may not.
- **The best of all the copies is the one that's used,** and the older wins a tie. That goes for a
  window that couldn't save, too, when it catches up with another. A spare's key spells out its
  drawing, so no window can write over one that it hasn't read, and a puzzle may have several until
  its next flight. A spare from an earlier release is read, and never changed.
- **Damage to one logbook costs no other.** A damaged puff is dropped, and the rest of its drawing
  is scored as it stands. If the journal isn't JSON or repeats a name, what can't be split up starts
  afresh. At the next flight, the old text is copied to the key `written-in-wind.unread`, or to
  `written-in-wind.replaced` if some of it was read. Those copies aren't read back.
- **Opening the page, a puzzle or a window never changes a kept drawing.** Nothing is saved over one
  that has yet to load, or that the browser has refused to read. Whatever is drawn before it loads
  is added after it, as far as the vapor goes, and Undo takes that back.
- **Every window's easel has the drawing that was last kept,** and taking in another window's clears
  Undo. Windows hear of each other's drawings, spares and choices even when localStorage is full. If
  two draw or choose in one puzzle at the same moment, the later change is kept.
- **A newer drawing waits for a stroke or a flight.** A stroke that's under way then wins as the
  later change. After a flight has shown its score, Touch up and Try again both show the newer
  drawing, and Improve replaces it as a step that Undo takes back.
- **The page says when it can't save,** and says so at the flight if a spare is refused or isn't
  written within two seconds. You can play on. The window keeps its own drawing, which it saves when
  it can, and a choice that can't be saved lasts until the page closes.

## Accepted limits

- A best is lost if neither the journal nor its spare can be saved, and no later flight is saved
  before the page closes. The page says that it couldn't save.
- A best with no spare is lost if the journal is damaged, or is lost to a killed browser or to two
  windows that save within a few milliseconds. It has no spare if it was last flown in a release
  that kept none, or if the browser refused to write one or hadn't done so when the page closed. The
  puzzle's next flight tries again.
- If you draw before the kept drawings have loaded and then change sky, those strokes are added to
  that sky's kept drawing only when you come back to it. They're lost if you don't in that visit.
- If the journal has been lost and you choose a flight before the spares have loaded, an older and
  higher best ends that choice when it loads.
- If the browser can't read your choice, your best loops and is shared, and nothing says so.
- If a stray puff of a best is damaged in the journal, dropping it raises the best to a score that
  no flight earned. That ends any choice in the puzzle.
- Undo goes back 1,000 steps at most.
- Once the browser has restarted its graphics, as after a crash of the GPU's driver, the backdrop,
  arrows and ghosts go and flights smear. Opening another sky mends it.
- If the page misses the mouse's release, as it might when a menu takes it, the pen draws on with no
  button down. That stroke isn't kept until the next press.
- A stroke that begins outside the sky draws nothing, though a hint may begin on the very edge.
- A link that has been altered may play another drawing. So may one with no count, if it's cut
  between two puffs.
- Three lines only just fit above the balloon, so most three-line greetings with an accent have no
  room. A comma can do the same, as in "Happy birthday, Anna", and the refusal doesn't say that
  dropping it would do.
- On a phone, the row of skies scrolls sideways, and the open sky's tab can be out of sight.

## The code

    stet prove            # proves the claims
    stet test --scripts   # needs Chromium, and Python for the scripts in test/
    stet release          # writes the site to site/dist

| Where | What's there |
|-|-|
| site/src/rules/ | The game's rules and their claims, with no vars or views. shipped.tests has the winds, layouts and links that must never change. |
| site/src/state/ | What changes as you play, and saving it. easel.stet decides when a drawing is saved or replaced. |
| site/src/paint/ | What goes on a canvas |
| site/src/views/ | The markup |
| site/src/*.tests | The page tests, whose helpers are in player.tests and stored.tests |
| test/ | Scripts for what a page test can't do: storage that's slow, full or refused, and timing the largest greetings |

The page uses Stet's look, icons, tabs, dialog, toasts, shortcuts and extra/undo, and
extra/data_table for Your greetings. The skies in Write your own aren't a table, since they're a
list of choices with nothing to sort or filter. It leaves out tooltips, since the buttons have words
wherever there's room. It also leaves out extra/zoomable and extra/gestures, since a drag draws, and
aiming needs the whole sky in view.
