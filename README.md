# Welcome, Written in Wind

The cloud folk want to greet a passing balloon, but the wind stretches whatever they write. So you
write it crooked, upwind, and let the air put it straight just as the visitors arrive.

    stet run --watch    # serves it at http://127.0.0.1:8080
    stet test           # the page's tests need Chromium
    stet release        # writes the site to site/dist

It's written in Stet, whose pages are experimental. It has been tried only in Chromium.

## How to play

Pick one of eight skies, and draw with a mouse, a finger, or Shift and the arrow keys. Arrows show
the currents, and a feather at your pointer shows where a puff would go. Then **let the wind blow**.
Afterward you can rewind the flight, touch the drawing up or try again.

- Your last five drawings stay in the sky as ghosts, marked with the puffs that hit and strayed.
- Your best loops beside the sky. **Watch and share** gives a link that plays it for a friend.
- **Write your own** traces a name or a short greeting through each wind, and says where it fits.

The brief left these open:

- A stroke leaves a puff every 10 pixels of a 1000 by 600 sky, and each costs one vapor. Erasing
  gives it back.
- A puff covers every dot within 18 pixels. One that covers none is a stray, even if it has blown
  out of the sky, so a score can be negative. Stars come at 35%, 65% and 90% of the dots.
- In the last four skies, the feather shows only part of the flight. Each flight earns a hint,
  which shows where one letter starts and doesn't affect the score.
- A tie doesn't replace the best. Leaving a sky in mid-flight calls the flight off.
- Flown drawings are kept in this browser. One that hasn't been flown is lost at a reload.
- A greeting can have A to Z, spaces, "!" and "?".

## The rules, and how they're kept

**The wind is identical on every attempt.** Where a puff lands is a pure function of its starting
pixel and the level, with no clock or chance, and the score is settled before the animation starts.
It's tested that the frame rate and a hidden tab change nothing, and that what's shown at the
announced tick is exactly what's scored.

**The score is the dots covered, minus the stray puffs, at the announced tick.** It's proved that
an attempt is scored that way from where its puffs land. It's also proved that a dot counts once,
that full marks go only to a whole greeting with no strays, that a puff which hits never costs a
point, and that one which misses costs exactly one. Working out where a puff lands, and whether it's
within 18 pixels of a dot, is only tested.

**Every greeting is traced backward first, and has to fit the sky and the vapor.** This is checked
on every call that makes a level: at build time for the eight greetings, and in the browser for your
own or a link's. The traced strokes are drawn with the player's pen and blown forward again. It's
proved that no level exists without a drawing that's inside the sky, is within the vapor and scores
full marks. The tracing, the lettering, and that a fair greeting isn't refused are only tested.

**Vapor is limited.** It's proved that a drawing never holds more puffs than its vapor, and that
nothing with more than the level's vapor is scored, whether it comes from the pen, storage or a link.

**The best result is never lost to a worse one.** It's proved that logging an attempt replaces the
best just when there was none or the new one scores higher. Saving it is only tested.

Everything else is only tested: ghosts, hints, links, Undo, the controls and what's painted. The
page tests play in Chromium, and read back the figures and the canvas's pixels. Of the scenery, only
the balloon's arrival and the currents have tests.

## The code

It's all in site/src.

| Folder | What's in it |
|-|-|
| rules/ | The wind, the score, lettering and levels, with their claims. It has no vars or views. |
| state/ | What changes as you play, and what's saved |
| paint/ | What goes on a canvas |
| views/ | The markup |

The page uses Stet's look, icons, tabs, dialog, toasts, shortcuts and extra/undo. It leaves out
tooltips, since the buttons have words wherever there's room, and extra/data_table, since the skies
in Write your own are a list of choices with nothing to sort or filter. It also leaves out
extra/zoomable and extra/gestures, since a drag draws, and aiming needs the whole sky in view.
