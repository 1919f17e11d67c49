stet 56 sha384:658c0ceddce032c2ec93ad0d6c2df790ca35b82e3f3ce2910de0543e517042ed50e513aa28f6096ac7d51be6bb79e9c1

// The sites that the page may load from or send to. It checks each address against this as it runs (stet doc NEEDS, Pages).
limits site
  may connect to self
  // Nothing else can write over what the player has made.
  only site/src/state/journal, site/src/state/spares, site/src/state/drafts, site/src/state/choices may use Storage
  // A claim in app.stet says who may call `keep`, so there mustn't be another way to change a spare.
  nobody may use site/src/state/spares.stet except site/src/state/spares.puzzle_keys, site/src/state/spares.bests_of, site/src/state/spares.are_saved, site/src/state/spares.have_failed, site/src/state/spares.keep

ui site/
