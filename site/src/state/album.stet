// Gathers what's saved of the player's own greetings, from all three places where it's kept.
import ./drafts
import ./journal
import ./spares
import ../rules/album { Saved }

pub fn saved() -> List<Saved> {
  keys = journal.keys_with_a_best() + spares.puzzle_keys() + drafts.puzzle_keys()
  album.entries(keys).map(entry => Saved {
    entry,
    logbook: journal.logbook_without_spares(entry.key()),
    spares: spares.bests_of(entry.key()),
    has_drawing: not drafts.puffs_of(entry.key()).is_empty(),
  })
}
