// Has every window read its records again when another has saved one. They do that by themselves,
// but their news goes through localStorage, and is lost when that's full. So it's only then that
// this file, or a missing herald, makes a difference. One test would notice:
// `a_window_follows_another_when_local_storage_is_full`, in test/windows.py.
import browser

const channel_name = "written-in-wind.saves"

var saves = 0

// Announces each save of one collection of records. Every collection has to declare one.
pub helper herald(is_saved: Bool) {
  task announce_saves {
    loop {
      await until not is_saved
      await until is_saved
      @saves += 1
    }
  }
}

// A channel doesn't hear what it has sent itself, so one does both.
task keep_in_touch {
  channel = BroadcastChannel(channel_name)
  channel.on_message(_ => read_again())
  loop {
    announced = @saves
    await until @saves != announced
    channel.post_message(none)
  }
}

// Records can't be asked to read again, so this fakes the storage event that means "anything may
// have changed". Stet doesn't document that they heed it, so run that test with each new version.
action read_again() {
  overlap if running

  _ = await window.dispatch_event(Event("storage"))
}
