// Has every window read its records again when another has saved one. They do that by themselves,
// but their news goes through localStorage, and is lost when that's full.
import browser

const channel_name = "written-in-wind.saves"

var saves = 0

// Each collection of records has one of these.
pub helper herald(is_saved: Bool) {
  task announce_saves {
    loop {
      await until not is_saved
      await until is_saved
      @saves += 1
    }
  }
}

// A channel doesn't hear what it has sent itself, so one does both.
task keep_in_touch {
  channel = BroadcastChannel(channel_name)
  channel.on_message(_ => read_again())
  loop {
    announced = @saves
    await until @saves != announced
    channel.post_message(none)
  }
}

// A storage event that names no key means that anything may have changed.
action read_again() {
  overlap if running

  _ = await window.dispatch_event(Event("storage"))
}
