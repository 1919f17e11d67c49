// Someone who has asked their device for less motion gets a sky that only moves when it's told to.
pub fn is_reduced() -> Bool { Window.matches_media("(prefers-reduced-motion: reduce)") }

// The time that wisps, stars and other decorations go by.
pub fn idle_seconds(frame_time: F64) -> F64 {
  if is_reduced() { 0.0 } else { frame_time / 1000.0 }
}
