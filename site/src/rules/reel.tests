fn at(seconds: F64) -> (F64, F64) {
  frame = frame_at(seconds, 90)
  (frame.tick.round_to(3), frame.opacity.round_to(3))
}

test "a loop fades in, blows, holds at the announced tick, fades out and begins again" {
  expect at(0.25) == (0.0, 0.5) and at(1.3) == (0.0, 1.0)
  expect at(2.9) == (45.0, 1.0)
  expect at(4.5) == (90.0, 1.0) and at(6.8) == (90.0, 1.0)
  expect at(7.65) == (101.25, 0.5)
  expect at(8.4 + 2.9) == (45.0, 1.0)
}
