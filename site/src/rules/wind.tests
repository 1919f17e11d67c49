const origin = Vector { x: 100.0, y: 200.0 }

const gusty = Wind {
  currents: [:breeze(50.0, -5.0), :stream(150.0, 200.0, 40.0), :eddy(450.0, 300.0, 260.0, 0.9)],
}

fn is_at(point: Vector, x: F64, y: F64, within: F64 = 0.001) -> Bool {
  point.distance_to(Vector { x, y }) <= within
}

test "a breeze carries things at its speed" {
  wind = Wind { currents: [:breeze(60.0, -15.0)] }
  expect is_at(wind.carry(origin, 60), 220.0, 170.0)
  expect is_at(wind.trace_back(origin, 30), 40.0, 215.0)
}

test "a stream is fastest in its middle, and isn't felt beyond its radius" {
  wind = Wind { currents: [:stream(200.0, 100.0, 80.0)] }
  expect is_at(wind.velocity(origin), 80.0, 0.0)
  expect is_at(wind.velocity(Vector { y: 250.0 }), 45.0, 0.0)
  expect is_at(wind.velocity(Vector { y: 320.0 }), 0.0, 0.0)
}

test "a thermal lifts, and currents add up" {
  wind = Wind { currents: [:thermal(100.0, 50.0, 30.0), :breeze(10.0, 5.0)] }
  expect is_at(wind.velocity(origin), 10.0, -25.0)
}

test "an eddy turns things clockwise, and keeps them at their distance" {
  // Halfway out, it has 9/16 of its spin, which here is a quarter turn in a second.
  wind = Wind { currents: [:eddy(0.0, 0.0, 200.0, 1.5707963 * 16.0 / 9.0)] }
  expect is_at(wind.carry(Vector { x: 100.0 }, 30), 0.0, 100.0, within: 0.2)
}

test "a track passes through each place that the wind carries its start to" (ticks: u8) {
  track = gusty.track(origin, ticks)
  expect track.size == Int(ticks) + 1
  expect track[ticks / 2] == gusty.carry(origin, ticks / 2)
  expect track[ticks] == gusty.carry(origin, ticks)
}

test "what's traced back is carried to where it was traced from" (across: u8, down: u8) {
  goal = Vector { x: F64(across) * 4.0, y: F64(down) * 2.4 }
  expect is_at(gusty.carry(gusty.trace_back(goal, 150), 150), goal.x, goal.y, within: 0.05)
}
