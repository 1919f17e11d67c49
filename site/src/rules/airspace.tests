import ./weather { Weather }

test is_in_view {
  Vector { x: 18.0, y: 18.0 }   => true
  Vector { x: 17.9, y: 300.0 }  => false
  Vector { x: 982.1, y: 300.0 } => false
  Vector { x: 300.0, y: 17.9 }  => false
  Vector { x: 500.0, y: 377.0 } => true
  Vector { x: 500.0, y: 377.1 } => false
  Vector { x: 440.0, y: 521.0 } => true
  Vector { x: 440.0, y: 521.1 } => false
  Vector { x: 880.0, y: 496.0 } => true
  Vector { x: 880.0, y: 496.1 } => false
}

test "a breeze leaves open the part of the sky that's downwind" {
  airspace = Airspace(Wind { currents: [:breeze(100.0, 50.0)] }, 60)
  expect airspace.is_open(Vector { x: 205.0, y: 105.0 })
  expect not airspace.is_open(Vector { x: 203.0, y: 105.0 })
  expect not airspace.is_open(Vector { x: 205.0, y: 103.0 })
}

test "in every sky, a dot is open if it's in view and traces back to 4 pixels inside" {
  set_time_limit(2m)
  forecast = each(Weather.all).forecast()
  airspace = Airspace(forecast.wind, forecast.arrival)
  for x in 0..=1000 by 11 {
    for y in 0..=600 by 11 {
      dot = Vector { x: F64(x), y: F64(y) }
      start = forecast.wind.trace_back(dot, forecast.arrival)
      inside = min(min(start.x, 1000.0 - start.x), min(start.y, 600.0 - start.y))
      if (inside - 4.0).abs() > 0.1 {
        expect airspace.is_open(dot) == (is_in_view(dot) and inside > 4.0)
      }
    }
  }
}
