// The eight skies of a day, from dawn to night, each with its own wind and greeting.
import ./airspace { is_in_view }
import ./lettering { Banner }
import ./level { Forecast, Level, Misfit }
import ./room
import ./vector { Vector }
import ./wind { Current, Wind }

// `sight` is how much of a puff's flight the feather shows, in percent.
pub table Weather | title: Str     | greeting: Str | arrival: Size | vapor: Size | sight: Size {
  dawn            | "First Light"  | "HI"          | 90            | 130         | 100
  morning         | "Crosswind"    | "HEY"         | 90            | 200         | 100
  noon            | "Thermal"      | "HELLO"       | 120           | 230         | 100
  afternoon       | "Millwheel"    | "CIAO"        | 120           | 200         | 100
  evening         | "Two Sisters"  | "HOLA"        | 120           | 210         | 80
  sunset          | "Switchback"   | "ALOHA"       | 120           | 250         | 80
  dusk            | "Whirlpool"    | "AHOY!"       | 150           | 220         | 70
  night           | "Starry Night" | "WELCOME"     | 150           | 400         | 60
}

fn currents(weather: Weather) -> List<Current> {
  match weather {
    :dawn => [
      :breeze(east: 100.0, south: -4.0),
      :eddy(x: 470.0, y: 540.0, radius: 430.0, spin: 0.3),
    ]
    :morning => [:breeze(east: 35.0, south: 0.0), :stream(y: 130.0, radius: 330.0, speed: 85.0)]
    :noon => [:breeze(east: 52.0, south: 6.0), :thermal(x: 470.0, radius: 200.0, speed: 52.0)]
    :afternoon => [
      :breeze(east: 14.0, south: 0.0),
      :eddy(x: 500.0, y: 285.0, radius: 520.0, spin: 0.46),
    ]
    :evening => [
      :breeze(east: 22.0, south: 0.0),
      :eddy(x: 290.0, y: 300.0, radius: 300.0, spin: 0.42),
      :eddy(x: 690.0, y: 300.0, radius: 300.0, spin: -0.42),
    ]
    :sunset => [
      :breeze(east: -46.0, south: 0.0),
      :thermal(x: 330.0, radius: 150.0, speed: 42.0),
      :thermal(x: 560.0, radius: 150.0, speed: -48.0),
      :stream(y: 120.0, radius: 220.0, speed: -26.0),
      :eddy(x: 770.0, y: 330.0, radius: 220.0, spin: -0.45),
    ]
    :dusk => [:eddy(x: 500.0, y: 290.0, radius: 480.0, spin: -0.8)]
    :night => [
      :breeze(east: 14.0, south: 0.0),
      :eddy(x: 230.0, y: 230.0, radius: 250.0, spin: -0.4),
      :eddy(x: 500.0, y: 340.0, radius: 270.0, spin: 0.46),
      :eddy(x: 790.0, y: 240.0, radius: 240.0, spin: -0.42),
    ]
  }
}

table banner(weather: Weather) -> Banner {
  :dawn      => centered(x: 670.0, y: 260.0, width: 440.0, height: 170.0)
  :morning   => centered(x: 620.0, y: 280.0, width: 500.0, height: 160.0)
  :noon      => centered(x: 590.0, y: 230.0, width: 580.0, height: 140.0)
  :afternoon => centered(x: 520.0, y: 280.0, width: 480.0, height: 140.0)
  :evening   => centered(x: 530.0, y: 280.0, width: 580.0, height: 150.0)
  :sunset    => centered(x: 410.0, y: 280.0, width: 600.0, height: 140.0)
  :dusk      => centered(x: 500.0, y: 290.0, width: 500.0, height: 130.0)
  :night     => centered(x: 520.0, y: 280.0, width: 760.0, height: 120.0)
}

fn centered(x: F64, y: F64, width: F64, height: F64) -> Banner {
  Banner { center: Vector { x, y }, width, height }
}

pub fn Weather.forecast(self) -> Forecast {
  claim result.arrival == @arrival and result.vapor == @vapor

  Forecast {
    wind: Wind { currents: currents(self) },
    arrival: @arrival,
    vapor: @vapor,
    banner: banner(self),
  }
}

// A greeting to write in one of the skies.
pub type Puzzle { pub readonly weather: Weather, pub readonly level: Level }
  // Whoever names the same sky, in storage or in a link, gets the same wind and tick.
  claim identical(@level.forecast, Forecast { ..@weather.forecast(), vapor: @level.forecast.vapor })

  // Nobody is set a dot that's out of the sky, or behind the balloon or the cloud bank.
  claim @level.dots.all(is_in_view)

pub fn Puzzle.new(weather: Weather, greeting: Str) -> Puzzle {
  claim if succeeds {
    result.weather == weather and result.level.greeting == greeting
  }

  // What can be written on the banner is set there, as it always was. Anything else is given room.
  claim if Level(greeting, weather.forecast()) returns level and level.dots.all(is_in_view) {
    succeeds and identical(result.level, level)
  } else {
    fails or result.level.has_room_in(weather.forecast())
  }

  forecast = weather.forecast()
  level = on_banner(greeting, forecast) else room.find(greeting, forecast)
  Puzzle { weather, level }
}

// This is none if the greeting has to be given room.
fn on_banner(greeting: Str, forecast: Forecast) -> Level? {
  level = Level(greeting, forecast) catch Misfit(_) { return none }

  // A comma or a cedilla can hang down behind the balloon.
  if level.dots.all(is_in_view) { level } else { none }
}

// These are traced while the page is built, so one that didn't fit would stop the build.
const day: List<Puzzle> = Weather.all.map(weather => {
  Puzzle(weather, weather.greeting) catch _ { panic("{weather.title}'s greeting doesn't fit") }
})

// The sky with its own greeting.
pub fn Weather.puzzle(self) -> Puzzle { day[Int(self)] }

// Tells one puzzle from another, in storage too.
pub fn Puzzle.key(self) -> Text { @weather.key_of(@level.greeting) }

pub fn Weather.key_of(self, greeting: Str) -> Text { "{@name}:{greeting}" }

// No two puzzles share a logbook.
pub proof fn keys_differ(one: Puzzle, other: Puzzle) {
  claim (one.key() == other.key())
    == (one.weather == other.weather and one.level.greeting == other.level.greeting)
}
