// The eight skies of a day, from dawn to night, each with its own wind and greeting.
import ./lettering { Banner }
import ./level { Forecast, Level }
import ./vector { Vector }
import ./wind { Current, Wind }

// `sight` is how much of a puff's flight the feather shows, in percent.
pub table Weather | title: Str     | greeting: Str | arrival: Size | vapor: Size | sight: Size {
  dawn            | "First Light"  | "HI"          | 90            | 130         | 100
  morning         | "Crosswind"    | "HEY"         | 90            | 200         | 100
  noon            | "Thermal"      | "HELLO"       | 120           | 230         | 100
  afternoon       | "Millwheel"    | "CIAO"        | 120           | 200         | 100
  evening         | "Two Sisters"  | "HOLA"        | 120           | 210         | 80
  sunset          | "Switchback"   | "ALOHA"       | 120           | 250         | 80
  dusk            | "Whirlpool"    | "AHOY!"       | 150           | 220         | 70
  night           | "Starry Night" | "WELCOME"     | 150           | 400         | 60
}

table currents(weather: Weather) -> List<Current> {
  :dawn      => [:breeze(100.0, -4.0), :eddy(470.0, 540.0, 430.0, 0.3)]
  :morning   => [:breeze(35.0, 0.0), :stream(130.0, 330.0, 85.0)]
  :noon      => [:breeze(52.0, 6.0), :thermal(470.0, 200.0, 52.0)]
  :afternoon => [:breeze(14.0, 0.0), :eddy(500.0, 285.0, 520.0, 0.46)]
  :evening   => [:breeze(22.0, 0.0), :eddy(290.0, 300.0, 300.0, 0.42), :eddy(690.0, 300.0, 300.0, -0.42)]
  :sunset    => [:breeze(-46.0, 0.0), :thermal(330.0, 150.0, 42.0), :thermal(560.0, 150.0, -48.0), :stream(120.0, 220.0, -26.0), :eddy(770.0, 330.0, 220.0, -0.45)]
  :dusk      => [:eddy(500.0, 290.0, 480.0, -0.8)]
  :night     => [:breeze(14.0, 0.0), :eddy(230.0, 230.0, 250.0, -0.4), :eddy(500.0, 340.0, 270.0, 0.46), :eddy(790.0, 240.0, 240.0, -0.42)]
}

table banner(weather: Weather) -> Banner {
  :dawn      => centered(670.0, 260.0, 440.0, 170.0)
  :morning   => centered(620.0, 280.0, 500.0, 160.0)
  :noon      => centered(590.0, 230.0, 580.0, 140.0)
  :afternoon => centered(520.0, 280.0, 480.0, 140.0)
  :evening   => centered(530.0, 280.0, 580.0, 150.0)
  :sunset    => centered(410.0, 280.0, 600.0, 140.0)
  :dusk      => centered(500.0, 290.0, 500.0, 130.0)
  :night     => centered(520.0, 280.0, 760.0, 120.0)
}

fn centered(x: F64, y: F64, width: F64, height: F64) -> Banner {
  Banner { center: Vector { x, y }, width, height }
}

pub fn Weather.forecast(self) -> Forecast {
  Forecast {
    wind: Wind { currents: currents(self) },
    arrival: @arrival,
    vapor: @vapor,
    banner: banner(self),
  }
}

// A greeting to write in one of the skies.
pub type Puzzle { pub readonly weather: Weather, pub readonly level: Level }

pub fn Puzzle.new(weather: Weather, greeting: Str) -> Puzzle {
  Puzzle { weather, level: Level(greeting, weather.forecast()) }
}

// These are traced while the page is built, so one that didn't fit would stop the build.
const day: List<Puzzle> = Weather.all.map(weather => {
  Puzzle(weather, weather.greeting) catch _ { panic("{weather.title}'s greeting doesn't fit") }
})

// The sky with its own greeting.
pub fn Weather.puzzle(self) -> Puzzle { day[Int(self)] }

// Tells one puzzle from another, in storage too.
pub fn Puzzle.key(self) -> Text { "{@weather.name}:{@level.greeting}" }
