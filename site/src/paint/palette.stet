// The colors of each time of day. The skies are deep enough for white vapor to stand out.
import ../rules/vector { Vector }
import ../rules/weather { Weather }

pub const gold = "#ffd766"
pub const coral = "#f2545b"

pub data Palette { zenith: Text, middle: Text, horizon: Text, shade: Text }

pub table palette(weather: Weather) -> Palette {
  :dawn      => colors("#34478f", "#7f74b5", "#f7b39b", "#e3c3dc")
  :morning   => colors("#2a62b5", "#4f93d1", "#c4e2e8", "#c6dcf0")
  :noon      => colors("#1657b8", "#2f86d6", "#9fd6f2", "#bfdcf5")
  :afternoon => colors("#1c6396", "#3c94b4", "#e9e0b4", "#c5dfe4")
  :evening   => colors("#33519b", "#7880b8", "#fac984", "#ebd3cb")
  :sunset    => colors("#43307f", "#b5567f", "#ffa15e", "#f5bfb8")
  :dusk      => colors("#191c52", "#4d3a85", "#d9738a", "#c6b2e0")
  :night     => colors("#070d2b", "#142359", "#33508f", "#a9b9e6")
}

fn colors(zenith: Str, middle: Str, horizon: Str, shade: Str) -> Palette {
  Palette { zenith, middle, horizon, shade }
}

// At night, this is the moon.
pub table sun(weather: Weather) -> Vector {
  :dawn      => Vector { x: 250.0, y: 548.0 }
  :morning   => Vector { x: 70.0, y: 80.0 }
  :noon      => Vector { x: 470.0, y: 20.0 }
  :afternoon => Vector { x: 900.0, y: 85.0 }
  :evening   => Vector { x: 935.0, y: 400.0 }
  :sunset    => Vector { x: 690.0, y: 545.0 }
  :dusk      => Vector { x: 690.0, y: 640.0 }
  :night     => Vector { x: 915.0, y: 70.0 }
}

pub table star_count(weather: Weather) -> Size {
  :dawn  => 14
  :dusk  => 50
  :night => 140
  else   => 0
}
