// Every moment of an attempt, worked out ahead so that it can be played, rewound or looped.
import ./level { Forecast }
import ./sky { Spot }
import ./vector { Vector, point_along }

// The wind blows on for this many ticks after the balloon has come, which a loop shows.
pub const encore = 45

pub type Flight { tracks: List<List<Vector>> }

pub fn Flight.new(forecast: Forecast, puffs: [Spot]) -> Flight {
  Flight { tracks: puffs.map(puff => forecast.wind.track(puff.point(), forecast.arrival + encore)) }
}

// Frames fall between ticks, so `tick` may have a fraction.
pub fn Flight.puffs_at(self, tick: F64) -> List<Vector> {
  @tracks.map(track => point_along(track, tick))
}
