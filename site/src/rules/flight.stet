// Every moment of an attempt, worked out ahead so that it can be played, rewound or looped.
import ./level { Forecast }
import ./sky { Spot }
import ./vector { Vector, point_along }

// The wind blows on for this many ticks after the balloon has come, which a loop shows.
pub const encore = 45

pub type Flight { tracks: List<List<Vector>> }

pub fn Flight.new(forecast: Forecast, puffs: [Spot]) -> Flight {
  // At the announced tick, each puff's track passes through the very place where it's scored.
  claim result.tracks.size == puffs.size
  claim every i, puff in puffs {
    result.tracks[i].size > forecast.arrival
      and identical(result.tracks[i][forecast.arrival], forecast.landing(puff))
  }

  Flight { tracks: puffs.map(puff => forecast.wind.track(puff.point(), forecast.arrival + encore)) }
}

// Frames fall between ticks, so `tick` may have a fraction.
pub fn Flight.puffs_at(self, tick: F64) -> List<Vector> {
  @tracks.map(track => point_along(track, tick))
}
