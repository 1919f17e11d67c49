// A level that's simple enough to work out by hand.
import ./lettering { Banner }
import ./level { Forecast, Level }
import ./sky { Spot }
import ./vector { Vector }
import ./wind { Wind }

// This carries everything 200 pixels to the right by the time that the balloon comes.
pub const steady = Forecast {
  wind: Wind { currents: [:breeze(100.0, 0.0)] },
  arrival: 60,
  vapor: 40,
  banner: Banner { center: Vector { x: 500.0, y: 300.0 }, width: 600.0, height: 190.0 },
}

// It has 16 dots: 11 down x = 450.6, from y = 205 to 395, and 5 more along the foot to x = 549.4.
pub fn letter_l() -> Level {
  Level("L", steady) catch _ { panic("an L should fit") }
}

pub const accented = "ÁÀÂÄÃÅÇÉÈÊËÍÌÎÏÑÓÒÔÖÕÚÙÛÜ"
pub const characters = "ABCDEFGHIJKLMNOPQRSTUVWXYZ!?0123456789',.-&" + accented

pub fn spots(pairs: [(Int, Int)]) -> List<Spot> { pairs.filter_map(((x, y)) => Spot.at(x, y)) }
