// What the player has drawn, before the wind takes it. Each puff costs one measure of vapor.
import ./sky { Spot }
import ./vector { Vector }

pub const eraser_radius = 22.0

pub type Draft { pub readonly vapor: Size, pub readonly puffs: List<Spot> }
  claim @puffs.size <= @vapor

pub fn Draft.new(vapor: Size) -> Draft {
  claim result.vapor == vapor and result.puffs.is_empty()

  Draft { vapor, puffs: [] }
}

// A drawing that was made before, as far as the vapor goes.
pub fn Draft.of(puffs: [Spot], vapor: Size) -> Draft {
  claim result.vapor == vapor and result.puffs == puffs[..min(puffs.size, vapor)]

  Draft { vapor, puffs: puffs[..min(puffs.size, vapor)] }
}

pub fn Draft.vapor_left(self) -> Size {
  claim result + @puffs.size == @vapor

  @vapor - @puffs.size
}

// Does nothing if the vapor has run out.
fn Draft.add(edit self, spot: Spot) {
  claim @vapor == old @vapor
  claim @puffs == if old @vapor_left() > 0 { old @puffs + [spot] } else { old @puffs }

  if @puffs.size < @vapor { @puffs.push(spot) }
}

// Adds a puff at each point that's in the sky, for as long as the vapor lasts.
pub fn Draft.draw(edit self, points: [Vector]) {
  claim @vapor == old @vapor
  spec wanted = old @puffs + points.filter_map(point => Spot.near(point))
  claim @puffs == wanted[..min(wanted.size, @vapor)]

  // Running out of vapor never costs the player what they've already drawn.
  claim (old @puffs).is_prefix_of(@puffs)

  for point in points {
    if Spot.near(point) is some(spot) { @add(spot) }
  }
}

fn is_under_eraser(puff: Spot, eraser: Vector) -> Bool {
  puff.point().distance_to(eraser) <= eraser_radius
}

// Takes back the puffs that are under the eraser, and so their vapor too.
pub fn Draft.rub_out(edit self, eraser: Vector) {
  claim @vapor == old @vapor
  claim @puffs == (old @puffs).filter(puff => not is_under_eraser(puff, eraser))

  @puffs.retain(puff => not is_under_eraser(puff, eraser))
}
