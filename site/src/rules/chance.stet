// Choices that look random, but depend only on the seed and the place. So editing one end of a map
// doesn't reshuffle the other.
import ./grid { Spot }

pub type Seed = Int where 0 <= it <= 4_294_967_295

// Returns a number from 0 up to `count`. Each `draw` at a place is a separate roll.
pub fn roll(seed: Seed, spot: Spot, count: Int, draw: Int = 0) -> Int {
  require count > 0
  claim 0 <= result < count

  Int(Dice(seed, spot).throw(draw)) % count
}

// The rolls at one place, for a caller that needs many.
pub type Dice { state: u32 }

pub fn Dice.new(seed: Seed, spot: Spot) -> Dice {
  Dice { state: stir(stir(stir(0x9e3779b9, seed), spot.x), spot.y) }
}

pub fn Dice.throw(self, draw: Int) -> u32 { stir(@state, draw) }

// The last step of MurmurHash3.
fn stir(state: u32, value: Int) -> u32 {
  var bits = state ^ u32.wrap(value)
  bits = (bits ^ (bits >> 16)) *% 0x85ebca6b
  bits = (bits ^ (bits >> 13)) *% 0xc2b2ae35
  bits ^ (bits >> 16)
}

// A change here would give every saved seed other tiles. These were worked out in Python.
expect roll(1, Spot { x: 3, y: 5 }, 1000) == 555
expect roll(4_294_967_295, Spot { x: 127, y: 0 }, 1000, draw: 2) == 278
