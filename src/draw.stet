// One line of a bath's fill, while it's being chosen.

import ./day { Step }
import ./meter
import ./water { Liters, Quality }

// The router says what a tank can spare and what that's worth, and the blend then sets `liters`.
pub data Draw {
  tank: Size,
  most: Liters,
  quality: Quality,
  worth: F64,    // the score for each liter of it in this bath
  held: Liters,  // all that's in the tank
  step: Step = 1,
  most_in_time: Int? = none,  // what its pump could move if it had all of the fill's time
  liters: Liters = 0,
}

// Returns the most that its tank's meter allows, up to `liters`.
pub fn Draw.rounded_down(self, liters: Liters) -> Liters { meter.most_drawn(liters, @held, @step) }

// As a share of the fill's time.
pub fn Draw.time_per_liter(self) -> F64 { @most_in_time.map(most => 1.0 / F64(most)) else 0.0 }
