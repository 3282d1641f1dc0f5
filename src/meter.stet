// Rounds the planner's amounts to ones that a tank's meter can show.

import ./day { Step }
import ./water { Liters }

// Returns as many whole steps as fit in `most`.
pub fn whole_steps(most: Liters, step: Step) -> Liters {
  claim result % step == 0 and most - step < result <= most

  // The search calls this millions of times, so a tank without a step is spared the division.
  if step == 1 { most } else { most - most % step }
}

// Whether a tank can give this much of what it holds: none, all, or whole steps that leave a step.
spec fn can_give(liters: Int, held: Int, step: Step) -> Bool {
  liters == 0 or liters == held or liters > 0 and liters % step == 0 and held - liters >= step
}

// Returns the most that can be drawn from what a tank holds, up to `most`. If that won't cover the
// dregs, the draw stops a step sooner, since `most` may be all that a bath can stand.
pub fn most_drawn(most: Liters, held: Liters, step: Step) -> Liters {
  claim result <= most and can_give(result, held, step)
  claim every drawn in result + 1..=most { not can_give(drawn, held, step) }

  if most >= held { held } else { whole_steps(min(most, max(held - step, 0)), step) }
}

// Returns the most that a tank can keep, up to `most`, if the rest of what it holds is drained.
pub fn most_kept(most: Liters, held: Liters, step: Step) -> Liters {
  claim result <= most and can_give(held - result, held, step)
  claim every kept in result + 1..=most { not can_give(held - kept, held, step) }

  if most >= held { return held }
  kept = held - (held - most).round_up(step)
  if kept < step { 0 } else { kept }
}
