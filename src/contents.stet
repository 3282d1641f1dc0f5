// Says what color, salt and heat a list of transfers puts in each tank and bath. It's only for
// claims, and calls none of the code that mixes water, so that a slip there can't change it too.

import ./day { Bath, Day }
import ./rules { level }
import ./transfer { Place, Transfer }
import ./water { Mixture, Quality, is_rounded_up }

pub type Measure = color | salt | temp

pub spec fn reading(quality: Quality, measure: Measure) -> Int {
  match measure {
    :color => quality.color
    :salt => quality.salt
    :temp => quality.temp
  }
}

pub spec fn amount_in(mixture: Mixture, measure: Measure) -> Int {
  match measure {
    :color => mixture.color
    :salt => mixture.salt
    :temp => mixture.heat
  }
}

// The level of `amount` when it's spread through `liters`, rounded up.
pub spec fn diluted(amount: Int, liters: Int) -> Int {
  if liters > 0 { amount.ceil_div(liters) } else { 0 }
}

// The level in the water that a bath leaves, if it was filled at the level `received`.
pub spec fn passed_on(bath: Bath, fresh: Quality, measure: Measure, received: Int) -> Int {
  stated = reading(bath.leaves.quality, measure)
  if measure is not :temp { return stated + max(received - reading(fresh, measure), 0) }
  stated + max(received - max(stated, max(fresh.temp, bath.heat_to else 0)), 0)
}

// The level in the water that `place` would give, after the transfers in `log`.
pub spec fn strength(day: Day, log: [Transfer], place: Place, measure: Measure) -> Int {
  decreases (log.size, 1)

  match place {
    :fresh => reading(day.fresh, measure)
    :drain => 0
    :bath(b) => {
      bath = day.baths.get(b) else return 0
      passed_on(bath, day.fresh, measure, diluted(delivered(day, log, b, measure), bath.liters))
    }
    :tank(t) => {
      tank = day.tanks.get(t) else return 0
      last = log.last() else return reading(tank.holds.quality, measure)
      before = log[..log.size - 1]
      was = strength(day, before, place, measure)
      if last.target != place { return was }

      held = max(level(day, before, t), 0)
      added = strength(day, before, last.source, measure)
      diluted(held * was + last.liters * added, held + last.liters)
    }
  }
}

// All that the transfers bring to bath `b`, in liters times a level.
pub spec fn delivered(day: Day, log: [Transfer], b: Size, measure: Measure) -> Int {
  decreases (log.size, 0)

  last = log.last() else return 0
  before = log[..log.size - 1]
  earlier = delivered(day, before, b, measure)
  if last.target != :bath(b) { return earlier }
  earlier + last.liters * strength(day, before, last.source, measure)
}

// Whether `mixture` is all that the transfers bring to bath `b`, spread through the full bath.
pub spec fn is_fill_of(mixture: Quality, day: Day, log: [Transfer], b: Size) -> Bool {
  bath = day.baths.get(b) else return false
  every measure: Measure {
    reading(mixture, measure) == diluted(delivered(day, log, b, measure), bath.liters)
  }
}

// Only one level is `amount / liters` rounded up, so the code's rounding is the same as this one.
pub proof fn rounds_one_way(rounded: Int, amount: Int, liters: Int) {
  require liters > 0 and is_rounded_up(rounded, amount, liters)
  claim rounded == diluted(amount, liters)
}

// The same, for all that's in a mixture.
pub proof fn mixture_rounds_one_way(mixture: Mixture, rounded: Quality) {
  require mixture.liters > 0
  require is_rounded_up(rounded.color, mixture.color, mixture.liters)
  require is_rounded_up(rounded.salt, mixture.salt, mixture.liters)
  require is_rounded_up(rounded.temp, mixture.heat, mixture.liters)
  claim every measure: Measure {
    reading(rounded, measure) == diluted(amount_in(mixture, measure), mixture.liters)
  }
}

// What one more transfer does to a tank.
pub proof fn tank_step(day: Day, log: [Transfer], next: Transfer, t: Size, measure: Measure) {
  require t < day.tanks.size

  spec held = max(level(day, log, t), 0)
  spec was = strength(day, log, :tank(t), measure)
  spec added = strength(day, log, next.source, measure)
  claim strength(day, log + [next], :tank(t), measure)
    == if next.target == :tank(t) {
      diluted(held * was + next.liters * added, held + next.liters)
    } else {
      was
    }
}
