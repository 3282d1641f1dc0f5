// Follows the same water as contents.stet, but in exact fractions, as it would really mix. It shows
// that however many tanks and baths water passes through, rounding never hides any of what's in it.

import ./contents { Measure, delivered, diluted, passed_on, reading, strength }
import ./day { Bath, Day }
import ./rules { level }
import ./transfer { Place, Transfer }
import ./water { Quality }

pub spec data Fraction { top: Int, bottom: Int }

spec fn whole(n: Int) -> Fraction { Fraction { top: n, bottom: 1 } }

spec fn sum_of(a: Fraction, b: Fraction) -> Fraction {
  Fraction { top: a.top * b.bottom + b.top * a.bottom, bottom: a.bottom * b.bottom }
}

spec fn times(a: Fraction, n: Int) -> Fraction { Fraction { top: a.top * n, bottom: a.bottom } }
spec fn over(a: Fraction, n: Int) -> Fraction { Fraction { top: a.top, bottom: a.bottom * n } }

spec fn at_least(a: Fraction, n: Int) -> Fraction {
  if is_at_most(a, n) { whole(n) } else { a }
}

pub spec fn is_at_most(a: Fraction, n: Int) -> Bool { a.bottom > 0 and a.top <= n * a.bottom }

spec fn exactly_passed_on(
  bath: Bath,
  fresh: Quality,
  measure: Measure,
  received: Fraction,
) -> Fraction {
  stated = reading(bath.leaves.quality, measure)
  allowed_for = if measure is :temp {
    max(stated, max(fresh.temp, bath.heat_to else 0))
  } else {
    reading(fresh, measure)
  }

  at_least(sum_of(received, whole(stated - allowed_for)), stated)
}

spec fn exact_strength(day: Day, log: [Transfer], place: Place, measure: Measure) -> Fraction {
  decreases (log.size, 1)

  match place {
    :fresh => whole(reading(day.fresh, measure))
    :drain => whole(0)
    :bath(b) => {
      bath = day.baths.get(b) else return whole(0)
      received = over(exactly_delivered(day, log, b, measure), bath.liters)
      exactly_passed_on(bath, day.fresh, measure, received)
    }
    :tank(t) => {
      tank = day.tanks.get(t) else return whole(0)
      last = log.last() else return whole(reading(tank.holds.quality, measure))
      before = log[..log.size - 1]
      was = exact_strength(day, before, place, measure)
      if last.target != place { return was }

      held = max(level(day, before, t), 0)
      added = exact_strength(day, before, last.source, measure)
      over(sum_of(times(was, held), times(added, last.liters)), held + last.liters)
    }
  }
}

// All that the transfers bring to bath `b`, in liters times a level, with nothing rounded.
pub spec fn exactly_delivered(day: Day, log: [Transfer], b: Size, measure: Measure) -> Fraction {
  decreases (log.size, 0)

  last = log.last() else return whole(0)
  before = log[..log.size - 1]
  earlier = exactly_delivered(day, before, b, measure)
  if last.target != :bath(b) { return earlier }
  sum_of(earlier, times(exact_strength(day, before, last.source, measure), last.liters))
}

// This and the next lemma go back through the log together, one transfer at a time.
pub proof fn delivery_is_not_understated(day: Day, log: [Transfer], b: Size, measure: Measure) {
  decreases (log.size, 0)
  claim is_at_most(exactly_delivered(day, log, b, measure), delivered(day, log, b, measure))

  last = log.last() else return
  before = log[..log.size - 1]
  delivery_is_not_understated(day, before, b, measure)
  strength_is_not_understated(day, before, last.source, measure)

  (exact, rounded) =
    (exact_strength(day, before, last.source, measure), strength(day, before, last.source, measure))
  bound_times(exact, rounded, last.liters)
}

proof fn strength_is_not_understated(day: Day, log: [Transfer], place: Place, measure: Measure) {
  decreases (log.size, 1)
  claim is_at_most(exact_strength(day, log, place, measure), strength(day, log, place, measure))

  if place is :bath(b) and day.baths.get(b) is some(bath) {
    delivery_is_not_understated(day, log, b, measure)
    (exact, rounded) = (exactly_delivered(day, log, b, measure), delivered(day, log, b, measure))
    bound_passed_on(
      bath,
      day.fresh,
      measure,
      over(exact, bath.liters),
      diluted(rounded, bath.liters),
    )
  }

  if place is :tank(t) and log.last() is some(last) {
    before = log[..log.size - 1]
    strength_is_not_understated(day, before, place, measure)
    strength_is_not_understated(day, before, last.source, measure)
    bound_mix(
      exact_strength(day, before, place, measure),
      strength(day, before, place, measure),
      max(level(day, before, t), 0),
      exact_strength(day, before, last.source, measure),
      strength(day, before, last.source, measure),
      last.liters,
    )
  }
}

proof fn bound_times(a: Fraction, m: Int, liters: Int) {
  require is_at_most(a, m), liters >= 0
  claim is_at_most(times(a, liters), m * liters)
}

proof fn bound_over(a: Fraction, m: Int, liters: Int) {
  require is_at_most(a, m), liters > 0
  claim is_at_most(over(a, liters), diluted(m, liters))
}

proof fn bound_mix(a: Fraction, m: Int, held: Int, b: Fraction, n: Int, added: Int) {
  require is_at_most(a, m), is_at_most(b, n), held >= 0, added > 0
  claim is_at_most(
    over(sum_of(times(a, held), times(b, added)), held + added),
    diluted(held * m + added * n, held + added),
  )

  bound_over(sum_of(times(a, held), times(b, added)), held * m + added * n, held + added)
}

proof fn bound_passed_on(bath: Bath, fresh: Quality, measure: Measure, a: Fraction, m: Int) {
  require is_at_most(a, m)
  claim is_at_most(exactly_passed_on(bath, fresh, measure, a), passed_on(bath, fresh, measure, m))
}

pub proof fn bound_loosened(a: Fraction, m: Int, n: Int) {
  require is_at_most(a, m), m <= n
  claim is_at_most(a, n)
}
