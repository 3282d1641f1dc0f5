// Works out the day's savings, which have to be those of the transfers that are printed.

import ./contents { delivered, diluted }
import ./day { Bath, Day }
import ./mill { Mill }
import ./rules { are_baths_filled, outflow, reused }
import ./transfer { Transfer }

pub data Saving { without_reuse: Int, with_plan: Int }

pub fn Saving.saved(self) -> Int {
  claim result + @with_plan == @without_reuse

  @without_reuse - @with_plan
}

// Returns the share that's saved, in tenths of a percent, or none if nothing was needed.
pub fn Saving.permille(self) -> Int? {
  claim (result is none) == (@without_reuse <= 0)
  claim if result is some(share) {
    is_nearest(share, 1000 * (@without_reuse - @with_plan), @without_reuse)
  }

  if @without_reuse <= 0 { return none }
  @saved().mul_div(1000, @without_reuse, :half_even)
    else panic("a day's totals are far too small to overflow")
}

// Whether no whole number is closer to `top / bottom` than `n` is.
pub spec fn is_nearest(n: Int, top: Int, bottom: Int) -> Bool {
  -bottom <= 2 * (n * bottom - top) <= bottom
}

// Returns the fresh water that the day takes, in liters.
pub fn water(mill: Mill) -> Saving {
  proved require are_baths_filled(mill.day, mill.log)
  claim result.without_reuse == mill.day.baths.sum(bath => bath.liters)
  claim result.with_plan == outflow(mill.log, :fresh)

  // Every liter that's called saved is one that a tank gave to a bath.
  claim result.without_reuse - result.with_plan == reused(mill.log)

  Saving { without_reuse: mill.day.baths.sum(bath => Int(bath.liters)), with_plan: mill.fresh_in }
}

// The heat that takes a bath from `temp` to its `heat_to`, in millijoules.
pub spec fn heat_needed(bath: Bath, temp: Int) -> Int {
  target = bath.heat_to else return 0
  4186 * bath.liters * max(target - temp, 0)
}

// The heat that bath `b` needs, when it's filled by these transfers.
pub spec fn heat_needed_after(day: Day, log: [Transfer], b: Int) -> Int {
  bath = day.baths.get(b) else return 0
  heat_needed(bath, diluted(delivered(day, log, b, :temp), bath.liters))
}

pub spec fn is_in_tenths_of_kwh(tenths: Int, millijoules: Int) -> Bool {
  is_nearest(tenths, millijoules, 360_000_000)
}

const joules_per_liter_degree = 4186
const joules_per_kwh = 3_600_000

// Converts from the unit of Bath.heating.
fn tenths_of_kwh(heating: i128) -> Int {
  require heating >= 0
  claim is_in_tenths_of_kwh(result, 4186 * heating)

  joules = heating * joules_per_liter_degree / 1000
  Int((joules * 10 + joules_per_kwh / 2) / joules_per_kwh)
}

// Returns the heating that the day takes, in tenths of a kilowatt-hour.
pub fn heating(mill: Mill) -> Saving {
  proved require are_baths_filled(mill.day, mill.log)
  claim is_in_tenths_of_kwh(
    result.without_reuse,
    mill.day.baths.sum(bath => heat_needed(bath, mill.day.fresh.temp)),
  )
  claim is_in_tenths_of_kwh(
    result.with_plan,
    range_list(0, mill.day.baths.size).sum(b => heat_needed_after(mill.day, mill.log, b)),
  )

  var on_fresh = i128(0), as_planned = i128(0)
  for b, bath in mill.day.baths {
    invariant 4186 * on_fresh
      == mill.day.baths[..b].sum(done => heat_needed(done, mill.day.fresh.temp))
    invariant 4186 * as_planned
      == range_list(0, b).sum(done => heat_needed_after(mill.day, mill.log, done))

    received = mill.runs[b].fill.quality()
    proof contents.mixture_rounds_one_way(mill.runs[b].fill, received)
    prove received.temp == diluted(delivered(mill.day, mill.log, b, :temp), bath.liters)
    on_fresh += bath.heating(mill.day.fresh.temp)
    as_planned += bath.heating(received.temp)
  }

  Saving { without_reuse: tenths_of_kwh(on_fresh), with_plan: tenths_of_kwh(as_planned) }
}
