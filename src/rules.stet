// The rules that a plan has to keep, and the terms that they're stated in. They're only for claims,
// and are kept apart from the audit's code, so that one slip can't change both. The claims in
// mill.stet say that an audited plan keeps them all, and that its water balances.

import ./contents { Measure, delivered, reading }
import ./day { Day, Equipment, Flow, Machine }
import ./transfer { Place, Transfer }
import ./unrounded { exactly_delivered, is_at_most }
import ./water { Mixture, Quality }

pub spec fn inflow(log: [Transfer], place: Place) -> Int {
  log.sum(transfer => if transfer.target == place { transfer.liters } else { 0 })
}

pub spec fn outflow(log: [Transfer], place: Place) -> Int {
  log.sum(transfer => if transfer.source == place { transfer.liters } else { 0 })
}

// The liters that tanks gave to baths.
pub spec fn reused(log: [Transfer]) -> Int {
  log.sum(transfer => if transfer.source is :tank(_) and transfer.target is :bath(_) {
    transfer.liters
  } else {
    0
  })
}

// Whether every bath gets just the liters that it takes.
pub spec fn are_baths_filled(day: Day, log: [Transfer]) -> Bool {
  every b, bath in day.baths { inflow(log, :bath(b)) == bath.liters }
}

// The liters in a tank after these transfers.
pub spec fn level(day: Day, log: [Transfer], tank: Size) -> Int {
  opening = day.tanks.get(tank) else return 0
  opening.holds.liters + inflow(log, :tank(tank)) - outflow(log, :tank(tank))
}

// Whether no tank is over its capacity, or has given more than it held.
pub spec fn are_tanks_within_capacity(day: Day, log: [Transfer]) -> Bool {
  every t, tank in day.tanks { 0 <= level(day, log, t) <= tank.capacity }
}

// All reuse goes through a tank: a bath is filled with fresh water or from a tank, a tank only from
// a bath, and only used or stored water is drained. A machine only reaches the tanks in its lists.
pub spec fn is_piped(day: Day, transfer: Transfer) -> Bool {
  is_in_mill(day, transfer.source) and is_in_mill(day, transfer.target) and match transfer.target {
    :bath(b) => transfer.source is :fresh
      or transfer.source is :tank(t)
        and (if machine_at(day, b) is some(machine) { machine.draws_from.has(t) })
    :tank(t) => transfer.source is :bath(b)
      and (if machine_at(day, b) is some(machine) { machine.saves_to.has(t) })
    :drain => transfer.source is :bath(_) | :tank(_)
    :fresh => false
  }
}

// The machine that bath `b` runs on.
spec fn machine_at(day: Day, b: Size) -> Machine? {
  (bath, machines) = (try day.baths.get(b), try day.machines)
  machines.get(try bath.machine)
}

spec fn is_in_mill(day: Day, place: Place) -> Bool {
  match place {
    :fresh | :drain => true
    :tank(t) => t < day.tanks.size
    :bath(b) => b < day.baths.size
  }
}

spec fn is_between(transfer: Transfer, first: Int, minutes: Int) -> Bool {
  first <= transfer.at and transfer.at + transfer.minutes <= first + minutes
}

// A bath only takes water in its machine's `fill_minutes` after its start, and only gives it up in
// the `empty_minutes` after its end.
pub spec fn is_on_schedule(day: Day, transfer: Transfer) -> Bool {
  (if transfer.target is :bath(b) {
    b < day.baths.size
      and is_between(transfer, day.baths[b].start, machine_at(day, b)?.fill_minutes else 0)
  })
    and (if transfer.source is :bath(b) {
      b < day.baths.size
        and is_between(transfer, day.baths[b].end, machine_at(day, b)?.empty_minutes else 0)
    })
}

// Whether `transfer`, which is the last of those that are `done`, is a whole number of its tank's
// steps or runs it dry. If it takes water out, it leaves none or at least a step.
pub spec fn is_metered(day: Day, done: [Transfer], transfer: Transfer) -> Bool {
  every t, tank in day.tanks {
    (if transfer.target == :tank(t) { transfer.liters % tank.step == 0 })
      and (if transfer.source == :tank(t) and level(day, done, t) != 0 {
        transfer.liters % tank.step == 0 and level(day, done, t) >= tank.step
      })
  }
}

// Whether a mixture is within these limits, with nothing rounded.
pub spec fn is_tolerable(fill: Mixture, limits: Quality) -> Bool {
  fill.color <= limits.color * fill.liters
    and fill.salt <= limits.salt * fill.liters
    and fill.heat <= limits.temp * fill.liters
}

// Whether all that the transfers have brought to each bath is within each of its limits, full or
// not. That's so of the water as it's rounded, and as it would really mix.
pub spec fn are_baths_within_limits(day: Day, log: [Transfer]) -> Bool {
  every b, bath in day.baths {
    every measure: Measure {
      most = inflow(log, :bath(b)) * reading(bath.limits, measure)
      delivered(day, log, b, measure) <= most
        and is_at_most(exactly_delivered(day, log, b, measure), most)
    }
  }
}

// Whether a transfer keeps this tank or machine busy.
pub spec fn occupies(day: Day, transfer: Transfer, equipment: Equipment) -> Bool {
  match equipment {
    :tank(t) => transfer.source == :tank(t) or transfer.target == :tank(t)
    :machine(m) => [transfer.source, transfer.target].any(place => {
      place is :bath(b) and day.baths.get(b) is some(bath) and bath.machine == m
    })
  }
}

spec fn flow_at(day: Day, place: Place) -> Flow? {
  if place is :tank(t) and day.tanks.get(t) is some(tank) { tank.flow } else { none }
}

// It takes the fewest whole minutes in which its tank's pump can move its liters, or no time if
// there's no flow to limit it.
pub spec fn takes_its_time(day: Day, transfer: Transfer) -> Bool {
  flow = flow_at(day, transfer.source) else flow_at(day, transfer.target) else {
    return transfer.minutes == 0
  }

  (transfer.minutes - 1) * flow < transfer.liters <= transfer.minutes * flow
}

// Whether each transfer has ended before any later one begins at the same tank or machine.
pub spec fn is_one_at_a_time(day: Day, log: [Transfer]) -> Bool {
  every later in 0..log.size {
    every earlier in 0..later {
      every equipment: Equipment {
        if occupies(day, log[earlier], equipment) and occupies(day, log[later], equipment) {
          log[earlier].at + log[earlier].minutes <= log[later].at
        }
      }
    }
  }
}

// If `later` takes water from where `earlier` brought some, that has finished arriving.
pub spec fn has_arrived(earlier: Transfer, later: Transfer) -> Bool {
  if earlier.target == later.source { earlier.at + earlier.minutes <= later.at } else { true }
}
