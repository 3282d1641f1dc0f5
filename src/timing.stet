// The part of the audit that checks how long transfers take, and that they don't get in each
// other's way.

import ./day { Day, Equipment, Flow }
import ./mill { Violation, is_on_schedule, is_piped }
import ./transfer { Place, Transfer }

// Whether a transfer keeps this tank or machine busy.
pub spec fn occupies(day: Day, transfer: Transfer, equipment: Equipment) -> Bool {
  match equipment {
    :tank(t) => transfer.source == :tank(t) or transfer.target == :tank(t)
    :machine(m) => [transfer.source, transfer.target].any(place => {
      place is :bath(b) and day.baths.get(b) is some(bath) and bath.machine == m
    })
  }
}

spec fn flow_at(day: Day, place: Place) -> Flow? {
  if place is :tank(t) and day.tanks.get(t) is some(tank) { tank.flow } else { none }
}

// It takes the fewest whole minutes in which its tank's pump can move its liters, or no time if
// there's no flow to limit it.
pub spec fn takes_its_time(day: Day, transfer: Transfer) -> Bool {
  flow = flow_at(day, transfer.source) else flow_at(day, transfer.target) else {
    return transfer.minutes == 0
  }

  (transfer.minutes - 1) * flow < transfer.liters <= transfer.minutes * flow
}

// Whether each transfer has ended before any later one begins at the same tank or machine.
pub spec fn is_one_at_a_time(day: Day, log: [Transfer]) -> Bool {
  every later in 0..log.size {
    every earlier in 0..later {
      every equipment: Equipment {
        if occupies(day, log[earlier], equipment) and occupies(day, log[later], equipment) {
          log[earlier].at + log[earlier].minutes <= log[later].at
        }
      }
    }
  }
}

fn reserve(edit free_at: Map<Equipment, Int>, equipment: Equipment, transfer: Transfer) {
  if free_at.get(equipment) is some(free) and transfer.at < free { fail Violation.still_busy }
  free_at[equipment] = transfer.until()
}

pub fn check(day: Day, transfers: [Transfer]) {
  proved require every transfer in transfers { is_piped(day, transfer) }
  claim if succeeds {
    every transfer in transfers { takes_its_time(day, transfer) }
  }

  claim if succeeds { is_one_at_a_time(day, transfers) }

  var free_at = Map<Equipment, Int>()
  for done, transfer in transfers {
    invariant is_one_at_a_time(day, transfers[..done])
    invariant every earlier in transfers[..done] {
      every equipment: Equipment {
        if occupies(day, earlier, equipment) {
          free_at.get(equipment) is some(free) and earlier.at + earlier.minutes <= free
        }
      }
    }

    minutes = transfer.tank().map(t => day.tanks[t].minutes_for(transfer.liters)) else 0
    if transfer.minutes != minutes { fail Violation.wrong_duration }

    if transfer.tank() is some(t) { reserve(edit free_at, :tank(t), transfer) }
    if transfer.machine(day) is some(m) { reserve(edit free_at, :machine(m), transfer) }
  }
}

// Water can't leave a tank or a bath while an earlier line is still bringing it there.
pub proof fn arrives_first(day: Day, log: [Transfer], earlier: Int, later: Int) {
  require 0 <= earlier < later < log.size and is_one_at_a_time(day, log)
  require is_piped(day, log[earlier]) and is_on_schedule(day, log[earlier])
  require is_piped(day, log[later]) and is_on_schedule(day, log[later])
  claim if log[earlier].target == log[later].source {
    log[earlier].at + log[earlier].minutes <= log[later].at
  }

  if log[earlier].target is :tank(t) { prove occupies(day, log[earlier], :tank(t)) }
  if log[earlier].target is :bath(b) and day.baths[b].machine is some(m) {
    prove occupies(day, log[earlier], :machine(m))
  }
}
