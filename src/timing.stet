// The part of the audit that checks how long transfers take, and that they don't get in each
// other's way.

import ./day { Day, Equipment }
import ./mill { Violation }
import ./rules { has_arrived, is_on_schedule, is_one_at_a_time, is_piped, occupies, takes_its_time }
import ./transfer { Transfer }

fn reserve(edit free_at: Map<Equipment, Int>, equipment: Equipment, transfer: Transfer) {
  if free_at.get(equipment) is some(free) and transfer.at < free { fail Violation.still_busy }
  free_at[equipment] = transfer.until()
}

pub fn check(day: Day, transfers: [Transfer]) {
  proved require every transfer in transfers { is_piped(day, transfer) }
  claim if succeeds {
    every transfer in transfers { takes_its_time(day, transfer) }
  }

  claim if succeeds { is_one_at_a_time(day, transfers) }

  var free_at = Map<Equipment, Int>()
  for done, transfer in transfers {
    invariant is_one_at_a_time(day, transfers[..done])
    invariant every earlier in transfers[..done] {
      every equipment: Equipment {
        if occupies(day, earlier, equipment) {
          free_at.get(equipment) is some(free) and earlier.at + earlier.minutes <= free
        }
      }
    }

    minutes = transfer.tank().map(t => day.tanks[t].minutes_for(transfer.liters)) else 0
    if transfer.minutes != minutes { fail Violation.wrong_duration }

    if transfer.tank() is some(t) { reserve(edit free_at, :tank(t), transfer) }
    if transfer.machine(day) is some(m) { reserve(edit free_at, :machine(m), transfer) }
  }
}

// Water can't leave a tank or a bath while an earlier line is still bringing it there.
pub proof fn arrives_first(day: Day, log: [Transfer], earlier: Int, later: Int) {
  require 0 <= earlier < later < log.size and is_one_at_a_time(day, log)
  require is_piped(day, log[earlier]) and is_on_schedule(day, log[earlier])
  require is_piped(day, log[later]) and is_on_schedule(day, log[later])
  claim has_arrived(log[earlier], log[later])

  if log[earlier].target is :tank(t) { prove occupies(day, log[earlier], :tank(t)) }
  if log[earlier].target is :bath(b) and day.baths[b].machine is some(m) {
    prove occupies(day, log[earlier], :machine(m))
  }
}
