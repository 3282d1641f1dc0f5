// Decides where the water goes. So far it runs every bath on fresh water.

import ./day { Day }
import ./mill { Transfer }

pub fn plan(day: Day) -> List<Transfer> {
  var transfers = List<Transfer>()
  for event in day.events() {
    (at, bath) = (event.at, day.baths[event.bath])
    if event.action is :fill {
      transfers.push(Transfer {
        at,
        source: :fresh,
        target: :bath(event.bath),
        liters: bath.liters,
      })
    } else if bath.leaves.liters > 0 {
      liters = bath.leaves.liters
      transfers.push(Transfer { at, source: :bath(event.bath), target: :drain, liters })
    }
  }

  transfers
}
