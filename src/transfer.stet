// One line of a plan. The planner makes these, the audit checks them and the report prints them.

import ./day { Day, Minute, Minutes, last_minute }
import ./water { Liters }

// Tanks and baths are numbered by their positions in the Day.
pub type Place = fresh | drain | tank(Size) | bath(Size)

pub data Transfer { at: Minute, minutes: Minutes = 0, source: Place, target: Place, liters: Liters }
  where liters > 0 and minutes <= last_minute - at

pub fn Transfer.until(self) -> Minute { @at + @minutes }

pub fn Transfer.tank(self) -> Size? {
  match (@source, @target) {
    (:tank(t), _) | (_, :tank(t)) => t
    else => none
  }
}

pub fn Transfer.machine(self, day: Day) -> Size? {
  match (@source, @target) {
    (:bath(b), _) | (_, :bath(b)) => day.baths[b].machine
    else => none
  }
}
