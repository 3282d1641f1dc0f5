// Short ways to write a day in a test. Levels are in whole units, and times in whole hours.

import ./day { Bath, Day, Tank }
import ./water { Liters, Quality, Water }

pub fn quality(color: Int, salt: Int = 0, temp: Int = 20) -> Quality {
  Quality { color: color * 1000, salt: salt * 1000, temp: temp * 1000 }
}

pub fn limits(color: Int, salt: Int = 0, temp: Int = 100) -> Quality { quality(color, salt, temp) }

// An hour's bath that leaves all its water, too dark for any other unless `leaves` says otherwise.
pub fn bath(
  hour: Int,
  liters: Liters,
  tolerates: Quality = limits(0),
  leaves: Quality = quality(1_000_000),
  heat_to: Int? = none,
) -> Bath {
  Bath {
    name: "bath at {hour}",
    start: hour * 60,
    end: hour * 60 + 60,
    liters,
    limits: tolerates,
    heat_to: heat_to.map(degrees => degrees * 1000),
    leaves: Water { liters, quality: leaves },
  }
}

// The fresh water is pure and at 20 degrees, and the tanks start empty.
pub fn day_of(capacities: [Liters], baths: [Bath]) -> Day {
  tanks = capacities.map(capacity => Tank { name: "tank of {capacity}", capacity })
  Day { fresh: quality(0), tanks, baths: copy baths }
}
