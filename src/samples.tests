// Short ways to write a day in a test. Levels are in whole units, and times in whole hours.

import random
import ./day { Bath, Day, Tank }
import ./water { Liters, Quality, Water }

pub fn quality(color: Int, salt: Int = 0, temp: Int = 20) -> Quality {
  Quality { color: color * 1000, salt: salt * 1000, temp: temp * 1000 }
}

pub fn limits(color: Int, salt: Int = 0, temp: Int = 100) -> Quality { quality(color, salt, temp) }

// An hour's bath that leaves all its water, too dark for any other unless `leaves` says otherwise.
pub fn bath(
  hour: Int,
  liters: Liters,
  tolerates: Quality = limits(0),
  leaves: Quality = quality(1_000_000),
  heat_to: Int? = none,
) -> Bath {
  Bath {
    name: "bath at {hour}",
    start: hour * 60,
    end: hour * 60 + 60,
    liters,
    limits: tolerates,
    heat_to: heat_to.map(degrees => degrees * 1000),
    leaves: Water { liters, quality: leaves },
  }
}

// The fresh water is pure and at 20 degrees, and the tanks start empty.
pub fn day_of(capacities: [Liters], baths: [Bath]) -> Day {
  tanks = capacities.map(capacity => Tank { name: "tank of {capacity}", capacity })
  Day { fresh: quality(0), tanks, baths: copy baths }
}

fn random_quality(edit rng: random.Rng, most: Int) -> Quality {
  Quality { color: rng.below(most), salt: rng.below(most), temp: rng.below(most) }
}

// A crowded day with odd figures: tied times, unsorted baths, limits that leave no room, tanks that
// start with water, and used water that's cleaner or colder than fresh.
pub fn random_day(seed: Int, most_baths: Int) -> Day {
  var rng = random.new(seed)
  most_liters = [3, 100, 5000, 1_000_000_000][rng.below(4)]
  most_level = [4, 100_000, 500_000_000][rng.below(3)]
  var day = Day { fresh: random_quality(edit rng, most_level / 2), tanks: [], baths: [] }
  for t in 0..rng.below(4) {
    capacity = 1 + rng.below(most_liters)
    liters = rng.below(2) * rng.below(capacity + 1)
    holds = Water { liters, quality: random_quality(edit rng, most_level) }
    day.tanks.push(Tank { name: "tank {t}", capacity, holds })
  }

  for b in 0..rng.below(most_baths + 1) {
    (start, liters) = (rng.below(most_baths), 1 + rng.below(most_liters))
    room = random_quality(edit rng, most_level)
    day.baths.push(Bath {
      name: "bath {b}",
      start,
      end: start + 1 + rng.below(3),
      liters,
      limits: Quality {
        color: day.fresh.color + room.color * min(rng.below(5), 1),
        salt: day.fresh.salt + room.salt * min(rng.below(5), 1),
        temp: day.fresh.temp + room.temp,
      },
      heat_to: if rng.chance(0.5) { rng.below(most_level) } else { none },
      leaves: Water {
        liters: rng.below(liters + 1),
        quality: random_quality(edit rng, most_level),
      },
    })
  }

  day
}
