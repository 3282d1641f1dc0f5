// Short ways to write a day in a test. Levels are in whole units, and times in whole hours.

import random
import ./day { Bath, Day, Machine, Tank }
import ./water { Liters, Quality, Water, max_liters }

pub fn quality(color: Int, salt: Int = 0, temp: Int = 20) -> Quality {
  Quality { color: color * 1000, salt: salt * 1000, temp: temp * 1000 }
}

pub fn limits(color: Int, salt: Int = 0, temp: Int = 100) -> Quality { quality(color, salt, temp) }

// An hour's bath that leaves all its water, too dark for any other unless `leaves` says otherwise.
pub fn bath(
  hour: Int,
  liters: Liters,
  tolerates: Quality = limits(0),
  leaves: Quality = quality(1_000_000),
  heat_to: Int? = none,
) -> Bath {
  Bath {
    name: "bath at {hour}",
    start: hour * 60,
    end: hour * 60 + 60,
    liters,
    limits: tolerates,
    heat_to: heat_to.map(degrees => degrees * 1000),
    leaves: Water { liters, quality: leaves },
  }
}

// The fresh water is pure and at 20 degrees, and the tanks start empty.
pub fn day_of(capacities: [Liters], baths: [Bath]) -> Day {
  tanks = capacities.map(capacity => Tank { name: "tank of {capacity}", capacity })
  Day { fresh: quality(0), tanks, baths: copy baths }
}

// Gives each bath a machine of its own, which is piped to every tank.
pub fn on_machines(take day: Day, fill_minutes: Int = 0, empty_minutes: Int = 0) -> Day {
  day.machines = List.filled_by(day.baths.size, b => Machine {
    name: "jet {b}",
    fill_minutes,
    empty_minutes,
    draws_from: day.every_tank(),
    saves_to: day.every_tank(),
  })

  for b, edit one in day.baths { one.machine = b }
  day
}

pub fn edit_machine(edit day: Day, index: Size, change: fn(edit Machine)) {
  edit machines = day.machines else panic("the day has no machines")
  change(edit machines[index])
}

fn random_quality(edit rng: random.Rng, most: Int) -> Quality {
  Quality { color: rng.below(most), salt: rng.below(most), temp: rng.below(most) }
}

// A crowded day with odd figures: tied times, unsorted baths, limits that leave no room, tanks that
// start with water, and used water that's cleaner or colder than fresh.
pub fn random_day(seed: Int, most_baths: Int) -> Day {
  var rng = random.new(seed)
  most_liters = [3, 100, 5000, 1_000_000_000][rng.below(4)]
  most_level = [4, 100_000, 500_000_000][rng.below(3)]
  var day = Day { fresh: random_quality(edit rng, most_level / 2), tanks: [], baths: [] }
  for t in 0..rng.below(4) {
    capacity = 1 + rng.below(most_liters)
    liters = rng.below(2) * rng.below(capacity + 1)
    holds = Water { liters, quality: random_quality(edit rng, most_level) }
    day.tanks.push(Tank { name: "tank {t}", capacity, holds })
  }

  for b in 0..rng.below(most_baths + 1) {
    (start, liters) = (rng.below(most_baths), 1 + rng.below(most_liters))
    room = random_quality(edit rng, most_level)
    day.baths.push(Bath {
      name: "bath {b}",
      start,
      end: start + 1 + rng.below(3),
      liters,
      limits: Quality {
        color: day.fresh.color + room.color * min(rng.below(5), 1),
        salt: day.fresh.salt + room.salt * min(rng.below(5), 1),
        temp: day.fresh.temp + room.temp,
      },
      heat_to: if rng.chance(0.5) { rng.below(most_level) } else { none },
      leaves: Water {
        liters: rng.below(liters + 1),
        quality: random_quality(edit rng, most_level),
      },
    })
  }

  day
}

// A random day whose baths are moved onto a few machines, with some of their pipes missing, and
// pumps on most tanks. Many baths have no minute to spare, before or after them.
pub fn random_day_with_machines(seed: Int, most_baths: Int) -> Day {
  var day = random_day(seed, most_baths), rng = random.new(seed +% 1)
  machines = List.filled_by(1 + rng.below(5), m => Machine {
    name: "jet {m}",
    fill_minutes: rng.below(8),
    empty_minutes: rng.below(8),
    draws_from: day.every_tank().filter(_ => rng.chance(0.8)),
    saves_to: day.every_tank().filter(_ => rng.chance(0.8)),
  })

  for edit tank in day.tanks {
    if rng.chance(0.8) {
      tank.flow = 1 + rng.below(tank.capacity.ceil_div(1 + rng.below(12)))
    }
  }

  var free_at = List.filled(machines.size, 0)
  for edit one in day.baths {
    m = rng.below(machines.size)
    start = free_at[m] + rng.below(3)
    end = start + max(machines[m].fill_minutes + rng.below(3), 1)
    one = Bath { ..one, machine: m, start, end }
    free_at[m] = end + machines[m].empty_minutes
  }

  rng.shuffle(edit day.baths)
  day.machines = machines
  day
}

// Gives most tanks a step, from a sliver of the tank to more than it can hold.
pub fn with_random_steps(take day: Day, seed: Int) -> Day {
  var rng = random.new(seed +% 2)
  for edit tank in day.tanks {
    most = min((2 * tank.capacity).ceil_div(1 << rng.below(7)), max_liters)
    if rng.chance(0.8) { tank.step = 1 + rng.below(most) }
  }

  day
}
