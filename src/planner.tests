import ./day { Bath, Event, Tank }
import ./mill { Mill, audit }
import ./water { Mixture, Water }
import ./samples {
  bath, day_of, edit_machine, limits, on_machines, quality, random_day, random_day_with_machines,
  with_random_steps,
}

fn planned(day: Day) -> Mill { audit(day, plan(day, effort: 2)) }

fn liters_saved(day: Day) -> Int {
  day.baths.sum(one => Int(one.liters)) - planned(day).fresh_in
}

test "a white rinse fills a later bath, even one that starts in the same minute" {
  day = day_of([5000], [bath(6, 1000, leaves: quality(2)), bath(each(7, 20), 1000, limits(5))])
  expect liters_saved(day) == 1000
}

test "nothing is reused without a tank, or before it's released" {
  rinse = bath(6, 1000, leaves: quality(2))
  expect liters_saved(day_of([], [rinse, bath(8, 1000, limits(5))])) == 0
  expect liters_saved(day_of([5000], [rinse, Bath { ..bath(7, 1000, limits(5)), start: 419 }])) == 0
}

test "small tanks share one bath's water" {
  day = day_of([300, 400], [bath(6, 1000, leaves: quality(2)), bath(8, 1000, limits(5))])
  expect liters_saved(day) == 700
}

test "a dribble of water isn't worth its transfers" {
  baths = [bath(6, 1000, leaves: quality(2)), bath(8, 1000, limits(5))]
  expect liters_saved(day_of([15], baths)) == 0
  expect liters_saved(day_of([25], baths)) == 25
}

test "dark water is kept out of a tank that a pale shade needs" {
  day = day_of(
    [2000, 2000],
    [
      bath(6, 1000, leaves: quality(2)),
      bath(7, 1000, leaves: quality(900)),
      bath(9, 1000, limits(900)),
      bath(10, 1000, limits(2)),
    ],
  )

  expect liters_saved(day) == 2000
}

test "a tank of dark water is drained to make way for clean" {
  var day = day_of([1000], [bath(6, 1000, leaves: quality(2)), bath(8, 1000, limits(2))])
  day.tanks[0].holds = Water { liters: 1000, quality: quality(5000) }
  expect liters_saved(day) == 1000
}

test "salt that one bath takes in is still there for the next" {
  day = day_of(
    [1000],
    [
      bath(6, 1000, leaves: quality(0, 100)),
      bath(8, 1000, limits(0, 100), leaves: quality(0, 100)),
      bath(10, 1000, limits(0, 100)),
    ],
  )

  expect liters_saved(day) == 1500
}

test "water waits through a long day for the only bath that can use it" {
  var day = day_of([1000], [bath(0, 1000, leaves: quality(2))])
  for _ in 0..50 { day.baths.push(bath(5, 1000)) }
  day.baths.push(bath(20, 1000, limits(2)))
  expect liters_saved(day) == 1000
}

test "an early rinse is saved as well as a late one, if the tank has room for both" {
  var day = day_of([2000], [bath(0, 1000, leaves: quality(2))])
  for _ in 0..each(40..44) { day.baths.push(bath(5, 1000)) }
  day.baths.append([bath(10, 1000, leaves: quality(2)), bath(20, 2000, limits(2))])
  expect liters_saved(day) == 2000
}

fn fill_temps(day: Day) -> List<Int> {
  planned(day).runs.map(run => run.fill.quality().temp / 1000)
}

test "hot water passes over a cold rinse, for a later bath that needs heat" {
  day = day_of(
    [1000],
    [
      bath(6, 1000, leaves: quality(2, 0, 70)),
      bath(8, 1000, limits(2)),
      bath(9, 1000, limits(2), heat_to: 90),
    ],
  )

  expect fill_temps(day) == [20, 20, 70]
}

test "hot and cold water are kept apart when both can be used" {
  day = day_of(
    [2000, 2000],
    [
      bath(5, 1000, leaves: quality(2, 0, 20)),
      bath(6, 1000, leaves: quality(2, 0, 70)),
      bath(8, 1000, limits(2)),
      bath(9, 1000, limits(2), heat_to: 90),
    ],
  )

  expect fill_temps(day) == [20, 20, 20, 70] and liters_saved(day) == 2000
}

test "hot water is still reused when no bath needs heat, up to the limit on temperature" {
  day = day_of([1000], [bath(6, 1000, leaves: quality(0, 0, 70)), bath(8, 1000, limits(0, 0, 45))])
  expect fill_temps(day) == [20, 45] and liters_saved(day) == 500
}

test "a rinse that cools its fresh water passes it on as cool as the day says" {
  day = day_of([1000], [bath(6, 1000, leaves: quality(0, 0, 12)), bath(8, 1000, heat_to: 60)])
  expect fill_temps(day) == [20, 12]
}

test "no more is saved than will be used" {
  mill = planned(day_of([5000], [bath(6, 4000, leaves: quality(2)), bath(8, 1237, limits(5))]))
  expect (mill.fresh_in, mill.stored()) == (4000, 0)
}

test "just enough dark water is mixed in, to the liter" {
  day = day_of(
    [5000],
    [
      bath(6, 1000, leaves: quality(0)),
      bath(7, 4000, leaves: quality(70)),
      bath(9, 3000, limits(10)),
    ],
  )

  expect liters_saved(day) == 1428 and planned(day).stored() == 0
}

// Whether water that's taken out is whole steps or runs the tank dry, and leaves no dregs.
fn may_take(liters: Int, held: Int, step: Int) -> Bool {
  liters == 0 or liters == held or liters % step == 0 and held - liters >= step
}

// The most that one tank can save from `hour` on, found by trying every whole amount. It only knows
// about color, and takes one bath an hour.
fn most_saved(baths: [Bath], hour: Int, tank: Tank, held: Int, color: Int) -> Int {
  current = baths.get(hour) else return 0
  var most = 0
  for drawn in 0..=min(held, current.liters) {
    if drawn * color > current.limits.color * current.liters { break }
    if not may_take(drawn, held, tank.step) { continue }
    used = current.leaves.quality.color + (drawn * color).ceil_div(current.liters)
    for kept in 0..=held - drawn {
      if not may_take(held - drawn - kept, held - drawn, tank.step) { continue }
      for saved in 0..=min(current.leaves.liters, tank.capacity - kept) by tank.step {
        if saved == 0 and kept < held - drawn { continue }
        mixed = (kept * color + saved * used).ceil_div(max(kept + saved, 1))
        most = max(most, drawn + most_saved(baths, hour + 1, tank, kept + saved, mixed))
      }
    }
  }

  most
}

test "on tiny days it saves as much as trying everything does" {
  var rng = random.new(each(0..100))
  capacity = 2 + rng.below(4)
  baths = List.filled_by(4, hour => {
    bath(hour, 1 + rng.below(5), limits(rng.below(8)), quality(rng.below(12)))
  })

  day = day_of([capacity], baths)
  expect liters_saved(day) == most_saved(baths, 0, day.tanks[0], 0, 0)
}

test "on tiny days with a step it saves as much as trying everything does" {
  var rng = random.new(each(0..100))
  (capacity, step) = (4 + rng.below(9), 2 + rng.below(3))
  holds = Water { liters: rng.below(capacity + 1), quality: quality(rng.below(12)) }
  baths = List.filled_by(4, hour => {
    bath(hour, 3 + rng.below(8), limits(rng.below(8)), quality(rng.below(12)))
  })

  var day = day_of([capacity], baths)
  day.tanks[0] = Tank { ..day.tanks[0], step, holds }
  expect liters_saved(day) == most_saved(baths, 0, day.tanks[0], holds.liters, holds.quality.color)
}

test "water is saved in the tank whose steps suit a later bath" {
  var day = day_of([5000, 5000], [bath(6, 2100, leaves: quality(2)), bath(8, 2100, limits(5))])
  suited = each(0, 1)
  for t, edit tank in day.tanks {
    tank.step = if t == suited { 700 } else { 1000 }
  }

  expect liters_saved(day) == 2100
}

test "a tank without a step makes up what a hotter one can't measure" {
  var day = day_of([5000, 5000], [bath(6, 2400, heat_to: 90)])
  day.tanks[0].step = 1000
  day.tanks[0].holds = Water { liters: 5000, quality: quality(0, 0, 70) }
  day.tanks[1].holds = Water { liters: 5000, quality: quality(0) }
  expect planned(day).tanks.map(held => held.liters) == [3000, 4600]
}

test "a bath is filled from a tank that starts with an odd amount" {
  var day = day_of([5000], [bath(6, 4000, leaves: quality(2)), bath(8, 3000, limits(5))])
  day.tanks[0].step = 500
  day.tanks[0].holds = Water { liters: 1230, quality: quality(1) }
  expect liters_saved(day) == 3000
}

test "every plan passes the audit" (seed: Int) {
  day = random_day(seed, 6)
  _ = audit(day, plan(day, effort: 1))
}

test "every plan for a day with machines passes the audit" (seed: Int) {
  day = random_day_with_machines(seed, 6)
  _ = audit(day, plan(day, effort: 1))
}

test "every plan for a day with steps passes the audit" (seed: Int) {
  day = with_random_steps(each(random_day(seed, 6), random_day_with_machines(seed, 6)), seed)
  _ = audit(day, plan(day, effort: 1))
}

test "water is saved in the tank that a later bath is piped to" {
  baths = [bath(6, 1000, leaves: quality(2)), bath(8, 1000, limits(5))]
  var day = on_machines(day_of([1000, 600], baths))
  edit_machine(edit day, 1, machine => machine.draws_from = [1])
  expect liters_saved(day) == 600 and planned(day).stored() == 0
}

test "a fill's few minutes go to the faster pump" {
  var day = on_machines(day_of([5000, 5000], [bath(6, 4000)]), 4, 0)
  fast = each(0, 1)
  for t, edit tank in day.tanks {
    tank.flow = if t == fast { 700 } else { 150 }
    tank.holds = Water { liters: 5000, quality: quality(0) }
  }

  expect liters_saved(day) == 2800
}

test "a slow tank of dark water is drained in time for a clean rinse" {
  baths = [bath(6, 1000, leaves: quality(2)), bath(8, 1000, limits(2))]
  var day = on_machines(day_of([5000], baths), 10, 10)
  day.tanks[0].flow = 100
  day.tanks[0].holds = Water { liters: 5000, quality: quality(5000) }
  expect liters_saved(day) == 1000
}

// The most that one tank can save from this event on, if every bath can use any water. It tries
// every amount, in steps of 250 liters, as soon as the tank is free.
fn most_pumped(day: Day, events: [Event], held: Int, free_at: Int) -> Int {
  event = events.first() else return 0
  (tank, machine) = (day.tanks[0], (day.machines else [])[event.bath])
  is_fill = event.action is :fill
  deadline = event.at + if is_fill { machine.fill_minutes } else { machine.empty_minutes }
  room = if is_fill { held } else { tank.capacity - held }

  var most = most_pumped(day, events[1..], held, free_at)
  for liters in 250..=min(room, day.baths[event.bath].liters) by 250 {
    until = max(event.at, free_at) + liters.ceil_div(tank.flow else panic("it has a flow"))
    if until > deadline { break }
    is_metered = if is_fill { may_take(liters, held, tank.step) } else { liters % tank.step == 0 }
    if not is_metered { continue }
    most = max(
      most,
      if is_fill {
        liters + most_pumped(day, events[1..], held - liters, until)
      } else {
        most_pumped(day, events[1..], held + liters, until)
      },
    )
  }

  most
}

fn tiny_day_with_pump(seed: Int) -> Day {
  var rng = random.new(seed)
  baths = List.filled_by(4, _ => {
    start = 10 * rng.below(2) + rng.below(4)
    Bath { ..bath(0, 250 * (1 + rng.below(8)), leaves: quality(0)), start, end: start + 8 }
  })

  var day = on_machines(day_of([250 * (2 + rng.below(10))], baths))
  day.tanks[0].flow = 250 * (1 + rng.below(3))
  for m in 0..4 {
    edit_machine(edit day, m, machine => {
      machine.fill_minutes = 1 + rng.below(7)
      machine.empty_minutes = 1 + rng.below(7)
    })
  }

  day
}

test "on tiny days with a pump it saves as much as trying everything does" {
  day = tiny_day_with_pump(each(0..300))
  expect liters_saved(day) == most_pumped(day, day.events(), 0, 0)
}

test "on tiny days with a pump and a step it saves as much as trying everything does" {
  var day = tiny_day_with_pump(each(0..50))
  day.tanks[0].step = each(500, 750)
  expect liters_saved(day) == most_pumped(day, day.events(), 0, 0)
}

// The first bath's two minutes are best spent at the fast pump. That only pays if the second bath
// then takes just four minutes at the slow one, and not all that it could.
test "two baths both give way, if that saves more" {
  baths = [
    Bath { ..bath(6, 3000, limits(10)), start: 365 },
    Bath { ..bath(6, 3000, limits(20)), start: 366 },
  ]
  var day = on_machines(day_of([2500, 3000], baths), 8, 0)
  edit_machine(edit day, 0, machine => machine.fill_minutes = 2)
  slow = each(100, 120, 150, 180, 200)
  for t, edit tank in day.tanks {
    tank.flow = [slow, 500][t]
    tank.holds = Water { liters: tank.capacity, quality: quality(20, 0, [60, 30][t]) }
  }

  expect audit(day, plan(day)).fresh_in == 6000 - (3000 + 4 * slow)
}

test "a bath that tolerates no more salt than fresh water has still gets a sweet tank's water" {
  var day = on_machines(day_of([3000, 3000, 3000], [bath(7, 3000, limits(8, 900))]), 8, 5)
  day.fresh = quality(1, 900)
  for t, edit tank in day.tanks {
    tank.flow = 800
    tank.holds = Water {
      liters: 3000,
      quality: [quality(1, 1500), quality(2, 1400), quality(12, 100)][t],
    }
  }

  expect liters_saved(day) >= 1909
}

// One bath and up to six tanks, of just two kinds but for the last, since it takes two alike to
// hide another. The bath is under 100 liters, so that a single liter is worth a transfer.
fn one_bath_day(seed: Int) -> Day {
  var rng = random.new(seed)
  tolerates = limits(10 + 10 * rng.below(2), 10 + 10 * rng.below(2))
  var day = day_of([], [bath(6, 20 + rng.below(80), tolerates)])
  day.fresh = quality(10, 10)
  kinds = List.filled_by(3, kind => Tank {
    name: "kind {kind}",
    capacity: 100,
    flow: if rng.chance(0.5) { 1 + rng.below(50) } else { none },
    step: if rng.chance(0.5) { 1 + rng.below(60) } else { 1 },
    holds: Water { liters: rng.below(101), quality: quality(rng.below(30), rng.below(30)) },
  })

  day.tanks = List.filled_by(2 + rng.below(4), _ => kinds[rng.below(2)]) + [kinds[2]]
  on_machines(day, 1 + rng.below(4))
}

// The most that one tank could give the day's only bath, found by trying every amount.
fn most_alone(day: Day, tank: Tank) -> Int {
  (only, held) = (day.baths[0], tank.holds)
  var most = 0
  for liters in 1..=min(held.liters, only.liters) {
    fill = Mixture {}.plus(liters, held.quality).plus(only.liters - liters, day.fresh)
    if may_take(liters, held.liters, tank.step)
        and only.start + tank.minutes_for(liters) <= day.fill_deadline(only)
        and fill.is_within(only.limits) {
      most = liters
    }
  }

  most
}

test "a bath gets as much as any one tank could give it, whatever the others hold" {
  day = one_bath_day(each(0..500))
  saved = day.baths[0].liters - audit(day, plan(day, effort: 1)).fresh_in
  for tank in day.tanks { expect saved >= most_alone(day, tank) }
}

// Returns an amount that's at or near one of the limits, or a round share of the largest.
fn extreme_liters(edit rng: random.Rng) -> Liters {
  tenths = max_liters / 10 * (1 + rng.below(9))
  [1, 2, tenths, tenths + 1, max_liters - 1, max_liters, max_liters][rng.below(7)]
}

// Most of its tanks start full, so they have to be drained to make way.
fn with_extreme_sizes(take day: Day, seed: Int) -> Day {
  var rng = random.new(seed)
  for edit tank in day.tanks {
    capacity = extreme_liters(edit rng)
    liters = if rng.chance(0.7) { capacity } else { min(extreme_liters(edit rng), capacity) }
    tank = Tank {
      name: tank.name,
      capacity,
      flow: if tank.flow is none { none } else { extreme_liters(edit rng) },
      step: extreme_liters(edit rng),
      holds: Water { liters, quality: tank.holds.quality },
    }
  }

  for edit one in day.baths {
    liters = extreme_liters(edit rng)
    one = Bath { ..one, liters, leaves: Water { liters, quality: one.leaves.quality } }
  }

  day
}

test "every day gets a plan that passes the audit, whatever the size of its tanks and steps" {
  seed = each(0..100)
  day = with_extreme_sizes(each(random_day(seed, 6), random_day_with_machines(seed, 6)), seed)
  _ = audit(day, plan(day, effort: 1))
}
