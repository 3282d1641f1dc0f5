import random
import ./day { Tank }
import ./mill { audit }
import ./samples {
  bath, day_of, limits, on_machines, quality, random_day, random_day_with_machines,
  with_random_steps,
}

test "a save stops at the brim, after draining the tank as far as it's told" {
  day = day_of(
    [80],
    [bath(1, 100, leaves: quality(40)), bath(3, 100, leaves: quality(8)), bath(5, 100, limits(8))],
  )

  var router = Router(day)
  var choices = router.usual_choices()
  choices[1][0] = Choice { moves: 50 }
  choices[3][0] = Choice { moves: 100, keeps: 20 }
  expect router.transfers(choices).map(it => "{it.source} {it.liters} {it.target}").join(", ")
    == "fresh 100 bath(0), bath(0) 50 tank(0), bath(0) 50 drain, fresh 100 bath(1), "
      + "tank(0) 30 drain, bath(1) 60 tank(0), bath(1) 40 drain, "
      + "fresh 50 bath(2), tank(0) 50 bath(2), bath(2) 100 drain"
}

test "a heated bath draws the hot tank first, and an unheated one the cold" {
  var day = day_of([100, 100], [bath(6, 100, heat_to: each(none, 90))])
  hot = each(0, 1)
  day.tanks[hot].holds = Water { liters: 100, quality: quality(0, 0, 70) }
  day.tanks[1 - hot].holds = Water { liters: 100, quality: quality(0, 0, 30) }

  var router = Router(day)
  expected = if day.baths[0].heat_to is none { 1 - hot } else { hot }
  expect router.transfers(router.usual_choices())[0].source == :tank(expected)
}

test "dark water goes into a bath after the clean water that dilutes it" {
  var day = day_of([100, 100], [bath(6, 100, limits(10))])
  dark = each(0, 1)
  day.tanks[dark].holds = Water { liters: 10, quality: quality(100) }
  day.tanks[1 - dark].holds = Water { liters: 90, quality: quality(0) }

  var router = Router(day)
  expect router.transfers(router.usual_choices()).map(transfer => transfer.source)
    == [:tank(1 - dark), :tank(dark), :bath(0)]
}

test "a score weighs water, heat, storing and transfers as the notes say" {
  day = day_of(
    [500],
    [bath(1, 1000, leaves: quality(0, 0, 60)), bath(3, 2000, heat_to: 90), bath(5, 9000)],
  )
  var router = Router(day), state = router.opening_state()
  var choices = router.usual_choices()
  choices[1][0] = Choice { moves: 500 }

  // 500 liters are stored, and reused at 40 degrees above fresh. The day takes 8 transfers.
  expected = 500.0 * 1.4 - 500.0 * 0.05 - 8.0 * 2000.0 * 0.01
  expect (router.run(choices, 0, 6, edit state, (_, _) => {}) - expected).abs() < 1e-6
}

fn random_choices(router: Router, seed: Int) -> List<List<Choice>> {
  var choices = router.usual_choices(), rng = random.new(seed)
  for edit row in choices {
    for t, edit choice in row {
      amounts = [0, rng.below(router.day.tanks[t].capacity), max_liters, max_liters]
      choice = Choice { moves: amounts[rng.below(4)], keeps: amounts[rng.below(4)] }
    }
  }

  choices
}

fn random_plan(day: Day, seed: Int) -> List<Transfer> {
  var router = Router(day)
  router.transfers(random_choices(router, seed))
}

test "any choices at all pass the audit" (seed: Int) {
  for day in [random_day(seed, 20), random_day_with_machines(seed, 20)] {
    _ = audit(day, random_plan(day, seed))
    stepped = with_random_steps(day, seed)
    _ = audit(stepped, random_plan(stepped, seed))
  }
}

// Whether a transfer's tank or machine is in another that lasts through this minute.
fn is_held_up(day: Day, plan: [Transfer], transfer: Transfer, minute: Int) -> Bool {
  plan.any(
    other => other.at <= minute < other.until()
      and (other.machine(day) == transfer.machine(day)
        or transfer.tank() is not none and other.tank() == transfer.tank())
  )
}

test "a bath's transfer begins as soon as its tank and machine are free" (seed: Int) {
  plain = random_day_with_machines(seed, 20)
  day = if each(false, true) { with_random_steps(plain, seed) } else { plain }
  plan = random_plan(day, seed)
  for index, transfer in plan {
    (place, due) = match (transfer.source, transfer.target) {
      (_, :bath(b)) => (transfer.target, day.baths[b].start)
      (:bath(b), _) => (transfer.source, day.baths[b].end)
      else => continue
    }

    previous = plan[..index].last_where(other => other.source == place or other.target == place)
    for minute in max(due, previous?.until() else 0)..transfer.at {
      expect is_held_up(day, plan, transfer, minute)
    }
  }
}

fn timetable(transfers: [Transfer]) -> List<Text> {
  transfers
    .filter(transfer => transfer.tank() is not none)
    .map(it => "{it.at}-{it.until()} {it.source} {it.liters} {it.target}")
}

// Two full tanks of 400 liters, which each pump 100 a minute.
fn with_two_pumps(baths: [Bath]) -> Day {
  var day = on_machines(day_of([400, 400], baths), 10, 10)
  for edit tank in day.tanks {
    tank.flow = 100
    tank.holds = Water { liters: 400, quality: quality(0) }
  }

  day
}

test "a tank isn't kept idle for a bath that's still drawing on another" {
  var router = Router(with_two_pumps([bath(1, 500), Bath { ..bath(1, 300), start: 62 }]))
  var choices = router.usual_choices()
  choices[1][0] = Choice { moves: 0 }
  expect timetable(router.transfers(choices))
    == ["60-64 tank(0) 400 bath(0)", "62-65 tank(1) 300 bath(1)", "65-66 tank(1) 100 bath(0)"]
}

test "a draw is cut down if the tank has been dirtied by its turn" {
  dye = Bath { ..bath(0, 100, leaves: quality(500)), end: 62 }
  var day = with_two_pumps([dye, bath(1, 800, limits(25))])
  day.tanks[1].capacity = 500

  var router = Router(day)
  var choices = router.usual_choices()
  choices[0] = [Choice { moves: 0 }, Choice { moves: 0 }]
  choices[2][1] = Choice { moves: 100 }
  expect timetable(router.transfers(choices))
    == ["60-64 tank(0) 400 bath(1)", "62-63 bath(0) 100 tank(1)", "64-66 tank(1) 200 bath(1)"]
}

test "a tank is drained ahead of a save, but not before midnight" {
  end = each(1, 60)
  var router = Router(with_two_pumps([Bath { ..bath(0, 250), end }]))
  var choices = router.usual_choices()
  choices[0] = [Choice { moves: 0 }, Choice { moves: 0 }]
  choices[1][0] = Choice { moves: 250, keeps: 0 }
  at = max(end, 4)
  expect timetable(router.transfers(choices))
    == ["{at - 4}-{at} tank(0) 400 drain", "{at}-{at + 3} bath(0) 250 tank(0)"]
}

test "a day that's run in pieces gets the same transfers" (seed: Int) {
  var router = Router(random_day_with_machines(seed, 20))
  choices = random_choices(router, seed)
  var whole = List<Transfer>(), state = router.opening_state()
  _ = router.run(choices, 0, choices.size, edit state, (_, transfer) => whole.push(transfer))

  var pieces = List<Transfer>()
  state = router.opening_state()
  for first in 0..choices.size {
    end = first + 1
    _ = router.run(choices, first, end, edit state, (_, it) => pieces.push(it), end < choices.size)
  }

  expect pieces == whole
}

// A tank of 2,000 liters starts with 1,230, and is offered all 990 that a bath leaves.
fn save_in_steps(step: Int, keeps: Liters) -> List<Text> {
  var day = day_of([2000], [bath(1, 990)])
  day.tanks[0].step = step
  day.tanks[0].holds = Water { liters: 1230, quality: quality(9) }

  var router = Router(day)
  choices: List<List<Choice>> = [[Choice { moves: 0 }], [Choice { moves: max_liters, keeps }]]
  router.transfers(choices)[1..].map(it => "{it.liters} {it.target}")
}

test "a save is whole steps, and the drain takes the rest" {
  expect save_in_steps(50, max_liters) == ["750 tank(0)", "240 drain"]
}

test "a tank is drained by whole steps, and any dregs go too" {
  expect save_in_steps(50, 1200) == ["50 drain", "800 tank(0)", "190 drain"]
  expect save_in_steps(50, 80) == ["1150 drain", "950 tank(0)", "40 drain"]
  expect save_in_steps(50, each(79, 30, 0)) == ["1230 drain", "950 tank(0)", "40 drain"]
}

test "a tank isn't drained for a save of less than a step" {
  expect save_in_steps(each(991, 2001), 0) == ["990 drain"]
}

test "a draw stops a step sooner if there's no minute for the dregs" {
  minutes = each(3, 4)
  var day = on_machines(day_of([2000], [bath(1, 2000)]), minutes, 0)
  holds = Water { liters: 1230, quality: quality(0) }
  day.tanks[0] = Tank { ..day.tanks[0], flow: 400, step: 50, holds }

  var router = Router(day)
  expect timetable(router.transfers(router.usual_choices()))
    == [if minutes == 3 { "60-63 tank(0) 1150 bath(0)" } else { "60-64 tank(0) 1230 bath(0)" }]
}
