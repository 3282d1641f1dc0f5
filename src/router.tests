import random
import ./mill { audit }
import ./samples { bath, day_of, limits, quality, random_day, random_day_with_machines }

test "a save stops at the brim, after draining the tank as far as it's told" {
  day = day_of(
    [80],
    [bath(1, 100, leaves: quality(40)), bath(3, 100, leaves: quality(8)), bath(5, 100, limits(8))],
  )

  var router = Router(day)
  var choices = router.usual_choices()
  choices[1][0] = Choice { moves: 50 }
  choices[3][0] = Choice { moves: 100, keeps: 20 }
  expect router.transfers(choices).map(it => "{it.source} {it.liters} {it.target}").join(", ")
    == "fresh 100 bath(0), bath(0) 50 tank(0), bath(0) 50 drain, fresh 100 bath(1), "
      + "tank(0) 30 drain, bath(1) 60 tank(0), bath(1) 40 drain, "
      + "fresh 50 bath(2), tank(0) 50 bath(2), bath(2) 100 drain"
}

test "a heated bath draws the hot tank first, and an unheated one the cold" {
  var day = day_of([100, 100], [bath(6, 100, heat_to: each(none, 90))])
  hot = each(0, 1)
  day.tanks[hot].holds = Water { liters: 100, quality: quality(0, 0, 70) }
  day.tanks[1 - hot].holds = Water { liters: 100, quality: quality(0, 0, 30) }

  var router = Router(day)
  expected = if day.baths[0].heat_to is none { 1 - hot } else { hot }
  expect router.transfers(router.usual_choices())[0].source == :tank(expected)
}

test "dark water goes into a bath after the clean water that dilutes it" {
  var day = day_of([100, 100], [bath(6, 100, limits(10))])
  dark = each(0, 1)
  day.tanks[dark].holds = Water { liters: 10, quality: quality(100) }
  day.tanks[1 - dark].holds = Water { liters: 90, quality: quality(0) }

  var router = Router(day)
  expect router.transfers(router.usual_choices()).map(transfer => transfer.source)
    == [:tank(1 - dark), :tank(dark), :bath(0)]
}

test "a score weighs water, heat, storing and transfers as the notes say" {
  day = day_of(
    [500],
    [bath(1, 1000, leaves: quality(0, 0, 60)), bath(3, 2000, heat_to: 90), bath(5, 9000)],
  )
  var router = Router(day), tanks = router.opening_tanks()
  var choices = router.usual_choices()
  choices[1][0] = Choice { moves: 500 }

  // 500 liters are stored, and reused at 40 degrees above fresh. The day takes 8 transfers.
  expected = 500.0 * 1.4 - 500.0 * 0.05 - 8.0 * 2000.0 * 0.01
  expect (router.run(choices, 0, 6, edit tanks, _ => {}) - expected).abs() < 1e-6
}

fn random_plan(day: Day, seed: Int) -> List<Transfer> {
  var router = Router(day), rng = random.new(seed)
  var choices = router.usual_choices()
  for edit row in choices {
    for t, edit choice in row {
      amounts = [0, rng.below(day.tanks[t].capacity), max_liters, max_liters]
      choice = Choice { moves: amounts[rng.below(4)], keeps: amounts[rng.below(4)] }
    }
  }

  router.transfers(choices)
}

test "any choices at all pass the audit" (seed: Int) {
  for day in [random_day(seed, 20), random_day_with_machines(seed, 20)] {
    _ = audit(day, random_plan(day, seed))
  }
}
