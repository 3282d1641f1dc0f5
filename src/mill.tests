import ./samples { bath, day_of, edit_machine, limits, on_machines, quality }

// A rinse from 6:00 to 7:00 leaves 90 of its 100 liters, for a scour from 8:00 to 9:00.
fn two_baths(scour_limits: Quality = limits(5, 50, 40)) -> Day {
  var rinse = bath(6, 100, leaves: quality(10, 100, 60))
  rinse.leaves.liters = 90
  day_of([60], [rinse, bath(8, 100, scour_limits)])
}

fn pour(hour: Int, source: Place, target: Place, liters: Liters) -> Transfer {
  Transfer { at: hour * 60, source, target, liters }
}

// It fills the tank to the brim, and takes the scour to all three of its limits.
fn good_plan() -> List<Transfer> {
  [
    pour(6, :fresh, :bath(0), 100),
    pour(7, :bath(0), :tank(0), 60),
    pour(7, :bath(0), :drain, 30),
    pour(8, :fresh, :bath(1), 50),
    pour(8, :tank(0), :bath(1), 50),
    pour(8, :tank(0), :drain, 3),
    pour(9, :bath(1), :drain, 100),
  ]
}

fn audit_with(line: Int, transfer: Transfer) -> Mill {
  var plan = good_plan()
  plan[line] = transfer
  audit(two_baths(), plan)
}

test "a good plan balances" {
  mill = audit(two_baths(), good_plan())
  expect (mill.fresh_in, mill.drained, mill.carried_off(), mill.stored()) == (150, 133, 10, 7)
  expect mill.runs[1].fill.quality() == quality(5, 50, 40)
}

test "the gauges follow each transfer" {
  gauges = audit(two_baths(), good_plan()).gauges
  expect gauges.map(after => after.tank_after) == [none, 60, none, none, 10, 7, none]
  expect gauges.map(after => after.mixture)
    == [quality(0), none, none, none, quality(5, 50, 40), none, none]
}

test "each limit is enforced" {
  day = two_baths(each(limits(4, 50, 40), limits(5, 49, 40), limits(5, 50, 39)))
  expect audit(day, good_plan()) fails :beyond_limits
}

test "each limit is enforced partway through a fill too" {
  var plan = good_plan()
  plan.swap(3, 4)
  day = two_baths(each(limits(9, 100, 60), limits(10, 99, 60), limits(10, 100, 59)))
  expect audit(day, good_plan()) succeeds
  expect audit(day, plan) fails :beyond_limits
  expect audit(two_baths(limits(10, 100, 60)), plan) succeeds
}

test "hot water isn't cooled by passing through a bath that has a heater" {
  wash = bath(6, 100, leaves: quality(0, 0, 40), heat_to: 40)
  var day = day_of([100], [wash, bath(8, 100, limits(0, 0, 40))])
  day.tanks[0].holds = Water { liters: 100, quality: quality(0, 0, 90) }
  plan = [
    pour(6, :tank(0), :bath(0), 100),
    pour(7, :bath(0), :tank(0), 100),
    pour(8, :tank(0), :bath(1), 100),
    pour(9, :bath(1), :drain, 100),
  ]

  expect audit(day, plan) fails :beyond_limits
}

test "a tank or a bath can't be overfilled" {
  expect audit_with(1, pour(7, :bath(0), :tank(0), 61)) fails :overflow
  expect audit_with(0, pour(6, :fresh, :bath(0), 101)) fails :overflow
}

test "water can't be taken before it's there" {
  expect audit_with(0, pour(6, :tank(0), :bath(0), 1)) fails :not_there
  expect audit_with(0, pour(6, :fresh, :bath(0), 99)) fails :not_there
  expect audit_with(2, pour(7, :bath(0), :drain, 31)) fails :not_there
  expect audit_with(5, pour(8, :tank(0), :drain, 11)) fails :not_there
}

test "the schedule is fixed" {
  expect audit_with(1, pour(each(6, 8), :bath(0), :tank(0), 60)) fails :off_schedule
  expect audit_with(3, pour(each(7, 9), :fresh, :bath(1), 50)) fails :off_schedule
  expect audit_with(5, pour(7, :tank(0), :drain, 3)) fails :out_of_order
}

test "every bath has to be filled and emptied" {
  expect audit(two_baths(), good_plan()[..each(0..7)]) fails :unfinished
}

fn has_no_pipe(source: Place, target: Place) -> Bool {
  _ = audit_with(5, pour(8, source, target, 1)) catch violation {
    return violation is :no_such_pipe
  }

  false
}

test "water only goes where there are pipes" {
  places = [Place.fresh, :drain, :tank(0), :tank(1), :bath(0), :bath(1), :bath(2)]
  var pipes = List<Text>()
  for source in places {
    for target in places {
      if not has_no_pipe(source, target) { pipes.push("{source}>{target}") }
    }
  }

  expect pipes.join(" ")
    == "fresh>bath(0) fresh>bath(1) tank(0)>drain tank(0)>bath(0) tank(0)>bath(1) "
      + "bath(0)>drain bath(0)>tank(0) bath(1)>drain bath(1)>tank(0)"
}

test "one tank isn't poured into another" {
  var day = day_of([10, 10], [])
  day.tanks[0].holds.liters = 5
  expect audit(day, [pour(6, :tank(0), :tank(1), 5)]) fails :no_such_pipe
}

test "a machine only reaches the tanks that it's piped to, each way" {
  var day = on_machines(two_baths())
  edit_machine(edit day, 0, rinser => rinser.draws_from.clear())
  edit_machine(edit day, 1, scourer => scourer.saves_to.clear())
  expect audit(day, good_plan()).fresh_in == 150

  if each(true, false) {
    edit_machine(edit day, 0, rinser => rinser.saves_to.clear())
  } else {
    edit_machine(edit day, 1, scourer => scourer.draws_from.clear())
  }

  expect audit(day, good_plan()) fails :no_such_pipe
}

test "a save is a whole number of the tank's steps" {
  var day = two_baths(), plan = good_plan()
  _ = plan.remove(5)
  day.tanks[0].step = 10
  expect audit(day, plan).stored() == 10

  day.tanks[0].step = each(25, 61)
  expect audit(day, plan) fails :part_of_a_step
}

// Draws or drains some of a tank's 1,230 liters, and returns what's left.
fn left_after(liters: Liters, step: Int, target: Place) -> Int {
  var day = day_of([5000], [bath(6, 2000)])
  day.tanks[0].step = step
  day.tanks[0].holds = Water { liters: 1230, quality: quality(0) }
  plan = [
    pour(6, :fresh, :bath(0), if target is :drain { 2000 } else { 2000 - liters }),
    pour(6, :tank(0), target, liters),
    pour(7, :bath(0), :drain, 2000),
  ]

  audit(day, plan).stored()
}

test "a draw or a drain is a whole number of steps, or runs the tank dry" {
  target = each(Place.drain, :bath(0))
  expect left_after(1150, 50, target) == 80
  expect left_after(1230, each(50, 9000), target) == 0
  expect left_after(each(30, 1180, 1229), 50, target) fails :part_of_a_step
}

test "a draw or a drain leaves no dregs" {
  target = each(Place.drain, :bath(0))
  expect left_after(1200, 30, target) == 30
  expect left_after(1200, 50, target) fails :leaves_dregs
}
