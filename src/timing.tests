import ./mill { audit }
import ./samples { bath, day_of, limits, on_machines, quality }
import ./transfer { Place }
import ./water { Water }

// A rinse from 1:00 to 2:00 and a scour from 2:00 to 3:00, on two machines that take 10 minutes to
// fill and 5 to empty. Only the first tank has a flow, of 20 liters a minute.
fn two_machines() -> Day {
  baths = [bath(1, 100, leaves: quality(0)), bath(2, 100, limits(0))]
  var day = on_machines(day_of([100, 100], baths), 10, 5)
  day.tanks[0].flow = 20
  for edit tank in day.tanks { tank.holds = Water { liters: 30, quality: quality(0) } }
  day
}

fn pump(at: Int, until: Int, source: Place, target: Place, liters: Int) -> Transfer {
  Transfer { at, minutes: until - at, source, target, liters }
}

// Each transfer begins in the minute when the last one ends, and both machines use all their time.
fn good_plan() -> List<Transfer> {
  [
    pump(60, 60, :fresh, :bath(0), 100),
    pump(118, 120, :tank(0), :drain, 30),
    pump(120, 125, :bath(0), :tank(0), 81),
    pump(125, 125, :bath(0), :drain, 19),
    pump(125, 130, :tank(0), :bath(1), 81),
    pump(130, 130, :tank(1), :bath(1), 19),
    pump(180, 180, :bath(1), :drain, 100),
  ]
}

fn audit_with(line: Int, at: Int, until: Int) {
  var plan = good_plan()
  plan[line] = Transfer { ..plan[line], at, minutes: until - at }
  plan.sort_by(transfer => transfer.at)
  _ = audit(two_machines(), plan)
}

test "a plan with no minute to spare passes" {
  expect audit(two_machines(), good_plan()).fresh_in == 100
}

test "a transfer takes its liters over its tank's flow, rounded up" {
  expect audit_with(1, each(117, 119), 120) fails :wrong_duration
  expect audit_with(2, 120, 124) fails :wrong_duration
  expect audit_with(4, 125, 129) fails :wrong_duration
}

test "other transfers take no time" {
  expect audit_with(0, 60, 61) fails :wrong_duration
  expect audit_with(5, 120, 121) fails :wrong_duration
  expect audit_with(6, 180, 181) fails :wrong_duration
}

test "a tank does one transfer at a time" {
  expect audit_with(1, 119, 121) fails :still_busy
  expect audit_with(4, 124, 129) fails :still_busy
}

test "a machine does one transfer at a time, even one that takes no time" {
  early = each(1, 5)
  expect audit_with(3, 125 - early, 125 - early) fails :still_busy
  expect audit_with(5, 130 - early, 130 - early) fails :still_busy
}

test "a bath is filled and emptied in its machine's time" {
  audit_with(0, 70, 70)
  expect audit_with(0, 71, 71) fails :off_schedule
  expect audit_with(4, 126, 131) fails :off_schedule
  audit_with(6, 185, 185)
  expect audit_with(6, 186, 186) fails :off_schedule
  expect audit_with(2, 121, 126) fails :off_schedule
  expect audit_with(2, 119, 124) fails :off_schedule
}
