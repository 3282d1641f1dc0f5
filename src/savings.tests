import ./mill { audit }
import ./samples { bath, day_of, quality }
import ./water { Water }

// One bath of 3,600 liters, a third of which comes from a tank at `tank_temp`. Fresh water is
// at 20.
fn third_reused(tank_temp: Int, heat_to: Int?) -> Mill {
  var day = day_of([2000], [bath(6, 3600, heat_to: heat_to)])
  day.tanks[0].holds = Water { liters: 2000, quality: quality(0, 0, tank_temp) }
  audit(day, [
    Transfer { at: 360, source: :fresh, target: :bath(0), liters: 2400 },
    Transfer { at: 360, source: :tank(0), target: :bath(0), liters: 1200 },
    Transfer { at: 400, source: :tank(0), target: :drain, liters: 800 },
    Transfer { at: 420, source: :bath(0), target: :drain, liters: 3600 },
  ])
}

test "water that's drained from a tank isn't counted as saved" {
  expect water(third_reused(20, none)) == Saving { without_reuse: 3600, with_plan: 2400 }
}

// 3,600 liters take 4.186 kWh for each degree.
test "heat is saved up to the bath's own temperature, and only if it's heated" {
  expect heating(third_reused(50, 70)) == Saving { without_reuse: 2093, with_plan: 1674 }
  expect heating(third_reused(80, 30)) == Saving { without_reuse: 419, with_plan: 0 }
  expect heating(third_reused(80, none)) == Saving { without_reuse: 0, with_plan: 0 }
}

test "water that's colder than fresh is counted as a loss of heat" {
  saving = heating(third_reused(5, 30))
  expect (saving.saved(), saving.permille()) == (-209, -499)
}
