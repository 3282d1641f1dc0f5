import ./mill { audit }
import ./samples { bath, day_of, limits, on_machines, quality }
import ./water { Water }

test "a plan with reuse is printed in full" {
  var day = day_of(
    [1500],
    [bath(6, 2000, leaves: quality(10, 100, 60)), bath(24, 3000, limits(5, 50), heat_to: 50)],
  )

  day.tanks[0].holds = Water { liters: 100, quality: quality(0) }
  day.baths[0].leaves.liters = 1800
  transfers = [
    Transfer { at: 360, source: :fresh, target: :bath(0), liters: 2000 },
    Transfer { at: 420, source: :bath(0), target: :tank(0), liters: 1400 },
    Transfer { at: 420, source: :bath(0), target: :drain, liters: 400 },
    Transfer { at: 1440, source: :fresh, target: :bath(1), liters: 1800 },
    Transfer { at: 1440, source: :tank(0), target: :bath(1), liters: 1200 },
    Transfer { at: 1500, source: :bath(1), target: :drain, liters: 3000 },
  ]

  expect report(audit(day, transfers)) == """
    TRANSFERS, IN ORDER
    Time   Liters  From          To            Tank after  Color  Salt    °C
    06:00   2,000  fresh water   bath at 6                     0     0    20
    07:00   1,400  bath at 6     tank of 1500       1,500
    07:00     400  bath at 6     drain
    24:00   1,800  fresh water   bath at 24
    24:00   1,200  tank of 1500  bath at 24           300  3.734  37.3  34.9
    25:00   3,000  bath at 24    drain

    SAVINGS
                     Without reuse  With this plan  Saved
    Fresh water (L)          5,000           3,800  1,200  24.0%
    Heating (kWh)            104.7            52.6   52.1  49.8%

    WATER BALANCE (L)
    3,800 fresh + 100 stored at the start = 3,400 drained + 200 carried off + 300 still stored
    tank of 1500 is left with 300 L: color 9.334, salt 93.334, 57.334 °C

    """
}

test "names in Urdu stay in their own columns" {
  var day = day_of([100], [bath(6, 100, leaves: quality(1))])
  day.tanks[0].name = "ٹینک"
  day.baths[0].name = "دھلائی"
  transfers = [
    Transfer { at: 360, source: :fresh, target: :bath(0), liters: 100 },
    Transfer { at: 420, source: :bath(0), target: :tank(0), liters: 100 },
  ]

  // This shows where the invisible left-to-right marks are.
  lines = report(audit(day, transfers)).replace("\u{200e}", "|").lines().map(line => "{line}")
  expect lines[1] == "Time   Liters  From         To      Tank after  Color  Salt  °C"
  expect lines[2] == "06:00     100  fresh water  |دھلائی|                  0     0  20"
  expect lines[3] == "07:00     100  |دھلائی|       |ٹینک|           100"
  expect lines.last() == "|ٹینک| is left with 100 L: color 1, salt 0, 20 °C"
}

test "a day with no baths has no percentages" {
  expect report(audit(day_of([], []), []))
    .contains("Fresh water (L)              0               0      0  -\n")
}

test "a loss is printed with its sign, unless it rounds to nothing" {
  expect kwh_text(-232_555) == "-23,255.5" and kwh_text(-1) == "-0.1"
  expect share_text(Saving { without_reuse: 1000, with_plan: 1001 }) == "-0.1%"
  expect share_text(Saving { without_reuse: 75_581, with_plan: 75_592 }) == "0.0%"
}

// The first machine's rinse is saved for the second's scour, once the tank has been drained.
fn timed_mill() -> Mill {
  baths = [bath(6, 2000, leaves: quality(10)), bath(7, 3000, limits(5))]
  var day = on_machines(day_of([1500, 10], baths), 10, 5)
  day.tanks[0].flow = 400
  day.tanks[0].holds = Water { liters: 100, quality: quality(900) }
  audit(day, [
    Transfer { at: 360, source: :fresh, target: :bath(0), liters: 2000 },
    Transfer { at: 419, minutes: 1, source: :tank(0), target: :drain, liters: 100 },
    Transfer { at: 420, minutes: 4, source: :bath(0), target: :tank(0), liters: 1500 },
    Transfer { at: 420, source: :fresh, target: :bath(1), liters: 1500 },
    Transfer { at: 424, source: :bath(0), target: :drain, liters: 500 },
    Transfer { at: 424, minutes: 4, source: :tank(0), target: :bath(1), liters: 1500 },
    Transfer { at: 480, source: :bath(1), target: :drain, liters: 3000 },
  ])
}

test "a day with machines has columns for when a transfer ends, and whose it is" {
  expect report(timed_mill()).cut_text("\nSAVINGS").0 == """
    TRANSFERS, IN ORDER
    Time   Until  Machine  Liters  From          To            Tank after  Color  Salt  °C
    06:00         jet 0     2,000  fresh water   bath at 6                     0     0  20
    06:59  07:00              100  tank of 1500  drain                  0
    07:00  07:04  jet 0     1,500  bath at 6     tank of 1500       1,500
    07:00         jet 1     1,500  fresh water   bath at 7
    07:04         jet 0       500  bath at 6     drain
    07:04  07:08  jet 1     1,500  tank of 1500  bath at 7              0      5     0  20
    08:00         jet 1     3,000  bath at 7     drain

    """
}

test "so does one whose list of machines is empty" {
  expect report(audit(on_machines(day_of([], [])), []))
    .lines()[1]
    .starts_with("Time  Until  Machine")
}

test "a machine's sheet has its own lines, in columns that are fitted to them" {
  expect sheet(timed_mill(), :machine(0)) == """
    TRANSFERS FOR jet 0, IN ORDER
    Time   Until  Machine  Liters  From         To            Tank after  Color  Salt  °C
    06:00         jet 0     2,000  fresh water  bath at 6                     0     0  20
    07:00  07:04  jet 0     1,500  bath at 6    tank of 1500       1,500
    07:04         jet 0       500  bath at 6    drain

    """
}

test "a tank's sheet has all that goes in or out, and its draining" {
  expect sheet(timed_mill(), :tank(0)) == """
    TRANSFERS FOR tank of 1500, IN ORDER
    Time   Until  Machine  Liters  From          To            Tank after  Color  Salt  °C
    06:59  07:00              100  tank of 1500  drain                  0
    07:00  07:04  jet 0     1,500  bath at 6     tank of 1500       1,500
    07:04  07:08  jet 1     1,500  tank of 1500  bath at 7              0      5     0  20

    """
}

test "a sheet with no lines still has its heading" {
  expect sheet(timed_mill(), :tank(1)) == """
    TRANSFERS FOR tank of 10, IN ORDER
    Time  Until  Machine  Liters  From  To  Tank after  Color  Salt  °C

    """
}
