// Tanks whose meters count in steps.

import server/scenarios { CommandResult }
import ../main { outcome, printed }

const fifty_liter_steps = """
  \{"fresh": \{"color": 1, "salt": 400, "temp": 25},
   "tanks": [
    \{"name": "Tank A", "capacity": 5000, "step": 50}],
   "baths": [
    \{"name": "Hot wash", "start": "06:00", "end": "06:20", "liters": 3000,
     "max_color": 5, "max_salt": 600,
     "leaves": \{"liters": 3000, "color": 26, "salt": 900, "temp": 70}},
    \{"name": "Sky blue dye", "start": "07:00", "end": "08:30", "liters": 2400,
     "max_color": 10, "max_salt": 1500, "heat_to": 60,
     "leaves": \{"liters": 2400, "color": 900, "salt": 30000, "temp": 55}}]}
  """

test "a save is the whole steps that a later bath can stand" with scenarios {
  expect printed("-", fifty_liter_steps) == """
    TRANSFERS, IN ORDER
    Time   Liters  From          To            Tank after  Color  Salt    °C
    06:00   3,000  fresh water   Hot wash                      1   400    25
    06:20     850  Hot wash      Tank A               850
    06:20   2,150  Hot wash      drain
    07:00   1,550  fresh water   Sky blue dye
    07:00     850  Tank A        Sky blue dye           0  9.855   577  40.9
    08:30   2,400  Sky blue dye  drain

    SAVINGS
                     Without reuse  With this plan  Saved
    Fresh water (L)          5,400           4,550    850  15.7%
    Heating (kWh)             97.7            53.2   44.5  45.5%

    WATER BALANCE (L)
    4,550 fresh = 4,550 drained + 0 carried off + 0 still stored

    """
}

test "a step of 0 is refused" with scenarios {
  expect outcome("-", fifty_liter_steps.replace(`"step": 50`, `"step": 0`))
    == CommandResult { exit_code: 1, stderr: "rinse: \"tanks[0].step\": must be 1 to 1000000000\n" }
}

const tinted_start = """
  \{"fresh": \{"color": 1, "salt": 400, "temp": 25},
   "tanks": [
    \{"name": "Tank A", "capacity": 5000, "step": 50,
     "holds": \{"liters": 1230, "color": 31, "salt": 700, "temp": 45}}],
   "baths": [
    \{"name": "Red rinse", "start": "06:00", "end": "06:15", "liters": 2000,
     "max_color": 10.3, "max_salt": 1000,
     "leaves": \{"liters": 2000, "color": 60, "salt": 900, "temp": 40}}]}
  """

test "a draw that stops at a limit is whole steps" with scenarios {
  expect printed("-", tinted_start) == """
    TRANSFERS, IN ORDER
    Time   Liters  From         To         Tank after  Color  Salt  °C
    06:00   1,400  fresh water  Red rinse
    06:00     600  Tank A       Red rinse         630     10   490  31
    06:15   2,000  Red rinse    drain

    SAVINGS
                     Without reuse  With this plan  Saved
    Fresh water (L)          2,000           1,400    600  30.0%
    Heating (kWh)              0.0             0.0    0.0      -

    WATER BALANCE (L)
    1,400 fresh + 1,230 stored at the start = 2,000 drained + 0 carried off + 630 still stored
    Tank A is left with 630 L: color 31, salt 700, 45 °C

    """
}

const pump_with_steps = """
  \{"fresh": \{"color": 1, "salt": 400, "temp": 25},
   "tanks": [
    \{"name": "Tank A", "capacity": 5000, "flow": 330, "step": 100}],
   "machines": [
    \{"name": "Jet 1", "fill_minutes": 5, "empty_minutes": 10},
    \{"name": "Jet 2", "fill_minutes": 4, "empty_minutes": 5}],
   "baths": [
    \{"name": "White rinse", "machine": "Jet 1", "start": "06:00", "end": "06:20", "liters": 3000,
     "max_color": 1, "max_salt": 400,
     "leaves": \{"liters": 3000, "color": 4, "salt": 480, "temp": 35}},
    \{"name": "Navy scour", "machine": "Jet 2", "start": "07:00", "end": "07:50", "liters": 3000,
     "max_color": 150, "max_salt": 3000, "heat_to": 90,
     "leaves": \{"liters": 2000, "color": 350, "salt": 4000, "temp": 80}}]}
  """

test "a pump moves the whole steps that it has time for" with scenarios {
  expect printed("-", pump_with_steps) == """
    TRANSFERS, IN ORDER
    Time   Until  Machine  Liters  From         To           Tank after  Color   Salt    °C
    06:00         Jet 1     3,000  fresh water  White rinse                  1    400    25
    06:20  06:24  Jet 1     1,300  White rinse  Tank A            1,300
    06:24         Jet 1     1,700  White rinse  drain
    07:00         Jet 2     1,700  fresh water  Navy scour
    07:00  07:04  Jet 2     1,300  Tank A       Navy scour            0    2.3  434.6  29.3
    07:50         Jet 2     2,000  Navy scour   drain

    SAVINGS
                     Without reuse  With this plan  Saved
    Fresh water (L)          6,000           4,700  1,300  21.7%
    Heating (kWh)            226.7           211.6   15.1   6.7%

    WATER BALANCE (L)
    4,700 fresh = 3,700 drained + 1,000 carried off + 0 still stored

    """
}

const one_tank_with_steps = """
  \{"fresh": \{"color": 1, "salt": 400, "temp": 25},
   "tanks": [
    \{"name": "Tank A", "capacity": 1200, "step": 500},
    \{"name": "Tank B", "capacity": 640}],
   "baths": [
    \{"name": "White rinse", "start": "06:00", "end": "06:20", "liters": 3000,
     "max_color": 1, "max_salt": 400,
     "leaves": \{"liters": 3000, "color": 4, "salt": 480, "temp": 35}},
    \{"name": "Navy scour", "start": "07:00", "end": "07:50", "liters": 3000,
     "max_color": 150, "max_salt": 3000, "heat_to": 90,
     "leaves": \{"liters": 2000, "color": 350, "salt": 4000, "temp": 80}}]}
  """

test "each tank has its own step, or none" with scenarios {
  expect printed("-", one_tank_with_steps) == """
    TRANSFERS, IN ORDER
    Time   Liters  From         To           Tank after  Color   Salt    °C
    06:00   3,000  fresh water  White rinse                  1    400    25
    06:20   1,000  White rinse  Tank A            1,000
    06:20     640  White rinse  Tank B              640
    06:20   1,360  White rinse  drain
    07:00   1,360  fresh water  Navy scour
    07:00   1,000  Tank A       Navy scour            0
    07:00     640  Tank B       Navy scour            0   2.64  443.7  30.4
    07:50   2,000  Navy scour   drain

    SAVINGS
                     Without reuse  With this plan  Saved
    Fresh water (L)          6,000           4,360  1,640  27.3%
    Heating (kWh)            226.7           207.7   19.0   8.4%

    WATER BALANCE (L)
    4,360 fresh = 3,360 drained + 1,000 carried off + 0 still stored

    """
}

const two_coarse_meters = """
  \{"fresh": \{"color": 1, "salt": 400, "temp": 25},
   "tanks": [
    \{"name": "A", "capacity": 5000, "step": 1000,
     "holds": \{"liters": 1230, "color": 4, "salt": 480, "temp": 30}},
    \{"name": "B", "capacity": 5000, "step": 1000,
     "holds": \{"liters": 1230, "color": 4, "salt": 480, "temp": 30}},
    \{"name": "C", "capacity": 5000, "step": 50,
     "holds": \{"liters": 3000, "color": 4, "salt": 480, "temp": 30}}],
   "baths": [
    \{"name": "Scour", "start": "07:00", "end": "07:50", "liters": 1200, "max_color": 150,
     "max_salt": 3000,
     "leaves": \{"liters": 1200, "color": 900, "salt": 30000, "temp": 50}}]}
  """

test "tanks whose steps don't suit a bath don't keep it from one that does" with scenarios {
  expect printed("-", two_coarse_meters) == """
    TRANSFERS, IN ORDER
    Time   Liters  From   To     Tank after  Color  Salt  °C
    07:00   1,200  C      Scour       1,800      4   480  30
    07:50   1,200  Scour  drain

    SAVINGS
                     Without reuse  With this plan  Saved
    Fresh water (L)          1,200               0  1,200  100.0%
    Heating (kWh)              0.0             0.0    0.0       -

    WATER BALANCE (L)
    0 fresh + 5,460 stored at the start = 1,200 drained + 0 carried off + 4,260 still stored
    A is left with 1,230 L: color 4, salt 480, 30 °C
    B is left with 1,230 L: color 4, salt 480, 30 °C
    C is left with 1,800 L: color 4, salt 480, 30 °C

    """
}

const oversized_step = """
  \{"fresh": \{"color": 1, "salt": 400, "temp": 25},
   "tanks": [
    \{"name": "Tank A", "capacity": 800, "step": 1000}],
   "baths": [
    \{"name": "White rinse", "start": "06:00", "end": "06:20", "liters": 3000,
     "max_color": 1, "max_salt": 400,
     "leaves": \{"liters": 3000, "color": 4, "salt": 480, "temp": 35}},
    \{"name": "Navy scour", "start": "07:00", "end": "07:50", "liters": 3000,
     "max_color": 150, "max_salt": 3000, "heat_to": 90,
     "leaves": \{"liters": 2000, "color": 350, "salt": 4000, "temp": 80}}]}
  """

test "nothing is saved in a tank that's smaller than its step" with scenarios {
  expect printed("-", oversized_step) == """
    TRANSFERS, IN ORDER
    Time   Liters  From         To           Tank after  Color  Salt  °C
    06:00   3,000  fresh water  White rinse                  1   400  25
    06:20   3,000  White rinse  drain
    07:00   3,000  fresh water  Navy scour                   1   400  25
    07:50   2,000  Navy scour   drain

    SAVINGS
                     Without reuse  With this plan  Saved
    Fresh water (L)          6,000           6,000      0  0.0%
    Heating (kWh)            226.7           226.7    0.0  0.0%

    WATER BALANCE (L)
    6,000 fresh = 5,000 drained + 1,000 carried off + 0 still stored

    """
}

const huge_steps = """
  \{"fresh": \{"color": 1, "salt": 400, "temp": 25},
   "tanks": [
    \{"name": "T", "capacity": 1000000000, "step": 100000000,
     "holds": \{"liters": 1000000000, "color": 200, "salt": 480, "temp": 30}}],
   "baths": [
    \{"name": "a", "start": "06:00", "end": "06:20", "liters": 500000000, "max_color": 1,
     "max_salt": 400,
     "leaves": \{"liters": 500000000, "color": 4, "salt": 480, "temp": 30}},
    \{"name": "b", "start": "06:40", "end": "07:30", "liters": 500000000, "max_color": 5,
     "max_salt": 3000,
     "leaves": \{"liters": 500000000, "color": 900, "salt": 30000, "temp": 50}}]}
  """

test "a tank of a billion liters is drained in its steps" with scenarios {
  expect printed("-", huge_steps) == """
    TRANSFERS, IN ORDER
    Time          Liters  From         To      Tank after  Color  Salt  °C
    06:00    500,000,000  fresh water  a                       1   400  25
    06:20  1,000,000,000  T            drain            0
    06:20    500,000,000  a            T      500,000,000
    06:40    500,000,000  T            b                0      4   480  30
    07:30    500,000,000  b            drain

    SAVINGS
                     Without reuse  With this plan        Saved
    Fresh water (L)  1,000,000,000     500,000,000  500,000,000  50.0%
    Heating (kWh)              0.0             0.0          0.0      -

    WATER BALANCE (L)
    500,000,000 fresh + 1,000,000,000 stored at the start = 1,500,000,000 drained + 0 carried off + 0 still stored

    """
}
