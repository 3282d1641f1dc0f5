// A bath is within its limits after every line of its fill.

import server/scenarios { CommandResult }
import ../main { outcome, printed }

const scalding_tank = """
  \{"fresh": \{"color": 1, "salt": 400, "temp": 25},
   "tanks": [
    \{"name": "Hot", "capacity": 1000, "step": 1000,
     "holds": \{"liters": 1000, "color": 1, "salt": 400, "temp": 90}},
    \{"name": "Cold", "capacity": 2000, "step": 1000,
     "holds": \{"liters": 2000, "color": 12, "salt": 400, "temp": 15}}],
   "baths": [
    \{"name": "Red dye", "start": "07:00", "end": "08:00", "liters": 3000, "max_color": 9,
     "max_salt": 1000, "heat_to": 40,
     "leaves": \{"liters": 3000, "color": 3000, "salt": 45000, "temp": 40}}]}
  """

test "a bath isn't given scalding water ahead of the cold that would temper it" with scenarios {
  expect printed("-", scalding_tank) == """
    TRANSFERS, IN ORDER
    Time   Liters  From         To       Tank after  Color  Salt    °C
    07:00   1,000  fresh water  Red dye
    07:00   2,000  Cold         Red dye           0  8.334   400  18.3
    08:00   3,000  Red dye      drain

    SAVINGS
                     Without reuse  With this plan  Saved
    Fresh water (L)          3,000           1,000  2,000   66.7%
    Heating (kWh)             52.3            75.6  -23.3  -44.6%

    WATER BALANCE (L)
    1,000 fresh + 3,000 stored at the start = 3,000 drained + 0 carried off + 1,000 still stored
    Hot is left with 1,000 L: color 1, salt 400, 90 °C

    """
}

const cold_then_hot = """
  \{"fresh": \{"color": 1, "salt": 400, "temp": 25},
   "tanks": [
    \{"name": "Cold", "capacity": 2000,
     "holds": \{"liters": 2000, "color": 12, "salt": 400, "temp": 15}},
    \{"name": "Hot", "capacity": 1000,
     "holds": \{"liters": 1000, "color": 1, "salt": 400, "temp": 90}}],
   "baths": [
    \{"name": "Red dye", "start": "07:00", "end": "08:00", "liters": 4000, "max_color": 9,
     "max_salt": 1000, "heat_to": 40,
     "leaves": \{"liters": 4000, "color": 3000, "salt": 45000, "temp": 40}}]}
  """

test "tanks that are each beyond a bath's limits are blended, if every line is within them"
    with scenarios {
  expect printed("-", cold_then_hot) == """
    TRANSFERS, IN ORDER
    Time   Liters  From         To       Tank after  Color  Salt    °C
    07:00   1,000  fresh water  Red dye
    07:00   2,000  Cold         Red dye           0
    07:00   1,000  Hot          Red dye           0    6.5   400  36.2
    08:00   4,000  Red dye      drain

    SAVINGS
                     Without reuse  With this plan  Saved
    Fresh water (L)          4,000           1,000  3,000  75.0%
    Heating (kWh)             69.8            17.4   52.4  75.1%

    WATER BALANCE (L)
    1,000 fresh + 3,000 stored at the start = 4,000 drained + 0 carried off + 0 still stored

    """
}

const two_salty_tanks = """
  \{"fresh": \{"color": 1, "salt": 900, "temp": 25},
   "tanks": [
    \{"name": "A", "capacity": 3000, "flow": 800,
     "holds": \{"liters": 3000, "color": 1, "salt": 3000, "temp": 25}},
    \{"name": "B", "capacity": 3000, "flow": 800,
     "holds": \{"liters": 3000, "color": 2, "salt": 2900, "temp": 25}},
    \{"name": "C", "capacity": 3000, "flow": 800,
     "holds": \{"liters": 1500, "color": 12, "salt": 100, "temp": 25}}],
   "machines": [
    \{"name": "Jet", "fill_minutes": 2, "empty_minutes": 5}],
   "baths": [
    \{"name": "Rinse", "machine": "Jet", "start": "07:00", "end": "07:20", "liters": 3000,
     "max_color": 8, "max_salt": 900,
     "leaves": \{"liters": 3000, "color": 300, "salt": 3000, "temp": 30}}]}
  """

test "salty tanks don't keep a bath from a sweet one" with scenarios {
  expect printed("-", two_salty_tanks) == """
    TRANSFERS, IN ORDER
    Time   Until  Machine  Liters  From         To     Tank after  Color  Salt  °C
    07:00         Jet       1,500  fresh water  Rinse
    07:00  07:02  Jet       1,500  C            Rinse           0    6.5   500  25
    07:20         Jet       3,000  Rinse        drain

    SAVINGS
                     Without reuse  With this plan  Saved
    Fresh water (L)          3,000           1,500  1,500  50.0%
    Heating (kWh)              0.0             0.0    0.0      -

    WATER BALANCE (L)
    1,500 fresh + 7,500 stored at the start = 3,000 drained + 0 carried off + 6,000 still stored
    A is left with 3,000 L: color 1, salt 3000, 25 °C
    B is left with 3,000 L: color 2, salt 2900, 25 °C

    """
}

const night_shift = """
  \{"fresh": \{"color": 1, "salt": 400, "temp": 25},
   "tanks": [
    \{"name": "Tank A", "capacity": 5000}],
   "baths": [
    \{"name": "Hot wash", "start": "23:30", "end": "23:55", "liters": 3000,
     "max_color": 1, "max_salt": 400,
     "leaves": \{"liters": 3000, "color": 4, "salt": 480, "temp": 75}},
    \{"name": "Cold rinse", "start": "24:10", "end": "24:25", "liters": 2000,
     "max_color": 10, "max_salt": 1000, "max_temp": 45,
     "leaves": \{"liters": 2000, "color": 3000, "salt": 45000, "temp": 40}}]}
  """

test "a night shift's bath gets hot water only up to its max_temp" with scenarios {
  expect printed("-", night_shift) == """
    TRANSFERS, IN ORDER
    Time   Liters  From         To          Tank after  Color  Salt  °C
    23:30   3,000  fresh water  Hot wash                    1   400  25
    23:55     800  Hot wash     Tank A             800
    23:55   2,200  Hot wash     drain
    24:10   1,200  fresh water  Cold rinse
    24:10     800  Tank A       Cold rinse           0    2.2   432  45
    24:25   2,000  Cold rinse   drain

    SAVINGS
                     Without reuse  With this plan  Saved
    Fresh water (L)          5,000           4,200    800  16.0%
    Heating (kWh)              0.0             0.0    0.0      -

    WATER BALANCE (L)
    4,200 fresh = 4,200 drained + 0 carried off + 0 still stored

    """
}

const three_salty_rinses = """
  \{"fresh": \{"color": 1, "salt": 400, "temp": 25},
   "tanks": [
    \{"name": "Tank A", "capacity": 1000}],
   "baths": [
    \{"name": "First rinse", "start": "06:00", "end": "06:20", "liters": 1000,
     "max_color": 1, "max_salt": 400,
     "leaves": \{"liters": 1000, "color": 1, "salt": 900, "temp": 25}},
    \{"name": "Second rinse", "start": "07:00", "end": "07:20", "liters": 1000,
     "max_color": 5, "max_salt": 900,
     "leaves": \{"liters": 1000, "color": 1, "salt": 900, "temp": 25}},
    \{"name": "Third rinse", "start": "08:00", "end": "08:20", "liters": 1000,
     "max_color": 5, "max_salt": 900,
     "leaves": \{"liters": 1000, "color": 1, "salt": 900, "temp": 25}}]}
  """

test "salt that passes through one bath counts against the next one's limit" with scenarios {
  expect printed("day.json", three_salty_rinses) == """
    TRANSFERS, IN ORDER
    Time   Liters  From          To            Tank after  Color  Salt  °C
    06:00   1,000  fresh water   First rinse                   1   400  25
    06:20   1,000  First rinse   Tank A             1,000
    07:00   1,000  Tank A        Second rinse           0      1   900  25
    07:20     500  Second rinse  Tank A               500
    07:20     500  Second rinse  drain
    08:00     500  fresh water   Third rinse
    08:00     500  Tank A        Third rinse            0      1   900  25
    08:20   1,000  Third rinse   drain

    SAVINGS
                     Without reuse  With this plan  Saved
    Fresh water (L)          3,000           1,500  1,500  50.0%
    Heating (kWh)              0.0             0.0    0.0      -

    WATER BALANCE (L)
    1,500 fresh = 1,500 drained + 0 carried off + 0 still stored

    """
}

const saltless_dye = """
  \{"fresh": \{"color": 1, "salt": 400, "temp": 25},
   "tanks": [],
   "baths": [
    \{"name": "Sky blue dye", "start": "07:00", "end": "08:30", "liters": 2400,
     "max_color": 3, "max_salt": 399,
     "leaves": \{"liters": 2400, "color": 3000, "salt": 45000, "temp": 40}}]}
  """

test "a bath that can't stand fresh water is refused" with scenarios {
  expect outcome("day.json", saltless_dye) == CommandResult {
    exit_code: 1,
    stderr: "rinse: bath \"Sky blue dye\": even fresh water is beyond its max_salt\n",
  }
}
