// A bath is within its limits after every line of its fill.

import server/scenarios
import ../main { printed }

const scalding_tank = """
  \{"fresh": \{"color": 1, "salt": 400, "temp": 25},
   "tanks": [
    \{"name": "Hot", "capacity": 1000, "step": 1000,
     "holds": \{"liters": 1000, "color": 1, "salt": 400, "temp": 90}},
    \{"name": "Cold", "capacity": 2000, "step": 1000,
     "holds": \{"liters": 2000, "color": 12, "salt": 400, "temp": 15}}],
   "baths": [
    \{"name": "Red dye", "start": "07:00", "end": "08:00", "liters": 3000, "max_color": 9,
     "max_salt": 1000, "heat_to": 40,
     "leaves": \{"liters": 3000, "color": 3000, "salt": 45000, "temp": 40}}]}
  """

test "a bath isn't given scalding water ahead of the cold that would temper it" with scenarios {
  expect printed("-", scalding_tank) == """
    TRANSFERS, IN ORDER
    Time   Liters  From         To       Tank after  Color  Salt    °C
    07:00   1,000  fresh water  Red dye
    07:00   2,000  Cold         Red dye           0  8.334   400  18.3
    08:00   3,000  Red dye      drain

    SAVINGS
                     Without reuse  With this plan  Saved
    Fresh water (L)          3,000           1,000  2,000   66.7%
    Heating (kWh)             52.3            75.6  -23.3  -44.6%

    WATER BALANCE (L)
    1,000 fresh + 3,000 stored at the start = 3,000 drained + 0 carried off + 1,000 still stored
    Hot is left with 1,000 L: color 1, salt 400, 90 °C

    """
}

const cold_then_hot = """
  \{"fresh": \{"color": 1, "salt": 400, "temp": 25},
   "tanks": [
    \{"name": "Cold", "capacity": 2000,
     "holds": \{"liters": 2000, "color": 12, "salt": 400, "temp": 15}},
    \{"name": "Hot", "capacity": 1000,
     "holds": \{"liters": 1000, "color": 1, "salt": 400, "temp": 90}}],
   "baths": [
    \{"name": "Red dye", "start": "07:00", "end": "08:00", "liters": 4000, "max_color": 9,
     "max_salt": 1000, "heat_to": 40,
     "leaves": \{"liters": 4000, "color": 3000, "salt": 45000, "temp": 40}}]}
  """

test "tanks that are each beyond a bath's limits are blended, if every line is within them"
    with scenarios {
  expect printed("-", cold_then_hot) == """
    TRANSFERS, IN ORDER
    Time   Liters  From         To       Tank after  Color  Salt    °C
    07:00   1,000  fresh water  Red dye
    07:00   2,000  Cold         Red dye           0
    07:00   1,000  Hot          Red dye           0    6.5   400  36.2
    08:00   4,000  Red dye      drain

    SAVINGS
                     Without reuse  With this plan  Saved
    Fresh water (L)          4,000           1,000  3,000  75.0%
    Heating (kWh)             69.8            17.4   52.4  75.1%

    WATER BALANCE (L)
    1,000 fresh + 3,000 stored at the start = 4,000 drained + 0 carried off + 0 still stored

    """
}

const two_salty_tanks = """
  \{"fresh": \{"color": 1, "salt": 900, "temp": 25},
   "tanks": [
    \{"name": "A", "capacity": 3000, "flow": 800,
     "holds": \{"liters": 3000, "color": 1, "salt": 3000, "temp": 25}},
    \{"name": "B", "capacity": 3000, "flow": 800,
     "holds": \{"liters": 3000, "color": 2, "salt": 2900, "temp": 25}},
    \{"name": "C", "capacity": 3000, "flow": 800,
     "holds": \{"liters": 1500, "color": 12, "salt": 100, "temp": 25}}],
   "machines": [
    \{"name": "Jet", "fill_minutes": 2, "empty_minutes": 5}],
   "baths": [
    \{"name": "Rinse", "machine": "Jet", "start": "07:00", "end": "07:20", "liters": 3000,
     "max_color": 8, "max_salt": 900,
     "leaves": \{"liters": 3000, "color": 300, "salt": 3000, "temp": 30}}]}
  """

test "salty tanks don't keep a bath from a sweet one" with scenarios {
  expect printed("-", two_salty_tanks) == """
    TRANSFERS, IN ORDER
    Time   Until  Machine  Liters  From         To     Tank after  Color  Salt  °C
    07:00         Jet       1,500  fresh water  Rinse
    07:00  07:02  Jet       1,500  C            Rinse           0    6.5   500  25
    07:20         Jet       3,000  Rinse        drain

    SAVINGS
                     Without reuse  With this plan  Saved
    Fresh water (L)          3,000           1,500  1,500  50.0%
    Heating (kWh)              0.0             0.0    0.0      -

    WATER BALANCE (L)
    1,500 fresh + 7,500 stored at the start = 3,000 drained + 0 carried off + 6,000 still stored
    A is left with 3,000 L: color 1, salt 3000, 25 °C
    B is left with 3,000 L: color 2, salt 2900, 25 °C

    """
}
