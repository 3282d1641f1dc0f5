// How the report is laid out.

import server/scenarios
import ../main { printed }

const urdu_tank = """
  \{"fresh": \{"color": 1, "salt": 400, "temp": 25},
   "tanks": [
    \{"name": "ٹینک", "capacity": 5000,
     "holds": \{"liters": 3000, "color": 4, "salt": 480, "temp": 35}}],
   "baths": [
    \{"name": "Scour", "start": "07:00", "end": "07:50", "liters": 2000,
     "max_color": 150, "max_salt": 3000, "heat_to": 90,
     "leaves": \{"liters": 1400, "color": 350, "salt": 4000, "temp": 80}}]}
  """

test "a name in Urdu is printed between left-to-right marks" with scenarios {
  expect printed("day.json", urdu_tank).replace("\u{200e}", "|") == """
    TRANSFERS, IN ORDER
    Time   Liters  From   To     Tank after  Color  Salt  °C
    07:00   2,000  |ٹینک|   Scour       1,000      4   480  35
    07:50   1,400  Scour  drain

    SAVINGS
                     Without reuse  With this plan  Saved
    Fresh water (L)          2,000               0  2,000  100.0%
    Heating (kWh)            151.2           127.9   23.3   15.4%

    WATER BALANCE (L)
    0 fresh + 3,000 stored at the start = 1,400 drained + 600 carried off + 1,000 still stored
    |ٹینک| is left with 1,000 L: color 4, salt 480, 35 °C

    """
}

const no_baths = """
  \{"fresh": \{"color": 1, "salt": 400, "temp": 25},
   "tanks": [
    \{"name": "Tank A", "capacity": 5000,
     "holds": \{"liters": 1230, "color": 4.125, "salt": 480, "temp": 35.5}}],
   "baths": []}
  """

test "a day with no baths still has its headings, and its leftovers in full" with scenarios {
  expect printed("day.json", no_baths) == """
    TRANSFERS, IN ORDER
    Time  Liters  From  To  Tank after  Color  Salt  °C

    SAVINGS
                     Without reuse  With this plan  Saved
    Fresh water (L)              0               0      0  -
    Heating (kWh)              0.0             0.0    0.0  -

    WATER BALANCE (L)
    0 fresh + 1,230 stored at the start = 0 drained + 0 carried off + 1,230 still stored
    Tank A is left with 1,230 L: color 4.125, salt 480, 35.5 °C

    """
}
