// Hot water goes to the baths that need heat.

import server/scenarios
import ../main { printed }

const rinse_then_bleach = """
  \{"fresh": \{"color": 1, "salt": 400, "temp": 25},
   "tanks": [
    \{"name": "Tank A", "capacity": 1000}],
   "baths": [
    \{"name": "Hot wash", "start": "06:00", "end": "06:20", "liters": 1000,
     "max_color": 1, "max_salt": 400,
     "leaves": \{"liters": 1000, "color": 4, "salt": 480, "temp": 70}},
    \{"name": "Cold rinse", "start": "07:00", "end": "07:15", "liters": 1000,
     "max_color": 4, "max_salt": 600,
     "leaves": \{"liters": 1000, "color": 3000, "salt": 45000, "temp": 40}},
    \{"name": "Bleach", "start": "08:00", "end": "09:00", "liters": 1000,
     "max_color": 4, "max_salt": 600, "heat_to": 95,
     "leaves": \{"liters": 700, "color": 300, "salt": 5000, "temp": 85}}]}
  """

test "hot water is kept from a cold rinse, for a heated bath" with scenarios {
  expect printed("day.json", rinse_then_bleach) == """
    TRANSFERS, IN ORDER
    Time   Liters  From         To          Tank after  Color  Salt  °C
    06:00   1,000  fresh water  Hot wash                    1   400  25
    06:20   1,000  Hot wash     Tank A           1,000
    07:00   1,000  fresh water  Cold rinse                  1   400  25
    07:15   1,000  Cold rinse   drain
    08:00   1,000  Tank A       Bleach               0      4   480  70
    09:00     700  Bleach       drain

    SAVINGS
                     Without reuse  With this plan  Saved
    Fresh water (L)          3,000           2,000  1,000  33.3%
    Heating (kWh)             81.4            29.1   52.3  64.3%

    WATER BALANCE (L)
    2,000 fresh = 1,700 drained + 300 carried off + 0 still stored

    """
}
