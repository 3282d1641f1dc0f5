// A draw or a drain leaves a tank dry, or with at least one step.

import server/scenarios
import ../main { printed }

const odd_start = """
  \{"fresh": \{"color": 1, "salt": 400, "temp": 25},
   "tanks": [
    \{"name": "Tank A", "capacity": 5000, "step": 50,
     "holds": \{"liters": 1230, "color": 4, "salt": 480, "temp": 35}}],
   "baths": [
    \{"name": "Navy scour", "start": "07:00", "end": "07:50", "liters": 3000,
     "max_color": 150, "max_salt": 3000, "heat_to": 90,
     "leaves": \{"liters": 2000, "color": 350, "salt": 4000, "temp": 80}}]}
  """

test "a draw takes the dregs too" with scenarios {
  expect printed("-", odd_start) == """
    TRANSFERS, IN ORDER
    Time   Liters  From         To          Tank after  Color   Salt    °C
    07:00   1,770  fresh water  Navy scour
    07:00   1,230  Tank A       Navy scour           0   2.23  432.8  29.1
    07:50   2,000  Navy scour   drain

    SAVINGS
                     Without reuse  With this plan  Saved
    Fresh water (L)          3,000           1,770  1,230  41.0%
    Heating (kWh)            226.7           212.4   14.3   6.3%

    WATER BALANCE (L)
    1,770 fresh + 1,230 stored at the start = 2,000 drained + 1,000 carried off + 0 still stored

    """
}

const dregs_that_overfill = """
  \{"fresh": \{"color": 1, "salt": 400, "temp": 25},
   "tanks": [
    \{"name": "Tank A", "capacity": 5000, "step": 50,
     "holds": \{"liters": 1230, "color": 4, "salt": 480, "temp": 30}}],
   "baths": [
    \{"name": "Scour", "start": "07:00", "end": "07:50", "liters": 1200, "max_color": 150,
     "max_salt": 3000,
     "leaves": \{"liters": 1200, "color": 900, "salt": 30000, "temp": 50}}]}
  """

test "a draw stops a step sooner if the dregs would overfill its bath" with scenarios {
  expect printed("-", dregs_that_overfill) == """
    TRANSFERS, IN ORDER
    Time   Liters  From         To     Tank after  Color   Salt    °C
    07:00      50  fresh water  Scour
    07:00   1,150  Tank A       Scour          80  3.875  476.6  29.7
    07:50   1,200  Scour        drain

    SAVINGS
                     Without reuse  With this plan  Saved
    Fresh water (L)          1,200              50  1,150  95.8%
    Heating (kWh)              0.0             0.0    0.0      -

    WATER BALANCE (L)
    50 fresh + 1,230 stored at the start = 1,200 drained + 0 carried off + 80 still stored
    Tank A is left with 80 L: color 4, salt 480, 30 °C

    """
}

const dark_start = """
  \{"fresh": \{"color": 1, "salt": 400, "temp": 25},
   "tanks": [
    \{"name": "Tank A", "capacity": 5000, "step": 50,
     "holds": \{"liters": 1230, "color": 2500, "salt": 50000, "temp": 30}}],
   "baths": [
    \{"name": "White rinse", "start": "06:00", "end": "06:20", "liters": 3000,
     "max_color": 1, "max_salt": 400,
     "leaves": \{"liters": 3000, "color": 4, "salt": 480, "temp": 35}},
    \{"name": "Pink rinse", "start": "07:00", "end": "07:15", "liters": 2000,
     "max_color": 4, "max_salt": 600,
     "leaves": \{"liters": 2000, "color": 40, "salt": 700, "temp": 35}}]}
  """

test "draining takes the dregs too" with scenarios {
  expect printed("-", dark_start) == """
    TRANSFERS, IN ORDER
    Time   Liters  From         To           Tank after  Color  Salt  °C
    06:00   3,000  fresh water  White rinse                  1   400  25
    06:20   1,230  Tank A       drain                 0
    06:20   2,000  White rinse  Tank A            2,000
    06:20   1,000  White rinse  drain
    07:00   2,000  Tank A       Pink rinse            0      4   480  35
    07:15   2,000  Pink rinse   drain

    SAVINGS
                     Without reuse  With this plan  Saved
    Fresh water (L)          5,000           3,000  2,000  40.0%
    Heating (kWh)              0.0             0.0    0.0      -

    WATER BALANCE (L)
    3,000 fresh + 1,230 stored at the start = 4,230 drained + 0 carried off + 0 still stored

    """
}
