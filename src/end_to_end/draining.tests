// A tank is drained to make way for a save.

import server/scenarios
import ../main { printed }

// Half an hour's bath that has to be run on fresh water.
fn delicate_bath(name: Str, hour: Int, liters: Int, color: Int, salt: Int) -> Text {
  """
    \{"name": "{name}", "start": "{hour}:00", "end": "{hour}:30", "liters": {liters},
     "max_color": 1, "max_salt": 400,
     "leaves": \{"liters": {liters}, "color": {color}, "salt": {salt}, "temp": 30}},
    """
}

fn three_rinses_and_a_little_dye() -> Text {
  var lots = ""
  for lot in 0..3 {
    lots.add(delicate_bath("Rinse {lot}", 6 + 2 * lot, 3000, 4, 480))
    for jet in 0..3 {
      lots.add(delicate_bath("Dye {lot}.{jet}", 7 + 2 * lot, 1000, 3000, 45000))
    }
  }

  """
    \{"fresh": \{"color": 1, "salt": 400, "temp": 25},
     "tanks": [
      \{"name": "T", "capacity": 9000,
       "holds": \{"liters": 50, "color": 3000, "salt": 45000, "temp": 30}}],
     "baths": [{lots}
      \{"name": "Scour", "start": "20:00", "end": "20:30", "liters": 9000,
       "max_color": 5, "max_salt": 600,
       "leaves": \{"liters": 9000, "color": 350, "salt": 4000, "temp": 30}}]}
    """
}

test "a little spent dye is drained ahead of the first clean rinse" with scenarios {
  expect printed("-", three_rinses_and_a_little_dye()) == """
    TRANSFERS, IN ORDER
    Time   Liters  From         To       Tank after  Color  Salt  °C
    06:00   3,000  fresh water  Rinse 0                  1   400  25
    06:30      50  T            drain             0
    06:30   3,000  Rinse 0      T             3,000
    07:00   1,000  fresh water  Dye 0.0                  1   400  25
    07:00   1,000  fresh water  Dye 0.1                  1   400  25
    07:00   1,000  fresh water  Dye 0.2                  1   400  25
    07:30   1,000  Dye 0.0      drain
    07:30   1,000  Dye 0.1      drain
    07:30   1,000  Dye 0.2      drain
    08:00   3,000  fresh water  Rinse 1                  1   400  25
    08:30   3,000  Rinse 1      T             6,000
    09:00   1,000  fresh water  Dye 1.0                  1   400  25
    09:00   1,000  fresh water  Dye 1.1                  1   400  25
    09:00   1,000  fresh water  Dye 1.2                  1   400  25
    09:30   1,000  Dye 1.0      drain
    09:30   1,000  Dye 1.1      drain
    09:30   1,000  Dye 1.2      drain
    10:00   3,000  fresh water  Rinse 2                  1   400  25
    10:30   3,000  Rinse 2      T             9,000
    11:00   1,000  fresh water  Dye 2.0                  1   400  25
    11:00   1,000  fresh water  Dye 2.1                  1   400  25
    11:00   1,000  fresh water  Dye 2.2                  1   400  25
    11:30   1,000  Dye 2.0      drain
    11:30   1,000  Dye 2.1      drain
    11:30   1,000  Dye 2.2      drain
    20:00   9,000  T            Scour             0      4   480  30
    20:30   9,000  Scour        drain

    SAVINGS
                     Without reuse  With this plan  Saved
    Fresh water (L)         27,000          18,000  9,000  33.3%
    Heating (kWh)              0.0             0.0    0.0      -

    WATER BALANCE (L)
    18,000 fresh + 50 stored at the start = 18,050 drained + 0 carried off + 0 still stored

    """
}
