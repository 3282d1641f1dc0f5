// One machine's or tank's lines, by --sheet.

import server/scenarios { CommandResult }
import ../main { every_field, one_bath, outcome, printed }
import ./pumps { save_then_draw, shared_tank }

test "a machine's sheet is titled as the file spells it" with scenarios {
  expect printed("--sheet 'jet 2' -", shared_tank) == """
    TRANSFERS FOR Jet 2, IN ORDER
    Time   Until  Machine  Liters  From        To          Tank after  Color  Salt  °C
    06:03  06:07  Jet 2     2,000  Tank A      Navy scour         800      6   700  45
    06:55         Jet 2     1,200  Navy scour  drain

    """
}

test "a tank's sheet has every machine's lines for it" with scenarios {
  expect printed("--sheet 'Tank A' -", save_then_draw) == """
    TRANSFERS FOR Tank A, IN ORDER
    Time   Until  Machine  Liters  From         To          Tank after  Color   Salt    °C
    06:30  06:34  Jet 1     2,000  White rinse  Tank A           2,000
    06:34  06:38  Jet 2     2,000  Tank A       Navy scour           0      3  453.3  31.6

    """
}

test "a day without machines has tank sheets, with its usual columns" with scenarios {
  expect printed("--sheet ٹینک -", every_field).replace("\u{200e}", "|") == """
    TRANSFERS FOR |ٹینک|, IN ORDER
    Time   Liters  From  To    Tank after  Color  Salt  °C
    06:00     500  |ٹینک|  Wash         100   0.75   350  50

    """
}

test "a sheet is only for a machine or a tank" with scenarios {
  name = each("Rinse", "drain", "Jet")
  expect outcome("--sheet {name} day.json", one_bath) == CommandResult {
    exit_code: 2,
    stderr: "rinse: --sheet: the day has no machine or tank named {name}\n",
  }

  expect outcome("--sheet '' day.json", one_bath).exit_code == 2
  expect outcome("--sheet Jet -", "").exit_code == 1
}

const full_of_dye = """
  \{"fresh": \{"color": 1, "salt": 400, "temp": 25},
   "tanks": [
    \{"name": "Tank A", "capacity": 5000, "flow": 100,
     "holds": \{"liters": 5000, "color": 3000, "salt": 45000, "temp": 40}}],
   "machines": [
    \{"name": "Jet 1", "fill_minutes": 10, "empty_minutes": 10}],
   "baths": [
    \{"name": "White rinse", "machine": "Jet 1", "start": "06:00", "end": "06:20", "liters": 1000,
     "max_color": 1, "max_salt": 400,
     "leaves": \{"liters": 1000, "color": 4, "salt": 480, "temp": 35}},
    \{"name": "Pink rinse", "machine": "Jet 1", "start": "07:00", "end": "07:15", "liters": 1000,
     "max_color": 4, "max_salt": 600,
     "leaves": \{"liters": 1000, "color": 40, "salt": 700, "temp": 35}}]}
  """

test "a tank's sheet has its draining, even before the first bath" with scenarios {
  expect printed("--sheet 'Tank A' day.json", full_of_dye) == """
    TRANSFERS FOR Tank A, IN ORDER
    Time   Until  Machine  Liters  From         To          Tank after  Color  Salt  °C
    05:30  06:20            5,000  Tank A       drain                0
    06:20  06:30  Jet 1     1,000  White rinse  Tank A           1,000
    07:00  07:10  Jet 1     1,000  Tank A       Pink rinse           0      4   480  35

    """
}

test "a bath has no sheet, even in a day with machines" with scenarios {
  expect outcome("--sheet 'Pink rinse' day.json", full_of_dye) == CommandResult {
    exit_code: 2,
    stderr: "rinse: --sheet: the day has no machine or tank named \"Pink rinse\"\n",
  }
}
