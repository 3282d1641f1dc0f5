// One machine's or tank's lines, by --sheet.

import server/scenarios { CommandResult }
import ../main { every_field, one_bath, outcome, printed }
import ./pumps { save_then_draw, shared_tank }

test "a machine's sheet is titled as the file spells it" with scenarios {
  expect printed("--sheet 'jet 2' -", shared_tank) == """
    TRANSFERS FOR Jet 2, IN ORDER
    Time   Until  Machine  Liters  From        To          Tank after  Color  Salt  °C
    06:03  06:07  Jet 2     2,000  Tank A      Navy scour         800      6   700  45
    06:55         Jet 2     1,200  Navy scour  drain

    """
}

test "a tank's sheet has every machine's lines for it" with scenarios {
  expect printed("--sheet 'Tank A' -", save_then_draw) == """
    TRANSFERS FOR Tank A, IN ORDER
    Time   Until  Machine  Liters  From         To          Tank after  Color   Salt    °C
    06:30  06:34  Jet 1     2,000  White rinse  Tank A           2,000
    06:34  06:38  Jet 2     2,000  Tank A       Navy scour           0      3  453.3  31.6

    """
}

test "a day without machines has tank sheets, with its usual columns" with scenarios {
  expect printed("--sheet ٹینک -", every_field).replace("\u{200e}", "|") == """
    TRANSFERS FOR |ٹینک|, IN ORDER
    Time   Liters  From  To    Tank after  Color  Salt  °C
    06:00     500  |ٹینک|  Wash         100   0.75   350  50

    """
}

test "a sheet is only for a machine or a tank" with scenarios {
  name = each("Rinse", "drain", "Jet")
  expect outcome("--sheet {name} day.json", one_bath) == CommandResult {
    exit_code: 2,
    stderr: "rinse: --sheet: the day has no machine or tank named {name}\n",
  }

  expect outcome("--sheet '' day.json", one_bath).exit_code == 2
  expect outcome("--sheet Jet -", "").exit_code == 1
}
