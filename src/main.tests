import server/scenarios { CommandResult, run_command }

const one_bath = """
  \{"fresh": \{"color": 0, "salt": 300, "temp": 25}, "tanks": [],
   "baths": [\{"name": "Rinse", "start": "06:00", "end": "06:20", "liters": 1000,
              "max_color": 5, "max_salt": 500,
              "leaves": \{"liters": 800, "color": 2, "salt": 350, "temp": 25}}]}
  """

const every_field = """
  \{"fresh": \{"color": 0, "salt": 300, "temp": 25},
   "tanks": [\{"name": "ٹینک", "capacity": 900,
              "holds": \{"liters": 600, "color": 1.5, "salt": 400, "temp": 75}}],
   "baths": [\{"name": "Wash", "start": "06:00", "end": "06:20", "liters": 1000,
              "max_color": 5, "max_salt": 500, "heat_to": 60, "max_temp": 50,
              "leaves": \{"liters": 800, "color": 2, "salt": 350, "temp": 55}}]}
  """

fn with_tool(scene: fn()) {
  files: [(Str, [u8])] = [("day.json", one_bath)]
  scenarios.run(main, autostart: false, files: files, scene)
}

test "a day is read from a file or from standard input" with scenarios {
  with_tool(() => {
    result = run_command("day.json")
    expect result.exit_code == 0 and result.stderr == ""
    expect result.stdout.contains("\n06:20     800  Rinse        drain\n")
    expect result.stdout.ends_with("1,000 fresh = 800 drained + 200 carried off + 0 still stored\n")
    expect run_command("-", input: one_bath) == result
  })
}

// A thorough run damages this input, to look for a file that crashes the planner.
test "a day that has every field is planned" with scenarios {
  with_tool(() => {
    expect run_command("-", input: every_field).stdout.contains(
      "500 fresh + 600 stored at the start = 800 drained + 200 carried off + 100 still stored\n"
    )
  })
}

test "each mistake has its message and exit code, and prints no instructions" with scenarios {
  with_tool(() => {
    expect run_command("-", input: one_bath.replace("800", "1001")) == CommandResult {
      exit_code: 1,
      stderr: "rinse: bath \"Rinse\": it leaves more water than it takes\n",
    }

    expect run_command("-", input: "").exit_code == 1
    expect run_command("none")
      == CommandResult { exit_code: 2, stderr: "rinse: \"none\": no such file or folder\n" }
    expect run_command("").exit_code == 2
    expect run_command("--help").stdout.contains("usage")
  })
}

test "a day without machines has tank sheets, with its usual columns" with scenarios {
  with_tool(() => {
    result = run_command("--sheet ٹینک -", input: every_field)
    expect result.exit_code == 0 and result.stderr == ""
    expect result.stdout.replace("\u{200e}", "|") == """
      TRANSFERS FOR |ٹینک|, IN ORDER
      Time   Liters  From  To    Tank after  Color  Salt  °C
      06:00     500  |ٹینک|  Wash         100   0.75   350  50

      """
  })
}

test "a sheet is only for a machine or a tank" with scenarios {
  with_tool(() => {
    name = each("Rinse", "drain", "Jet")
    expect run_command("--sheet {name} day.json") == CommandResult {
      exit_code: 2,
      stderr: "rinse: --sheet: the day has no machine or tank named {name}\n",
    }

    expect run_command("--sheet '' day.json").exit_code == 2
    expect run_command("--sheet Jet -", input: "").exit_code == 1
  })
}

fn printed(arguments: Str, day: Str) -> Text {
  var page = ""
  with_tool(() => {
    result = run_command(arguments, input: day)
    expect result.exit_code == 0 and result.stderr == ""
    page = result.stdout
  })

  page
}

const separate_pipes = """
  \{"fresh": \{"color": 1, "salt": 400, "temp": 25},
   "tanks": [
    \{"name": "Tank A", "capacity": 5000},
    \{"name": "Tank B", "capacity": 5000}],
   "machines": [
    \{"name": "Jet 1", "fill_minutes": 0, "empty_minutes": 0, "saves_to": ["Tank B"]},
    \{"name": "Jet 2", "fill_minutes": 0, "empty_minutes": 0, "draws_from": ["Tank A"],
     "saves_to": []},
    \{"name": "Jet 3", "fill_minutes": 0, "empty_minutes": 0, "draws_from": ["Tank B"]}],
   "baths": [
    \{"name": "White rinse", "machine": "Jet 1", "start": "06:00", "end": "06:15",
     "liters": 3000, "max_color": 5, "max_salt": 600,
     "leaves": \{"liters": 3000, "color": 4, "salt": 480, "temp": 35}},
    \{"name": "Navy scour", "machine": "Jet 2", "start": "06:30", "end": "06:50",
     "liters": 2000, "max_color": 150, "max_salt": 3000, "heat_to": 90,
     "leaves": \{"liters": 1200, "color": 100, "salt": 2000, "temp": 80}},
    \{"name": "Red rinse", "machine": "Jet 3", "start": "07:00", "end": "07:15", "liters": 1500,
     "max_color": 300, "max_salt": 4000,
     "leaves": \{"liters": 1500, "color": 900, "salt": 14000, "temp": 38}}]}
  """

test "water only goes where it's piped" with scenarios {
  expect printed("-", separate_pipes) == """
    TRANSFERS, IN ORDER
    Time   Until  Machine  Liters  From         To           Tank after  Color  Salt  °C
    06:00         Jet 1     3,000  fresh water  White rinse                  1   400  25
    06:15         Jet 1     1,500  White rinse  Tank B            1,500
    06:15         Jet 1     1,500  White rinse  drain
    06:30         Jet 2     2,000  fresh water  Navy scour                   1   400  25
    06:50         Jet 2     1,200  Navy scour   drain
    07:00         Jet 3     1,500  Tank B       Red rinse             0      4   480  35
    07:15         Jet 3     1,500  Red rinse    drain

    SAVINGS
                     Without reuse  With this plan  Saved
    Fresh water (L)          6,500           5,000  1,500  23.1%
    Heating (kWh)            151.2           151.2    0.0   0.0%

    WATER BALANCE (L)
    5,000 fresh = 4,200 drained + 800 carried off + 0 still stored

    """
}

const one_slow_pump = """
  \{"fresh": \{"color": 1, "salt": 400, "temp": 25},
   "tanks": [
    \{"name": "Tank A", "capacity": 5000, "flow": 400}],
   "machines": [
    \{"name": "Jet 1", "fill_minutes": 10, "empty_minutes": 5}],
   "baths": [
    \{"name": "Hot wash", "machine": "Jet 1", "start": "06:00", "end": "06:30", "liters": 3000,
     "max_color": 40, "max_salt": 2000, "heat_to": 80,
     "leaves": \{"liters": 3000, "color": 30, "salt": 1400, "temp": 70}},
    \{"name": "Navy scour", "machine": "Jet 1", "start": "06:35", "end": "07:20",
     "liters": 2500, "max_color": 150, "max_salt": 3000, "heat_to": 90,
     "leaves": \{"liters": 1500, "color": 350, "salt": 4000, "temp": 80}}]}
  """

test "fresh water and the drain cover what can't be pumped in time" with scenarios {
  expect printed("-", one_slow_pump) == """
    TRANSFERS, IN ORDER
    Time   Until  Machine  Liters  From         To          Tank after  Color  Salt  °C
    06:00         Jet 1     3,000  fresh water  Hot wash                    1   400  25
    06:30  06:35  Jet 1     2,000  Hot wash     Tank A           2,000
    06:35         Jet 1     1,000  Hot wash     drain
    06:35         Jet 1       500  fresh water  Navy scour
    06:35  06:40  Jet 1     2,000  Tank A       Navy scour           0   24.2  1200  61
    07:20         Jet 1     1,500  Navy scour   drain

    SAVINGS
                     Without reuse  With this plan  Saved
    Fresh water (L)          5,500           3,500  2,000  36.4%
    Heating (kWh)            380.8           276.2  104.6  27.5%

    WATER BALANCE (L)
    3,500 fresh = 2,500 drained + 1,000 carried off + 0 still stored

    """
}

const save_then_draw = """
  \{"fresh": \{"color": 1, "salt": 400, "temp": 25},
   "tanks": [
    \{"name": "Tank A", "capacity": 5000, "flow": 500}],
   "machines": [
    \{"name": "Jet 1", "fill_minutes": 5, "empty_minutes": 10},
    \{"name": "Jet 2", "fill_minutes": 7, "empty_minutes": 5}],
   "baths": [
    \{"name": "White rinse", "machine": "Jet 1", "start": "06:10", "end": "06:30",
     "liters": 3000, "max_color": 5, "max_salt": 600,
     "leaves": \{"liters": 3000, "color": 4, "salt": 480, "temp": 35}},
    \{"name": "Navy scour", "machine": "Jet 2", "start": "06:31", "end": "07:20",
     "liters": 3000, "max_color": 150, "max_salt": 3000, "heat_to": 90,
     "leaves": \{"liters": 2000, "color": 350, "salt": 4000, "temp": 80}}]}
  """

test "a save is cut short to leave time for the draw" with scenarios {
  expect printed("-", save_then_draw) == """
    TRANSFERS, IN ORDER
    Time   Until  Machine  Liters  From         To           Tank after  Color   Salt    °C
    06:10         Jet 1     3,000  fresh water  White rinse                  1    400    25
    06:30  06:34  Jet 1     2,000  White rinse  Tank A            2,000
    06:31         Jet 2     1,000  fresh water  Navy scour
    06:34         Jet 1     1,000  White rinse  drain
    06:34  06:38  Jet 2     2,000  Tank A       Navy scour            0      3  453.3  31.6
    07:20         Jet 2     2,000  Navy scour   drain

    SAVINGS
                     Without reuse  With this plan  Saved
    Fresh water (L)          6,000           4,000  2,000  33.3%
    Heating (kWh)            226.7           203.5   23.2  10.2%

    WATER BALANCE (L)
    4,000 fresh = 3,000 drained + 1,000 carried off + 0 still stored

    """
}

const shared_tank = """
  \{"fresh": \{"color": 1, "salt": 400, "temp": 25},
   "tanks": [
    \{"name": "Tank A", "capacity": 5000, "flow": 500,
     "holds": \{"liters": 4000, "color": 6, "salt": 700, "temp": 45}}],
   "machines": [
    \{"name": "Jet 1", "fill_minutes": 3, "empty_minutes": 5},
    \{"name": "Jet 2", "fill_minutes": 6, "empty_minutes": 5}],
   "baths": [
    \{"name": "Red scour", "machine": "Jet 1", "start": "06:00", "end": "06:45", "liters": 1200,
     "max_color": 150, "max_salt": 3000, "heat_to": 90,
     "leaves": \{"liters": 700, "color": 350, "salt": 4000, "temp": 80}},
    \{"name": "Navy scour", "machine": "Jet 2", "start": "06:01", "end": "06:55",
     "liters": 2000, "max_color": 150, "max_salt": 3000, "heat_to": 90,
     "leaves": \{"liters": 1200, "color": 350, "salt": 4000, "temp": 80}}]}
  """

test "a bath waits its turn at a tank" with scenarios {
  expect printed("-", shared_tank) == """
    TRANSFERS, IN ORDER
    Time   Until  Machine  Liters  From        To          Tank after  Color  Salt  °C
    06:00  06:03  Jet 1     1,200  Tank A      Red scour        2,800      6   700  45
    06:03  06:07  Jet 2     2,000  Tank A      Navy scour         800      6   700  45
    06:45         Jet 1       700  Red scour   drain
    06:55         Jet 2     1,200  Navy scour  drain

    SAVINGS
                     Without reuse  With this plan  Saved
    Fresh water (L)          3,200               0  3,200  100.0%
    Heating (kWh)            241.9           167.4   74.5   30.8%

    WATER BALANCE (L)
    0 fresh + 4,000 stored at the start = 1,900 drained + 1,300 carried off + 800 still stored
    Tank A is left with 800 L: color 6, salt 700, 45 °C

    """
}

const two_tanks = """
  \{"fresh": \{"color": 1, "salt": 400, "temp": 25},
   "tanks": [
    \{"name": "Tank A", "capacity": 1000, "flow": 500,
     "holds": \{"liters": 1000, "color": 20, "salt": 900, "temp": 40}},
    \{"name": "Tank B", "capacity": 1000, "flow": 250,
     "holds": \{"liters": 1000, "color": 2, "salt": 500, "temp": 31}}],
   "machines": [
    \{"name": "Jet 1", "fill_minutes": 6, "empty_minutes": 5}],
   "baths": [
    \{"name": "Grey wash", "machine": "Jet 1", "start": "06:00", "end": "06:20", "liters": 3000,
     "max_color": 10, "max_salt": 1000, "heat_to": 60,
     "leaves": \{"liters": 2900, "color": 70, "salt": 1500, "temp": 57}}]}
  """

test "a fill keeps its order, one tank at a time" with scenarios {
  expect printed("-", two_tanks) == """
    TRANSFERS, IN ORDER
    Time   Until  Machine  Liters  From         To         Tank after  Color  Salt  °C
    06:00         Jet 1     1,000  fresh water  Grey wash
    06:00  06:04  Jet 1     1,000  Tank B       Grey wash           0
    06:04  06:06  Jet 1     1,000  Tank A       Grey wash           0  7.667   600  32
    06:20         Jet 1     2,900  Grey wash    drain

    SAVINGS
                     Without reuse  With this plan  Saved
    Fresh water (L)          3,000           1,000  2,000  66.7%
    Heating (kWh)            122.1            97.7   24.4  20.0%

    WATER BALANCE (L)
    1,000 fresh + 2,000 stored at the start = 2,900 drained + 100 carried off + 0 still stored

    """
}

test "a machine's sheet is titled as the file spells it" with scenarios {
  expect printed("--sheet 'jet 2' -", shared_tank) == """
    TRANSFERS FOR Jet 2, IN ORDER
    Time   Until  Machine  Liters  From        To          Tank after  Color  Salt  °C
    06:03  06:07  Jet 2     2,000  Tank A      Navy scour         800      6   700  45
    06:55         Jet 2     1,200  Navy scour  drain

    """
}

test "a tank's sheet has every machine's lines for it" with scenarios {
  expect printed("--sheet 'Tank A' -", save_then_draw) == """
    TRANSFERS FOR Tank A, IN ORDER
    Time   Until  Machine  Liters  From         To          Tank after  Color   Salt    °C
    06:30  06:34  Jet 1     2,000  White rinse  Tank A           2,000
    06:34  06:38  Jet 2     2,000  Tank A       Navy scour           0      3  453.3  31.6

    """
}

test "a bath can't start while its machine may still be emptying" with scenarios {
  with_tool(() => {
    expect run_command("-", input: one_slow_pump.replace("06:35", "06:34")) == CommandResult {
      exit_code: 1,
      stderr: "rinse: bath \"Navy scour\": it starts before 06:35, "
        + "when \"Jet 1\" has emptied \"Hot wash\"\n",
    }
  })
}

const fifty_liter_steps = """
  \{"fresh": \{"color": 1, "salt": 400, "temp": 25},
   "tanks": [
    \{"name": "Tank A", "capacity": 5000, "step": 50}],
   "baths": [
    \{"name": "Hot wash", "start": "06:00", "end": "06:20", "liters": 3000,
     "max_color": 5, "max_salt": 600,
     "leaves": \{"liters": 3000, "color": 26, "salt": 900, "temp": 70}},
    \{"name": "Sky blue dye", "start": "07:00", "end": "08:30", "liters": 2400,
     "max_color": 10, "max_salt": 1500, "heat_to": 60,
     "leaves": \{"liters": 2400, "color": 900, "salt": 30000, "temp": 55}}]}
  """

test "a save is the whole steps that a later bath can stand" with scenarios {
  expect printed("-", fifty_liter_steps) == """
    TRANSFERS, IN ORDER
    Time   Liters  From          To            Tank after  Color  Salt    °C
    06:00   3,000  fresh water   Hot wash                      1   400    25
    06:20     850  Hot wash      Tank A               850
    06:20   2,150  Hot wash      drain
    07:00   1,550  fresh water   Sky blue dye
    07:00     850  Tank A        Sky blue dye           0  9.855   577  40.9
    08:30   2,400  Sky blue dye  drain

    SAVINGS
                     Without reuse  With this plan  Saved
    Fresh water (L)          5,400           4,550    850  15.7%
    Heating (kWh)             97.7            53.2   44.5  45.5%

    WATER BALANCE (L)
    4,550 fresh = 4,550 drained + 0 carried off + 0 still stored

    """
}

const odd_start = """
  \{"fresh": \{"color": 1, "salt": 400, "temp": 25},
   "tanks": [
    \{"name": "Tank A", "capacity": 5000, "step": 50,
     "holds": \{"liters": 1230, "color": 4, "salt": 480, "temp": 35}}],
   "baths": [
    \{"name": "Navy scour", "start": "07:00", "end": "07:50", "liters": 3000,
     "max_color": 150, "max_salt": 3000, "heat_to": 90,
     "leaves": \{"liters": 2000, "color": 350, "salt": 4000, "temp": 80}}]}
  """

test "a draw takes the dregs too" with scenarios {
  expect printed("-", odd_start) == """
    TRANSFERS, IN ORDER
    Time   Liters  From         To          Tank after  Color   Salt    °C
    07:00   1,770  fresh water  Navy scour
    07:00   1,230  Tank A       Navy scour           0   2.23  432.8  29.1
    07:50   2,000  Navy scour   drain

    SAVINGS
                     Without reuse  With this plan  Saved
    Fresh water (L)          3,000           1,770  1,230  41.0%
    Heating (kWh)            226.7           212.4   14.3   6.3%

    WATER BALANCE (L)
    1,770 fresh + 1,230 stored at the start = 2,000 drained + 1,000 carried off + 0 still stored

    """
}

const tinted_start = """
  \{"fresh": \{"color": 1, "salt": 400, "temp": 25},
   "tanks": [
    \{"name": "Tank A", "capacity": 5000, "step": 50,
     "holds": \{"liters": 1230, "color": 31, "salt": 700, "temp": 45}}],
   "baths": [
    \{"name": "Red rinse", "start": "06:00", "end": "06:15", "liters": 2000,
     "max_color": 10.3, "max_salt": 1000,
     "leaves": \{"liters": 2000, "color": 60, "salt": 900, "temp": 40}}]}
  """

test "a draw that stops at a limit is whole steps" with scenarios {
  expect printed("-", tinted_start) == """
    TRANSFERS, IN ORDER
    Time   Liters  From         To         Tank after  Color  Salt  °C
    06:00   1,400  fresh water  Red rinse
    06:00     600  Tank A       Red rinse         630     10   490  31
    06:15   2,000  Red rinse    drain

    SAVINGS
                     Without reuse  With this plan  Saved
    Fresh water (L)          2,000           1,400    600  30.0%
    Heating (kWh)              0.0             0.0    0.0      -

    WATER BALANCE (L)
    1,400 fresh + 1,230 stored at the start = 2,000 drained + 0 carried off + 630 still stored
    Tank A is left with 630 L: color 31, salt 700, 45 °C

    """
}

const pump_with_steps = """
  \{"fresh": \{"color": 1, "salt": 400, "temp": 25},
   "tanks": [
    \{"name": "Tank A", "capacity": 5000, "flow": 330, "step": 100}],
   "machines": [
    \{"name": "Jet 1", "fill_minutes": 5, "empty_minutes": 10},
    \{"name": "Jet 2", "fill_minutes": 4, "empty_minutes": 5}],
   "baths": [
    \{"name": "White rinse", "machine": "Jet 1", "start": "06:00", "end": "06:20", "liters": 3000,
     "max_color": 1, "max_salt": 400,
     "leaves": \{"liters": 3000, "color": 4, "salt": 480, "temp": 35}},
    \{"name": "Navy scour", "machine": "Jet 2", "start": "07:00", "end": "07:50", "liters": 3000,
     "max_color": 150, "max_salt": 3000, "heat_to": 90,
     "leaves": \{"liters": 2000, "color": 350, "salt": 4000, "temp": 80}}]}
  """

test "a pump moves the whole steps that it has time for" with scenarios {
  expect printed("-", pump_with_steps) == """
    TRANSFERS, IN ORDER
    Time   Until  Machine  Liters  From         To           Tank after  Color   Salt    °C
    06:00         Jet 1     3,000  fresh water  White rinse                  1    400    25
    06:20  06:24  Jet 1     1,300  White rinse  Tank A            1,300
    06:24         Jet 1     1,700  White rinse  drain
    07:00         Jet 2     1,700  fresh water  Navy scour
    07:00  07:04  Jet 2     1,300  Tank A       Navy scour            0    2.3  434.6  29.3
    07:50         Jet 2     2,000  Navy scour   drain

    SAVINGS
                     Without reuse  With this plan  Saved
    Fresh water (L)          6,000           4,700  1,300  21.7%
    Heating (kWh)            226.7           211.6   15.1   6.7%

    WATER BALANCE (L)
    4,700 fresh = 3,700 drained + 1,000 carried off + 0 still stored

    """
}

const one_tank_with_steps = """
  \{"fresh": \{"color": 1, "salt": 400, "temp": 25},
   "tanks": [
    \{"name": "Tank A", "capacity": 1200, "step": 500},
    \{"name": "Tank B", "capacity": 640}],
   "baths": [
    \{"name": "White rinse", "start": "06:00", "end": "06:20", "liters": 3000,
     "max_color": 1, "max_salt": 400,
     "leaves": \{"liters": 3000, "color": 4, "salt": 480, "temp": 35}},
    \{"name": "Navy scour", "start": "07:00", "end": "07:50", "liters": 3000,
     "max_color": 150, "max_salt": 3000, "heat_to": 90,
     "leaves": \{"liters": 2000, "color": 350, "salt": 4000, "temp": 80}}]}
  """

test "each tank has its own step, or none" with scenarios {
  expect printed("-", one_tank_with_steps) == """
    TRANSFERS, IN ORDER
    Time   Liters  From         To           Tank after  Color   Salt    °C
    06:00   3,000  fresh water  White rinse                  1    400    25
    06:20   1,000  White rinse  Tank A            1,000
    06:20     640  White rinse  Tank B              640
    06:20   1,360  White rinse  drain
    07:00   1,360  fresh water  Navy scour
    07:00   1,000  Tank A       Navy scour            0
    07:00     640  Tank B       Navy scour            0   2.64  443.7  30.4
    07:50   2,000  Navy scour   drain

    SAVINGS
                     Without reuse  With this plan  Saved
    Fresh water (L)          6,000           4,360  1,640  27.3%
    Heating (kWh)            226.7           207.7   19.0   8.4%

    WATER BALANCE (L)
    4,360 fresh = 3,360 drained + 1,000 carried off + 0 still stored

    """
}

const dark_start = """
  \{"fresh": \{"color": 1, "salt": 400, "temp": 25},
   "tanks": [
    \{"name": "Tank A", "capacity": 5000, "step": 50,
     "holds": \{"liters": 1230, "color": 2500, "salt": 50000, "temp": 30}}],
   "baths": [
    \{"name": "White rinse", "start": "06:00", "end": "06:20", "liters": 3000,
     "max_color": 1, "max_salt": 400,
     "leaves": \{"liters": 3000, "color": 4, "salt": 480, "temp": 35}},
    \{"name": "Pink rinse", "start": "07:00", "end": "07:15", "liters": 2000,
     "max_color": 4, "max_salt": 600,
     "leaves": \{"liters": 2000, "color": 40, "salt": 700, "temp": 35}}]}
  """

test "draining takes the dregs too" with scenarios {
  expect printed("-", dark_start) == """
    TRANSFERS, IN ORDER
    Time   Liters  From         To           Tank after  Color  Salt  °C
    06:00   3,000  fresh water  White rinse                  1   400  25
    06:20   1,230  Tank A       drain                 0
    06:20   2,000  White rinse  Tank A            2,000
    06:20   1,000  White rinse  drain
    07:00   2,000  Tank A       Pink rinse            0      4   480  35
    07:15   2,000  Pink rinse   drain

    SAVINGS
                     Without reuse  With this plan  Saved
    Fresh water (L)          5,000           3,000  2,000  40.0%
    Heating (kWh)              0.0             0.0    0.0      -

    WATER BALANCE (L)
    3,000 fresh + 1,230 stored at the start = 4,230 drained + 0 carried off + 0 still stored

    """
}

const oversized_step = """
  \{"fresh": \{"color": 1, "salt": 400, "temp": 25},
   "tanks": [
    \{"name": "Tank A", "capacity": 800, "step": 1000}],
   "baths": [
    \{"name": "White rinse", "start": "06:00", "end": "06:20", "liters": 3000,
     "max_color": 1, "max_salt": 400,
     "leaves": \{"liters": 3000, "color": 4, "salt": 480, "temp": 35}},
    \{"name": "Navy scour", "start": "07:00", "end": "07:50", "liters": 3000,
     "max_color": 150, "max_salt": 3000, "heat_to": 90,
     "leaves": \{"liters": 2000, "color": 350, "salt": 4000, "temp": 80}}]}
  """

test "nothing is saved in a tank that's smaller than its step" with scenarios {
  expect printed("-", oversized_step) == """
    TRANSFERS, IN ORDER
    Time   Liters  From         To           Tank after  Color  Salt  °C
    06:00   3,000  fresh water  White rinse                  1   400  25
    06:20   3,000  White rinse  drain
    07:00   3,000  fresh water  Navy scour                   1   400  25
    07:50   2,000  Navy scour   drain

    SAVINGS
                     Without reuse  With this plan  Saved
    Fresh water (L)          6,000           6,000      0  0.0%
    Heating (kWh)            226.7           226.7    0.0  0.0%

    WATER BALANCE (L)
    6,000 fresh = 5,000 drained + 1,000 carried off + 0 still stored

    """
}

test "a step of 0 is refused" with scenarios {
  with_tool(() => {
    day = fifty_liter_steps.replace(`"step": 50`, `"step": 0`)
    expect run_command("-", input: day) == CommandResult {
      exit_code: 1,
      stderr: "rinse: \"tanks[0].step\": must be 1 to 1000000000\n",
    }
  })
}

const scalding_tank = """
  \{"fresh": \{"color": 1, "salt": 400, "temp": 25},
   "tanks": [
    \{"name": "Hot", "capacity": 1000, "step": 1000,
     "holds": \{"liters": 1000, "color": 1, "salt": 400, "temp": 90}},
    \{"name": "Cold", "capacity": 2000, "step": 1000,
     "holds": \{"liters": 2000, "color": 12, "salt": 400, "temp": 15}}],
   "baths": [
    \{"name": "Red dye", "start": "07:00", "end": "08:00", "liters": 3000, "max_color": 9,
     "max_salt": 1000, "heat_to": 40,
     "leaves": \{"liters": 3000, "color": 3000, "salt": 45000, "temp": 40}}]}
  """

test "a bath isn't given scalding water ahead of the cold that would temper it" with scenarios {
  expect printed("-", scalding_tank) == """
    TRANSFERS, IN ORDER
    Time   Liters  From         To       Tank after  Color  Salt    °C
    07:00   1,000  fresh water  Red dye
    07:00   2,000  Cold         Red dye           0  8.334   400  18.3
    08:00   3,000  Red dye      drain

    SAVINGS
                     Without reuse  With this plan  Saved
    Fresh water (L)          3,000           1,000  2,000   66.7%
    Heating (kWh)             52.3            75.6  -23.3  -44.6%

    WATER BALANCE (L)
    1,000 fresh + 3,000 stored at the start = 3,000 drained + 0 carried off + 1,000 still stored
    Hot is left with 1,000 L: color 1, salt 400, 90 °C

    """
}

const cold_then_hot = """
  \{"fresh": \{"color": 1, "salt": 400, "temp": 25},
   "tanks": [
    \{"name": "Cold", "capacity": 2000,
     "holds": \{"liters": 2000, "color": 12, "salt": 400, "temp": 15}},
    \{"name": "Hot", "capacity": 1000,
     "holds": \{"liters": 1000, "color": 1, "salt": 400, "temp": 90}}],
   "baths": [
    \{"name": "Red dye", "start": "07:00", "end": "08:00", "liters": 4000, "max_color": 9,
     "max_salt": 1000, "heat_to": 40,
     "leaves": \{"liters": 4000, "color": 3000, "salt": 45000, "temp": 40}}]}
  """

test "tanks that are each beyond a bath's limits are blended, if every line is within them"
    with scenarios {
  expect printed("-", cold_then_hot) == """
    TRANSFERS, IN ORDER
    Time   Liters  From         To       Tank after  Color  Salt    °C
    07:00   1,000  fresh water  Red dye
    07:00   2,000  Cold         Red dye           0
    07:00   1,000  Hot          Red dye           0    6.5   400  36.2
    08:00   4,000  Red dye      drain

    SAVINGS
                     Without reuse  With this plan  Saved
    Fresh water (L)          4,000           1,000  3,000  75.0%
    Heating (kWh)             69.8            17.4   52.4  75.1%

    WATER BALANCE (L)
    1,000 fresh + 3,000 stored at the start = 4,000 drained + 0 carried off + 0 still stored

    """
}

// Half an hour's bath that has to be run on fresh water.
fn delicate_bath(name: Str, hour: Int, liters: Int, color: Int, salt: Int) -> Text {
  """
    \{"name": "{name}", "start": "{hour}:00", "end": "{hour}:30", "liters": {liters},
     "max_color": 1, "max_salt": 400,
     "leaves": \{"liters": {liters}, "color": {color}, "salt": {salt}, "temp": 30}},
    """
}

fn three_rinses_and_a_little_dye() -> Text {
  var lots = ""
  for lot in 0..3 {
    lots.add(delicate_bath("Rinse {lot}", 6 + 2 * lot, 3000, 4, 480))
    for jet in 0..3 {
      lots.add(delicate_bath("Dye {lot}.{jet}", 7 + 2 * lot, 1000, 3000, 45000))
    }
  }

  """
    \{"fresh": \{"color": 1, "salt": 400, "temp": 25},
     "tanks": [
      \{"name": "T", "capacity": 9000,
       "holds": \{"liters": 50, "color": 3000, "salt": 45000, "temp": 30}}],
     "baths": [{lots}
      \{"name": "Scour", "start": "20:00", "end": "20:30", "liters": 9000,
       "max_color": 5, "max_salt": 600,
       "leaves": \{"liters": 9000, "color": 350, "salt": 4000, "temp": 30}}]}
    """
}

test "a little spent dye is drained ahead of the first clean rinse" with scenarios {
  expect printed("-", three_rinses_and_a_little_dye()) == """
    TRANSFERS, IN ORDER
    Time   Liters  From         To       Tank after  Color  Salt  °C
    06:00   3,000  fresh water  Rinse 0                  1   400  25
    06:30      50  T            drain             0
    06:30   3,000  Rinse 0      T             3,000
    07:00   1,000  fresh water  Dye 0.0                  1   400  25
    07:00   1,000  fresh water  Dye 0.1                  1   400  25
    07:00   1,000  fresh water  Dye 0.2                  1   400  25
    07:30   1,000  Dye 0.0      drain
    07:30   1,000  Dye 0.1      drain
    07:30   1,000  Dye 0.2      drain
    08:00   3,000  fresh water  Rinse 1                  1   400  25
    08:30   3,000  Rinse 1      T             6,000
    09:00   1,000  fresh water  Dye 1.0                  1   400  25
    09:00   1,000  fresh water  Dye 1.1                  1   400  25
    09:00   1,000  fresh water  Dye 1.2                  1   400  25
    09:30   1,000  Dye 1.0      drain
    09:30   1,000  Dye 1.1      drain
    09:30   1,000  Dye 1.2      drain
    10:00   3,000  fresh water  Rinse 2                  1   400  25
    10:30   3,000  Rinse 2      T             9,000
    11:00   1,000  fresh water  Dye 2.0                  1   400  25
    11:00   1,000  fresh water  Dye 2.1                  1   400  25
    11:00   1,000  fresh water  Dye 2.2                  1   400  25
    11:30   1,000  Dye 2.0      drain
    11:30   1,000  Dye 2.1      drain
    11:30   1,000  Dye 2.2      drain
    20:00   9,000  T            Scour             0      4   480  30
    20:30   9,000  Scour        drain

    SAVINGS
                     Without reuse  With this plan  Saved
    Fresh water (L)         27,000          18,000  9,000  33.3%
    Heating (kWh)              0.0             0.0    0.0      -

    WATER BALANCE (L)
    18,000 fresh + 50 stored at the start = 18,050 drained + 0 carried off + 0 still stored

    """
}

const two_coarse_meters = """
  \{"fresh": \{"color": 1, "salt": 400, "temp": 25},
   "tanks": [
    \{"name": "A", "capacity": 5000, "step": 1000,
     "holds": \{"liters": 1230, "color": 4, "salt": 480, "temp": 30}},
    \{"name": "B", "capacity": 5000, "step": 1000,
     "holds": \{"liters": 1230, "color": 4, "salt": 480, "temp": 30}},
    \{"name": "C", "capacity": 5000, "step": 50,
     "holds": \{"liters": 3000, "color": 4, "salt": 480, "temp": 30}}],
   "baths": [
    \{"name": "Scour", "start": "07:00", "end": "07:50", "liters": 1200, "max_color": 150,
     "max_salt": 3000,
     "leaves": \{"liters": 1200, "color": 900, "salt": 30000, "temp": 50}}]}
  """

test "tanks whose steps don't suit a bath don't keep it from one that does" with scenarios {
  expect printed("-", two_coarse_meters) == """
    TRANSFERS, IN ORDER
    Time   Liters  From   To     Tank after  Color  Salt  °C
    07:00   1,200  C      Scour       1,800      4   480  30
    07:50   1,200  Scour  drain

    SAVINGS
                     Without reuse  With this plan  Saved
    Fresh water (L)          1,200               0  1,200  100.0%
    Heating (kWh)              0.0             0.0    0.0       -

    WATER BALANCE (L)
    0 fresh + 5,460 stored at the start = 1,200 drained + 0 carried off + 4,260 still stored
    A is left with 1,230 L: color 4, salt 480, 30 °C
    B is left with 1,230 L: color 4, salt 480, 30 °C
    C is left with 1,800 L: color 4, salt 480, 30 °C

    """
}

const two_salty_tanks = """
  \{"fresh": \{"color": 1, "salt": 900, "temp": 25},
   "tanks": [
    \{"name": "A", "capacity": 3000, "flow": 800,
     "holds": \{"liters": 3000, "color": 1, "salt": 3000, "temp": 25}},
    \{"name": "B", "capacity": 3000, "flow": 800,
     "holds": \{"liters": 3000, "color": 2, "salt": 2900, "temp": 25}},
    \{"name": "C", "capacity": 3000, "flow": 800,
     "holds": \{"liters": 1500, "color": 12, "salt": 100, "temp": 25}}],
   "machines": [
    \{"name": "Jet", "fill_minutes": 2, "empty_minutes": 5}],
   "baths": [
    \{"name": "Rinse", "machine": "Jet", "start": "07:00", "end": "07:20", "liters": 3000,
     "max_color": 8, "max_salt": 900,
     "leaves": \{"liters": 3000, "color": 300, "salt": 3000, "temp": 30}}]}
  """

test "salty tanks don't keep a bath from a sweet one" with scenarios {
  expect printed("-", two_salty_tanks) == """
    TRANSFERS, IN ORDER
    Time   Until  Machine  Liters  From         To     Tank after  Color  Salt  °C
    07:00         Jet       1,500  fresh water  Rinse
    07:00  07:02  Jet       1,500  C            Rinse           0    6.5   500  25
    07:20         Jet       3,000  Rinse        drain

    SAVINGS
                     Without reuse  With this plan  Saved
    Fresh water (L)          3,000           1,500  1,500  50.0%
    Heating (kWh)              0.0             0.0    0.0      -

    WATER BALANCE (L)
    1,500 fresh + 7,500 stored at the start = 3,000 drained + 0 carried off + 6,000 still stored
    A is left with 3,000 L: color 1, salt 3000, 25 °C
    B is left with 3,000 L: color 2, salt 2900, 25 °C

    """
}

const huge_steps = """
  \{"fresh": \{"color": 1, "salt": 400, "temp": 25},
   "tanks": [
    \{"name": "T", "capacity": 1000000000, "step": 100000000,
     "holds": \{"liters": 1000000000, "color": 200, "salt": 480, "temp": 30}}],
   "baths": [
    \{"name": "a", "start": "06:00", "end": "06:20", "liters": 500000000, "max_color": 1,
     "max_salt": 400,
     "leaves": \{"liters": 500000000, "color": 4, "salt": 480, "temp": 30}},
    \{"name": "b", "start": "06:40", "end": "07:30", "liters": 500000000, "max_color": 5,
     "max_salt": 3000,
     "leaves": \{"liters": 500000000, "color": 900, "salt": 30000, "temp": 50}}]}
  """

test "a tank of a billion liters is drained in its steps" with scenarios {
  expect printed("-", huge_steps) == """
    TRANSFERS, IN ORDER
    Time          Liters  From         To      Tank after  Color  Salt  °C
    06:00    500,000,000  fresh water  a                       1   400  25
    06:20  1,000,000,000  T            drain            0
    06:20    500,000,000  a            T      500,000,000
    06:40    500,000,000  T            b                0      4   480  30
    07:30    500,000,000  b            drain

    SAVINGS
                     Without reuse  With this plan        Saved
    Fresh water (L)  1,000,000,000     500,000,000  500,000,000  50.0%
    Heating (kWh)              0.0             0.0          0.0      -

    WATER BALANCE (L)
    500,000,000 fresh + 1,000,000,000 stored at the start = 1,500,000,000 drained + 0 carried off + 0 still stored

    """
}

const dregs_that_overfill = """
  \{"fresh": \{"color": 1, "salt": 400, "temp": 25},
   "tanks": [
    \{"name": "Tank A", "capacity": 5000, "step": 50,
     "holds": \{"liters": 1230, "color": 4, "salt": 480, "temp": 30}}],
   "baths": [
    \{"name": "Scour", "start": "07:00", "end": "07:50", "liters": 1200, "max_color": 150,
     "max_salt": 3000,
     "leaves": \{"liters": 1200, "color": 900, "salt": 30000, "temp": 50}}]}
  """

test "a draw stops a step sooner if the dregs would overfill its bath" with scenarios {
  expect printed("-", dregs_that_overfill) == """
    TRANSFERS, IN ORDER
    Time   Liters  From         To     Tank after  Color   Salt    °C
    07:00      50  fresh water  Scour
    07:00   1,150  Tank A       Scour          80  3.875  476.6  29.7
    07:50   1,200  Scour        drain

    SAVINGS
                     Without reuse  With this plan  Saved
    Fresh water (L)          1,200              50  1,150  95.8%
    Heating (kWh)              0.0             0.0    0.0      -

    WATER BALANCE (L)
    50 fresh + 1,230 stored at the start = 1,200 drained + 0 carried off + 80 still stored
    Tank A is left with 80 L: color 4, salt 480, 30 °C

    """
}
