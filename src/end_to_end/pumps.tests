// Machines, their pipes, and the time that pumps take.

import server/scenarios { CommandResult }
import ../main { outcome, printed }

const separate_pipes = """
  \{"fresh": \{"color": 1, "salt": 400, "temp": 25},
   "tanks": [
    \{"name": "Tank A", "capacity": 5000},
    \{"name": "Tank B", "capacity": 5000}],
   "machines": [
    \{"name": "Jet 1", "fill_minutes": 0, "empty_minutes": 0, "saves_to": ["Tank B"]},
    \{"name": "Jet 2", "fill_minutes": 0, "empty_minutes": 0, "draws_from": ["Tank A"],
     "saves_to": []},
    \{"name": "Jet 3", "fill_minutes": 0, "empty_minutes": 0, "draws_from": ["Tank B"]}],
   "baths": [
    \{"name": "White rinse", "machine": "Jet 1", "start": "06:00", "end": "06:15",
     "liters": 3000, "max_color": 5, "max_salt": 600,
     "leaves": \{"liters": 3000, "color": 4, "salt": 480, "temp": 35}},
    \{"name": "Navy scour", "machine": "Jet 2", "start": "06:30", "end": "06:50",
     "liters": 2000, "max_color": 150, "max_salt": 3000, "heat_to": 90,
     "leaves": \{"liters": 1200, "color": 100, "salt": 2000, "temp": 80}},
    \{"name": "Red rinse", "machine": "Jet 3", "start": "07:00", "end": "07:15", "liters": 1500,
     "max_color": 300, "max_salt": 4000,
     "leaves": \{"liters": 1500, "color": 900, "salt": 14000, "temp": 38}}]}
  """

test "water only goes where it's piped" with scenarios {
  expect printed("-", separate_pipes) == """
    TRANSFERS, IN ORDER
    Time   Until  Machine  Liters  From         To           Tank after  Color  Salt  °C
    06:00         Jet 1     3,000  fresh water  White rinse                  1   400  25
    06:15         Jet 1     1,500  White rinse  Tank B            1,500
    06:15         Jet 1     1,500  White rinse  drain
    06:30         Jet 2     2,000  fresh water  Navy scour                   1   400  25
    06:50         Jet 2     1,200  Navy scour   drain
    07:00         Jet 3     1,500  Tank B       Red rinse             0      4   480  35
    07:15         Jet 3     1,500  Red rinse    drain

    SAVINGS
                     Without reuse  With this plan  Saved
    Fresh water (L)          6,500           5,000  1,500  23.1%
    Heating (kWh)            151.2           151.2    0.0   0.0%

    WATER BALANCE (L)
    5,000 fresh = 4,200 drained + 800 carried off + 0 still stored

    """
}

const one_slow_pump = """
  \{"fresh": \{"color": 1, "salt": 400, "temp": 25},
   "tanks": [
    \{"name": "Tank A", "capacity": 5000, "flow": 400}],
   "machines": [
    \{"name": "Jet 1", "fill_minutes": 10, "empty_minutes": 5}],
   "baths": [
    \{"name": "Hot wash", "machine": "Jet 1", "start": "06:00", "end": "06:30", "liters": 3000,
     "max_color": 40, "max_salt": 2000, "heat_to": 80,
     "leaves": \{"liters": 3000, "color": 30, "salt": 1400, "temp": 70}},
    \{"name": "Navy scour", "machine": "Jet 1", "start": "06:35", "end": "07:20",
     "liters": 2500, "max_color": 150, "max_salt": 3000, "heat_to": 90,
     "leaves": \{"liters": 1500, "color": 350, "salt": 4000, "temp": 80}}]}
  """

test "fresh water and the drain cover what can't be pumped in time" with scenarios {
  expect printed("-", one_slow_pump) == """
    TRANSFERS, IN ORDER
    Time   Until  Machine  Liters  From         To          Tank after  Color  Salt  °C
    06:00         Jet 1     3,000  fresh water  Hot wash                    1   400  25
    06:30  06:35  Jet 1     2,000  Hot wash     Tank A           2,000
    06:35         Jet 1     1,000  Hot wash     drain
    06:35         Jet 1       500  fresh water  Navy scour
    06:35  06:40  Jet 1     2,000  Tank A       Navy scour           0   24.2  1200  61
    07:20         Jet 1     1,500  Navy scour   drain

    SAVINGS
                     Without reuse  With this plan  Saved
    Fresh water (L)          5,500           3,500  2,000  36.4%
    Heating (kWh)            380.8           276.2  104.6  27.5%

    WATER BALANCE (L)
    3,500 fresh = 2,500 drained + 1,000 carried off + 0 still stored

    """
}

test "a bath can't start while its machine may still be emptying" with scenarios {
  expect outcome("-", one_slow_pump.replace("06:35", "06:34")) == CommandResult {
    exit_code: 1,
    stderr: "rinse: bath \"Navy scour\": it starts before 06:35, "
      + "when \"Jet 1\" has emptied \"Hot wash\"\n",
  }
}

pub const save_then_draw = """
  \{"fresh": \{"color": 1, "salt": 400, "temp": 25},
   "tanks": [
    \{"name": "Tank A", "capacity": 5000, "flow": 500}],
   "machines": [
    \{"name": "Jet 1", "fill_minutes": 5, "empty_minutes": 10},
    \{"name": "Jet 2", "fill_minutes": 7, "empty_minutes": 5}],
   "baths": [
    \{"name": "White rinse", "machine": "Jet 1", "start": "06:10", "end": "06:30",
     "liters": 3000, "max_color": 5, "max_salt": 600,
     "leaves": \{"liters": 3000, "color": 4, "salt": 480, "temp": 35}},
    \{"name": "Navy scour", "machine": "Jet 2", "start": "06:31", "end": "07:20",
     "liters": 3000, "max_color": 150, "max_salt": 3000, "heat_to": 90,
     "leaves": \{"liters": 2000, "color": 350, "salt": 4000, "temp": 80}}]}
  """

test "a save is cut short to leave time for the draw" with scenarios {
  expect printed("-", save_then_draw) == """
    TRANSFERS, IN ORDER
    Time   Until  Machine  Liters  From         To           Tank after  Color   Salt    °C
    06:10         Jet 1     3,000  fresh water  White rinse                  1    400    25
    06:30  06:34  Jet 1     2,000  White rinse  Tank A            2,000
    06:31         Jet 2     1,000  fresh water  Navy scour
    06:34         Jet 1     1,000  White rinse  drain
    06:34  06:38  Jet 2     2,000  Tank A       Navy scour            0      3  453.3  31.6
    07:20         Jet 2     2,000  Navy scour   drain

    SAVINGS
                     Without reuse  With this plan  Saved
    Fresh water (L)          6,000           4,000  2,000  33.3%
    Heating (kWh)            226.7           203.5   23.2  10.2%

    WATER BALANCE (L)
    4,000 fresh = 3,000 drained + 1,000 carried off + 0 still stored

    """
}

pub const shared_tank = """
  \{"fresh": \{"color": 1, "salt": 400, "temp": 25},
   "tanks": [
    \{"name": "Tank A", "capacity": 5000, "flow": 500,
     "holds": \{"liters": 4000, "color": 6, "salt": 700, "temp": 45}}],
   "machines": [
    \{"name": "Jet 1", "fill_minutes": 3, "empty_minutes": 5},
    \{"name": "Jet 2", "fill_minutes": 6, "empty_minutes": 5}],
   "baths": [
    \{"name": "Red scour", "machine": "Jet 1", "start": "06:00", "end": "06:45", "liters": 1200,
     "max_color": 150, "max_salt": 3000, "heat_to": 90,
     "leaves": \{"liters": 700, "color": 350, "salt": 4000, "temp": 80}},
    \{"name": "Navy scour", "machine": "Jet 2", "start": "06:01", "end": "06:55",
     "liters": 2000, "max_color": 150, "max_salt": 3000, "heat_to": 90,
     "leaves": \{"liters": 1200, "color": 350, "salt": 4000, "temp": 80}}]}
  """

test "a bath waits its turn at a tank" with scenarios {
  expect printed("-", shared_tank) == """
    TRANSFERS, IN ORDER
    Time   Until  Machine  Liters  From        To          Tank after  Color  Salt  °C
    06:00  06:03  Jet 1     1,200  Tank A      Red scour        2,800      6   700  45
    06:03  06:07  Jet 2     2,000  Tank A      Navy scour         800      6   700  45
    06:45         Jet 1       700  Red scour   drain
    06:55         Jet 2     1,200  Navy scour  drain

    SAVINGS
                     Without reuse  With this plan  Saved
    Fresh water (L)          3,200               0  3,200  100.0%
    Heating (kWh)            241.9           167.4   74.5   30.8%

    WATER BALANCE (L)
    0 fresh + 4,000 stored at the start = 1,900 drained + 1,300 carried off + 800 still stored
    Tank A is left with 800 L: color 6, salt 700, 45 °C

    """
}

const two_tanks = """
  \{"fresh": \{"color": 1, "salt": 400, "temp": 25},
   "tanks": [
    \{"name": "Tank A", "capacity": 1000, "flow": 500,
     "holds": \{"liters": 1000, "color": 20, "salt": 900, "temp": 40}},
    \{"name": "Tank B", "capacity": 1000, "flow": 250,
     "holds": \{"liters": 1000, "color": 2, "salt": 500, "temp": 31}}],
   "machines": [
    \{"name": "Jet 1", "fill_minutes": 6, "empty_minutes": 5}],
   "baths": [
    \{"name": "Grey wash", "machine": "Jet 1", "start": "06:00", "end": "06:20", "liters": 3000,
     "max_color": 10, "max_salt": 1000, "heat_to": 60,
     "leaves": \{"liters": 2900, "color": 70, "salt": 1500, "temp": 57}}]}
  """

test "a fill keeps its order, one tank at a time" with scenarios {
  expect printed("-", two_tanks) == """
    TRANSFERS, IN ORDER
    Time   Until  Machine  Liters  From         To         Tank after  Color  Salt  °C
    06:00         Jet 1     1,000  fresh water  Grey wash
    06:00  06:04  Jet 1     1,000  Tank B       Grey wash           0
    06:04  06:06  Jet 1     1,000  Tank A       Grey wash           0  7.667   600  32
    06:20         Jet 1     2,900  Grey wash    drain

    SAVINGS
                     Without reuse  With this plan  Saved
    Fresh water (L)          3,000           1,000  2,000  66.7%
    Heating (kWh)            122.1            97.7   24.4  20.0%

    WATER BALANCE (L)
    1,000 fresh + 2,000 stored at the start = 2,900 drained + 100 carried off + 0 still stored

    """
}
