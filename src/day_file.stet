// Reads a day from its JSON file, and refuses one that makes no sense.

import json { Json }
import unicode
import ./day {
  Bath, Day, Equipment, Flow, Machine, Minute, Minutes, Step, Tank, clock_text, last_minute,
}
import ./water { Liters, Quality, Water, max_liters }

pub data BadDay { message: Text }

type Reading = Decimal(3)
type Concentration = Reading where 0 <= it <= 1_000_000

// Used water is as stated, plus what its bath was given. So this is the most that a tank can be
// left with, for tomorrow's file.
type Leftover = Reading where 0 <= it <= 2_000_000

type Celsius = Reading where 0 <= it <= 100
type Volume = Int where 1 <= it <= max_liters

type Name = Text
  where is_name(it), "must be one line of text, not blank, and with no direction marks"

const boiling: Celsius = 100

data DayEntry is Json {
  fresh: FreshEntry,
  tanks: List<TankEntry>,
  machines: List<MachineEntry>?,
  baths: List<BathEntry>,
}

data FreshEntry { color: Concentration, salt: Concentration, temp: Celsius }
data WaterEntry { liters: Liters, color: Concentration, salt: Concentration, temp: Celsius }
data HeldEntry { liters: Liters, color: Leftover, salt: Leftover, temp: Celsius }
data TankEntry { name: Name, capacity: Volume, flow: Flow?, step: Step = 1, holds: HeldEntry? }

data MachineEntry {
  name: Name,
  fill_minutes: Minutes,
  empty_minutes: Minutes,
  draws_from: List<Text>?,
  saves_to: List<Text>?,
}

data BathEntry {
  name: Name,
  machine: Text?,
  start: Text,
  end: Text,
  liters: Volume,
  max_color: Concentration,
  max_salt: Concentration,
  max_temp: Celsius?,
  heat_to: Celsius?,
  leaves: WaterEntry,
}

// Names with the same key are the same to an operator, who can't see a pasted no-break space or a
// character of no width.
fn printed_key(name: Str) -> Text {
  var visible = ""
  for c in name.chars {
    if not unicode.is_default_ignorable(c) { visible.push_char(c) }
  }

  unicode.name_key(unicode.words(visible).join(" "))
}

fn find_name(names: [Text], name: Str) -> Size? {
  key = printed_key(name)
  names.find_where(other => printed_key(other) == key)
}

fn machine_names(day: Day) -> List<Text> { (day.machines else []).map(machine => machine.name) }

// Returns the tank or the machine that has this name.
pub fn find_equipment(day: Day, name: Str) -> Equipment? {
  if find_name(day.tanks.map(tank => tank.name), name) is some(t) { return :tank(t) }
  :machine(try find_name(machine_names(day), name))
}

fn is_name(text: Str) -> Bool {
  not printed_key(text).is_empty()
    and text.char_list().all(c => c is not '\n' | '\t' and not c.is_unsafe_to_print())
}

fn quality_of(color: Reading, salt: Reading, temp: Celsius) -> Quality {
  Quality { color: color.units, salt: salt.units, temp: temp.units }
}

fn WaterEntry.water(self) -> Water {
  Water { liters: @liters, quality: quality_of(@color, @salt, @temp) }
}

fn HeldEntry.water(self) -> Water {
  Water { liters: @liters, quality: quality_of(@color, @salt, @temp) }
}

fn parse_minute(text: Str) -> Minute? {
  (hour_digits, some(minute_digits)) = text.cut(':') else return none
  if not 1 <= hour_digits.size <= 2 or minute_digits.size != 2 { return none }
  (hour, minute) = (try hour_digits.parse_digits(10), try minute_digits.parse_digits(10))
  if minute < 60 { Minute.of(hour * 60 + minute) } else { none }
}

fn TankEntry.tank(self, has_machines: Bool) -> Tank {
  if @flow is not none and not has_machines {
    fail BadDay { message: "tank \"{@name}\": it has a flow, but the day has no machines" }
  }

  holds = @holds.map(entry => entry.water()) else Water {}
  if holds.liters > @capacity {
    fail BadDay { message: "tank \"{@name}\": it holds more than its capacity" }
  }

  Tank { name: @name, capacity: @capacity, flow: @flow, step: @step, holds }
}

fn MachineEntry.fault(self, problem: Str) -> BadDay {
  BadDay { message: "machine \"{@name}\": {problem}" }
}

// Returns the tanks in one of the machine's lists. A missing list means every tank.
fn MachineEntry.pipes(self, field: Str, list: List<Text>?, tanks: [Tank]) -> List<Size> {
  names = list else return List.filled_by(tanks.size, tank => tank)
  known = tanks.map(tank => tank.name)
  var pipes = List<Size>()
  for name in names {
    tank = find_name(known, name) else fail @fault("{field} has \"{name}\", which isn't a tank")
    if pipes.has(tank) { fail @fault("{field} has \"{name}\" twice") }
    pipes.push(tank)
  }

  pipes
}

fn MachineEntry.machine(self, tanks: [Tank]) -> Machine {
  Machine {
    name: @name,
    fill_minutes: @fill_minutes,
    empty_minutes: @empty_minutes,
    draws_from: @pipes("draws_from", @draws_from, tanks),
    saves_to: @pipes("saves_to", @saves_to, tanks),
  }
}

fn bath_fault(name: Str, problem: Str) -> BadDay {
  BadDay { message: "bath \"{name}\": {problem}" }
}

fn BathEntry.fault(self, problem: Str) -> BadDay { bath_fault(@name, problem) }

fn BathEntry.find_machine(self, machines: List<Machine>?) -> Size? {
  match (@machine, machines) {
    (none, none) => none
    (none, some(_)) => fail @fault("it must name its machine")
    (some(_), none) => fail @fault("it names a machine, but the day has no machines")
    (some(name), some(known)) => {
      index = find_name(known.map(machine => machine.name), name)
        else fail @fault("there's no machine named \"{name}\"")
      index
    }
  }
}

// Unless it's told otherwise, a heated bath doesn't start hotter than it's meant to get.
fn BathEntry.temp_limit(self, fresh: FreshEntry) -> Celsius {
  if @max_temp is some(limit) { return limit }
  target = @heat_to else return boiling
  if target > fresh.temp { target } else { fresh.temp }
}

fn BathEntry.bath(self, fresh: FreshEntry, machines: List<Machine>?) -> Bath {
  start = parse_minute(@start) else fail @fault("start must be a time from 00:00 to 47:59")
  end = parse_minute(@end) else fail @fault("end must be a time from 00:00 to 47:59")
  if end <= start {
    fail @fault(
      "it must end after its start at {clock_text(start)} (write 1 a.m. tomorrow as 25:00)"
    )
  }

  if @leaves.liters > @liters { fail @fault("it leaves more water than it takes") }

  max_temp = @temp_limit(fresh)
  if fresh.color > @max_color { fail @fault("even fresh water is beyond its max_color") }
  if fresh.salt > @max_salt { fail @fault("even fresh water is beyond its max_salt") }
  if fresh.temp > max_temp { fail @fault("even fresh water is beyond its max_temp") }

  Bath {
    name: @name,
    machine: @find_machine(machines),
    start,
    end,
    liters: @liters,
    limits: quality_of(@max_color, @max_salt, max_temp),
    heat_to: @heat_to.map(target => target.units),
    leaves: @leaves.water(),
  }
}

// Instructions only give names, so no two places may share one.
fn check_names(day: Day) {
  var taken = Set.of([printed_key("fresh water"), printed_key("drain")])
  names = day.tanks.map(tank => tank.name) + machine_names(day) + day.baths.map(bath => bath.name)
  for name in names {
    if not taken.add(printed_key(name)) {
      fail BadDay { message: "the name \"{name}\" is already in use" }
    }
  }
}

// A machine needs time to fill and empty each bath, and holds only one at a time.
fn check_schedule(day: Day) {
  baths = day.baths.sorted_by(bath => (bath.machine else 0, bath.start))
  for index, bath in baths {
    machine = day.machine_of(bath) else continue
    if bath.end - bath.start < machine.fill_minutes {
      fail bath_fault(bath.name, "it's shorter than the fill_minutes of \"{machine.name}\"")
    }

    if machine.empty_minutes > last_minute - bath.end {
      fail bath_fault(bath.name, "the empty_minutes of \"{machine.name}\" run past 47:59")
    }

    emptied = bath.end + machine.empty_minutes
    if baths.get(index + 1) is some(next)
        and next.machine == bath.machine
        and next.start < emptied {
      fail bath_fault(
        next.name,
        "it starts before {clock_text(emptied)}, when \"{machine.name}\" has emptied \"{bath.name}\"",
      )
    }
  }
}

pub fn parse(source: [u8]) -> Day {
  entry = json.decode_strict<DayEntry>(source) catch e { fail BadDay { message: "{e}" } }
  tanks = entry.tanks.map(tank => tank.tank(entry.machines is not none))
  machines = entry.machines.map(entries => entries.map(machine => machine.machine(tanks)))
  day = Day {
    fresh: quality_of(entry.fresh.color, entry.fresh.salt, entry.fresh.temp),
    tanks,
    machines,
    baths: entry.baths.map(bath => bath.bath(entry.fresh, machines)),
  }

  check_names(day)
  check_schedule(day)
  day
}
