// Reads a day from its JSON file, and refuses one that makes no sense.

import json { Json }
import unicode
import ./day { Bath, Day, Minute, Tank, clock_text }
import ./water { Liters, Quality, Water, max_liters }

pub data BadDay { message: Text }

type Reading = Decimal(3)
type Concentration = Reading where 0 <= it <= 1_000_000

// Used water is as stated, plus what its bath was given. So this is the most that a tank can be
// left with, for tomorrow's file.
type Leftover = Reading where 0 <= it <= 2_000_000

type Celsius = Reading where 0 <= it <= 100
type Volume = Int where 1 <= it <= max_liters

type Name = Text
  where is_name(it), "must be one line of text, not blank, and with no direction marks"

const boiling: Celsius = 100

data DayEntry is Json { fresh: FreshEntry, tanks: List<TankEntry>, baths: List<BathEntry> }
data FreshEntry { color: Concentration, salt: Concentration, temp: Celsius }
data WaterEntry { liters: Liters, color: Concentration, salt: Concentration, temp: Celsius }
data HeldEntry { liters: Liters, color: Leftover, salt: Leftover, temp: Celsius }
data TankEntry { name: Name, capacity: Volume, holds: HeldEntry? }

data BathEntry {
  name: Name,
  start: Text,
  end: Text,
  liters: Volume,
  max_color: Concentration,
  max_salt: Concentration,
  max_temp: Celsius?,
  heat_to: Celsius?,
  leaves: WaterEntry,
}

// Names with the same key are the same to an operator, who can't see a pasted no-break space or a
// character of no width.
fn printed_key(name: Str) -> Text {
  var visible = ""
  for c in name.chars {
    if not unicode.is_default_ignorable(c) { visible.push_char(c) }
  }

  unicode.name_key(unicode.words(visible).join(" "))
}

fn is_name(text: Str) -> Bool {
  not printed_key(text).is_empty()
    and text.char_list().all(c => c is not '\n' | '\t' and not c.is_unsafe_to_print())
}

fn quality_of(color: Reading, salt: Reading, temp: Celsius) -> Quality {
  Quality { color: color.units, salt: salt.units, temp: temp.units }
}

fn WaterEntry.water(self) -> Water {
  Water { liters: @liters, quality: quality_of(@color, @salt, @temp) }
}

fn HeldEntry.water(self) -> Water {
  Water { liters: @liters, quality: quality_of(@color, @salt, @temp) }
}

fn parse_minute(text: Str) -> Minute? {
  (hour_digits, some(minute_digits)) = text.cut(':') else return none
  if not 1 <= hour_digits.size <= 2 or minute_digits.size != 2 { return none }
  (hour, minute) = (try hour_digits.parse_digits(10), try minute_digits.parse_digits(10))
  if minute < 60 { Minute.of(hour * 60 + minute) } else { none }
}

fn TankEntry.tank(self) -> Tank {
  holds = @holds.map(entry => entry.water()) else Water {}
  if holds.liters > @capacity {
    fail BadDay { message: "tank \"{@name}\": it holds more than its capacity" }
  }

  Tank { name: @name, capacity: @capacity, holds }
}

fn BathEntry.fault(self, problem: Str) -> BadDay {
  BadDay { message: "bath \"{@name}\": {problem}" }
}

// Unless it's told otherwise, a heated bath doesn't start hotter than it's meant to get.
fn BathEntry.temp_limit(self, fresh: FreshEntry) -> Celsius {
  if @max_temp is some(limit) { return limit }
  target = @heat_to else return boiling
  if target > fresh.temp { target } else { fresh.temp }
}

fn BathEntry.bath(self, fresh: FreshEntry) -> Bath {
  start = parse_minute(@start) else fail @fault("start must be a time from 00:00 to 47:59")
  end = parse_minute(@end) else fail @fault("end must be a time from 00:00 to 47:59")
  if end <= start {
    fail @fault(
      "it must end after its start at {clock_text(start)} (write 1 a.m. tomorrow as 25:00)"
    )
  }

  if @leaves.liters > @liters { fail @fault("it leaves more water than it takes") }

  max_temp = @temp_limit(fresh)
  if fresh.color > @max_color { fail @fault("even fresh water is beyond its max_color") }
  if fresh.salt > @max_salt { fail @fault("even fresh water is beyond its max_salt") }
  if fresh.temp > max_temp { fail @fault("even fresh water is beyond its max_temp") }

  Bath {
    name: @name,
    start,
    end,
    liters: @liters,
    limits: quality_of(@max_color, @max_salt, max_temp),
    heat_to: @heat_to.map(target => target.units),
    leaves: @leaves.water(),
  }
}

// Instructions only give names, so no two places may share one.
fn check_names(day: Day) {
  var taken = Set.of([printed_key("fresh water"), printed_key("drain")])
  for name in day.tanks.map(tank => tank.name) + day.baths.map(bath => bath.name) {
    if not taken.add(printed_key(name)) {
      fail BadDay { message: "the name \"{name}\" is already in use" }
    }
  }
}

pub fn parse(source: [u8]) -> Day {
  entry = json.decode_strict<DayEntry>(source) catch e { fail BadDay { message: "{e}" } }
  day = Day {
    fresh: quality_of(entry.fresh.color, entry.fresh.salt, entry.fresh.temp),
    tanks: entry.tanks.map(tank => tank.tank()),
    baths: entry.baths.map(bath => bath.bath(entry.fresh)),
  }

  check_names(day)
  day
}
