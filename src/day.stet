// The day's fixed facts: the fresh water, the tanks, the machines and the schedule of baths.

import ./water { Level, Quality, Water, Liters, max_liters }

// Minutes from the midnight that begins the day. A night shift runs on past 24:00.
pub type Minute = Int where 0 <= it <= last_minute

pub const last_minute = 48 * 60 - 1

pub type Minutes = Int where it >= 0

// Liters a minute.
pub type Flow = Int where 1 <= it <= max_liters

// The liters that a tank's meter counts at a time. Liters are whole, so a step of 1 allows any
// amount.
pub type Step = Int where 1 <= it <= max_liters

pub data Tank {
  name: Text,
  capacity: Liters,
  flow: Flow? = none,
  step: Step = 1,
  holds: Water = Water {},
} where holds.liters <= capacity

// Returns how long it takes to move water into or out of this tank.
pub fn Tank.minutes_for(self, liters: Liters) -> Minutes {
  flow = @flow else return 0
  liters.ceil_div(flow)
}

// Returns the most that can be moved between two minutes.
pub fn Tank.liters_between(self, from: Int, until: Int) -> Int {
  if until < from { return 0 }
  flow = @flow else return max_liters
  flow * (until - from)
}

// Tanks are numbered by their positions in the Day.
pub data Machine {
  name: Text,
  fill_minutes: Minutes,
  empty_minutes: Minutes,
  draws_from: List<Size>,
  saves_to: List<Size>,
}

// A bath is filled from its start and emptied from its end, in the minutes that its machine allows.
// The towels carry off what it doesn't leave.
pub data Bath {
  name: Text,
  machine: Size? = none,  // its position in the Day
  start: Minute,
  end: Minute,
  liters: Liters,
  limits: Quality,
  heat_to: Level? = none,
  leaves: Water,  // as measured when it runs on fresh water
} where start < end and liters > 0 and leaves.liters <= liters

// In a day without machines, every bath reaches every tank, and water moves in no time.
pub data Day {
  fresh: Quality,
  tanks: List<Tank>,
  machines: List<Machine>? = none,
  baths: List<Bath>,
}

// Something that does one transfer at a time, by its position in the Day.
pub type Equipment = tank(Size) | machine(Size)

pub fn Day.every_tank(self) -> List<Size> { List.filled_by(@tanks.size, tank => tank) }

pub fn Day.machine_of(self, bath: Bath) -> read Machine? {
  machines = try @machines
  machines.get(try bath.machine)
}

pub fn Day.fill_deadline(self, bath: Bath) -> Int {
  machine = @machine_of(bath) else return bath.start
  bath.start + machine.fill_minutes
}

pub fn Day.empty_deadline(self, bath: Bath) -> Int {
  machine = @machine_of(bath) else return bath.end
  bath.end + machine.empty_minutes
}

pub fn Day.can_draw(self, bath: Bath, tank: Size) -> Bool {
  machine = @machine_of(bath) else return true
  machine.draws_from.has(tank)
}

pub fn Day.can_save(self, bath: Bath, tank: Size) -> Bool {
  machine = @machine_of(bath) else return true
  machine.saves_to.has(tank)
}

// Returns the quality of the water that this bath leaves, if it's filled with `received`.
pub fn Bath.used_quality(self, received: Quality, fresh: Quality) -> Quality {
  // On fresh water, a bath leaves just what the day's file says.
  claim if received == fresh { result == @leaves.quality }

  // Passing through a bath never hides the color or the salt that reused water brought.
  claim result.color == @leaves.quality.color + max(received.color - fresh.color, 0)
  claim result.salt == @leaves.quality.salt + max(received.salt - fresh.salt, 0)

  // It leaves as stated, unless it's filled hotter than a run on fresh water starts.
  claim result.temp >= @leaves.quality.temp
  claim if received.temp <= max(fresh.temp, @heat_to else 0) { result.temp == @leaves.quality.temp }

  // No heat goes missing, to reach a later bath unseen: a bath never cools its water by more than
  // it does on fresh.
  claim received.temp - result.temp
    <= max(max(fresh.temp, @heat_to else 0) - @leaves.quality.temp, 0)

  // No heat is made up beyond the stated temperature, for a later bath to count as saved.
  claim result.temp <= @leaves.quality.temp or result.temp <= received.temp

  usual = @leaves.quality
  usual_start = max(fresh.temp, @heat_to else 0)
  cooling = max(usual_start - usual.temp, 0)
  Quality {
    color: usual.color + max(received.color - fresh.color, 0),
    salt: usual.salt + max(received.salt - fresh.salt, 0),
    temp: max(usual.temp, received.temp - cooling),
  }
}

// Returns the heat that this bath needs if it's filled at `temp`, in liters times thousandths of a
// degree.
pub fn Bath.heating(self, temp: Level) -> Int {
  // It's just enough to reach `heat_to`, so water that's hotter than that earns no credit.
  claim match @heat_to {
    some(target) if temp < target => @liters * temp + result == @liters * target
    else => result == 0
  }

  target = @heat_to else return 0
  @liters * max(target - temp, 0)
}

pub fn clock_text(minute: Minute) -> Text {
  "{(minute / 60).zero_pad(2)}:{(minute % 60).zero_pad(2)}"
}

pub type Action = empty | fill

pub data Event { at: Minute, action: Action, bath: Size }

// Returns every filling and emptying in order. Water that's released in some minute can be used in
// that same minute, so emptying comes first.
pub fn Day.events(self) -> List<Event> {
  var events = List<Event>()
  for index, bath in @baths {
    events.push(Event { at: bath.start, action: :fill, bath: index })
    events.push(Event { at: bath.end, action: :empty, bath: index })
  }

  events.sort_by(event => (event.at, event.action is :fill))
  events
}
