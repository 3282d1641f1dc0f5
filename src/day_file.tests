const sample = """
  \{"fresh": \{"color": 1, "salt": 300, "temp": 25},
   "tanks": [\{"name": "A", "capacity": 500,
              "holds": \{"liters": 20, "color": 3, "salt": 400, "temp": 30}}],
   "baths": [\{"name": "Scour", "start": "6:05", "end": "25:30", "liters": 1000,
              "max_color": 7.5, "max_salt": 900, "heat_to": 60,
              "leaves": \{"liters": 800, "color": 40, "salt": 2000, "temp": 55.5}}]}
  """

// Returns why a day's file is refused once `part` of it has been replaced, or else "accepted".
fn refusal(source: Str, part: Str, replacement: Str) -> Text {
  _ = parse(source.replace(part, replacement)) catch e { return e.message }
  "accepted"
}

test "every field is read" {
  holds = Water { liters: 20, quality: Quality { color: 3000, salt: 400_000, temp: 30_000 } }
  leaves = Water { liters: 800, quality: Quality { color: 40_000, salt: 2_000_000, temp: 55_500 } }
  limits = Quality { color: 7500, salt: 900_000, temp: 60_000 }
  expect parse(sample) == Day {
    fresh: Quality { color: 1000, salt: 300_000, temp: 25_000 },
    tanks: [Tank { name: "A", capacity: 500, holds }],
    baths: [
      Bath { name: "Scour", start: 365, end: 1530, liters: 1000, limits, heat_to: 60_000, leaves },
    ],
  }
}

fn temp_limit_with(fields: Str) -> Int {
  parse(sample.replace(`"heat_to": 60,`, fields)).baths[0].limits.temp
}

test "the limit on temperature has a safe default" {
  expect temp_limit_with(`"heat_to": 60, "max_temp": 40,`) == 40_000
  expect temp_limit_with(`"heat_to": 20,`) == 25_000
  expect temp_limit_with("") == 100_000
}

test "a time must be a time" {
  expect refusal(
    sample,
    "6:05",
    each("", "6", "6:5", "6:60", "48:00", "+6:05", "006:05", "6:05:00"),
  ) == `bath "Scour": start must be a time from 00:00 to 47:59`
  expect refusal(sample, "25:30", "late") == `bath "Scour": end must be a time from 00:00 to 47:59`
  expect refusal(sample, "25:30", each("06:05", "01:00"))
    == `bath "Scour": it must end after its start at 06:05 (write 1 a.m. tomorrow as 25:00)`
}

test "water can't come from nowhere" {
  expect refusal(sample, "800", "1001") == `bath "Scour": it leaves more water than it takes`
  expect refusal(sample, "500", "19") == `tank "A": it holds more than its capacity`
}

test "a bath has to tolerate fresh water" {
  expect refusal(sample, "7.5", "1") == "accepted"
  expect refusal(sample, "7.5", "0.999") == `bath "Scour": even fresh water is beyond its max_color`
  expect refusal(sample, "900", "299") == `bath "Scour": even fresh water is beyond its max_salt`
  expect refusal(sample, `"heat_to": 60`, `"max_temp": 24`)
    == `bath "Scour": even fresh water is beyond its max_temp`
}

test "names can't be confused" {
  expect refusal(sample, "Scour", "a") == `the name "a" is already in use`
  expect refusal(sample, "Scour", "Drain") == `the name "Drain" is already in use`
  expect refusal(sample, "Scour", each(" ", `a\nb`, `a\u001b`, `\u200ea`))
    == `"baths[0].name": must be one line of text, not blank, and with no direction marks`
}

test "names that would be printed alike can't be used" {
  expect refusal(
    sample,
    "Scour",
    each("fresh  water", `fresh\u00a0water`, `drain\u200b`, `\u00adA`),
  ).ends_with("is already in use")
  expect refusal(sample, "Scour", `\u200b`)
    == `"baths[0].name": must be one line of text, not blank, and with no direction marks`
  expect refusal(sample, "Scour", each("freshwater", "A 1", `رنگ\u200cکاری`)) == "accepted"
}

test "a misspelled limit or a number out of range is refused by name" {
  expect refusal(sample, "heat_to", "max_tmp").contains("max_tmp")
  expect refusal(sample, "1000", each("0", "1.5", "1000000001")).contains("baths[0].liters")
  expect refusal(sample, "900", each("-1", "900.0001", "1000001")).contains("baths[0].max_salt")
  expect refusal(sample, "55.5", "101").contains("baths[0].leaves.temp")
}

test "a tank may start with anything that yesterday could leave in it" {
  expect refusal(sample, `"color": 3,`, each(`"color": 1019549.778,`, `"color": 2000000,`))
    == "accepted"
  expect refusal(sample, "400", "2000000") == "accepted"
  expect refusal(sample, "400", "2000000.001").contains("tanks[0].holds.salt")
  expect refusal(sample, "2000", "1000000.001").contains("baths[0].leaves.salt")
}

// The rinse starts just as the scour has been emptied, and is just long enough to be filled.
const with_machines = """
  \{"fresh": \{"color": 1, "salt": 300, "temp": 25},
   "tanks": [\{"name": "Tank A", "capacity": 500},
             \{"name": "Tank B", "capacity": 600, "flow": 77}],
   "machines": [\{"name": "Jet 1", "fill_minutes": 10, "empty_minutes": 5},
                \{"name": "Jet 2", "fill_minutes": 0, "empty_minutes": 59,
                 "draws_from": ["tank  b"], "saves_to": []}],
   "baths": [
    \{"name": "Rinse", "machine": "Jet 1", "start": "06:35", "end": "06:45", "liters": 9,
     "max_color": 9, "max_salt": 900, "leaves": \{"liters": 9, "color": 4, "salt": 400, "temp": 25}},
    \{"name": "Dye", "machine": "Jet 2", "start": "06:10", "end": "47:00", "liters": 9,
     "max_color": 9, "max_salt": 900, "leaves": \{"liters": 9, "color": 4, "salt": 400, "temp": 25}},
    \{"name": "Scour", "machine": " JET  1", "start": "06:00", "end": "06:30", "liters": 9,
     "max_color": 9, "max_salt": 900, "leaves": \{"liters": 9, "color": 4, "salt": 400, "temp": 25}}]}
  """

test "machines are read, and a bath's is matched as names are compared" {
  day = parse(with_machines)
  expect day.baths.map(bath => bath.machine) == [0, 1, 0]
  expect (day.machines else []).map(it => (it.name, it.fill_minutes, it.empty_minutes))
    == [("Jet 1", 10, 5), ("Jet 2", 0, 59)]
}

test "a bath names a machine if the day has them, and only then" {
  expect refusal(with_machines, `"machine": "Jet 2",`, "") == `bath "Dye": it must name its machine`
  name = each("Jet 3", "Tank A", "")
  expect refusal(with_machines, `"machine": "Jet 2"`, "\"machine\": \"{name}\"")
    == "bath \"Dye\": there's no machine named \"{name}\""
  expect refusal(sample, `"baths"`, `"machines": [], "baths"`)
    == `bath "Scour": it must name its machine`
  expect refusal(sample, `"start"`, `"machine": "Jet 1", "start"`)
    == `bath "Scour": it names a machine, but the day has no machines`
}

test "a machine's name is its own" {
  expect refusal(with_machines, "Jet 2", each("jet 1", "tank a", "rinse", "Drain", "fresh water"))
    .ends_with("is already in use")
  expect refusal(with_machines, "Jet 2", " ").starts_with(`"machines[1].name": must be one line`)
}

test "a machine's minutes are whole, and 0 or more" {
  expect refusal(with_machines, "59", each("-1", "1.5")).contains("machines[1].empty_minutes")
  expect refusal(with_machines, `"fill_minutes": 0,`, each("", `"fill_minutes": -1,`))
    .contains("fill_minutes")
}

test "a machine has time to fill and empty each bath" {
  expect refusal(with_machines, "06:45", "06:44")
    == `bath "Rinse": it's shorter than the fill_minutes of "Jet 1"`
  expect refusal(with_machines, "59", each("60", "9223372036854775807"))
    == `bath "Dye": the empty_minutes of "Jet 2" run past 47:59`
}

test "a machine holds one bath at a time" {
  expect refusal(with_machines, "06:35", each("06:34", "06:01"))
    == `bath "Rinse": it starts before 06:35, when "Jet 1" has emptied "Scour"`
  expect refusal(with_machines, "06:35", each("06:00", "05:00"))
    == `bath "Scour": it starts before 06:50, when "Jet 1" has emptied "Rinse"`
}

test "a missing list of tanks means all of them, and an empty one none" {
  machines = parse(with_machines).machines else []
  expect machines[0].draws_from == [0, 1] and machines[0].saves_to == [0, 1]
  expect machines[1].draws_from == [1] and machines[1].saves_to == []
}

test "a list has only tanks, and each just once" {
  expect refusal(with_machines, "tank  b", "Jet 1")
    == `machine "Jet 2": draws_from has "Jet 1", which isn't a tank`
  expect refusal(with_machines, "[]", `["Tank A", "Tank B", "TANK A"]`)
    == `machine "Jet 2": saves_to has "TANK A" twice`
}

test "a machine or a tank is found as names are compared" {
  day = parse(with_machines)
  expect find_equipment(day, each("Jet 2", "jet\u{a0} 2", "\u{200e}JET 2")) == :machine(1)
  expect find_equipment(day, "tank b") == :tank(1)
  expect find_equipment(day, each("Rinse", "Jet", "Jet2", "drain", "")) is none
}

test "a flow is 1 to a billion, and only for a day with machines" {
  expect parse(with_machines).tanks.map(tank => tank.flow) == [none, 77]
  expect refusal(with_machines, "77", each("1", "1000000000")) == "accepted"
  expect refusal(with_machines, "77", each("0", "7.5", "1000000001")).contains("tanks[1].flow")
  expect refusal(sample, `"capacity"`, `"flow": 77, "capacity"`)
    == `tank "A": it has a flow, but the day has no machines`
}

test "a step is 1 to a billion, in a day with or without machines" {
  step = each(1, 50, 1_000_000_000)
  source = each(sample, with_machines).replace("500", "500, \"step\": {step}")
  expect parse(source).tanks[0].step == step
}

test "any other step is refused" {
  step = each("0", "-50", "7.5", "1000000001", `"50"`, "true", "null")
  expect refusal(sample, "500", "500, \"step\": {step}").contains("tanks[0].step")
}
