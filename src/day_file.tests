const sample = """
  \{"fresh": \{"color": 1, "salt": 300, "temp": 25},
   "tanks": [\{"name": "A", "capacity": 500,
              "holds": \{"liters": 20, "color": 3, "salt": 400, "temp": 30}}],
   "baths": [\{"name": "Scour", "start": "6:05", "end": "25:30", "liters": 1000,
              "max_color": 7.5, "max_salt": 900, "heat_to": 60,
              "leaves": \{"liters": 800, "color": 40, "salt": 2000, "temp": 55.5}}]}
  """

fn refusal(part: Str, replacement: Str) -> Text {
  _ = parse(sample.replace(part, replacement)) catch e { return e.message }
  "accepted"
}

test "every field is read" {
  holds = Water { liters: 20, quality: Quality { color: 3000, salt: 400_000, temp: 30_000 } }
  leaves = Water { liters: 800, quality: Quality { color: 40_000, salt: 2_000_000, temp: 55_500 } }
  limits = Quality { color: 7500, salt: 900_000, temp: 60_000 }
  expect parse(sample) == Day {
    fresh: Quality { color: 1000, salt: 300_000, temp: 25_000 },
    tanks: [Tank { name: "A", capacity: 500, holds }],
    baths: [
      Bath { name: "Scour", start: 365, end: 1530, liters: 1000, limits, heat_to: 60_000, leaves },
    ],
  }
}

fn temp_limit_with(fields: Str) -> Int {
  parse(sample.replace(`"heat_to": 60,`, fields)).baths[0].limits.temp
}

test "the limit on temperature has a safe default" {
  expect temp_limit_with(`"heat_to": 60, "max_temp": 40,`) == 40_000
  expect temp_limit_with(`"heat_to": 20,`) == 25_000
  expect temp_limit_with("") == 100_000
}

test "a time must be a time" {
  expect refusal("6:05", each("", "6", "6:5", "6:60", "48:00", "+6:05", "006:05", "6:05:00"))
    == `bath "Scour": start must be a time from 00:00 to 47:59`
  expect refusal("25:30", "late") == `bath "Scour": end must be a time from 00:00 to 47:59`
  expect refusal("25:30", each("06:05", "01:00"))
    == `bath "Scour": it must end after its start at 06:05 (write 1 a.m. tomorrow as 25:00)`
}

test "water can't come from nowhere" {
  expect refusal("800", "1001") == `bath "Scour": it leaves more water than it takes`
  expect refusal("500", "19") == `tank "A": it holds more than its capacity`
}

test "a bath has to tolerate fresh water" {
  expect refusal("7.5", "1") == "accepted"
  expect refusal("7.5", "0.999") == `bath "Scour": even fresh water is beyond its max_color`
  expect refusal("900", "299") == `bath "Scour": even fresh water is beyond its max_salt`
  expect refusal(`"heat_to": 60`, `"max_temp": 24`)
    == `bath "Scour": even fresh water is beyond its max_temp`
}

test "names can't be confused" {
  expect refusal("Scour", "a") == `the name "a" is already in use`
  expect refusal("Scour", "Drain") == `the name "Drain" is already in use`
  expect refusal("Scour", each(" ", `a\nb`, `a\u001b`, `\u200ea`))
    == `"baths[0].name": must be one line of text, not blank, and with no direction marks`
}

test "names that would be printed alike can't be used" {
  expect refusal("Scour", each("fresh  water", `fresh\u00a0water`, `drain\u200b`, `\u00adA`))
    .ends_with("is already in use")
  expect refusal("Scour", `\u200b`)
    == `"baths[0].name": must be one line of text, not blank, and with no direction marks`
  expect refusal("Scour", each("freshwater", "A 1", `رنگ\u200cکاری`)) == "accepted"
}

test "a misspelled limit or a number out of range is refused by name" {
  expect refusal("heat_to", "max_tmp").contains("max_tmp")
  expect refusal("1000", each("0", "1.5", "1000000001")).contains("baths[0].liters")
  expect refusal("900", each("-1", "900.0001", "1000001")).contains("baths[0].max_salt")
  expect refusal("55.5", "101").contains("baths[0].leaves.temp")
}

test "a tank may start with anything that yesterday could leave in it" {
  expect refusal(`"color": 3,`, each(`"color": 1019549.778,`, `"color": 2000000,`)) == "accepted"
  expect refusal("400", "2000000") == "accepted"
  expect refusal("400", "2000000.001").contains("tanks[0].holds.salt")
  expect refusal("2000", "1000000.001").contains("baths[0].leaves.salt")
}
