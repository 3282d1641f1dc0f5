const fresh = Quality { color: 2, salt: 300, temp: 25 }

fn rinse(heat_to: Level?) -> Bath {
  leaves = Water { liters: 90, quality: Quality { color: 10, salt: 350, temp: 40 } }
  Bath { name: "rinse", start: 0, end: 1, liters: 100, limits: fresh, heat_to, leaves }
}

test "a bath on fresh or cleaner water leaves what was measured" {
  expect rinse(none).used_quality(each(fresh, Quality {}), fresh) == rinse(none).leaves.quality
}

test "extra color and salt pass through a bath, and heat through an unheated one" {
  received = Quality { color: 7, salt: 500, temp: 55 }
  expect rinse(none).used_quality(received, fresh) == Quality { color: 15, salt: 550, temp: 55 }
  expect rinse(60).used_quality(received, fresh) == Quality { color: 15, salt: 550, temp: 40 }
}

test "a bath that's filled hotter than it usually starts only cools its water as much as usual" {
  received = Quality { ..fresh, temp: 90 }
  expect rinse(60).used_quality(received, fresh).temp == 70
  expect rinse(each(none, 30)).used_quality(received, fresh).temp == 90
  expect rinse(each(none, 30)).used_quality(received, Quality { temp: 45 }).temp == 85
}

test "a bath that's filled cooler than it leaves adds no more heat than was measured" {
  received = Quality { ..fresh, temp: each(5, 39, 40) }
  expect rinse(each(none, 60)).used_quality(received, fresh).temp == 40
}

expect rinse(60).heating(25) == 3500
expect rinse(60).heating(70) == 0
expect rinse(none).heating(25) == 0
expect clock_text(365) == "06:05" and clock_text(1530) == "25:30"

test "events are in order of time, with emptying before filling" {
  baths = [Bath { ..rinse(none), start: 5, end: 9 }, Bath { ..rinse(none), start: 1, end: 5 }]
  events = Day { fresh, tanks: [], baths: copy baths }.events()
  expect events.map(event => "{event.at} {event.action} {event.bath}").join(", ")
    == "1 fill 1, 5 empty 1, 5 fill 0, 9 empty 0"
}
