test "mixing weighs each part by its liters" {
  held = Water { liters: 300, quality: Quality { color: 0, salt: 400, temp: 20_000 } }
  expect held.mixed_with(100, Quality { color: 80, salt: 800, temp: 60_000 })
    == Water { liters: 400, quality: Quality { color: 20, salt: 500, temp: 30_000 } }
}

test "a trace of dye isn't rounded away" {
  expect Water { liters: 1_000_000 }.mixed_with(1, Quality { color: 1 }).quality.color == 1
}

test "an empty tank keeps nothing of its last water" {
  emptied = Water { liters: 0, quality: Quality { color: 900 } }
  expect emptied.mixed_with(5, Quality { salt: 7 }).quality == Quality { salt: 7 }
}

test "the largest amounts mix without overflow" {
  worst = Quality { color: max_level, salt: max_level, temp: max_level }
  expect Water { liters: max_liters - 1, quality: worst }.mixed_with(1, worst).quality == worst
}

test "a mixture may reach each limit, but not pass it" {
  mixture = Mixture {}.plus(1, Quality { color: 10, salt: 20, temp: 30 }).plus(1, Quality {})
  expect mixture.is_within(Quality { color: 5, salt: 10, temp: 15 })
  expect not mixture.is_within(Quality { color: 4, salt: 10, temp: 15 })
  expect not mixture.is_within(Quality { color: 5, salt: 9, temp: 15 })
  expect not mixture.is_within(Quality { color: 5, salt: 10, temp: 14 })
}
