import ./samples { bath, limits, quality }

type Small = Int where 0 <= it <= 9

fn line(liters: Liters, water: Quality) -> Draw {
  Draw { tank: 0, most: liters, quality: water, worth: 1.0, held: liters, liters }
}

// Whether a bath that gets its fresh water first is within its limits after each of these lines.
pub fn is_always_within(lines: [(Int, Quality)], target: Bath, fresh: Quality) -> Bool {
  total = lines.sum(((liters, _)) => liters)
  if total > target.liters { return false }
  var held = Mixture {}.plus(target.liters - total, fresh)
  for (liters, water) in lines {
    held = held.plus(liters, water)
    if not held.is_within(target.limits) { return false }
  }

  true
}

test "a line that's beyond a limit reserves the fresh water that dilutes it" {
  room = Room(bath(6, 1000, limits(10)), quality(0)).after(line(100, quality(25)))
  expect (room.unfilled, room.least_fresh, room.liters()) == (900, 150, 750)
  expect room.topped_up(1000) == Mixture {}.plus(900, quality(0)).plus(100, quality(25))
}

test "a draw can be raised by just as much as keeps every line within the limits" (
  waters: [(Small, Small, Small); 4],
  margins: (Small, Small),
) {
  (fresh, target) = (quality(3, 3), bath(6, 60, limits(3 + margins.0, 3 + margins.1)))
  var lines = waters.map(((liters, color, salt)) => (Int(liters), quality(color, salt)))
  if not is_always_within(lines, target, fresh) { return }

  // The first line has already been drawn, and the others come next.
  draws = lines.map(((liters, water)) => line(liters, water))
  raised = each(1..4)
  lines[raised].0 += Room(target, fresh).after(draws[0]).to_raise(draws[1..], raised - 1, 99)
  expect is_always_within(lines, target, fresh)

  lines[raised].0 += 1
  expect not is_always_within(lines, target, fresh)
}
