import ./day { Bath, Step }
import ./room { is_always_within }
import ./samples { bath, limits, quality }
import ./water { Liters, Quality }

fn up_to(liters: Liters, water: Quality, worth: F64 = 1.0) -> Draw {
  Draw { tank: 0, most: liters, quality: water, worth, held: liters }
}

// Returns the liters that are drawn from each tank, after an `earlier` draw.
fn drawn(
  tanks: [Draw],
  target: Bath,
  fresh: Quality = quality(0),
  smallest: Int = 1,
  earlier: Draw = up_to(0, quality(0)),
) -> List<Int> {
  var draws = List.filled_by(tanks.size, tank => Draw { ..tanks[tank], tank })
  var blender = Blender()
  first = Draw { ..earlier, liters: earlier.most }
  blender.choose(edit draws, Room(target, fresh).after(first), smallest)
  draws.insert(0, first)
  expect is_always_within(draws.map(draw => (Int(draw.liters), draw.quality)), target, fresh)
  draws[1..].sorted_by(draw => draw.tank).map(draw => Int(draw.liters))
}

test "one tank is drawn until it, the bath or a limit runs out" {
  target = bath(6, 1000, limits(10, 100, 40))
  expect drawn([up_to(300, quality(1))], target) == [300]
  expect drawn([up_to(5000, quality(1))], target) == [1000]
  expect drawn([up_to(5000, quality(30))], target) == [333]
  expect drawn([up_to(5000, quality(1, 400))], target) == [250]
  expect drawn([up_to(5000, quality(1, 0, 60))], target) == [500]
}

test "water that a bath has already drawn uses up its liters and its limits" {
  (target, earlier) = (bath(6, 1000, limits(10, 100, 40)), up_to(400, quality(10, 100, 30)))
  expect drawn([up_to(5000, quality(1))], target, earlier: earlier) == [600]
  expect drawn([up_to(5000, quality(30))], target, earlier: earlier) == [200]
  expect drawn([up_to(5000, quality(1, 400))], target, earlier: earlier) == [150]
  expect drawn([up_to(5000, quality(1, 0, 60))], target, earlier: earlier) == [400]
}

test "a later draw leaves the fresh water that an earlier one needed" {
  (target, earlier) = (bath(6, 1000, limits(10, 100, 40)), up_to(400, quality(10, 200, 30)))
  expect drawn([up_to(5000, quality(1))], target, earlier: earlier) == [200]
  expect drawn([up_to(5000, quality(1, 400))], target, earlier: earlier) == [50]
}

// Either alone gives 500 liters. The first needs its own amount of fresh water ahead of it.
test "salty clear water and tinted sweet water dilute each other" {
  tanks = [up_to(1000, quality(0, 200)), up_to(1000, quality(20, 0))]
  expect drawn(tanks, bath(6, 1000, limits(10, 100))) == [250, 500]
}

test "the water that's worth more goes first" {
  tanks = [up_to(800, quality(0)), up_to(800, quality(0), 1.3)]
  expect drawn(tanks, bath(6, 1000)) == [200, 800]
}

test "pumps share a fill's time" {
  tanks = [
    Draw { ..up_to(1200, quality(0), 1.3), most_in_time: 1200 },
    Draw { ..up_to(2000, quality(0)), most_in_time: 4000 },
  ]

  expect drawn(tanks, bath(6, 3000)) == [600, 2000]
}

test "rounding doesn't call for a liter of fresh water" {
  tanks = [up_to(1000, quality(30), 2.0), up_to(1000, quality(0))]
  expect drawn(tanks, bath(6, 1000, limits(10))) == [333, 667]
}

test "a draw that's too small is left out, with what it would have diluted" {
  tanks = [up_to(9, quality(0, 0)), up_to(500, quality(0, 200))]
  target = bath(6, 1000, limits(0, 110))
  expect drawn(tanks, target, quality(0, 100)) == [9, 109]
  expect drawn(tanks, target, quality(0, 100), smallest: 10) == [0, 100]
}

test "a huge bath with no room at either limit is settled quickly" {
  tanks = [up_to(10_000_000, quality(1, 999_983)), up_to(10_000_000, quality(999_983, 1))]
  _ = drawn(tanks, bath(6, 1_000_000_000, limits(499_992, 499_991)), quality(499_992, 499_991))
}

fn in_steps(step: Step, liters: Liters, water: Quality, worth: F64 = 1.0) -> Draw {
  Draw { ..up_to(liters, water, worth), step }
}

test "a tank with a step gives whole steps, or all that it holds" {
  target = bath(6, 2000, limits(10))
  expect drawn([in_steps(50, 1230, quality(32))], target) == [600]
  expect drawn([in_steps(each(50, 5000), 1230, quality(1))], target) == [1230]
}

test "a draw stops a step sooner if its bath can't take the dregs" {
  tank = [in_steps(50, 1230, quality(10, 10, 30))]
  expect drawn(tank, bath(6, 1230, limits(10, 10, 30))) == [1230]
  expect drawn(tank, bath(6, each(1200, 1229), limits(10, 10, 30))) == [1150]
  expect drawn(tank, bath(6, 2020, each(limits(6, 10), limits(10, 6), limits(10, 10, 26))))
    == [1150]
}

test "a draw is cut by whole steps when what diluted it is rounded down" {
  (step, expected) = each((400, [400, 400]), (300, [600, 400]))
  tanks = [in_steps(step, 5000, quality(0, 0)), in_steps(100, 5000, quality(0, 200), 2.0)]
  expect drawn(tanks, bath(6, 1000, limits(0, 100)), quality(0, 100)) == expected
}

test "a liter of fresh water isn't made up from a tank that can't measure it" {
  expect drawn([in_steps(50, 5000, quality(0))], bath(6, 1001)) == [1000]
}

type Small = Int where 0 <= it <= 9

test "no choice of whole liters does much better" (
  waters: [(Small, Small, Small); 3],
  fresh_levels: (Small, Small),
  margins: (Small, Small),
) {
  fresh = quality(fresh_levels.0, fresh_levels.1)
  target = bath(6, 20, limits(fresh_levels.0 + margins.0, fresh_levels.1 + margins.1))
  tanks = waters.map(((liters, color, salt)) => up_to(liters, quality(color * 3, salt * 3)))
  total = drawn(tanks, target, fresh).sum()

  // Rounding down loses under a liter from each tank, unless a tank is cleaner than fresh water.
  if tanks.any(one => one.quality.color < fresh.color or one.quality.salt < fresh.salt) { return }
  for a in 0..=tanks[0].most {
    for b in 0..=tanks[1].most {
      for c in 0..=tanks[2].most {
        lines = [(a, tanks[0].quality), (b, tanks[1].quality), (c, tanks[2].quality)].sorted_by(
          ((_, water)) => not water.is_within(target.limits)
        )
        if is_always_within(lines, target, fresh) { expect a + b + c < total + 3 }
      }
    }
  }
}

test "a line that's added to a blend can make room for another" {
  tanks = [up_to(30, quality(0, 10)), up_to(5, quality(0, 6)), in_steps(10, 15, quality(0, 0))]
  expect drawn(tanks, bath(6, 40, limits(5, 7)), quality(5, 5)).all(liters => liters > 0)
}

test "what one tank can't measure is left for the others" (
  waters: [(Small, Small, Small, Small); 4],
  margins: (Small, Small),
) {
  (fresh, target) = (quality(5, 5), bath(6, 40, limits(5 + margins.0, 5 + margins.1)))
  var draws = List<Draw>(), blender = Blender()
  for (liters, step, color, salt) in waters {
    draws.push(in_steps(1 + 3 * step, 5 * liters, quality(2 * color, 2 * salt)))
  }

  blender.choose(edit draws, Room(target, fresh), 1)

  // No tank that's left out could have been given a line.
  lines = draws.map(draw => (Int(draw.liters), draw.quality))
  for unused in draws.filter(draw => draw.liters == 0 and draw.most > 0) {
    least = if unused.most < 2 * unused.step { unused.most } else { unused.step }
    var more = copy lines
    more.push((least, unused.quality))
    if unused.quality.is_within(target.limits) { expect not is_always_within(more, target, fresh) }
  }
}

test "two tanks are both used up if either order allows it" (
  waters: [(Small, Small, Small); 2],
  margins: (Small, Small),
) {
  (fresh, target) = (quality(5, 5), bath(6, 20, limits(5 + margins.0, 5 + margins.1)))
  tanks = waters.map(((liters, color, salt)) => up_to(liters, quality(2 * color, 2 * salt)))
  lines = tanks.map(one => (Int(one.most), one.quality))
  if is_always_within(lines, target, fresh) or is_always_within(lines.reversed(), target, fresh) {
    expect drawn(tanks, target, fresh) == lines.map(((liters, _)) => liters)
  }
}
