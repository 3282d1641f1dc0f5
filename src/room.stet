// Says what more a bath can take, in exact arithmetic.
//
// The bath has to be within its limits after every line. Its fresh water goes in first, and makes
// up whatever isn't drawn from tanks. So each liter that's drawn later leaves one liter less of it
// to dilute the earlier lines.

import ./day { Bath }
import ./draw { Draw }
import ./water { Liters, Mixture, Quality }

// One figure for each limit: color, salt and temperature.
pub type Amounts = [Int; 3]

// A Quality in half the space. The router moves a Room about with every fill that waits for a pump.
type Levels = [u32; 3]

fn levels(quality: Quality) -> Levels { [u32(quality.color), u32(quality.salt), u32(quality.temp)] }

fn difference(a: Levels, b: Levels) -> Amounts {
  [Int(a[0]) - b[0], Int(a[1]) - b[1], Int(a[2]) - b[2]]
}

// What a bath can still take, after the lines that it has drawn so far. An allowance is how far
// some water is from a limit, in liters times a level, and is negative beyond that limit.
pub type Room {
  limits: Levels,
  fresh: Levels,
  pub readonly unfilled: Liters,     // what's left for fresh water, if the bath draws no more
  pub readonly allowances: Amounts,  // those of the full bath, in that case
  pub readonly least_fresh: Int,     // what those lines need ahead of them, to be within the limits
}

// Returns the room in a bath that has drawn nothing yet.
pub fn Room.new(bath: Bath, fresh: Quality) -> Room {
  var allowances = difference(levels(bath.limits), levels(fresh))
  for edit allowance in allowances { allowance *= bath.liters }
  Room {
    limits: levels(bath.limits),
    fresh: levels(fresh),
    unfilled: bath.liters,
    allowances,
    least_fresh: 0,
  }
}

// Returns the most that the bath can still draw. It's negative if no amount of fresh water that
// would fit could keep the lines so far within the limits.
pub fn Room.liters(self) -> Int { @unfilled - @least_fresh }

// Whether the bath could take this water with nothing to dilute it.
pub fn Room.takes_neat(self, quality: Quality) -> Bool {
  quality.color <= @limits[0] and quality.salt <= @limits[1] and quality.temp <= @limits[2]
}

// Returns what a liter of fresh water adds to each allowance.
pub fn Room.margins(self) -> Amounts { difference(@limits, @fresh) }

// Returns what a liter of this water takes from each allowance, in place of a liter of fresh.
pub fn Room.costs(self, quality: Quality) -> Amounts { difference(levels(quality), @fresh) }

// Whether a single liter of this water, as the next line, would put the bath beyond a limit.
pub fn Room.is_spoiled_by(self, quality: Quality) -> Bool {
  for limit, cost in @costs(quality) {
    if cost > @allowances[limit] { return true }
  }

  false
}

// Returns the room that's left after one more line.
pub fn Room.after(self, draw: Draw) -> Room {
  (unfilled, costs) = (@unfilled - draw.liters, @costs(draw.quality))
  var allowances = @allowances, least_fresh = @least_fresh
  for limit, margin in @margins() {
    allowances[limit] -= draw.liters * costs[limit]

    // Without any fresh water, the lines would be this far beyond the limit. No amount of it helps
    // if it's at the limit itself.
    excess = unfilled * margin - allowances[limit]
    if excess <= 0 { continue }
    least_fresh =
      max(least_fresh, if margin > 0 { excess.ceil_div(margin) } else { Int.max_value() })
  }

  Room { ..self, unfilled, allowances, least_fresh }
}

// Returns how many more liters the draw at `index` could take, up to `wanted`, with the bath still
// within its limits after every line. These draws come next, and have to be within them now.
//
// It follows each allowance through the lines. Just before them, the bath has `total` liters less
// fresh water than `allowances` counts on, and so lacks their margins. Each line then adds its
// liters times its water's distance from the limit.
//
// One more liter at `index` is one less of fresh water. At an earlier line that liter is simply
// missing, which costs its margin. From `index` on, the drawn liter is there in its place. The
// allowance at every line has to cover that cost for each added liter.
pub inline fn Room.to_raise(self, draws: [Draw], index: Size, wanted: Int) -> Int {
  total = draws.sum(draw => Int(draw.liters))
  var most = min(wanted, @liters() - total)
  if most == 0 { return 0 }

  (margins, costs) = (@margins(), @costs(draws[index].quality))
  var allowances = @allowances
  for limit, margin in margins { allowances[limit] -= total * margin }
  for line, draw in draws {
    // Another draw of no liters leaves the bath as it was, and so sets no new bound.
    if draw.liters == 0 and line != index { continue }
    for limit, distance in difference(@limits, levels(draw.quality)) {
      allowances[limit] += draw.liters * distance
      cost = if line < index { margins[limit] } else { costs[limit] }
      if most * cost > allowances[limit] { most = allowances[limit] / cost }
    }
  }

  most
}

// Returns what a bath of `liters` holds once fresh water has made up the rest.
pub fn Room.topped_up(self, liters: Liters) -> Mixture {
  Mixture {
    liters,
    color: liters * @limits[0] - @allowances[0],
    salt: liters * @limits[1] - @allowances[1],
    heat: liters * @limits[2] - @allowances[2],
  }
}
