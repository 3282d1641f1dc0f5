// Chooses how much one bath should draw from each tank. That's a small linear program, since color,
// salt and heat all mix in proportion. Solving it whole finds blends that no tank allows by itself,
// such as salty clear water with tinted sweet water.

import ./day { Bath, Step }
import ./meter
import ./water { Liters, Mixture, Quality }

// Water that a tank can spare, what each liter of it is worth in this bath, and how much is taken.
pub data Offer {
  tank: Size,
  liters: Liters,
  quality: Quality,
  worth: F64,
  held: Liters,  // all that's in the tank
  step: Step = 1,
  most_in_time: Int? = none,  // what its pump could move if it had all of the fill's time
  drawn: Liters = 0,
}

fn Offer.rounded_down(self, liters: Liters) -> Liters { meter.most_drawn(liters, @held, @step) }

// The bath's volume, and then its limits on color, salt and temperature.
const limit_count = 4

const tolerance = 1e-9

// What a liter of this water uses up of each limit, in place of a liter of fresh water.
fn costs(quality: Quality, fresh: Quality) -> [Int; limit_count] {
  [1, quality.color - fresh.color, quality.salt - fresh.salt, quality.temp - fresh.temp]
}

pub type Allowances = [Int; limit_count]

// How far a bath would be from each limit, if fresh water made up what it has `drawn` from tanks.
pub fn allowances(bath: Bath, drawn: Mixture, fresh: Quality) -> Allowances {
  (liters, limits, fill) = (bath.liters, bath.limits, topped_up(drawn, bath, fresh))
  [
    liters - drawn.liters,
    liters * limits.color - fill.color,
    liters * limits.salt - fill.salt,
    liters * limits.temp - fill.heat,
  ]
}

// A simplex tableau. It has a column for each offer and then one of right-hand sides, and a row for
// each limit, one for each offer's size, one for the fill's time if pumps have to share it, and
// then the objective. The search solves millions of these, so one Blender's memory serves them all.
pub type Blender {
  cells: List<F64> = [],
  column_variables: List<Int> = [],  // Offers' liters are numbered first, and then slacks.
  row_variables: List<Int> = [],
}

pub fn Blender.new() -> Blender { Blender {} }

fn Blender.set_up(edit self, offers: [Offer], room: Allowances, fresh: Quality) {
  time_rows = if offers.count(offer => offer.most_in_time is not none) > 1 { 1 } else { 0 }
  (count, width, height) = (offers.size, offers.size + 1, limit_count + offers.size + time_rows)
  @cells.clear()
  @cells.grow_by((height + 1) * width, 0.0)
  for row, allowance in room { @cells[row * width + count] = F64(allowance) }

  for column, offer in offers {
    for row, cost in costs(offer.quality, fresh) { @cells[row * width + column] = F64(cost) }
    @cells[(limit_count + column) * width + column] = 1.0
    @cells[(limit_count + column) * width + count] = F64(offer.liters)
    @cells[height * width + column] = -offer.worth
  }

  // The pumps run one after another, so their shares of the time add up to 1 at most.
  if time_rows > 0 {
    for column, offer in offers {
      if offer.most_in_time is some(most) {
        @cells[(height - 1) * width + column] = 1.0 / F64(most)
      }
    }

    @cells[(height - 1) * width + count] = 1.0
  }

  @column_variables.clear()
  for column in 0..count { @column_variables.push(column) }
  @row_variables.clear()
  for row in 0..height { @row_variables.push(count + row) }
}

// Returns the row and column of a pivot that improves the blend, or none if it's the best.
fn Blender.next_pivot(self) -> (Int, Int)? {
  (count, height) = (@column_variables.size, @row_variables.size)
  width = count + 1
  objective = @cells[height * width..][..count]
  column = try objective.find_min_by(cost => cost)
  if objective[column] > -tolerance { return none }

  var tightest: Int? = none, room = F64.infinity()
  for row in 0..height {
    (rate, left) = (@cells[row * width + column], @cells[row * width + count])
    if rate > tolerance and left < room * rate {
      tightest = row
      room = left / rate
    }
  }

  (try tightest, column)
}

fn Blender.pivot(edit self, row: Int, column: Int) {
  width = @column_variables.size + 1
  inverse = 1.0 / @cells[row * width + column]
  for at in 0..width { @cells[row * width + at] *= inverse }

  // The pivot's column is written after each loop, since a vector load stalls behind a small store.
  @cells[row * width + column] = inverse

  for other in 0..=@row_variables.size {
    factor = @cells[other * width + column]
    if other == row or factor == 0.0 { continue }
    for at in 0..width {
      @cells[other * width + at] -= factor * @cells[row * width + at]
    }

    @cells[other * width + column] = 0.0 - factor * inverse
  }

  swap(edit @column_variables[column], edit @row_variables[row])
}

// Returns the liters of an offer in the current blend, rounded down to a whole number.
fn Blender.liters_of(self, index: Int, offered: Liters) -> Liters {
  row = @row_variables.find(index) else return 0
  count = @column_variables.size
  (@cells[row * (count + 1) + count] + 1e-6).to_int_clamped(0, offered)
}

// Returns a limit that these draws break, and by how much, in exact arithmetic.
fn broken_limit(draws: [Offer], room: Allowances, fresh: Quality) -> (Int, Int)? {
  for limit, allowance in room {
    used = draws.sum(draw => draw.drawn * costs(draw.quality, fresh)[limit])
    if used > allowance { return (limit, used - allowance) }
  }

  none
}

// Rounding down a tank that was diluting another can break a limit, so this cuts the worst offender
// until all hold. Two limits can push each other down for a long time, so the cuts keep growing.
pub fn cut_to_fit(edit draws: [Offer], room: Allowances, fresh: Quality) {
  var rounds = 0
  while broken_limit(draws, room, fresh) is some((limit, excess)) {
    worst = draws.find_max_by(draw => (draw.drawn > 0, costs(draw.quality, fresh)[limit]))
      else panic("fresh water is within every bath's limits")

    cut = max(excess.ceil_div(costs(draws[worst].quality, fresh)[limit]), 1 << min(rounds / 4, 30))
    draws[worst].drawn = draws[worst].rounded_down(max(draws[worst].drawn - cut, 0))
    rounds += 1
  }
}

// Rounding can leave a bath a liter or two short of being filled from tanks alone. This makes that
// up from a tank if it can, so that nobody is told to add one liter of fresh water.
fn close_gap(edit draws: [Offer], room: Allowances, fresh: Quality) {
  gap = room[0] - draws.sum(draw => Int(draw.drawn))
  if gap == 0 or gap > draws.size { return }
  for index in 0..draws.size {
    raised = draws[index].drawn + gap
    if draws[index].drawn == 0 or raised > draws[index].liters { continue }
    if draws[index].rounded_down(raised) != raised { continue }
    draws[index].drawn += gap
    if broken_limit(draws, room, fresh) is none { return }
    draws[index].drawn -= gap
  }
}

// Sets how much the bath draws of each offer, leaving out draws of under `smallest` liters.
pub fn Blender.choose(
  edit self,
  edit offers: [Offer],
  room: Allowances,
  fresh: Quality,
  smallest: Int,
) {
  @set_up(offers, room, fresh)

  // Ties can make the simplex method circle. Every blend on its way is allowed, so it can just
  // stop.
  for _ in 0..4 * @row_variables.size {
    (row, column) = @next_pivot() else break
    @pivot(row, column)
  }

  for index, edit offer in offers {
    liters = offer.rounded_down(@liters_of(index, offer.liters))
    offer.drawn = if liters < smallest { 0 } else { liters }
  }

  cut_to_fit(edit offers, room, fresh)
  close_gap(edit offers, room, fresh)
}

// Returns what a bath holds once fresh water has made up the rest.
pub fn topped_up(drawn: Mixture, bath: Bath, fresh: Quality) -> Mixture {
  drawn.plus(bath.liters - drawn.liters, fresh)
}
