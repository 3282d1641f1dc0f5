// Chooses how much one bath should draw from each tank. That's a small linear program, since color,
// salt and heat all mix in proportion. Solving it whole finds blends that no tank allows by itself,
// such as salty clear water with tinted sweet water.
//
// The bath has to be within its limits after every line. Fresh water goes in first, so each liter
// that's drawn later leaves one liter less of it to dilute the earlier lines.

import ./day { Bath }
import ./draw { Draw }
import ./simplex { Tableau }
import ./water { Liters, Mixture, Quality }

// Color, salt and temperature.
const limit_count = 3

type Amounts = [Int; limit_count]

// What a liter of this water uses up of each limit, in place of a liter of fresh water.
fn costs(quality: Quality, fresh: Quality) -> Amounts {
  [quality.color - fresh.color, quality.salt - fresh.salt, quality.temp - fresh.temp]
}

// How far water is from each limit, in liters times a level. It's negative beyond that limit.
fn allowances(mixture: Mixture, limits: Quality) -> Amounts {
  [
    mixture.liters * limits.color - mixture.color,
    mixture.liters * limits.salt - mixture.salt,
    mixture.liters * limits.temp - mixture.heat,
  ]
}

// What a bath has drawn from tanks so far.
pub data Fill {
  drawn: Mixture = Mixture {},
  least_fresh: Int = 0,  // what has to go in ahead of those lines, to keep each within the limits
}

pub fn Fill.after(self, draw: Draw, limits: Quality, fresh: Quality) -> Fill {
  (drawn, margins) = (@drawn.plus(draw.liters, draw.quality), costs(limits, fresh))
  var least_fresh = @least_fresh
  for limit, allowance in allowances(drawn, limits) {
    if allowance >= 0 { continue }

    // No amount of fresh water helps if that's at the limit itself.
    margin = margins[limit]
    needed = if margin > 0 { (-allowance).ceil_div(margin) } else { Int.max_value() }
    least_fresh = max(least_fresh, needed)
  }

  Fill { drawn, least_fresh }
}

// Returns what the bath holds once fresh water has made up the rest.
pub fn Fill.topped_up(self, bath: Bath, fresh: Quality) -> Mixture {
  @drawn.plus(bath.liters - @drawn.liters, fresh)
}

// What more a bath can take.
type Room {
  fresh: Quality,
  margins: Amounts,  // how far a liter of fresh water is from each limit
  liters: Int,
  allowances: Amounts,  // how far the bath would be from each, if it drew no more
}

fn Room.new(bath: Bath, fill: Fill, fresh: Quality) -> Room {
  Room {
    fresh,
    margins: costs(bath.limits, fresh),
    liters: bath.liters - fill.drawn.liters - fill.least_fresh,
    allowances: allowances(fill.topped_up(bath, fresh), bath.limits),
  }
}

// Returns how many more liters one of these draws could take, with every line still within the
// limits. That's in exact arithmetic, and they have to be within them now.
fn Room.to_raise(self, draws: [Draw], index: Size) -> Int {
  (total, own) = (draws.sum(draw => Int(draw.liters)), costs(draws[index].quality, @fresh))
  var most = @liters - total
  for limit, margin in @margins {
    var left = @allowances[limit] - total * margin
    for line, draw in draws {
      left += draw.liters * (margin - costs(draw.quality, @fresh)[limit])
      cost = if line < index { margin } else { own[limit] }
      if most * cost > left { most = left / cost }
    }
  }

  most
}

// The search solves millions of blends, so one Blender's memory serves them all.
pub type Blender { tableau: Tableau }

pub fn Blender.new() -> Blender { Blender { tableau: Tableau() } }

// The variables are the draws' liters. The limits are set on the full bath, and if the draws are
// `in_order`, on each line before that.
fn Blender.set_up(edit self, draws: [Draw], room: Room, in_order: Bool) {
  @tableau.reset(draws.size)
  @tableau.constrain(room.liters, _ => 1.0)
  for limit, allowance in room.allowances {
    @tableau.constrain(allowance, index => F64(costs(draws[index].quality, room.fresh)[limit]))
  }

  for line, poured in draws {
    @tableau.constrain(poured.most, index => if index == line { 1.0 } else { 0.0 })
    if not in_order { continue }
    for limit, margin in room.margins {
      // Only water that's beyond a limit can take the bath beyond it.
      if costs(poured.quality, room.fresh)[limit] <= margin { continue }
      @tableau.constrain(room.allowances[limit], index => {
        F64(if index > line { margin } else { costs(draws[index].quality, room.fresh)[limit] })
      })
    }
  }

  // The pumps run one after another, so their shares of the time add up to 1 at most.
  if draws.count(draw => draw.most_in_time is not none) > 1 {
    @tableau.constrain(1, index => draws[index].time_per_liter())
  }
}

// Sets each draw to its part of the best blend, rounded down to whole liters.
fn Blender.solve(edit self, edit draws: [Draw], room: Room, in_order: Bool) {
  @set_up(draws, room, in_order)
  @tableau.maximize(index => draws[index].worth)

  var left = room.liters
  for index, edit draw in draws {
    draw.liters = (@tableau.value_of(index) + 1e-6).to_int_clamped(0, min(draw.most, left))
    left -= draw.liters
  }
}

// Puts first the draws that the bath could take neat, as they came, and then the others that are
// drawn. Returns where each of those groups ends.
fn put_neat_first(edit draws: [Draw], limits: Quality) -> (Size, Size) {
  draws.sort_by(draw => not draw.quality.is_within(limits))
  neat = draws.count(draw => draw.quality.is_within(limits))
  var end = neat
  for index in neat..draws.size {
    if draws[index].liters == 0 { continue }
    draws.swap(end, index)
    end += 1
  }

  (neat, end)
}

// Of the draws that are beyond the bath's limits, each turn goes to the one that needs the least
// fresh water ahead of it. So sweet water goes in before the salty water that it dilutes.
// Returns the fill after them all.
fn take_turns(edit draws: [Draw], bath: Bath, earlier: Fill, fresh: Quality) -> Fill {
  var fill = earlier
  for turn in 0..draws.size {
    if not draws[turn].quality.is_within(bath.limits) {
      next = draws[turn..].find_min_by(draw => fill.after(draw, bath.limits, fresh).least_fresh)
        else panic("this turn's draw is one of them")
      draws.swap(turn, turn + next)
    }

    fill = fill.after(draws[turn], bath.limits, fresh)
  }

  fill
}

// Rounds each draw down to what its meter can show. One that was diluting a later one then does
// less of that, so each is also cut to what the bath can take after those before it.
fn cut_to_fit(edit draws: [Draw], room: Room, smallest: Int) {
  for index in 0..draws.size {
    wanted = replace(edit draws[index].liters, 0)
    if wanted == 0 { continue }
    liters = draws[index].rounded_down(min(wanted, room.to_raise(draws[..index + 1], index)))
    if liters >= smallest { draws[index].liters = liters }
  }
}

// What some draws leave of a full bath's room, and of its fill's time.
type Gap { liters: Int, allowances: Amounts, time: F64 }

fn Room.gap_after(self, draws: [Draw]) -> Gap {
  var gap = Gap { liters: @liters, allowances: @allowances, time: 1.0 }
  for draw in draws {
    if draw.liters == 0 { continue }
    gap.liters -= draw.liters
    gap.time -= F64(draw.liters) * draw.time_per_liter()
    for limit, cost in costs(draw.quality, @fresh) { gap.allowances[limit] -= draw.liters * cost }
  }

  gap
}

// Returns the most that a draw could come to if it were given this gap.
fn Gap.most_for(self, draw: Draw, fresh: Quality) -> Liters {
  var more = min(@liters, draw.most - draw.liters)
  if draw.most_in_time is some(most) { more = (@time * F64(most) + 1e-6).to_int_clamped(0, more) }
  for limit, cost in costs(draw.quality, fresh) {
    if more * cost > @allowances[limit] { more = @allowances[limit] / cost }
  }

  draw.rounded_down(draw.liters + more)
}

// Gives one draw as much of the gap as it can take, and returns whether that's any.
fn Gap.give(edit self, edit draws: [Draw], index: Size, room: Room, smallest: Int) -> Bool {
  (drawn, least) = (draws[index].liters, max(draws[index].liters + 1, smallest))
  if drawn + @liters < least or draws[index].most < least { return false }

  // The gap rules out most tanks, without the cost of looking at each line.
  most = @most_for(draws[index], room.fresh)
  if most < least { return false }
  liters = draws[index].rounded_down(min(most, drawn + room.to_raise(draws, index)))
  if liters < least { return false }

  draws[index].liters = liters
  self = room.gap_after(draws)
  true
}

// Rounding leaves room in the bath, from a liter to all of it. This gives that to the tanks that
// can measure it, and first to those that already have a line.
fn fill_gap(edit draws: [Draw], room: Room, smallest: Int) {
  var gap = room.gap_after(draws)
  for index in 0..draws.size {
    if draws[index].liters > 0 { _ = gap.give(edit draws, index, room, smallest) }
  }

  // A new line of sweet water may make room for a tank that was passed over.
  var next = 0
  while next < draws.size {
    is_added = draws[next].liters == 0 and gap.give(edit draws, next, room, smallest)
    next = if is_added { 0 } else { next + 1 }
  }
}

// Sets the liters of each draw, leaving out any of under `smallest` liters,
// and puts them in the order that they're drawn. The bath can stop after any of them, and still be
// within its limits at every line.
pub fn Blender.choose(
  edit self,
  edit draws: [Draw],
  bath: Bath,
  fill: Fill,
  fresh: Quality,
  smallest: Int,
) {
  room = Room(bath, fill, fresh)

  // One tank needs no blending.
  if draws.size == 1 {
    draws[0].liters = draws[0].most
    cut_to_fit(edit draws, room, smallest)
    return
  }

  @solve(edit draws, room, in_order: false)

  // If just one draw is beyond the limits, it's the last line, so those on the full bath are
  // enough.
  (neat, end) = put_neat_first(edit draws, bath.limits)
  if end - neat > 1 {
    filled = take_turns(edit draws[..end], bath, fill, fresh)
    if filled.least_fresh > bath.liters - filled.drawn.liters {
      @solve(edit draws[..end], room, in_order: true)
    }
  }

  cut_to_fit(edit draws, room, smallest)
  fill_gap(edit draws, room, smallest)
}
