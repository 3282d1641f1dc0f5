// Chooses how much one bath should draw from each tank, and in what order. That's a small linear
// program, since color, salt and heat all mix in proportion. Solving it whole finds blends that no
// tank allows by itself, such as salty clear water with tinted sweet water.
//
// Its answer is in floats, and knows nothing of steps. So the draws are then rounded down and
// topped up again, and there the Room has the last word on what the bath can take.

import ./draw { Draw }
import ./room { Room }
import ./simplex { Tableau }

// The search solves millions of blends, so one Blender's memory serves them all.
pub type Blender { tableau: Tableau }

pub fn Blender.new() -> Blender { Blender { tableau: Tableau() } }

// Sets the liters of each draw, which start at 0, and puts the draws in order. None gets fewer than
// `smallest`, if it gets any. The bath can stop after any of them, and still be within its limits
// at every line.
pub fn Blender.choose(edit self, edit draws: [Draw], room: Room, smallest: Int) {
  // No blend can begin if every tank would spoil the bath at once.
  if draws.all(draw => room.is_spoiled_by(draw.quality)) { return }

  // One tank needs no blending.
  if draws.size == 1 {
    draws[0].liters = draws[0].most
    cut_to_fit(edit draws, room, smallest)
    return
  }

  @solve(edit draws, room, in_order: false)

  // If just one draw is beyond the limits, it's the last line, so those on the full bath are
  // enough.
  (neat, end) = put_neat_first(edit draws, room)
  if end - neat > 1 {
    left = take_turns(edit draws[..end], room)
    if left.liters() < 0 { @solve(edit draws[..end], room, in_order: true) }
  }

  cut_to_fit(edit draws, room, smallest)
  top_up(edit draws, room, smallest)
}

// The variables are the draws' liters. The limits are set on the full bath, and if the draws are
// `in_order`, on each line before that.
fn Blender.set_up(edit self, draws: [Draw], room: Room, in_order: Bool) {
  @tableau.reset(draws.size)
  @tableau.constrain(room.liters(), _ => 1.0)
  for limit, allowance in room.allowances {
    @tableau.constrain(allowance, index => F64(room.costs(draws[index].quality)[limit]))
  }

  for line, draw in draws {
    @tableau.constrain(draw.most, index => if index == line { 1.0 } else { 0.0 })
    if not in_order { continue }
    for limit, margin in room.margins() {
      // Only water that's beyond a limit can take the bath beyond it. At its line, each later draw
      // is fresh water that's missing.
      if room.costs(draw.quality)[limit] <= margin { continue }
      @tableau.constrain(room.allowances[limit], index => {
        F64(if index > line { margin } else { room.costs(draws[index].quality)[limit] })
      })
    }
  }

  // The pumps run one after another, so their shares of the time add up to 1 at most.
  if draws.count(draw => draw.most_in_time is not none) > 1 {
    @tableau.constrain(1, index => draws[index].time_per_liter())
  }
}

// Rounds down to whole liters, up to `most`. A float may fall just short of the number it stands
// for.
fn whole_liters(liters: F64, most: Int) -> Int { (liters + 1e-6).to_int_clamped(0, most) }

// Sets each draw to its part of the best blend.
fn Blender.solve(edit self, edit draws: [Draw], room: Room, in_order: Bool) {
  @set_up(draws, room, in_order)
  @tableau.maximize(index => draws[index].worth)

  var left = room.liters()
  for index, edit draw in draws {
    draw.liters = whole_liters(@tableau.value_of(index), min(draw.most, left))
    left -= draw.liters
  }
}

// Puts first the draws that the bath could take neat, as they came, and then the others that have
// any liters. Returns where each of those groups ends.
fn put_neat_first(edit draws: [Draw], room: Room) -> (Size, Size) {
  // This keeps their order as sort_by would, and is quicker for so few.
  var neat = 0
  for index in 0..draws.size {
    if not room.takes_neat(draws[index].quality) { continue }
    for at in reverse neat..index { draws.swap(at, at + 1) }
    neat += 1
  }

  var end = neat
  for index in neat..draws.size {
    if draws[index].liters == 0 { continue }
    draws.swap(end, index)
    end += 1
  }

  (neat, end)
}

// Of the draws that are beyond the bath's limits, each turn goes to the one that needs the least
// fresh water ahead of it. So sweet water goes in before the salty water that it dilutes.
// Returns the room that's left after them all.
fn take_turns(edit draws: [Draw], room: Room) -> Room {
  var left = room
  for turn in 0..draws.size {
    if not room.takes_neat(draws[turn].quality) {
      next = draws[turn..].find_min_by(draw => left.after(draw).least_fresh)
        else panic("this turn's draw is one of them")
      draws.swap(turn, turn + next)
    }

    left = left.after(draws[turn])
  }

  left
}

// Rounds each draw down to what its meter can show. One that was diluting a later one then does
// less of that, so each is also cut to what the bath can take after those before it.
fn cut_to_fit(edit draws: [Draw], room: Room, smallest: Int) {
  for index in 0..draws.size {
    wanted = replace(edit draws[index].liters, 0)
    if wanted == 0 { continue }
    liters = draws[index].rounded_down(room.to_raise(draws[..index + 1], index, wanted))
    if liters >= smallest { draws[index].liters = liters }
  }
}

// Returns the share of the fill's time that these draws leave.
fn spare_time(draws: [Draw]) -> F64 {
  var time = 1.0
  for draw in draws {
    if draw.liters > 0 { time -= F64(draw.liters) * draw.time_per_liter() }
  }

  time
}

// Gives one draw all that its tank, the bath and the time still allow. Returns whether that's any.
fn raise(edit draws: [Draw], index: Size, room: Room, smallest: Int) -> Bool {
  draw = draws[index]
  least = max(draw.liters + 1, smallest)
  if draw.most < least { return false }

  var more = room.to_raise(draws, index, draw.most - draw.liters)
  if draw.liters + more < least { return false }
  if draw.most_in_time is some(most) { more = whole_liters(spare_time(draws) * F64(most), more) }
  liters = draw.rounded_down(draw.liters + more)
  if liters < least { return false }

  draws[index].liters = liters
  true
}

// Rounding leaves room in the bath, from a liter to all of it. This gives that to the tanks that
// can measure it, and first to those that already have a line.
fn top_up(edit draws: [Draw], room: Room, smallest: Int) {
  for index in 0..draws.size {
    if draws[index].liters > 0 { _ = raise(edit draws, index, room, smallest) }
  }

  // A new line of sweet water may make room for a tank that was passed over.
  var next = 0
  while next < draws.size {
    is_added = draws[next].liters == 0 and raise(edit draws, next, room, smallest)
    next = if is_added { 0 } else { next + 1 }
  }
}
