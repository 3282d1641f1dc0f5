// Turns the planner's choices into transfers, and scores them. Choices are only upper bounds, so
// any choices at all give a plan that keeps the rules, and the search can change them freely.

import ./blend { Blender, Offer, allowances, topped_up }
import ./day { Bath, Day, Event }
import ./mill { Transfer }
import ./water { Liters, Mixture, Quality, Water, max_liters }

// What one event may do with one tank.
pub data Choice {
  moves: Liters,               // the most to draw from the tank, or to save in it
  keeps: Liters = max_liters,  // before a save, the tank is drained down to this
}

// A score is in liters of fresh water saved. Storing costs a little, so that water that nobody will
// use goes straight to the drain.
const cost_per_stored_liter = 0.05

// Sparing a liter 100 degrees of heating scores as much as saving a liter.
const score_per_heating_unit = 1.0 / 100_000.0

// Returns the score for a liter of this water in this bath. One that needs no heat slightly prefers
// cold water, which leaves the hot for those that do.
fn worth(quality: Quality, bath: Bath, fresh: Quality) -> F64 {
  warmth = F64(quality.temp - fresh.temp) * score_per_heating_unit
  if bath.heating(fresh.temp) > 0 { 1.0 + warmth } else { 1.0 - warmth / 100.0 }
}

pub type Router {
  pub readonly day: Day,
  pub readonly events: List<Event>,
  pub readonly typical_liters: Liters,
  received: List<Quality>,  // what each bath was last filled with
  offers: List<Offer> = [],
  blender: Blender,
}

pub fn Router.new(day: Day) -> Router {
  sizes = day.baths.map(bath => bath.liters).sorted()
  Router {
    day,
    events: day.events(),
    typical_liters: if sizes.is_empty() { 0 } else { sizes[sizes.size / 2] },
    received: List.filled(day.baths.size, day.fresh),
    blender: Blender(),
  }
}

// An operator has to carry out each transfer, so one has to save this many liters to be worth it.
fn Router.transfer_cost(self) -> F64 { F64(@typical_liters) / 100.0 }

// Left alone, a bath draws all that it can, and saves nothing.
pub fn Router.usual_choice(self, event: Size) -> Choice {
  Choice { moves: if @events[event].action is :fill { max_liters } else { 0 } }
}

// Returns a row for each event, with a choice for each tank.
pub fn Router.usual_choices(self) -> List<List<Choice>> {
  List.filled_by(@events.size, event => List.filled(@day.tanks.size, @usual_choice(event)))
}

pub fn Router.opening_tanks(self) -> List<Water> { @day.tanks.map(tank => tank.holds) }

// Fresh water goes in first, and then any other that the bath could take neat, so that the rest is
// diluted as it arrives.
fn Router.fill(
  edit self,
  event: Event,
  row: [Choice],
  edit tanks: [Water],
  emit: fn(Transfer),
) -> F64 {
  (at, b) = (event.at, event.bath)
  bath = @day.baths[b]
  @offers.clear()
  for tank, held in tanks {
    liters = min(held.liters, row[tank].moves)
    if liters == 0 or not @day.can_draw(bath, tank) { continue }
    quality = held.quality
    @offers.push(Offer { tank, liters, quality, worth: worth(quality, bath, @day.fresh) })
  }

  var drawn = Mixture {}
  room = allowances(bath, drawn, @day.fresh)
  @blender.choose(edit @offers, room, @day.fresh, @typical_liters / 100)
  for draw in @offers { drawn = drawn.plus(draw.drawn, draw.quality) }
  @received[b] = topped_up(drawn, bath, @day.fresh).quality()

  reused = drawn.liters
  if reused < bath.liters {
    emit(Transfer { at, source: :fresh, target: :bath(b), liters: bath.liters - reused })
  }

  @offers.retain(draw => draw.drawn > 0)
  @offers.sort_by(draw => not draw.quality.is_within(bath.limits))
  for draw in @offers {
    tanks[draw.tank].liters -= draw.drawn
    emit(Transfer { at, source: :tank(draw.tank), target: :bath(b), liters: draw.drawn })
  }

  spared = bath.heating(@day.fresh.temp) - bath.heating(@received[b].temp)
  F64(reused) + F64(spared) * score_per_heating_unit
}

fn Router.empty(self, event: Event, row: [Choice], edit tanks: [Water], emit: fn(Transfer)) -> F64 {
  (at, b) = (event.at, event.bath)
  bath = @day.baths[b]
  quality = bath.used_quality(@received[b], @day.fresh)
  var left = bath.leaves.liters
  for t, edit held in tanks {
    kept = min(held.liters, row[t].keeps)
    liters = min(min(left, row[t].moves), @day.tanks[t].capacity - kept)
    if liters == 0 or not @day.can_save(bath, t) { continue }

    if kept < held.liters {
      emit(Transfer { at, source: :tank(t), target: :drain, liters: held.liters - kept })
    }

    held = Water { liters: kept, quality: held.quality }.mixed_with(liters, quality)
    left -= liters
    emit(Transfer { at, source: :bath(b), target: :tank(t), liters })
  }

  if left > 0 {
    emit(Transfer { at, source: :bath(b), target: :drain, liters: left })
  }

  -cost_per_stored_liter * F64(bath.leaves.liters - left)
}

// Runs the events from `first` up to `end`, and returns their score. The earlier events must have
// been run since their choices last changed, and `tanks` must be as they left it.
pub fn Router.run(
  edit self,
  choices: [List<Choice>],
  first: Size,
  end: Size,
  edit tanks: [Water],
  emit: fn(Transfer),
) -> F64 {
  var score = 0.0, transfers = 0
  for index in first..end {
    event = @events[index]
    score += match event.action {
      :fill => @fill(event, choices[index], edit tanks, transfer => {
        transfers += 1
        emit(transfer)
      })
      :empty => @empty(event, choices[index], edit tanks, transfer => {
        transfers += 1
        emit(transfer)
      })
    }
  }

  score - F64(transfers) * @transfer_cost()
}

pub fn Router.transfers(edit self, choices: [List<Choice>]) -> List<Transfer> {
  var transfers = List<Transfer>(), tanks = @opening_tanks()
  _ = @run(choices, 0, @events.size, edit tanks, transfer => transfers.push(transfer))
  transfers
}
