// Turns the planner's choices into transfers, and scores them. Choices are only upper bounds, so
// any choices at all give a plan that keeps the rules, and the search can change them freely.
//
// A bath books one transfer at a time, and only asks for its next tank once that has ended. So
// tanks are asked for in order of time, and none stands idle while a bath waits for it.

import ./blend { Blender }
import ./day { Bath, Day, Event, Minute, last_minute }
import ./draw { Draw }
import ./meter
import ./room { Room }
import ./transfer { Transfer }
import ./water { Liters, Quality, Water, max_liters }

// What one event may do with one tank.
pub data Choice {
  moves: Liters,               // the most to draw from the tank, or to save in it
  keeps: Liters = max_liters,  // before a save, the tank is drained to this or below
}

// A score is in liters of fresh water saved. Storing costs a little, so that water that nobody will
// use goes straight to the drain.
const cost_per_stored_liter = 0.05

// Sparing a liter 100 degrees of heating scores as much as saving a liter.
const score_per_heating_unit = 1.0 / 100_000.0

// Returns the score for a liter of this water in this bath. One that needs no heat slightly prefers
// cold water, which leaves the hot for those that do.
fn worth(quality: Quality, bath: Bath, fresh: Quality) -> F64 {
  warmth = F64(quality.temp - fresh.temp) * score_per_heating_unit
  if bath.heating(fresh.temp) > 0 { 1.0 + warmth } else { 1.0 - warmth / 100.0 }
}

// A filling or an emptying that's under way.
type Job {
  event: Size,
  ready: Minute,             // when its machine is free for the next transfer
  turn: Size = 0,            // how far it has got through the file's tanks
  room: Room,                // what more a fill can take from them
  blended: List<Size> = [],  // the tanks that it drew on though they were beyond its limits
  saved: Liters = 0,         // what an emptying has given them
}

// The mill partway through a run.
pub type State {
  pub readonly tanks: List<Water>,  // what each will hold after the transfers that are booked
  free_at: List<Minute>,            // when those end
  jobs: List<Job> = [],             // those that are waiting for a transfer to end
}

pub type Router {
  pub readonly day: Day,
  pub readonly events: List<Event>,
  pub readonly usable_tanks: List<List<Size>>,  // for each event
  pub readonly typical_liters: Liters,
  received: List<Quality>,  // what each bath was last filled with
  draws: List<Draw> = [],
  blender: Blender,
}

// Whether an event could ever move water to or from a tank, given its pipes and its step. A tank
// only holds less than a step if it starts the day that way.
fn can_use(day: Day, event: Event, t: Size) -> Bool {
  (bath, tank) = (day.baths[event.bath], day.tanks[t])
  match event.action {
    :fill => day.can_draw(bath, t)
      and (tank.step <= min(tank.capacity, bath.liters) or 0 < tank.holds.liters <= bath.liters)
    :empty => day.can_save(bath, t) and tank.step <= min(tank.capacity, bath.leaves.liters)
  }
}

pub fn Router.new(day: Day) -> Router {
  sizes = day.baths.map(bath => bath.liters).sorted()
  events = day.events()
  Router {
    day,
    events,
    usable_tanks: events.map(event => day.every_tank().filter(tank => can_use(day, event, tank))),
    typical_liters: if sizes.is_empty() { 0 } else { sizes[sizes.size / 2] },
    received: List.filled(day.baths.size, day.fresh),
    blender: Blender(),
  }
}

// An operator has to carry out each transfer, so one has to save this many liters to be worth it.
fn Router.transfer_cost(self) -> F64 { F64(@typical_liters) / 100.0 }

// Left alone, a bath draws all that it can, and saves nothing.
pub fn Router.usual_choice(self, event: Size) -> Choice {
  Choice { moves: if @events[event].action is :fill { max_liters } else { 0 } }
}

// Returns a row for each event, with a choice for each tank.
pub fn Router.usual_choices(self) -> List<List<Choice>> {
  List.filled_by(@events.size, event => List.filled(@day.tanks.size, @usual_choice(event)))
}

pub fn Router.opening_state(self) -> State {
  State { tanks: @day.tanks.map(tank => tank.holds), free_at: List.filled(@day.tanks.size, 0) }
}

pub fn Router.deadline(self, event: Event) -> Int {
  match event.action {
    :fill => @day.fill_deadline(@day.baths[event.bath])
    :empty => @day.empty_deadline(@day.baths[event.bath])
  }
}

// Returns the first later event that can't affect this one's transfers.
pub fn Router.end_of_overlap(self, index: Size) -> Size {
  deadline = @deadline(@events[index])
  max(@events.partition_point(event => event.at < deadline), index + 1)
}

// A bath draws first on the tanks that it could take neat, in the file's order, so that the rest is
// diluted as it arrives. It draws on each of the others once at most, in the order of its blend.
fn Job.may_draw(self, tank: Size, is_neat: Bool) -> Bool {
  if is_neat { @blended.is_empty() and tank >= @turn } else { not @blended.has(tank) }
}

fn Job.mark_drawn(edit self, tank: Size, is_neat: Bool) {
  if is_neat { @turn = tank + 1 } else { @blended.push(tank) }
}

// Sets `draws` to a fill's next draws, in order, as far as the first that takes time.
fn Router.choose_draws(edit self, job: Job, row: [Choice], state: State) {
  bath = @day.baths[@events[job.event].bath]
  @draws.clear()
  for tank in @usable_tanks[job.event] {
    held = state.tanks[tank]
    (wanted, quality) = (min(min(held.liters, job.room.unfilled), row[tank].moves), held.quality)
    if wanted == 0 { continue }
    if not job.may_draw(tank, quality.is_within(bath.limits)) { continue }

    at = max(job.ready, state.free_at[tank])
    in_time = @day.tanks[tank].liters_between(at, @day.fill_deadline(bath))
    step = @day.tanks[tank].step
    liters = meter.most_drawn(min(wanted, in_time), held.liters, step)
    if liters == 0 { continue }
    @draws.push(Draw {
      tank,
      most: liters,
      quality,
      worth: worth(quality, bath, @day.fresh),
      held: held.liters,
      step,
      most_in_time: @day.tanks[tank].flow.map(
        flow => flow * (@day.fill_deadline(bath) - job.ready)
      ),
    })
  }

  if @draws.is_empty() { return }
  @blender.choose(edit @draws, job.room, @typical_liters / 100)
  @draws.retain(draw => draw.liters > 0)

  // The later draws may not be there when their turn comes, so they're chosen again then.
  slow = @draws.find_where(draw => @day.tanks[draw.tank].flow is not none) else return
  @draws.truncate(slow + 1)
}

// Fresh water goes in first, but how much is only known once the draws are over.
fn Router.fill(
  edit self,
  edit job: Job,
  row: [Choice],
  edit state: State,
  emit: fn(Transfer),
) -> F64 {
  (b, now) = (@events[job.event].bath, job.ready)
  @choose_draws(job, row, state)
  bath = @day.baths[b]
  for draw in @draws {
    (t, liters) = (draw.tank, draw.liters)
    at = max(job.ready, state.free_at[t])
    minutes = @day.tanks[t].minutes_for(liters)
    emit(Transfer { at, minutes, source: :tank(t), target: :bath(b), liters })
    state.tanks[t].liters -= liters
    state.free_at[t] = at + minutes
    job.ready = at + minutes
    job.mark_drawn(t, draw.quality.is_within(bath.limits))
    job.room = job.room.after(draw)
  }

  if job.ready > now {
    state.jobs.push(job)
    return 0.0
  }

  reused = bath.liters - job.room.unfilled
  if reused < bath.liters {
    emit(Transfer {
      at: bath.start,
      source: :fresh,
      target: :bath(b),
      liters: bath.liters - reused,
    })
  }

  @received[b] = job.room.topped_up(bath.liters).quality()
  spared = bath.heating(@day.fresh.temp) - bath.heating(@received[b].temp)
  F64(reused) + F64(spared) * score_per_heating_unit
}

fn Router.empty(self, edit job: Job, row: [Choice], edit state: State, emit: fn(Transfer)) -> F64 {
  (b, now) = (@events[job.event].bath, job.ready)
  bath = @day.baths[b]
  for t in @usable_tanks[job.event] {
    if t < job.turn or row[t].moves == 0 { continue }
    (tank, held) = (@day.tanks[t], state.tanks[t])
    kept = meter.most_kept(row[t].keeps, held.liters, tank.step)
    wanted = min(min(bath.leaves.liters - job.saved, row[t].moves), tank.capacity - kept)
    if wanted == 0 { continue }

    // The tank is drained while it would be idle, if there's time, so that the bath needn't wait.
    dumped = held.liters - kept
    draining = tank.minutes_for(dumped)
    at = max(now, state.free_at[t] + draining)
    in_time = tank.liters_between(at, @day.empty_deadline(bath))
    liters = meter.whole_steps(min(wanted, in_time), tank.step)
    if liters == 0 { continue }

    if dumped > 0 {
      emit(Transfer {
        at: at - draining,
        minutes: draining,
        source: :tank(t),
        target: :drain,
        liters: dumped,
      })
    }

    minutes = tank.minutes_for(liters)
    emit(Transfer { at, minutes, source: :bath(b), target: :tank(t), liters })
    quality = bath.used_quality(@received[b], @day.fresh)
    state.tanks[t] = Water { liters: kept, quality: held.quality }.mixed_with(liters, quality)
    state.free_at[t] = at + minutes
    job.saved += liters
    if minutes > 0 {
      state.jobs.push(Job { ..job, ready: at + minutes, turn: t + 1 })
      return 0.0
    }
  }

  left = bath.leaves.liters - job.saved
  if left > 0 {
    emit(Transfer { at: now, source: :bath(b), target: :drain, liters: left })
  }

  -cost_per_stored_liter * F64(job.saved)
}

// Removes and returns the job whose turn is next, if it's ready by `minute`.
fn State.next_job(edit self, minute: Minute) -> Job? {
  first = try @jobs.find_min_by(job => (job.ready, job.event))
  if @jobs[first].ready <= minute { @jobs.swap_remove(first) } else { none }
}

// Runs the events from `first` up to `end`, and returns their score. The earlier events must have
// been run since their choices last changed, and `state` must be as they left it. Each transfer is
// emitted with the event that it serves. If the run `will_continue`, the jobs that are still under
// way are left for the next, and otherwise they're finished.
pub fn Router.run(
  edit self,
  choices: [List<Choice>],
  first: Size,
  end: Size,
  edit state: State,
  emit: fn(Size, Transfer),
  will_continue: Bool = false,
) -> F64 {
  var score = 0.0, transfers = 0, next = first
  while next < end or not will_continue {
    var job = state.next_job(if next < end { @events[next].at } else { last_minute }) else {
      if next == end { break }
      next += 1
      event = @events[next - 1]
      Job { event: next - 1, ready: event.at, room: Room(@day.baths[event.bath], @day.fresh) }
    }

    index = job.event
    score += match @events[index].action {
      :fill => @fill(edit job, choices[index], edit state, transfer => {
        transfers += 1
        emit(index, transfer)
      })
      :empty => @empty(edit job, choices[index], edit state, transfer => {
        transfers += 1
        emit(index, transfer)
      })
    }
  }

  score - F64(transfers) * @transfer_cost()
}

// Returns the day's transfers in order of time, and within a minute, of the events that they serve.
pub fn Router.transfers(edit self, choices: [List<Choice>]) -> List<Transfer> {
  var lines = List<(Size, Transfer)>(), state = @opening_state()
  _ = @run(choices, 0, @events.size, edit state, (event, transfer) => lines.push((event, transfer)))
  lines.sort_by(((event, transfer)) => (transfer.at, event, transfer.source is not :fresh))
  lines.map(((_, transfer)) => transfer)
}
