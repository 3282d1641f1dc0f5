// Turns the planner's choices into transfers, and scores them. Choices are only upper bounds, so
// any choices at all give a plan that keeps the rules, and the search can change them freely.
//
// A bath books one transfer at a time, and only asks for its next tank once that has ended. So
// tanks are asked for in order of time, and none stands idle while a bath waits for it.

import ./blend { Blender }
import ./day { Bath, Day, Event, Minute, Minutes, last_minute }
import ./draw { Draw }
import ./meter
import ./room { Room }
import ./transfer { Transfer }
import ./water { Liters, Quality, Water, max_liters }

// What one event may do with one tank.
pub data Choice {
  moves: Liters,               // the most to draw from the tank, or to save in it
  keeps: Liters = max_liters,  // before a save, the tank is drained to this or below
}

// A score is in liters of fresh water saved. Storing costs a little, so that water that nobody will
// use goes straight to the drain.
const cost_per_stored_liter = 0.05

// Sparing a liter 100 degrees of heating scores as much as saving a liter.
const score_per_heating_unit = 1.0 / 100_000.0

// Returns the score for a liter of this water in this bath. One that needs no heat slightly prefers
// cold water, which leaves the hot for those that do.
fn worth(quality: Quality, bath: Bath, fresh: Quality) -> F64 {
  warmth = F64(quality.temp - fresh.temp) * score_per_heating_unit
  if bath.heating(fresh.temp) > 0 { 1.0 + warmth } else { 1.0 - warmth / 100.0 }
}

// When an event can next book a transfer. Turns go by time, and then by event.
type Turn { at: Minute, event: Size }

type Filling {
  room: Room,
  next_neat: Size = 0,       // how far it has got through the tanks that it could take neat
  blended: List<Size> = [],  // the tanks that it drew on though they were beyond its limits
}

type Emptying {
  left: Liters,  // what's still in the bath
  next_tank: Size = 0,
}

type Work = filling(Filling) | emptying(Emptying)

// An event that's under way.
type Job { turn: Turn, work: Work }

// A job pauses at each transfer that takes time, since other baths may use the tanks meanwhile. It
// chooses the rest when its machine is free again, and is only scored once it has finished.
type Progress = paused(until: Minute) | finished(score: F64)

// The mill partway through a run.
pub type State {
  pub readonly tanks: List<Water>,  // what each will hold after the transfers that are booked
  free_at: List<Minute>,            // when those end
  jobs: List<Job> = [],             // those that are waiting for a transfer to end
}

pub type Router {
  pub readonly day: Day,
  pub readonly events: List<Event>,
  pub readonly usable_tanks: List<List<Size>>,  // for each event
  pub readonly typical_liters: Liters,

  // What each bath was last filled with. Runs change this, but it isn't in State, which is copied
  // for every trial and so mustn't grow with the day. They can share it, since a run only rewrites
  // the baths whose fills it finishes, and does that before it empties them.
  received: List<Quality>,

  // These are only scratch space, which is kept to spare allocating.
  draws: List<Draw> = [],
  blender: Blender,
}

// Whether an event could ever move water to or from a tank, given its pipes and its step. A tank
// only holds less than a step if it starts the day that way.
fn can_use(day: Day, event: Event, t: Size) -> Bool {
  (bath, tank) = (day.baths[event.bath], day.tanks[t])
  match event.action {
    :fill => day.can_draw(bath, t)
      and (tank.step <= min(tank.capacity, bath.liters) or 0 < tank.holds.liters <= bath.liters)
    :empty => day.can_save(bath, t) and tank.step <= min(tank.capacity, bath.leaves.liters)
  }
}

pub fn Router.new(day: Day) -> Router {
  sizes = day.baths.map(bath => bath.liters).sorted()
  events = day.events()
  Router {
    day,
    events,
    usable_tanks: events.map(event => day.every_tank().filter(tank => can_use(day, event, tank))),
    typical_liters: if sizes.is_empty() { 0 } else { sizes[sizes.size / 2] },
    received: List.filled(day.baths.size, day.fresh),
    blender: Blender(),
  }
}

// An operator has to carry out each transfer, so one has to save this many liters to be worth it.
fn Router.transfer_cost(self) -> F64 { F64(@typical_liters) / 100.0 }

// Left alone, a bath draws all that it can, and saves nothing.
pub fn Router.usual_choice(self, event: Size) -> Choice {
  Choice { moves: if @events[event].action is :fill { max_liters } else { 0 } }
}

// Returns a row for each event, with a choice for each tank.
pub fn Router.usual_choices(self) -> List<List<Choice>> {
  List.filled_by(@events.size, event => List.filled(@day.tanks.size, @usual_choice(event)))
}

pub fn Router.opening_state(self) -> State {
  State { tanks: @day.tanks.map(tank => tank.holds), free_at: List.filled(@day.tanks.size, 0) }
}

pub fn Router.deadline(self, event: Event) -> Int {
  match event.action {
    :fill => @day.fill_deadline(@day.baths[event.bath])
    :empty => @day.empty_deadline(@day.baths[event.bath])
  }
}

// Returns the first later event that can't affect this one's transfers.
pub fn Router.end_of_overlap(self, index: Size) -> Size {
  deadline = @deadline(@events[index])
  max(@events.partition_point(event => event.at < deadline), index + 1)
}

// A bath draws first on the tanks that it could take neat, in the file's order, so that the rest is
// diluted as it arrives. It draws on each of the others once at most, in the order of its blend.
fn Filling.may_draw(self, tank: Size, quality: Quality) -> Bool {
  if @room.takes_neat(quality) {
    @blended.is_empty() and tank >= @next_neat
  } else {
    not @blended.has(tank)
  }
}

fn Filling.add(edit self, draw: Draw) {
  if @room.takes_neat(draw.quality) { @next_neat = draw.tank + 1 } else { @blended.push(draw.tank) }
  @room = @room.after(draw)
}

// Sets `draws` to the best blend for the rest of a fill, in order.
fn Router.choose_draws(edit self, turn: Turn, filling: Filling, row: [Choice], state: State) {
  bath = @day.baths[@events[turn.event].bath]
  deadline = @day.fill_deadline(bath)
  @draws.clear()
  for t in @usable_tanks[turn.event] {
    held = state.tanks[t]
    wanted = min(min(held.liters, filling.room.unfilled), row[t].moves)
    if wanted == 0 or not filling.may_draw(t, held.quality) { continue }

    tank = @day.tanks[t]
    in_time = tank.liters_between(max(turn.at, state.free_at[t]), deadline)
    most = meter.most_drawn(min(wanted, in_time), held.liters, tank.step)
    if most == 0 { continue }
    @draws.push(Draw {
      tank: t,
      most,
      quality: held.quality,
      worth: worth(held.quality, bath, @day.fresh),
      held: held.liters,
      step: tank.step,
      most_in_time: tank.flow.map(flow => flow * (deadline - turn.at)),
    })
  }

  if not @draws.is_empty() {
    @blender.choose(edit @draws, filling.room, @typical_liters / 100)
  }
}

// Fresh water goes in first, but how much is only known once the draws are over.
fn Router.fill(
  edit self,
  turn: Turn,
  edit filling: Filling,
  row: [Choice],
  edit state: State,
  emit: fn(Transfer),
) -> Progress {
  b = @events[turn.event].bath
  @choose_draws(turn, filling, row, state)
  for draw in @draws {
    (t, liters) = (draw.tank, draw.liters)
    if liters == 0 { continue }
    (at, minutes) = (max(turn.at, state.free_at[t]), @day.tanks[t].minutes_for(liters))
    emit(Transfer { at, minutes, source: :tank(t), target: :bath(b), liters })
    state.tanks[t].liters -= liters
    state.free_at[t] = at + minutes
    filling.add(draw)

    // The later draws may not be there when this one ends, so they're chosen again then.
    if minutes > 0 { return :paused(at + minutes) }
  }

  (bath, fresh) = (@day.baths[b], filling.room.unfilled)
  if fresh > 0 {
    emit(Transfer { at: bath.start, source: :fresh, target: :bath(b), liters: fresh })
  }

  @received[b] = filling.room.topped_up(bath.liters).quality()
  spared = bath.heating(@day.fresh.temp) - bath.heating(@received[b].temp)
  :finished(F64(bath.liters - fresh) + F64(spared) * score_per_heating_unit)
}

// What an emptying gives to one tank, and what's drained from the tank first to make way.
type Save { tank: Size, at: Minute, liters: Liters, dumped: Liters }

// Returns the most that a bath can save in a tank, of the liters that it has `left`, if that's any.
fn Router.choose_save(
  self,
  turn: Turn,
  left: Liters,
  t: Size,
  choice: Choice,
  state: State,
) -> Save? {
  (tank, held) = (@day.tanks[t], state.tanks[t].liters)
  kept = meter.most_kept(choice.keeps, held, tank.step)
  wanted = min(min(left, choice.moves), tank.capacity - kept)
  if wanted == 0 { return none }

  // The tank is drained while it would be idle, if there's time, so that the bath needn't wait.
  dumped = held - kept
  at = max(turn.at, state.free_at[t] + tank.minutes_for(dumped))
  in_time = tank.liters_between(at, @deadline(@events[turn.event]))
  liters = meter.whole_steps(min(wanted, in_time), tank.step)
  if liters == 0 { none } else { Save { tank: t, at, liters, dumped } }
}

// Drains a tank so as to finish just as its save begins.
fn Router.make_way(self, save: Save, edit state: State, emit: fn(Transfer)) {
  (t, liters) = (save.tank, save.dumped)
  minutes = @day.tanks[t].minutes_for(liters)
  emit(Transfer { at: save.at - minutes, minutes, source: :tank(t), target: :drain, liters })
  state.tanks[t].liters -= liters
}

// Pours bath `b`'s used water into a tank, and returns the minutes that it takes.
fn Router.pour(self, b: Size, save: Save, edit state: State, emit: fn(Transfer)) -> Minutes {
  (t, at, liters) = (save.tank, save.at, save.liters)
  minutes = @day.tanks[t].minutes_for(liters)
  emit(Transfer { at, minutes, source: :bath(b), target: :tank(t), liters })
  quality = @day.baths[b].used_quality(@received[b], @day.fresh)
  state.tanks[t] = state.tanks[t].mixed_with(liters, quality)
  state.free_at[t] = at + minutes
  minutes
}

// A bath saves in the order of the file's tanks, and the drain takes the rest.
fn Router.empty(
  self,
  turn: Turn,
  edit emptying: Emptying,
  row: [Choice],
  edit state: State,
  emit: fn(Transfer),
) -> Progress {
  b = @events[turn.event].bath
  for t in @usable_tanks[turn.event] {
    if t < emptying.next_tank or row[t].moves == 0 { continue }
    save = @choose_save(turn, emptying.left, t, row[t], state) else continue
    if save.dumped > 0 { @make_way(save, edit state, emit) }
    minutes = @pour(b, save, edit state, emit)
    emptying = Emptying { left: emptying.left - save.liters, next_tank: t + 1 }
    if minutes > 0 { return :paused(save.at + minutes) }
  }

  left = emptying.left
  if left > 0 {
    emit(Transfer { at: turn.at, source: :bath(b), target: :drain, liters: left })
  }

  :finished(-cost_per_stored_liter * F64(@day.baths[b].leaves.liters - left))
}

fn Router.new_job(self, index: Size) -> Job {
  event = @events[index]
  bath = @day.baths[event.bath]
  work: Work = match event.action {
    :fill => :filling(Filling { room: Room(bath, @day.fresh) })
    :empty => :emptying(Emptying { left: bath.leaves.liters })
  }

  Job { turn: Turn { at: event.at, event: index }, work }
}

// Books a job's transfers, as far as the first that takes time.
fn Router.take_turn(
  edit self,
  edit job: Job,
  row: [Choice],
  edit state: State,
  emit: fn(Transfer),
) -> Progress {
  match edit job.work {
    :filling(filling) => @fill(job.turn, edit filling, row, edit state, emit)
    :emptying(emptying) => @empty(job.turn, edit emptying, row, edit state, emit)
  }
}

// Removes and returns the job whose turn is next, if that's by `minute`.
fn State.next_job(edit self, minute: Minute) -> Job? {
  first = try @jobs.find_min_by(job => (job.turn.at, job.turn.event))
  if @jobs[first].turn.at <= minute { @jobs.swap_remove(first) } else { none }
}

// Runs the events from `first` up to `end`, and returns their score. The earlier events must have
// been run since their choices last changed, and `state` must be as they left it. Each transfer is
// emitted with the event that it serves. If the run `will_continue`, the jobs that are still under
// way are left for the next, and otherwise they're finished.
pub fn Router.run(
  edit self,
  choices: [List<Choice>],
  first: Size,
  end: Size,
  edit state: State,
  emit: fn(Size, Transfer),
  will_continue: Bool = false,
) -> F64 {
  var score = 0.0, transfers = 0, next = first
  while next < end or not will_continue {
    var job = state.next_job(if next < end { @events[next].at } else { last_minute }) else {
      if next == end { break }
      next += 1
      @new_job(next - 1)
    }

    event = job.turn.event
    progress = @take_turn(edit job, choices[event], edit state, transfer => {
      transfers += 1
      emit(event, transfer)
    })

    match progress {
      :finished(points) => score += points
      :paused(until) => {
        job.turn.at = until
        state.jobs.push(job)
      }
    }
  }

  score - F64(transfers) * @transfer_cost()
}

// Returns the day's transfers in order of time, and within a minute, of the events that they serve.
pub fn Router.transfers(edit self, choices: [List<Choice>]) -> List<Transfer> {
  var lines = List<(Size, Transfer)>(), state = @opening_state()
  _ = @run(choices, 0, @events.size, edit state, (event, transfer) => lines.push((event, transfer)))
  lines.sort_by(((event, transfer)) => (transfer.at, event, transfer.source is not :fresh))
  lines.map(((_, transfer)) => transfer)
}
