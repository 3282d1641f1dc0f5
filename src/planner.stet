// Decides what to save, mix and reuse. Mixing in tanks makes the exact problem nonconvex, so this
// is a search: simulated annealing, over a window that slides through the day.

import random
import ./day { Day }
import ./router { Choice, Router, State }
import ./transfer { Transfer }
import ./water { Liters, max_liters }

// One pass through the day, with windows that overlap by half.
type Sweep {
  width: Size,    // how many events may change at a time
  horizon: Size,  // how many are scored
  trials: Int,    // for each window, and each unit of effort
  boldness: F64,  // the loss that it will risk at first, as a share of a typical bath
}

// How many events a change is followed for at most. This keeps the time linear in the day's size.
const far_horizon = 1000

// These figures did best on days from test/make_day.py. The last sweep finds uses for water that
// are too far off for the others to see.
const sweeps = [
  Sweep { width: 48, horizon: 72, trials: 600, boldness: 0.2 },
  Sweep { width: 48, horizon: 72, trials: 600, boldness: 0.1 },
  Sweep { width: 48, horizon: 72, trials: 600, boldness: 0.1 },
  Sweep { width: 48, horizon: 96, trials: 600, boldness: 0.05 },
  Sweep { width: 8, horizon: far_horizon, trials: 15, boldness: 0.0 },
]

// A smaller gain in a score may only be a float's rounding.
const least_gain = 0.001

type Search {
  router: Router,
  choices: List<List<Choice>>,
  rng: random.Rng = random.new(1),  // The seed is fixed, so a day always gets the same plan.
}

// The mill just before an event. A change from there on is scored without running the earlier ones.
type Checkpoint { event: Size, state: State }

fn Search.start_of_day(self) -> Checkpoint {
  Checkpoint { event: 0, state: @router.opening_state() }
}

// Returns where the next `count` events end, or the day does.
fn Search.end_after(self, here: Checkpoint, count: Size) -> Size {
  min(here.event + count, @choices.size)
}

// Returns the score of the next `horizon` events.
fn Search.score(edit self, here: Checkpoint, horizon: Size) -> F64 {
  var state = copy here.state
  @router.run(@choices, here.event, @end_after(here, horizon), edit state, (_, _) => {})
}

fn Search.score_of_day(edit self) -> F64 { @score(@start_of_day(), @choices.size) }

// Goes through the day, and calls `visit` at every `stride` events. That may change the choices
// from there on.
fn Search.walk(edit self, stride: Size, visit: fn(edit Search, Checkpoint)) {
  var here = @start_of_day()
  while here.event < @choices.size {
    visit(edit self, here)
    next = @end_after(here, stride)
    _ = @router.run(@choices, here.event, next, edit here.state, (_, _) => {}, will_continue: true)
    here.event = next
  }
}

// Returns the tanks that this event can use.
fn Search.tanks_for(self, here: Checkpoint) -> List<Size> { @router.usable_tanks[here.event] }

// Returns the liters that this event moves to or from a tank, and those that are drained from it to
// make way.
fn Search.amounts(edit self, here: Checkpoint, tank: Size) -> (Liters, Liters) {
  var moved: Liters = 0, dumped: Liters = 0, state = copy here.state
  end = @router.end_of_overlap(here.event)
  _ = @router.run(@choices, here.event, end, edit state, (event, transfer) => {
    if event != here.event or transfer.tank() != tank { return }
    if transfer.target is :drain { dumped = transfer.liters } else { moved = transfer.liters }
  })

  (moved, dumped)
}

// Returns a random amount from 0 to `most`, which is often close to `liters`.
fn Search.nudged(edit self, liters: Liters, most: Liters) -> Liters {
  reach = max(most >> @rng.below(7), 1)
  (min(liters, most) + @rng.below(2 * reach + 1) - reach).clamp(0, most)
}

// A pump's last minute counts whole however little it moves, so the best amount often just fills
// it.
fn Search.in_whole_minutes(edit self, tank: Size, liters: Liters) -> Liters {
  flow = @router.day.tanks[tank].flow else return liters
  if @rng.chance(0.5) { liters - liters % flow } else { liters }
}

// The random changes that can be made to what an event does with one tank.
type Variation = move_none | move_all | nudge_moves | nudge_keeps | save_here_alone

// One is picked from these, so a variation that's listed twice is twice as likely.
const fill_variations: List<Variation> = [:move_none, :move_all, :nudge_moves]

const empty_variations: List<Variation> = [
  :move_none,
  :move_all,
  :nudge_moves,
  :nudge_keeps,
  :save_here_alone,
  :save_here_alone,
]

// Makes a random change to one event's choices.
fn Search.vary(edit self, index: Size) {
  (event, usable) = (@router.events[index], @router.usable_tanks[index])
  if usable.is_empty() { return }
  tank = usable[@rng.below(usable.size)]
  capacity = @router.day.tanks[tank].capacity
  bath = @router.day.baths[event.bath]
  most = min(
    min(capacity, if event.action is :fill { bath.liters } else { bath.leaves.liters }),
    @router.day.tanks[tank].liters_between(event.at, @router.deadline(event)),
  )

  var choice = @choices[index][tank]
  variations = if event.action is :fill { fill_variations[..] } else { empty_variations[..] }
  match variations[@rng.below(variations.size)] {
    :move_none => choice = Choice { moves: 0 }
    :move_all => choice = Choice { moves: max_liters }
    :nudge_moves => choice.moves = @in_whole_minutes(tank, @nudged(choice.moves, most))
    :nudge_keeps => choice = Choice { moves: max_liters, keeps: @nudged(choice.keeps, capacity) }
    :save_here_alone => {
      // The tank is first emptied, drained enough to make room, or left as it is.
      for edit other in @choices[index] { other = Choice { moves: 0 } }
      choice = Choice { moves: max_liters, keeps: [0, capacity - most, max_liters][@rng.below(3)] }
    }
  }

  @choices[index][tank] = choice
}

// A choice that does nothing now would get in the way of later changes, so ties go to usual ones.
fn Search.is_plainer(self, index: Size, before: [Choice]) -> Bool {
  usual = @router.usual_choice(index)
  @choices[index].count(choice => choice == usual) > before.count(choice => choice == usual)
}

// Anneals the choices of the window of events that begins here, and keeps the best that it finds.
fn Search.anneal_window(edit self, here: Checkpoint, sweep: Sweep, effort: Int) {
  (first, end, trials) = (here.event, @end_after(here, sweep.width), sweep.trials * effort)
  var current = @score(here, sweep.horizon)
  var best = current, best_choices = copy @choices[first..end]
  for trial in 0..trials {
    index = first + @rng.below(end - first)
    before = copy @choices[index]
    @vary(index)
    if @choices[index] == before { continue }

    score = @score(here, sweep.horizon)
    risk = sweep.boldness * F64(@router.typical_liters) * 0.01.pow(F64(trial) / F64(trials))
    is_accepted = if score == current {
      @is_plainer(index, before)
    } else {
      score > current or @rng.float() < ((score - current) / risk).exp()
    }

    if not is_accepted {
      @choices[index] = before
      continue
    }

    current = score
    if current >= best {
      best = current
      best_choices = copy @choices[first..end]
    }
  }

  for offset, row in best_choices { @choices[first + offset] = row }
}

// A choice to drain a tank may find nothing to drain. It would still throw away whatever an earlier
// bath went on to save there, so that saving it would look useless. This forgets such choices.
fn Search.drop_idle_drains(edit self, here: Checkpoint) {
  for tank in @tanks_for(here) {
    if @choices[here.event][tank].keeps < max_liters and @amounts(here, tank).1 == 0 {
      @choices[here.event][tank].keeps = max_liters
    }
  }
}

// A new choice for one event and tank.
type Change { event: Size, tank: Size, choice: Choice }

fn Search.apply(edit self, changes: [Change]) {
  for change in changes { @choices[change.event][change.tank] = change.choice }
}

// Keeps these changes if they beat `best`, which is the score without them, and otherwise undoes
// them. Returns whether they were kept.
fn Search.try_changes(edit self, here: Checkpoint, changes: [Change], edit best: F64) -> Bool {
  undo = changes.map(change => Change { ..change, choice: @choices[change.event][change.tank] })
  @apply(changes)
  score = @score(here, far_horizon)
  is_better = score > best + least_gain
  if is_better { best = score } else { @apply(undo) }
  is_better
}

// Returns the change that has this event move up to so many liters to or from a tank.
fn Search.moving(self, here: Checkpoint, tank: Size, moves: Liters) -> Change {
  Change { event: here.event, tank, choice: Choice { ..@choices[here.event][tank], moves } }
}

// A blend can spend a fill's liters or minutes on tanks that round down to little, and leaving out
// one just lets in the next. This has a fill draw on each tank alone.
fn Search.try_each_tank_alone(edit self, here: Checkpoint, edit best: F64) {
  for tank in @tanks_for(here) {
    var changes = @router.day.every_tank().map(t => @moving(here, t, 0))
    changes[tank] = @moving(here, tank, max_liters)
    _ = @try_changes(here, changes, edit best)
  }
}

// Random changes can miss a plain gain. This has an event move all that it can, to or from each
// tank in turn.
fn Search.try_moving_all(edit self, here: Checkpoint, edit best: F64) {
  for tank in @tanks_for(here) {
    if @choices[here.event][tank].moves == max_liters { continue }
    _ = @try_changes(here, [@moving(here, tank, max_liters)], edit best)
  }
}

// Returns the next event after this one that drains a tank.
fn Search.next_drain(self, here: Checkpoint, tank: Size) -> Size? {
  for event in here.event + 1..@end_after(here, far_horizon) {
    if @choices[event][tank].keeps < max_liters { return event }
  }

  none
}

// A save looks useless if what's in the tank would spoil it, and draining that first looks useless
// too if the tank is drained again for a later save. So this tries both changes at once: each tank
// is drained for this emptying, in place of the next time.
fn Search.try_draining_sooner(edit self, here: Checkpoint, edit best: F64) {
  for tank in @tanks_for(here) {
    choice = Choice { moves: max_liters, keeps: 0 }
    var changes: List<Change> = [Change { event: here.event, tank, choice }]
    if @next_drain(here, tank) is some(later) {
      undrained = Choice { ..@choices[later][tank], keeps: max_liters }
      changes.push(Change { event: later, tank, choice: undrained })
    }

    _ = @try_changes(here, changes, edit best)
  }
}

fn Search.try_plain_gains(edit self, here: Checkpoint) {
  action = @router.events[here.event].action
  var best = @score(here, far_horizon)
  if action is :fill { @try_each_tank_alone(here, edit best) }
  @try_moving_all(here, edit best)
  if action is :empty { @try_draining_sooner(here, edit best) }
}

// Climbs from one amount to a better one, up to the tank's capacity, by steps that shrink to a
// single liter. `with_amount` gives this event's choice for the tank, at any amount.
fn Search.tune(
  edit self,
  here: Checkpoint,
  tank: Size,
  start: Liters,
  with_amount: fn(Liters) -> Choice,
) {
  most = @router.day.tanks[tank].capacity
  var liters = start, best = @score(here, far_horizon), step = most
  while step > 0 {
    was = liters
    for candidate in [max(was - step, 0), min(was + step, most)] {
      change = Change { event: here.event, tank, choice: with_amount(candidate) }
      if candidate != was and @try_changes(here, [change], edit best) {
        liters = candidate
        break
      }
    }

    if liters == was { step /= 2 }
  }
}

// Annealing leaves amounts that are only roughly right. This settles those of one event, so that a
// tank isn't given more than will be used, or a little too much for a later bath.
fn Search.settle(edit self, here: Checkpoint) {
  for tank in @tanks_for(here) {
    (moved, dumped) = @amounts(here, tank)
    if moved == 0 { continue }
    keeps = @choices[here.event][tank].keeps
    @tune(here, tank, moved, liters => Choice { moves: liters, keeps })
    if dumped > 0 {
      moves = @choices[here.event][tank].moves
      @tune(here, tank, keeps, liters => Choice { moves, keeps: liters })
    }
  }
}

// Anneals the whole day, and then polishes it.
fn Search.improve(edit self, effort: Int) {
  for sweep in sweeps {
    @walk(sweep.width.ceil_div(2), (edit search, here) => search.anneal_window(here, sweep, effort))
    @walk(1, (edit search, here) => search.drop_idle_drains(here))
  }

  @polish()
}

// Makes the changes that can be tried one by one, with nothing left to chance.
fn Search.polish(edit self) {
  @walk(1, (edit search, here) => search.try_plain_gains(here))
  for _ in 0..2 { @walk(1, (edit search, here) => search.settle(here)) }
}

// Times are counted in baths here, since a search takes about the same for each. A day that's too
// long for two searches in the budget, with more than 35 baths, gets just one.
const search_budget = 80

// A window gets all its trials however few events it has, so even the shortest day costs this much.
const search_overhead = 5

// Pumps and steps make many plans that no one change improves, since a gain needs two baths to give
// way at once. A short day is quick to search, so it gets as many fresh starts as fit in the
// budget.
fn attempts(day: Day) -> Int {
  if day.tanks.all(tank => tank.flow is none and tank.step == 1) { return 1 }
  max(search_budget / (day.baths.size + search_overhead), 1)
}

// Returns the best of several searches.
fn search_day(day: Day, effort: Int) -> Search {
  router = Router(day)
  var best_choices = router.usual_choices(), best = -F64.infinity()
  var search = Search { choices: [], router }
  if not day.tanks.is_empty() {
    for _ in 0..attempts(day) {
      search.choices = search.router.usual_choices()
      search.improve(effort)
      score = search.score_of_day()
      if score > best + least_gain {
        best = score
        best_choices = search.choices
      }
    }
  }

  search.choices = best_choices
  search
}

// Whether a tank starts the day with water that none of its baths could take neat.
fn is_spent(day: Day, t: Size) -> Bool {
  holds = day.tanks[t].holds
  holds.liters > 0
    and not day.baths.any(bath => day.can_draw(bath, t) and holds.quality.is_within(bath.limits))
}

// Returns the first event that saves in a tank.
fn Search.first_save(edit self, tank: Size) -> Size? {
  var first: Size? = none, state = @router.opening_state()
  _ = @router.run(@choices, 0, @choices.size, edit state, (event, transfer) => {
    if first is none and transfer.target == :tank(tank) { first = event }
  })

  first
}

// Plans the day as if these tanks began empty, and then drains each ahead of its first save.
fn search_without(spent: [Size], day: Day, effort: Int) -> Search {
  var emptied = copy day
  for t in spent { emptied.tanks[t].holds.liters = 0 }
  var search = search_day(emptied, effort)
  for t in spent {
    first = search.first_save(t)
    for edit row in search.choices[..first else search.choices.size] {
      row[t] = Choice { moves: 0 }
    }

    if first is some(event) { search.choices[event][t].keeps = 0 }
  }

  search.router = Router(day)
  search.polish()
  search
}

// The time that it takes is in proportion to `effort`.
pub fn plan(day: Day, effort: Int = 10) -> List<Transfer> {
  var search = search_day(day, effort)

  // Spent water hides the gain from every save in its tank, and a plan that has grown up around it
  // is hard to mend. So the day is also planned without it.
  spent = day.every_tank().filter(t => is_spent(day, t))
  if not spent.is_empty() {
    var other = search_without(spent, day, effort)
    if other.score_of_day() > search.score_of_day() + least_gain { search = other }
  }

  search.router.transfers(search.choices)
}
