// Decides what to save, mix and reuse. Mixing in tanks makes the exact problem nonconvex, so this
// is a search: simulated annealing, over a window that slides through the day.

import random
import ./day { Day }
import ./router { Choice, Router, State }
import ./transfer { Transfer }
import ./water { Liters, max_liters }

// One pass through the day, with windows that overlap by half.
type Sweep {
  width: Size,    // how many events may change at a time
  horizon: Size,  // how many are scored
  trials: Int,    // for each window, and each unit of effort
  boldness: F64,  // the loss that it will risk at first, as a share of a typical bath
}

// How many events a change is followed for at most. This keeps the time linear in the day's size.
const far_horizon = 1000

// These figures did best on days from test/make_day.py. The last sweep finds uses for water that
// are too far off for the others to see.
const sweeps = [
  Sweep { width: 48, horizon: 72, trials: 600, boldness: 0.2 },
  Sweep { width: 48, horizon: 72, trials: 600, boldness: 0.1 },
  Sweep { width: 48, horizon: 72, trials: 600, boldness: 0.1 },
  Sweep { width: 48, horizon: 96, trials: 600, boldness: 0.05 },
  Sweep { width: 8, horizon: far_horizon, trials: 15, boldness: 0.0 },
]

// A smaller gain in a score may only be a float's rounding.
const least_gain = 0.001

type Search {
  router: Router,
  choices: List<List<Choice>>,
  rng: random.Rng = random.new(1),  // The seed is fixed, so a day always gets the same plan.
}

// The events from `first` up to `end` may change, and those up to `horizon` are scored.
type Window { first: Size, end: Size, horizon: Size, state: State }

// Returns the tanks that the window's first event can use.
fn Search.tanks_for(self, window: Window) -> List<Size> { @router.usable_tanks[window.first] }

fn Search.score(edit self, window: Window) -> F64 {
  var state = copy window.state
  @router.run(@choices, window.first, window.horizon, edit state, (_, _) => {})
}

// Returns the liters that the window's first event moves to or from a tank, and those that are
// drained from it to make way.
fn Search.amounts(edit self, window: Window, tank: Size) -> (Liters, Liters) {
  var moved: Liters = 0, dumped: Liters = 0, state = copy window.state
  end = @router.end_of_overlap(window.first)
  _ = @router.run(@choices, window.first, end, edit state, (event, transfer) => {
    if event != window.first or transfer.tank() != tank { return }
    if transfer.target is :drain { dumped = transfer.liters } else { moved = transfer.liters }
  })

  (moved, dumped)
}

// Returns a random amount from 0 to `most`, which is often close to `liters`.
fn Search.nudged(edit self, liters: Liters, most: Liters) -> Liters {
  reach = max(most >> @rng.below(7), 1)
  (min(liters, most) + @rng.below(2 * reach + 1) - reach).clamp(0, most)
}

// A pump's last minute counts whole however little it moves, so the best amount often just fills
// it.
fn Search.in_whole_minutes(edit self, tank: Size, liters: Liters) -> Liters {
  flow = @router.day.tanks[tank].flow else return liters
  if @rng.chance(0.5) { liters - liters % flow } else { liters }
}

// Makes a random change to one event's choices.
fn Search.vary(edit self, index: Size) {
  (event, usable) = (@router.events[index], @router.usable_tanks[index])
  if usable.is_empty() { return }
  tank = usable[@rng.below(usable.size)]
  capacity = @router.day.tanks[tank].capacity
  bath = @router.day.baths[event.bath]
  most = min(
    min(capacity, if event.action is :fill { bath.liters } else { bath.leaves.liters }),
    @router.day.tanks[tank].liters_between(event.at, @router.deadline(event)),
  )

  var choice = @choices[index][tank]
  match @rng.below(if event.action is :fill { 3 } else { 6 }) {
    0 => choice = Choice { moves: 0 }
    1 => choice = Choice { moves: max_liters }
    2 => choice.moves = @in_whole_minutes(tank, @nudged(choice.moves, most))
    3 => choice = Choice { moves: max_liters, keeps: @nudged(choice.keeps, capacity) }
    else => {
      // Save in this tank alone, after emptying it, making room in it or leaving it as it is.
      for edit other in @choices[index] { other = Choice { moves: 0 } }
      choice = Choice { moves: max_liters, keeps: [0, capacity - most, max_liters][@rng.below(3)] }
    }
  }

  @choices[index][tank] = choice
}

// A choice that does nothing now would get in the way of later changes, so ties go to usual ones.
fn Search.is_plainer(self, index: Size, before: [Choice]) -> Bool {
  usual = @router.usual_choice(index)
  @choices[index].count(choice => choice == usual) > before.count(choice => choice == usual)
}

// Puts back the choices from the window's first event on.
fn Search.restore(edit self, window: Window, rows: [List<Choice>]) {
  for offset, row in rows { @choices[window.first + offset] = row }
}

fn Search.anneal(edit self, window: Window, trials: Int, boldness: F64) {
  var current = @score(window)
  var best = current, best_choices = copy @choices[window.first..window.end]
  for trial in 0..trials {
    index = window.first + @rng.below(window.end - window.first)
    before = copy @choices[index]
    @vary(index)
    if @choices[index] == before { continue }

    score = @score(window)
    risk = boldness * F64(@router.typical_liters) * 0.01.pow(F64(trial) / F64(trials))
    is_accepted = if score == current {
      @is_plainer(index, before)
    } else {
      score > current or @rng.float() < ((score - current) / risk).exp()
    }

    if not is_accepted {
      @choices[index] = before
      continue
    }

    current = score
    if current >= best {
      best = current
      best_choices = copy @choices[window.first..window.end]
    }
  }

  @restore(window, best_choices)
}

// A choice to drain a tank may find nothing to drain. It would still throw away whatever an earlier
// bath went on to save there, so that saving it would look useless. This forgets such choices, for
// the window's first event.
fn Search.drop_idle_drains(edit self, window: Window) {
  for tank in @tanks_for(window) {
    if @choices[window.first][tank].keeps < max_liters and @amounts(window, tank).1 == 0 {
      @choices[window.first][tank].keeps = max_liters
    }
  }
}

// A blend can spend a fill's liters or minutes on tanks that round down to little, and leaving out
// one just lets in the next. This has the window's first event draw on each tank alone.
fn Search.try_one_tank(edit self, window: Window) {
  if @router.events[window.first].action is :empty { return }
  var best = @score(window)
  for tank in @tanks_for(window) {
    before = copy @choices[window.first]
    for t, edit choice in @choices[window.first] {
      choice.moves = if t == tank { max_liters } else { 0 }
    }

    score = @score(window)
    if score > best + least_gain { best = score } else { @choices[window.first] = before }
  }
}

// Random changes can miss a plain gain. This has the window's first event move all that it can, to
// or from each tank in turn, and keeps what helps.
fn Search.try_each_tank(edit self, window: Window) {
  var best = @score(window)
  for tank in @tanks_for(window) {
    before = @choices[window.first][tank]
    if before.moves == max_liters { continue }
    @choices[window.first][tank].moves = max_liters
    score = @score(window)
    if score > best + least_gain { best = score } else { @choices[window.first][tank] = before }
  }
}

// Returns the next event after the window's first that drains this tank.
fn Search.next_drain(self, window: Window, tank: Size) -> Size? {
  for index in window.first + 1..window.horizon {
    if @choices[index][tank].keeps < max_liters { return index }
  }

  none
}

// A save looks useless if what's in the tank would spoil it, and draining that first looks useless
// too if the tank is drained again for a later save. So this tries both changes at once: each tank
// is drained for the window's first event, in place of the next time.
fn Search.try_draining_sooner(edit self, window: Window) {
  if @router.events[window.first].action is :fill { return }
  var best = @score(window)
  for tank in @tanks_for(window) {
    last = @next_drain(window, tank) else window.first
    before = copy @choices[window.first..last + 1]
    @choices[last][tank].keeps = max_liters
    @choices[window.first][tank] = Choice { moves: max_liters, keeps: 0 }
    score = @score(window)
    if score > best + least_gain { best = score } else { @restore(window, before) }
  }
}

// Climbs from one amount to a better one, up to the tank's capacity, by steps that shrink to a
// single liter. `set` puts an amount into the first event's choice for the tank.
fn Search.tune(edit self, window: Window, tank: Size, start: Liters, set: fn(edit Choice, Liters)) {
  most = @router.day.tanks[tank].capacity
  var liters = start, best = @score(window), step = most
  while step > 0 {
    was = liters
    for candidate in [max(was - step, 0), min(was + step, most)] {
      if candidate == was { continue }
      before = @choices[window.first][tank]
      set(edit @choices[window.first][tank], candidate)
      score = @score(window)
      if score > best + least_gain {
        best = score
        liters = candidate
        break
      }

      @choices[window.first][tank] = before
    }

    if liters == was { step /= 2 }
  }
}

// Annealing leaves amounts that are only roughly right. This settles those of the window's first
// event, so that a tank isn't given more than will be used, or a little too much for a later bath.
fn Search.settle(edit self, window: Window) {
  for tank in @tanks_for(window) {
    (moved, dumped) = @amounts(window, tank)
    if moved == 0 { continue }
    @tune(window, tank, moved, (edit choice, liters) => choice.moves = liters)
    if dumped > 0 {
      kept = @choices[window.first][tank].keeps
      @tune(window, tank, kept, (edit choice, liters) => choice.keeps = liters)
    }
  }
}

// Calls `improve` with each window in turn.
fn Search.slide(edit self, width: Size, horizon: Size, improve: fn(edit Search, Window)) {
  count = @choices.size
  var window = Window { first: 0, end: 0, horizon: 0, state: @router.opening_state() }
  while window.first < count {
    window.end = min(window.first + width, count)
    window.horizon = min(window.first + horizon, count)
    improve(edit self, window)

    next = min(window.first + width.ceil_div(2), count)
    _ = @router.run(
      @choices,
      window.first,
      next,
      edit window.state,
      (_, _) => {},
      will_continue: true,
    )
    window.first = next
  }
}

// Anneals the whole day, and then polishes it.
fn Search.improve(edit self, effort: Int) {
  for sweep in sweeps {
    @slide(sweep.width, sweep.horizon, (edit state, window) => {
      state.anneal(window, sweep.trials * effort, sweep.boldness)
    })

    @slide(1, 1, (edit state, window) => state.drop_idle_drains(window))
  }

  @polish()
}

// Makes the changes that can be tried one by one, with nothing left to chance.
fn Search.polish(edit self) {
  @slide(1, far_horizon, (edit state, window) => {
    state.try_one_tank(window)
    state.try_each_tank(window)
    state.try_draining_sooner(window)
  })

  for _ in 0..2 {
    @slide(1, far_horizon, (edit state, window) => state.settle(window))
  }
}

// Pumps and steps make many plans that no one change improves, since a gain needs two baths to give
// way at once. A short day is quick to search, so it gets several fresh starts.
fn attempts(day: Day) -> Int {
  if day.tanks.all(tank => tank.flow is none and tank.step == 1) { return 1 }
  max(80 / (day.baths.size + 5), 1)
}

fn Search.score_of_day(edit self) -> F64 {
  count = @choices.size
  @score(Window { first: 0, end: count, horizon: count, state: @router.opening_state() })
}

// Returns the best of several searches.
fn search_day(day: Day, effort: Int) -> Search {
  router = Router(day)
  var best_choices = router.usual_choices(), best = -F64.infinity()
  var search = Search { choices: [], router }
  if not day.tanks.is_empty() {
    for _ in 0..attempts(day) {
      search.choices = search.router.usual_choices()
      search.improve(effort)
      score = search.score_of_day()
      if score > best + least_gain {
        best = score
        best_choices = search.choices
      }
    }
  }

  search.choices = best_choices
  search
}

// Whether a tank starts the day with water that none of its baths could take neat.
fn is_spent(day: Day, t: Size) -> Bool {
  holds = day.tanks[t].holds
  holds.liters > 0
    and not day.baths.any(bath => day.can_draw(bath, t) and holds.quality.is_within(bath.limits))
}

// Returns the first event that saves in a tank.
fn Search.first_save(edit self, tank: Size) -> Size? {
  var first: Size? = none, state = @router.opening_state()
  _ = @router.run(@choices, 0, @choices.size, edit state, (event, transfer) => {
    if first is none and transfer.target == :tank(tank) { first = event }
  })

  first
}

// Plans the day as if these tanks began empty, and then drains each ahead of its first save.
fn search_without(spent: [Size], day: Day, effort: Int) -> Search {
  var emptied = copy day
  for t in spent { emptied.tanks[t].holds.liters = 0 }
  var search = search_day(emptied, effort)
  for t in spent {
    first = search.first_save(t)
    for edit row in search.choices[..first else search.choices.size] {
      row[t] = Choice { moves: 0 }
    }

    if first is some(event) { search.choices[event][t].keeps = 0 }
  }

  search.router = Router(day)
  search.polish()
  search
}

// The time that it takes is in proportion to `effort`.
pub fn plan(day: Day, effort: Int = 10) -> List<Transfer> {
  var search = search_day(day, effort)

  // Spent water hides the gain from every save in its tank, and a plan that has grown up around it
  // is hard to mend. So the day is also planned without it.
  spent = day.every_tank().filter(t => is_spent(day, t))
  if not spent.is_empty() {
    var other = search_without(spent, day, effort)
    if other.score_of_day() > search.score_of_day() + least_gain { search = other }
  }

  search.router.transfers(search.choices)
}
