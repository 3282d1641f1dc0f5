// Decides what to save, mix and reuse. Mixing in tanks makes the exact problem nonconvex, so this
// is a search. It holds a choice for each event and tank, which the router turns into a score.
// Annealing changes them at random, and polishing then tries the plain changes that chance can
// miss.

part annealing, polishing, spent_water

import random
import ./day { Day }
import ./router { Choice, Router, State }
import ./transfer { Transfer }
import ./water { Liters, max_liters }

// How many events a change is followed for at most. This keeps the time linear in the day's size.
const far_horizon = 1000

// A smaller gain in a score may only be a float's rounding.
const least_gain = 0.001

type Search {
  router: Router,
  choices: List<List<Choice>>,
  rng: random.Rng = random.new(1),  // The seed is fixed, so a day always gets the same plan.
}

// The mill just before an event. A change from there on is scored without running the earlier ones.
type Checkpoint { event: Size, state: State }

fn Search.start_of_day(self) -> Checkpoint {
  Checkpoint { event: 0, state: @router.opening_state() }
}

// Returns where the next `count` events end, or the day does.
fn Search.end_after(self, here: Checkpoint, count: Size) -> Size {
  min(here.event + count, @choices.size)
}

// Returns the score of the next `horizon` events.
fn Search.score(edit self, here: Checkpoint, horizon: Size) -> F64 {
  var state = copy here.state
  @router.run(@choices, here.event, @end_after(here, horizon), edit state, (_, _) => {})
}

fn Search.score_of_day(edit self) -> F64 { @score(@start_of_day(), @choices.size) }

// Goes through the day, and calls `visit` at every `stride` events. That may change the choices
// from there on.
fn Search.walk(edit self, stride: Size, visit: fn(edit Search, Checkpoint)) {
  var here = @start_of_day()
  while here.event < @choices.size {
    visit(edit self, here)
    next = @end_after(here, stride)
    _ = @router.run(@choices, here.event, next, edit here.state, (_, _) => {}, will_continue: true)
    here.event = next
  }
}

// Returns the tanks that this event can use.
fn Search.tanks_for(self, here: Checkpoint) -> List<Size> { @router.usable_tanks[here.event] }

// Returns the liters that this event moves to or from a tank, and those that are drained from it to
// make way.
fn Search.amounts(edit self, here: Checkpoint, tank: Size) -> (Liters, Liters) {
  var moved: Liters = 0, dumped: Liters = 0, state = copy here.state
  end = @router.end_of_overlap(here.event)
  _ = @router.run(@choices, here.event, end, edit state, (event, transfer) => {
    if event != here.event or transfer.tank() != tank { return }
    if transfer.target is :drain { dumped = transfer.liters } else { moved = transfer.liters }
  })

  (moved, dumped)
}

// A search's time is roughly reckoned as the day's baths, plus an overhead for what each trial
// costs however short the day is. So the budget allows 13 for one bath, two for 35, and one beyond
// that.
const search_overhead = 5
const search_budget = 80

// Pumps and steps make many plans that no one change improves, since a gain needs two baths to give
// way at once. A short day is quick to search, so it gets as many fresh starts as fit in the
// budget.
fn attempts(day: Day) -> Int {
  if day.tanks.all(tank => tank.flow is none and tank.step == 1) { return 1 }
  max(search_budget / (day.baths.size + search_overhead), 1)
}

// Returns the best of several searches.
fn search_day(day: Day, effort: Int) -> Search {
  router = Router(day)
  var best_choices = router.usual_choices(), best = -F64.infinity()
  var search = Search { choices: [], router }
  if not day.tanks.is_empty() {
    for _ in 0..attempts(day) {
      search.choices = search.router.usual_choices()
      search.anneal(effort)
      search.polish()
      score = search.score_of_day()
      if score > best + least_gain {
        best = score
        best_choices = search.choices
      }
    }
  }

  search.choices = best_choices
  search
}

// The time that it takes is in proportion to `effort`.
pub fn plan(day: Day, effort: Int = 10) -> List<Transfer> {
  var search = search_day(day, effort)
  spent = spent_tanks(day)
  if not spent.is_empty() {
    var second = search_as_if_drained(spent, day, effort)
    if second.score_of_day() > search.score_of_day() + least_gain { search = second }
  }

  search.router.transfers(search.choices)
}
