// Simulated annealing, over a window of events that slides through the day.

part of planner

// One pass through the day, with windows that overlap by half.
type Sweep {
  width: Size,    // how many events may change at a time
  horizon: Size,  // how many are scored
  trials: Int,    // for each window, and each unit of effort
  boldness: F64,  // the loss that it will risk at first, as a share of a typical bath
}

// These figures did best on days from test/make_day.py. The last sweep finds uses for water that
// are too far off for the others to see.
const sweeps = [
  Sweep { width: 48, horizon: 72, trials: 600, boldness: 0.2 },
  Sweep { width: 48, horizon: 72, trials: 600, boldness: 0.1 },
  Sweep { width: 48, horizon: 72, trials: 600, boldness: 0.1 },
  Sweep { width: 48, horizon: 96, trials: 600, boldness: 0.05 },
  Sweep { width: 8, horizon: far_horizon, trials: 15, boldness: 0.0 },
]

fn Search.anneal(edit self, effort: Int) {
  for sweep in sweeps {
    @walk(sweep.width.ceil_div(2), (edit search, here) => search.anneal_window(here, sweep, effort))
    @walk(1, (edit search, here) => search.drop_idle_drains(here))
  }
}

// Returns a random amount from 0 to `most`, which is often close to `liters`.
fn Search.nudged(edit self, liters: Liters, most: Liters) -> Liters {
  reach = max(most >> @rng.below(7), 1)
  (min(liters, most) + @rng.below(2 * reach + 1) - reach).clamp(0, most)
}

// A pump's last minute counts whole however little it moves, so the best amount often just fills
// it.
fn Search.in_whole_minutes(edit self, tank: Size, liters: Liters) -> Liters {
  flow = @router.day.tanks[tank].flow else return liters
  if @rng.chance(0.5) { liters - liters % flow } else { liters }
}

// The random changes that can be made to what an event does with one tank.
type Variation = move_none | move_all | nudge_moves | nudge_keeps | save_here_alone

// One is picked from these, so a variation that's listed twice is twice as likely.
const fill_variations: List<Variation> = [:move_none, :move_all, :nudge_moves]

const empty_variations: List<Variation> = [
  :move_none,
  :move_all,
  :nudge_moves,
  :nudge_keeps,
  :save_here_alone,
  :save_here_alone,
]

// Makes a random change to one event's choices.
fn Search.vary(edit self, index: Size) {
  (event, usable) = (@router.events[index], @router.usable_tanks[index])
  if usable.is_empty() { return }
  tank = usable[@rng.below(usable.size)]
  capacity = @router.day.tanks[tank].capacity
  bath = @router.day.baths[event.bath]
  most = min(
    min(capacity, if event.action is :fill { bath.liters } else { bath.leaves.liters }),
    @router.day.tanks[tank].liters_between(event.at, @router.deadline(event)),
  )

  var choice = @choices[index][tank]
  variations = if event.action is :fill { fill_variations[..] } else { empty_variations[..] }
  match variations[@rng.below(variations.size)] {
    :move_none => choice = Choice { moves: 0 }
    :move_all => choice = Choice { moves: max_liters }
    :nudge_moves => choice.moves = @in_whole_minutes(tank, @nudged(choice.moves, most))
    :nudge_keeps => choice = Choice { moves: max_liters, keeps: @nudged(choice.keeps, capacity) }
    :save_here_alone => {
      // The tank is first emptied, drained enough to make room, or left as it is.
      for edit other in @choices[index] { other = Choice { moves: 0 } }
      choice = Choice { moves: max_liters, keeps: [0, capacity - most, max_liters][@rng.below(3)] }
    }
  }

  @choices[index][tank] = choice
}

// A choice that does nothing now would get in the way of later changes, so ties go to usual ones.
fn Search.is_plainer(self, index: Size, before: [Choice]) -> Bool {
  usual = @router.usual_choice(index)
  @choices[index].count(choice => choice == usual) > before.count(choice => choice == usual)
}

// Decides by chance whether to keep a change for the worse. The loss that's risked falls to a
// hundredth as a window's `progress` goes from 0 to 1.
fn Search.accepts_loss(edit self, loss: F64, sweep: Sweep, progress: F64) -> Bool {
  risk = sweep.boldness * F64(@router.typical_liters) * 0.01.pow(progress)
  @rng.float() < (-loss / risk).exp()
}

// Anneals the choices of the window of events that begins here, and keeps the best that it finds.
fn Search.anneal_window(edit self, here: Checkpoint, sweep: Sweep, effort: Int) {
  (first, end, trials) = (here.event, @end_after(here, sweep.width), sweep.trials * effort)
  var current = @score(here, sweep.horizon)
  var best = current, best_choices = copy @choices[first..end]
  for trial in 0..trials {
    index = first + @rng.below(end - first)
    before = copy @choices[index]
    @vary(index)
    if @choices[index] == before { continue }

    score = @score(here, sweep.horizon)
    is_accepted = if score == current {
      @is_plainer(index, before)
    } else {
      score > current or @accepts_loss(current - score, sweep, F64(trial) / F64(trials))
    }

    if not is_accepted {
      @choices[index] = before
      continue
    }

    current = score
    if current >= best {
      best = current
      best_choices = copy @choices[first..end]
    }
  }

  for offset, row in best_choices { @choices[first + offset] = row }
}

// A choice to drain a tank may find nothing to drain. It would still throw away whatever an earlier
// bath went on to save there, so that saving it would look useless. This forgets such choices.
fn Search.drop_idle_drains(edit self, here: Checkpoint) {
  for tank in @tanks_for(here) {
    if @choices[here.event][tank].keeps < max_liters and @amounts(here, tank).1 == 0 {
      @choices[here.event][tank].keeps = max_liters
    }
  }
}
