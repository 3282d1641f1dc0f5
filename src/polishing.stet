// The changes that can be tried one by one, with nothing left to chance. Each is kept if it helps.

part of planner

fn Search.polish(edit self) {
  @walk(1, (edit search, here) => search.try_plain_gains(here))
  for _ in 0..2 { @walk(1, (edit search, here) => search.settle(here)) }
}

// A new choice for one event and tank.
type Change { event: Size, tank: Size, choice: Choice }

fn Search.apply(edit self, changes: [Change]) {
  for change in changes { @choices[change.event][change.tank] = change.choice }
}

// Keeps these changes if they beat `best`, which is the score without them, and otherwise undoes
// them. Returns whether they were kept.
fn Search.try_changes(edit self, here: Checkpoint, changes: [Change], edit best: F64) -> Bool {
  undo = changes.map(change => Change { ..change, choice: @choices[change.event][change.tank] })
  @apply(changes)
  score = @score(here, far_horizon)
  is_better = score > best + least_gain
  if is_better { best = score } else { @apply(undo) }
  is_better
}

// Returns the change that has this event move up to so many liters to or from a tank.
fn Search.moving(self, here: Checkpoint, tank: Size, moves: Liters) -> Change {
  Change { event: here.event, tank, choice: Choice { ..@choices[here.event][tank], moves } }
}

// A blend can spend a fill's liters or minutes on tanks that round down to little, and leaving out
// one just lets in the next. This has a fill draw on each tank alone.
fn Search.try_each_tank_alone(edit self, here: Checkpoint, edit best: F64) {
  for tank in @tanks_for(here) {
    var changes = @router.day.every_tank().map(t => @moving(here, t, 0))
    changes[tank] = @moving(here, tank, max_liters)
    _ = @try_changes(here, changes, edit best)
  }
}

// Random changes can miss a plain gain. This has an event move all that it can, to or from each
// tank in turn.
fn Search.try_moving_all(edit self, here: Checkpoint, edit best: F64) {
  for tank in @tanks_for(here) {
    if @choices[here.event][tank].moves == max_liters { continue }
    _ = @try_changes(here, [@moving(here, tank, max_liters)], edit best)
  }
}

// Returns the next event after this one that drains a tank.
fn Search.next_drain(self, here: Checkpoint, tank: Size) -> Size? {
  for event in here.event + 1..@end_after(here, far_horizon) {
    if @choices[event][tank].keeps < max_liters { return event }
  }

  none
}

// A save looks useless if what's in the tank would spoil it, and draining that first looks useless
// too if the tank is drained again for a later save. So this tries both changes at once: each tank
// is drained for this emptying, in place of the next time. What that can't mend is left to
// spent_water.stet.
fn Search.try_draining_sooner(edit self, here: Checkpoint, edit best: F64) {
  for tank in @tanks_for(here) {
    choice = Choice { moves: max_liters, keeps: 0 }
    var changes: List<Change> = [Change { event: here.event, tank, choice }]
    if @next_drain(here, tank) is some(later) {
      undrained = Choice { ..@choices[later][tank], keeps: max_liters }
      changes.push(Change { event: later, tank, choice: undrained })
    }

    _ = @try_changes(here, changes, edit best)
  }
}

fn Search.try_plain_gains(edit self, here: Checkpoint) {
  action = @router.events[here.event].action
  var best = @score(here, far_horizon)
  if action is :fill { @try_each_tank_alone(here, edit best) }
  @try_moving_all(here, edit best)
  if action is :empty { @try_draining_sooner(here, edit best) }
}

// Climbs from one amount to a better one, up to the tank's capacity, by steps that shrink to a
// single liter. `with_amount` gives this event's choice for the tank, at any amount.
fn Search.tune(
  edit self,
  here: Checkpoint,
  tank: Size,
  start: Liters,
  with_amount: fn(Liters) -> Choice,
) {
  most = @router.day.tanks[tank].capacity
  var liters = start, best = @score(here, far_horizon), step = most
  while step > 0 {
    was = liters
    for candidate in [max(was - step, 0), min(was + step, most)] {
      change = Change { event: here.event, tank, choice: with_amount(candidate) }
      if candidate != was and @try_changes(here, [change], edit best) {
        liters = candidate
        break
      }
    }

    if liters == was { step /= 2 }
  }
}

// Annealing leaves amounts that are only roughly right. This settles those of one event, so that a
// tank isn't given more than will be used, or a little too much for a later bath.
fn Search.settle(edit self, here: Checkpoint) {
  for tank in @tanks_for(here) {
    (moved, dumped) = @amounts(here, tank)
    if moved == 0 { continue }
    keeps = @choices[here.event][tank].keeps
    @tune(here, tank, moved, liters => Choice { moves: liters, keeps })
    if dumped > 0 {
      moves = @choices[here.event][tank].moves
      @tune(here, tank, keeps, liters => Choice { moves, keeps: liters })
    }
  }
}
