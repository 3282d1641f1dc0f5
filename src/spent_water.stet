// A second search, for a day whose tanks start with water that no bath could take neat.
//
// Such water hides the gain from every save in its tank, so annealing builds its plan around not
// using that tank. try_draining_sooner can bring one save back at a time, but not where other baths
// would have to change too. So the day is also planned from the start as if that water were gone.
//
// That doesn't replace try_draining_sooner, which also deals with water that spoils a save though
// some bath could take it, and with water that got into a tank during the day.

part of planner

// Returns the tanks that start the day with water that none of their baths could take neat.
fn spent_tanks(day: Day) -> List<Size> {
  day.every_tank().filter(t => {
    holds = day.tanks[t].holds
    holds.liters > 0
      and not day.baths.any(bath => day.can_draw(bath, t) and holds.quality.is_within(bath.limits))
  })
}

// Returns the first event that saves in a tank.
fn Search.first_save(edit self, tank: Size) -> Size? {
  var first: Size? = none, state = @router.opening_state()
  _ = @router.run(@choices, 0, @choices.size, edit state, (event, transfer) => {
    if first is none and transfer.target == :tank(tank) { first = event }
  })

  first
}

// Changes the choices so that they don't count on a tank starting empty. It's left alone until its
// first save, and drained ahead of that.
fn Search.drain_before_first_save(edit self, tank: Size) {
  first = @first_save(tank)
  for edit row in @choices[..first else @choices.size] { row[tank] = Choice { moves: 0 } }
  if first is some(event) { @choices[event][tank].keeps = 0 }
}

// Returns a search of the real day, which begins from the best choices for a day whose `spent`
// tanks start empty.
fn search_as_if_drained(spent: [Size], day: Day, effort: Int) -> Search {
  var emptied = copy day
  for t in spent { emptied.tanks[t].holds.liters = 0 }
  var as_if_empty = search_day(emptied, effort)
  for t in spent { as_if_empty.drain_before_first_save(t) }

  // Draining takes time and transfers, so the choices may need mending for the real day.
  var search = Search { router: Router(day), choices: as_if_empty.choices }
  search.polish()
  search
}
