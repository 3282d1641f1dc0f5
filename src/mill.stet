// The audit. It follows a list of transfers through the mill, and refuses any that breaks a rule in
// rules.stet. Nothing is printed that hasn't been through here, so the planner doesn't have to be
// trusted.

import ./contents { Measure, amount_in, delivered, is_fill_of, reading, strength }
import ./day { Day }
import ./rules {
  are_baths_within_limits, are_tanks_within_capacity, has_arrived, inflow, is_metered,
  is_on_schedule, is_one_at_a_time, is_piped, is_tolerable, level, outflow, reused, takes_its_time,
}
import ./timing
import ./transfer { Place, Transfer }
import ./unrounded { exactly_delivered, is_at_most }
import ./water { Liters, Mixture, Quality, Water, is_mix_of }

pub type Violation =
  | no_such_pipe
  | out_of_order
  | off_schedule
  | wrong_duration
  | still_busy
  | not_there
  | overflow
  | part_of_a_step
  | leaves_dregs
  | beyond_limits
  | unfinished

// All that a bath has been given so far, and how much it has given up.
pub data Run { fill: Mixture = Mixture {}, released: Liters = 0 }

// What an operator should find after a transfer: the level of the tank that it uses, and the
// mixture in the bath that it completes.
pub data Gauges { tank_after: Liters?, mixture: Quality? }

// Whether these are the gauges after `transfer`, which is the last of those that are `done`.
pub spec fn are_gauges_after(
  gauges: Gauges,
  day: Day,
  done: [Transfer],
  transfer: Transfer,
) -> Bool {
  is_level_right = match (transfer.source, transfer.target) {
    (:tank(t), _) | (_, :tank(t)) =>
      gauges.tank_after is some(liters) and liters == level(day, done, t)
    else => gauges.tank_after is none
  }

  is_mixture_right = match transfer.target {
    :bath(b) if b < day.baths.size and inflow(done, :bath(b)) == day.baths[b].liters => {
      gauges.mixture is some(mixture) and is_fill_of(mixture, day, done, b)
    }
    else => gauges.mixture is none
  }

  is_level_right and is_mixture_right
}

pub type Mill {
  pub readonly day: Day,
  pub readonly log: List<Transfer>,
  pub readonly gauges: List<Gauges>,  // after each transfer in the log
  pub readonly tanks: List<Water>,
  pub readonly runs: List<Run>,
  pub readonly fresh_in: Int,
  pub readonly drained: Int,
} where tanks.size == day.tanks.size and runs.size == day.baths.size and gauges.size == log.size
  // Every liter is accounted for, after every transfer.
  claim @fresh_in + @day.tanks.sum(tank => tank.holds.liters)
    == @drained + @tanks.sum(held => held.liters) + @runs.sum(run => run.fill.liters - run.released)

  // The figures are those of the transfers.
  claim @fresh_in == outflow(@log, :fresh) and @drained == inflow(@log, :drain)
  claim @runs.sum(run => run.fill.liters) == @fresh_in + reused(@log)
  claim every t, held in @tanks { held.liters == level(@day, @log, t) }
  claim every b, run in @runs { run.fill.liters == inflow(@log, :bath(b)) }
  claim every b, run in @runs { run.released == outflow(@log, :bath(b)) }

  // So are the color, the salt and the heat.
  claim every t, held in @tanks {
    every measure: Measure {
      reading(held.quality, measure) == strength(@day, @log, :tank(t), measure)
    }
  }
  claim every b, run in @runs {
    every measure: Measure {
      amount_in(run.fill, measure) == delivered(@day, @log, b, measure)
    }
  }

  claim every i, transfer in @log { are_gauges_after(@gauges[i], @day, @log[..i + 1], transfer) }

  claim every t, held in @tanks { held.liters <= @day.tanks[t].capacity }
  claim every b, run in @runs { is_tolerable(run.fill, @day.baths[b].limits) }

  claim every transfer in @log { is_piped(@day, transfer) }
  claim every transfer in @log { is_on_schedule(@day, transfer) }
  claim every i in 1..@log.size { @log[i - 1].at <= @log[i].at }

fn Mill.new(day: Day) -> Mill {
  claim result.day == day and result.log.is_empty()
  claim every t, held in result.tanks { held == day.tanks[t].holds }
  claim every run in result.runs { run == Run {} }

  Mill {
    day,
    log: [],
    gauges: [],
    tanks: day.tanks.map(tank => tank.holds),
    runs: List.filled(day.baths.size, Run {}),
    fresh_in: 0,
    drained: 0,
  }
}

fn Mill.has_pipe(self, source: Place, target: Place) -> Bool {
  match (source, target) {
    (:fresh, :bath(b)) | (:bath(b), :drain) => b < @runs.size
    (:tank(t), :bath(b)) => t < @tanks.size and b < @runs.size and @day.can_draw(@day.baths[b], t)
    (:bath(b), :tank(t)) => t < @tanks.size and b < @runs.size and @day.can_save(@day.baths[b], t)
    (:tank(t), :drain) => t < @tanks.size
    else => false
  }
}

// Returns the quality of the water that a transfer would move, or fails if its source can't give
// it.
fn Mill.quality_moved(self, transfer: Transfer) -> Quality {
  require @has_pipe(transfer.source, transfer.target)
  claim if succeeds and transfer.source is :fresh { result == @day.fresh }
  claim if succeeds and transfer.source is :tank(t) { result == @tanks[t].quality }
  claim if succeeds and transfer.source is :bath(b) {
    @runs[b].fill.liters == @day.baths[b].liters
      and result == @day.baths[b].used_quality(@runs[b].fill.quality(), @day.fresh)
  }

  claim if succeeds {
    every measure: Measure {
      reading(result, measure) == strength(@day, @log, transfer.source, measure)
    }
  }

  match transfer.source {
    :fresh => @day.fresh
    :drain => fail Violation.no_such_pipe
    :tank(t) => {
      (left, step) = (@tanks[t].liters - transfer.liters, @day.tanks[t].step)
      if left < 0 { fail Violation.not_there }

      // Running a tank dry needs no meter.
      if left > 0 and transfer.liters % step != 0 { fail Violation.part_of_a_step }
      if 0 < left < step { fail Violation.leaves_dregs }
      @tanks[t].quality
    }
    :bath(b) => {
      (bath, run) = (@day.baths[b], @runs[b])
      if transfer.at < bath.end or transfer.until() > @day.empty_deadline(bath) {
        fail Violation.off_schedule
      }

      if run.fill.liters != bath.liters { fail Violation.not_there }
      if run.released + transfer.liters > bath.leaves.liters { fail Violation.not_there }

      received = run.fill.quality()
      proof contents.mixture_rounds_one_way(run.fill, received)
      bath.used_quality(received, @day.fresh)
    }
  }
}

fn Mill.apply(edit self, transfer: Transfer) {
  claim @day == old @day
  claim if succeeds { @log == old @log + [transfer] }
  claim if succeeds { is_metered(@day, @log, transfer) }
  claim (fails Violation.no_such_pipe) == not is_piped(@day, transfer)

  // The target gets all that's in the water, and nothing else changes quality.
  claim if succeeds {
    moved = (old self).quality_moved(transfer)
    (every t, held in @tanks {
      if transfer.target == :tank(t) {
        is_mix_of(held, (old @tanks)[t], transfer.liters, moved)
      } else {
        held.quality == (old @tanks)[t].quality
      }
    })
      and (every b, run in @runs {
        was = (old @runs)[b].fill
        run.fill == if transfer.target == :bath(b) { was.plus(transfer.liters, moved) } else { was }
      })
  }

  if not @has_pipe(transfer.source, transfer.target) { fail Violation.no_such_pipe }
  if @log.last() is some(last) and transfer.at < last.at { fail Violation.out_of_order }
  (liters, quality) = (transfer.liters, @quality_moved(transfer))
  var gauges = Gauges { tank_after: none, mixture: none }

  match transfer.target {
    :fresh => fail Violation.no_such_pipe
    :drain => @drained += liters
    :tank(t) => {
      if @tanks[t].liters + liters > @day.tanks[t].capacity { fail Violation.overflow }
      if liters % @day.tanks[t].step != 0 { fail Violation.part_of_a_step }
      spec was = @tanks[t]
      @tanks[t] = @tanks[t].mixed_with(liters, quality)
      gauges.tank_after = @tanks[t].liters
      prove every measure: Measure {
        reading(@tanks[t].quality, measure) == strength(@day, @log + [transfer], :tank(t), measure)
      } by {
        contents.tank_step(@day, @log, transfer, t, measure)
        contents.rounds_one_way(
          reading(@tanks[t].quality, measure),
          was.liters * reading(was.quality, measure) + liters * reading(quality, measure),
          was.liters + liters,
        )
      }
    }
    :bath(b) => {
      bath = @day.baths[b]
      if transfer.at < bath.start or transfer.until() > @day.fill_deadline(bath) {
        fail Violation.off_schedule
      }

      if @runs[b].fill.liters + liters > bath.liters { fail Violation.overflow }
      fill = @runs[b].fill.plus(liters, quality)
      if not fill.is_within(bath.limits) { fail Violation.beyond_limits }
      if fill.liters == bath.liters {
        mixture = fill.quality()
        proof contents.mixture_rounds_one_way(fill, mixture)
        prove is_fill_of(mixture, @day, @log + [transfer], b)
        gauges.mixture = mixture
      }

      @runs[b].fill = fill
    }
  }

  prove every t, held in @tanks {
    every measure: Measure {
      reading(held.quality, measure) == strength(@day, @log + [transfer], :tank(t), measure)
    }
  } by {
    contents.tank_step(@day, @log, transfer, t, measure)
  }

  match transfer.source {
    :fresh => @fresh_in += liters
    :drain => {}
    :tank(t) => {
      @tanks[t].liters -= liters
      gauges.tank_after = @tanks[t].liters
    }
    :bath(b) => @runs[b].released += liters
  }

  prove are_gauges_after(gauges, @day, @log + [transfer], transfer)
  @log.push(transfer)
  @gauges.push(gauges)
}

pub fn Mill.stored_at_start(self) -> Int { @day.tanks.sum(tank => tank.holds.liters) }
pub fn Mill.stored(self) -> Int { @tanks.sum(held => held.liters) }
pub fn Mill.carried_off(self) -> Int { @runs.sum(run => run.fill.liters - run.released) }

// The mill only keeps rounded figures, but rounding never hides any of what's in the water.
proof fn baths_are_within_limits(mill: Mill) {
  claim are_baths_within_limits(mill.day, mill.log)

  (day, log) = (mill.day, mill.log)
  prove every b, bath in day.baths {
    every measure: Measure {
      is_at_most(
        exactly_delivered(day, log, b, measure),
        inflow(log, :bath(b)) * reading(bath.limits, measure),
      )
    }
  } by {
    unrounded.delivery_is_not_understated(day, log, b, measure)
    unrounded.bound_loosened(
      exactly_delivered(day, log, b, measure),
      delivered(day, log, b, measure),
      inflow(log, :bath(b)) * reading(bath.limits, measure),
    )
  }
}

// Returns the mill at the end of the day, or fails with the first rule that the transfers break.
pub fn audit(day: Day, transfers: [Transfer]) -> Mill {
  claim if succeeds { result.day == day and result.log == transfers }
  claim if succeeds {
    result.fresh_in + result.stored_at_start()
      == result.drained + result.carried_off() + result.stored()
  }

  // The balance can't be made up by blaming the towels.
  claim if succeeds {
    result.carried_off() == day.baths.sum(bath => bath.liters - bath.leaves.liters)
  }

  claim if succeeds {
    every b, bath in day.baths {
      inflow(transfers, :bath(b)) == bath.liters
        and outflow(transfers, :bath(b)) == bath.leaves.liters
    }
  }

  // No shade is spoiled: after every line, each bath is within its limits.
  claim if succeeds {
    every done in 0..=transfers.size { are_baths_within_limits(day, transfers[..done]) }
  }

  // An operator who stops at any line finds no tank overflowing or overdrawn.
  claim if succeeds {
    every done in 0..=transfers.size { are_tanks_within_capacity(day, transfers[..done]) }
  }

  // The meters can show every amount, and no draw or drain leaves dregs.
  claim if succeeds {
    every i, transfer in transfers { is_metered(day, transfers[..i + 1], transfer) }
  }

  // The pumps can keep up, and no tank or machine is in two transfers at once.
  claim if succeeds {
    every transfer in transfers { takes_its_time(day, transfer) }
  }

  claim if succeeds { is_one_at_a_time(day, transfers) }

  // The levels and mixtures count each earlier line whole. That's fair, since no water leaves a
  // tank or a bath until all that those lines brought there has finished arriving.
  claim if succeeds {
    every later in 0..transfers.size {
      every earlier in 0..later { has_arrived(transfers[earlier], transfers[later]) }
    }
  }

  var mill = Mill(day)
  for at, transfer in transfers {
    invariant mill.day == day and mill.log == transfers[..at]
    invariant every done in 0..=at { are_tanks_within_capacity(day, transfers[..done]) }
    invariant every done in 0..=at { are_baths_within_limits(day, transfers[..done]) }

    mill.apply(transfer)
    proof baths_are_within_limits(mill)
  }

  timing.check(day, transfers)
  prove every later in 0..transfers.size {
    every earlier in 0..later { has_arrived(transfers[earlier], transfers[later]) }
  } by {
    timing.arrives_first(day, transfers, earlier, later)
  }

  for b, bath in day.baths {
    run = mill.runs[b]
    if run.fill.liters != bath.liters or run.released != bath.leaves.liters {
      fail Violation.unfinished
    }
  }

  mill
}
