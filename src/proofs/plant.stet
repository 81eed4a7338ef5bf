// Why working out a line's queue gives the answer that freshness.stet asks for.
part of plant

// The running total gives the line's own capacity for any stretch of time from now on.
proof fn calendar_is_the_lines(station: Station, now: Int, from: Int, to: Int) {
  require station.has_entered_hours(now) and now <= from <= to
  decreases to - from
  claim station.calendar.total_by(to) - station.calendar.total_by(from)
    == station.line.work_between(from, min(to, plant_time.horizon(now)))

  if from < to { calendar_is_the_lines(station, now, from, to - 1) }
}

spec fn Station.ready(self, from: Int, now: Int) -> Int { @calendar.total_by(max(from, now)) }

spec fn Station.due(self, lot: Lot) -> Int { @calendar.total_by(lot.iced + @line.max_ice_minutes) }

proof fn fits_by_the_calendar(station: Station, lot: Lot, from: Int, now: Int, work: Int) {
  require station.has_entered_hours(now) and work > 0
  claim (work <= freshness.work_in_time_for(station.line, lot, from, now))
    == (station.ready(from, now) + work <= station.due(lot))

  deadline = lot.iced + station.line.max_ice_minutes
  if max(from, now) <= deadline {
    calendar_is_the_lines(station, now, max(from, now), deadline)
  }
}

// The lots are the station's, in the order that it takes them, and each has its job.
spec fn Station.is_queue(self, lots: [Lot], jobs: [Job], now: Int) -> Bool {
  jobs.size == lots.size
    and (every lot in lots { lot.is_for(@line) and lot.kg > 0 })
    and (every lot in lots { Int.min_value() <= lot.arrives <= Int.max_value() })
    and (every j in 0..lots.size {
      every i in 0..j { lots[i].is_ahead_of(lots[j]) }
    })
    and every i in 0..lots.size {
      jobs[i].ready == @ready(lots[i].arrives, now)
        and jobs[i].size == 60 * lots[i].kg
        and jobs[i].due == @due(lots[i])
    }
}

// In a queue that's in time, the lots that are counted ahead of one are done by its deadline.
proof fn lots_ahead_are_done(
  station: Station,
  lots: [Lot],
  jobs: [Job],
  now: Int,
  from: Int,
  at: Int,
  count: Int,
) {
  require station.is_queue(lots, jobs, now) and queue.is_in_time(jobs)
  require 0 <= at < lots.size and 0 <= count <= lots.size and from <= lots[at].arrives

  spec kg = freshness.kg_ahead(station.line, lots[..count], from, lots[at])
  claim kg == 0 or (kg > 0 and station.ready(from, now) + 60 * kg <= queue.finish_of(jobs, count))
  claim count <= at or (kg > 0 and station.ready(from, now) + 60 * kg <= station.due(lots[at]))

  if count > 0 {
    lots_ahead_are_done(station, lots, jobs, now, from, at, count - 1)
    last = lots[count - 1]
    if from <= last.arrives {
      // The last lot is ready no sooner than `from`.
      calendar.total_never_falls(station.calendar, max(from, now), max(last.arrives, now))
    }

    // It's done by its own deadline.
    prove queue.finish_of(jobs, count) <= station.due(last)

    // If it's behind the lot in question, it only counts by tying with it, deadline and all.
    prove if at < count - 1 { lots[at].is_ahead_of(last) }
  }
}

// The position of the job with which the line last began after being idle.
spec fn busy_since(jobs: [Job], at: Int) -> Int {
  claim 0 <= result <= max(at, 0)

  if 0 < at < jobs.size and jobs[at].ready < queue.finish_of(jobs, at) {
    return busy_since(jobs, at - 1)
  }

  max(at, 0)
}

proof fn only_lots_ahead_delay(
  station: Station,
  lots: [Lot],
  jobs: [Job],
  now: Int,
  at: Int,
  upto: Int,
) {
  require station.is_queue(lots, jobs, now) and 0 <= upto <= at < lots.size

  spec from = lots[busy_since(jobs, upto)].arrives
  claim queue.finish_of(jobs, upto + 1)
    <= station.ready(from, now)
      + 60 * freshness.kg_ahead(station.line, lots[..upto + 1], from, lots[at])

  if upto > 0 {
    only_lots_ahead_delay(station, lots, jobs, now, at, upto - 1)
  }
}

proof fn queue_decides(station: Station, lots: [Lot], jobs: [Job], now: Int) {
  require station.has_entered_hours(now) and station.is_queue(lots, jobs, now)
  claim queue.is_in_time(jobs) == freshness.line_keeps_up(station.line, lots, now)

  line = station.line
  if queue.is_in_time(jobs) {
    prove every at in 0..lots.size { freshness.is_in_time(line, lots, lots[at], now) } by {
      prove every from: Int {
        if from <= lots[at].arrives {
          60 * freshness.kg_ahead(line, lots, from, lots[at])
            <= freshness.work_in_time_for(line, lots[at], from, now)
        }
      } by {
        lots_ahead_are_done(station, lots, jobs, now, from, at, lots.size)
        work = 60 * freshness.kg_ahead(line, lots, from, lots[at])
        fits_by_the_calendar(station, lots[at], from, now, work)
      }
    }
  }

  if freshness.line_keeps_up(line, lots, now) {
    prove every at in 0..lots.size { queue.finish_of(jobs, at + 1) <= jobs[at].due } by {
      from = lots[busy_since(jobs, at)].arrives
      only_lots_ahead_delay(station, lots, jobs, now, at, at)
      kg = freshness.kg_ahead(line, lots, from, lots[at])

      // They include every lot that delays this one, and the lot itself.
      prove kg >= freshness.kg_ahead(line, lots[..at + 1], from, lots[at])

      // Those kilograms fit from the time that the line last began, so this job is done in time.
      fits_by_the_calendar(station, lots[at], from, now, 60 * kg)
    }
  }
}

// Sorting the loads, and leaving out those of other lines, makes no difference.
proof fn same_for_the_queue(line: Line, loads: [Load], in_order: [Load], now: Int) {
  require is_permutation(in_order, loads.filter(load => load.lot().is_for(line)))
  claim freshness.line_keeps_up(line, lots_of(in_order), now)
    == freshness.line_keeps_up(line, lots_of(loads), now)

  prove every from: Int, last: Lot {
    freshness.kg_ahead(line, lots_of(in_order), from, last)
      == freshness.kg_ahead(line, lots_of(loads), from, last)
  }
}

proof fn due_loads_are_due_jobs(
  station: Station,
  loads: [Load],
  jobs: [Job],
  now: Int,
  from: Int,
  to: Int,
) {
  require from <= to and jobs.size == loads.size and queue.is_in_time(jobs)
  require every i in 0..jobs.size {
    jobs[i].ready == station.calendar.total_by(max(loads[i].arrives, now))
      and jobs[i].size == 60 * loads[i].kg
      and jobs[i].due == station.calendar.total_by(loads[i].iced + station.line.max_ice_minutes)
  }

  claim 60 * station.kg_due(loads, now, from, to)
    <= station.calendar.total_by(to) - station.calendar.total_by(from)

  first = station.calendar.total_by(from)
  last = station.calendar.total_by(to)

  // A later minute never means less work, so a stretch of time is also a stretch of work.
  calendar.total_never_falls(station.calendar, from, to)
  queue.capacity_is_never_promised_twice(jobs, first, last)
}

// The job is that load's, or differs only in being due later.
pub spec fn Station.allows_for(self, job: Job, load: Load, now: Int) -> Bool {
  job.ready == @ready(load.arrives, now)
    and job.size == 60 * load.kg
    and job.due >= @due(load.lot())
}

// Leaving loads out never makes another late.
pub proof fn Plant.fewer_loads_are_fresh(
  self,
  loads: [Load],
  is_in_few: fn(Load) -> Bool,
  is_in_many: fn(Load) -> Bool,
) {
  require every load in loads { not is_in_few(load) or is_in_many(load) }
  claim if @is_fresh_for(loads.filter(is_in_many)) { @is_fresh_for(loads.filter(is_in_few)) }

  prove every line: Line, from: Int, last: Lot {
    freshness.kg_ahead(line, lots_of(loads.filter(is_in_few)), from, last)
      <= freshness.kg_ahead(line, lots_of(loads.filter(is_in_many)), from, last)
  }
}

// If some of the loads would be fresh by themselves, their jobs are in time in the whole queue's
// order.
pub proof fn part_of_queue_is_in_time(
  station: Station,
  loads: [Load],
  in_order: [Load],
  is_kept: fn(Load) -> Bool,
  jobs: [Job],
  now: Minute,
) {
  require Int.min_value() <= now <= Int.max_value()
  require station.has_entered_hours(now) and in_order == station.queue_of(loads)
  require freshness.line_keeps_up(station.line, lots_of(loads.filter(is_kept)), now)

  spec kept = in_order.filter(is_kept)

  require jobs.size == kept.size
    and every i, load in kept { station.allows_for(jobs[i], load, now) }

  claim queue.is_in_time(jobs)

  same_for_the_queue(station.line, loads.filter(is_kept), kept, now)
  exact = range_list(0, jobs.size).map(i => Job { ..jobs[i], due: station.due(kept[i].lot()) })
  queue_decides(station, lots_of(kept), exact, now)
  prove every count in 0..=jobs.size {
    queue.finish_of(jobs, count) == queue.finish_of(exact, count)
  }
}
