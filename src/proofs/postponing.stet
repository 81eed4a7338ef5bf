// Why loads that would be fresh are never postponed.
part of postponing

spec fn keeps(is_kept: [Bool], harvest: Size) -> Bool {
  harvest < is_kept.size and is_kept[harvest]
}

spec fn kept_jobs(entries: [Entry], is_kept: [Bool]) -> [Job] {
  entries.filter(entry => keeps(is_kept, entry.harvest)).map(entry => entry.job)
}

// Each load has its entry, which may be due later than the load is.
spec fn are_for(entries: [Entry], station: Station, loads: [Load], now: Int) -> Bool {
  entries.size == loads.size and every i, load in loads {
    entries[i].harvest == load.harvest and station.allows_for(entries[i].job, load, now)
  }
}

proof fn kept_jobs_are_for(
  entries: [Entry],
  station: Station,
  loads: [Load],
  is_kept: [Bool],
  now: Int,
) {
  require are_for(entries, station, loads, now)

  spec jobs = kept_jobs(entries, is_kept)
  spec kept = loads.filter(load => keeps(is_kept, load.harvest))
  claim jobs.size == kept.size and every i, load in kept { station.allows_for(jobs[i], load, now) }

  if not loads.is_empty() {
    kept_jobs_are_for(entries[..loads.size - 1], station, loads[..loads.size - 1], is_kept, now)
  }
}

proof fn lane_is_in_time(
  station: Station,
  loads: [Load],
  entries: [Entry],
  is_kept: [Bool],
  now: Minute,
) {
  require Int.min_value() <= now <= Int.max_value() and station.has_entered_hours(now)
  require are_for(entries, station, station.queue_of(loads), now)
  require freshness.line_keeps_up(
    station.line,
    lots_of(loads.filter(load => keeps(is_kept, load.harvest))),
    now,
  )
  claim queue.is_in_time(kept_jobs(entries, is_kept))

  in_order = station.queue_of(loads)
  kept_jobs_are_for(entries, station, in_order, is_kept, now)
  plant.part_of_queue_is_in_time(
    station,
    loads,
    in_order,
    load => keeps(is_kept, load.harvest),
    kept_jobs(entries, is_kept),
    now,
  )
}

// What's kept so far is a part of loads that are fresh, so it passes both of `choose`'s tests.
proof fn kept_loads_fit(
  plant: Plant,
  loads: [Load],
  movable: [Size],
  last: Int,
  lanes: [Lane],
  is_kept: [Bool],
) {
  require plant.is_fresh_for(loads_up_to(loads, movable, last))
  require every load in loads {
    not keeps(is_kept, load.harvest) or is_up_to(movable, last, load.harvest)
  }

  require lanes.size == plant.stations.size
  require every i, station in plant.stations {
    are_for(lanes[i].entries, station, station.queue_of(loads), plant.now)
  }

  claim every load in loads {
    not keeps(is_kept, load.harvest) or plant.takes(load.count_per_kg)
  } by {
    if keeps(is_kept, load.harvest) {
      prove lots_of(loads_up_to(loads, movable, last)).has(load.lot())
    }
  }

  claim every i, lane in lanes { queue.is_in_time(kept_jobs(lane.entries, is_kept)) } by {
    lane_is_in_time(plant.stations[i], loads, lane.entries, is_kept, plant.now)
  }

  plant.fewer_loads_are_fresh(
    loads,
    load => keeps(is_kept, load.harvest),
    load => is_up_to(movable, last, load.harvest),
  )
}
