// Projects the plant's queues. Each load goes to the line that takes its size, and each line takes
// its loads in order of arrival.
part proofs/plant

import ./calendar { Calendar }
import ./freshness { Lot }
import ./line { CountPerKg, Line }
import ./plant_time { Minute }
import ./queue { Job }

pub type Kg = Int where 0 <= it <= 1_000_000

// One size of shrimp from one harvest.
pub data Load {
  harvest: Size,  // its position in the caller's list of harvests
  number: u8,     // its position among that harvest's weighed loads, or in its forecast or estimate
  is_weighed: Bool = false,
  count_per_kg: CountPerKg,
  kg: Kg,  // what's still to be processed, at most
  iced: Minute,
  arrives: Minute,
} where kg > 0

pub spec fn Load.lot(self) -> Lot {
  Lot { count_per_kg: @count_per_kg, kg: @kg, iced: @iced, arrives: @arrives }
}

pub spec fn lots_of(loads: [Load]) -> [Lot] { loads.map(load => load.lot()) }

// A line, with its capacity from this hour on.
pub data Station { name: Text, line: Line, calendar: Calendar }

// Its calendar has just the hours that the manager entered, from this one to the horizon.
pub spec fn Station.has_entered_hours(self, now: Int) -> Bool {
  @calendar.start == now.floor_div(60) * 60
    and @calendar.start + @calendar.hours.size * 60 == plant_time.horizon(now)
    and every i, kg in @calendar.hours { kg == @line.entered_for(now.floor_div(60) + i) }
}

fn Station.new(name: Str, line: Line, now: Minute) -> Station {
  claim result.name == name and identical(result.line, line) and result.has_entered_hours(now)

  first_hour = plant_time.hour_of(now)
  hours = List.filled_by(plant_time.planning_days * 24, i => line.capacity_in(first_hour + i))
  Station { name, line, calendar: Calendar(first_hour, hours) }
}

pub type Plant { pub readonly now: Minute, pub readonly stations: List<Station> }
  claim every station in @stations { station.has_entered_hours(@now) }

pub spec fn Plant.lines(self) -> [Line] { @stations.map(station => station.line) }

pub spec fn Plant.is_fresh_for(self, loads: [Load]) -> Bool {
  freshness.are_fresh(@lines(), lots_of(loads), @now)
}

pub fn Plant.new(lines: [(Text, Line)], now: Minute) -> Plant {
  claim result.now == now and identical(result.lines(), lines.map(((_, line)) => line))

  Plant { now, stations: lines.map(((name, line)) => Station(name, line, now)) }
}

pub fn Plant.takes(self, count: CountPerKg) -> Bool {
  @stations.any(station => station.line.takes(count))
}

// Of loads that arrive together, the one that's been on ice longest goes first.
pub fn Station.queue_of(self, loads: [Load]) -> List<Load> {
  var mine = loads.filter(load => @line.takes(load.count_per_kg))
  mine.sort_by(load => (load.arrives, load.iced))
  mine
}

pub fn Station.deadline(self, load: Load) -> Minute { load.iced + @line.max_ice_minutes }

// Capacity that's already gone by is of no use to a load that's still waiting.
pub fn Station.job_for(self, load: Load, now: Minute) -> Job {
  Job {
    ready: @calendar.work_by(max(load.arrives, now)),
    size: calendar.work_for(load.kg),
    due: @calendar.work_by(@deadline(load)),
  }
}

fn Station.jobs_for(self, loads: [Load], now: Minute) -> List<Job> {
  @queue_of(loads).map(load => @job_for(load, now))
}

// The kilograms for this line that can't be begun before `from`, and have to be done by `to`.
pub spec fn Station.kg_due(self, loads: [Load], now: Int, from: Int, to: Int) -> Int {
  loads.sum(load => if @is_due(load, now, from, to) { Int(load.kg) } else { 0 })
}

pub spec fn Station.is_due(self, load: Load, now: Int, from: Int, to: Int) -> Bool {
  @line.min_count <= load.count_per_kg <= @line.max_count
    and from <= max(load.arrives, now)
    and load.iced + @line.max_ice_minutes <= to
}

// In no stretch of time is the line promised more than its capacity.
pub spec fn Station.is_never_overbooked(self, loads: [Load], now: Int) -> Bool {
  every from: Int, to: Int {
    if from <= to {
      60 * @kg_due(loads, now, from, to) <= @calendar.total_by(to) - @calendar.total_by(from)
    }
  }
}

fn Station.keeps_fresh(self, loads: [Load], now: Minute) -> Bool {
  claim if @has_entered_hours(now) {
    result == freshness.line_keeps_up(@line, lots_of(loads), now)
  }

  claim if result { @is_never_overbooked(loads, now) }

  jobs = @jobs_for(loads, now)
  spec in_order = @queue_of(loads)
  proof if @has_entered_hours(now) { queue_decides(self, lots_of(in_order), jobs, now) }
  proof same_for_the_queue(@line, loads, in_order, now)
  prove every from: Int, to: Int {
    if from <= to and queue.is_in_time(jobs) {
      60 * @kg_due(loads, now, from, to) <= @calendar.total_by(to) - @calendar.total_by(from)
    }
  } by {
    if from <= to and queue.is_in_time(jobs) {
      due_loads_are_due_jobs(self, in_order, jobs, now, from, to)
    }
  }

  queue.all_in_time(jobs)
}

// Whether every load is processed within its freshness limit.
pub fn Plant.keeps_fresh(self, loads: [Load]) -> Bool {
  claim result == freshness.are_fresh(@lines(), lots_of(loads), @now)

  // This doesn't use freshness.stet, so it would catch a mistake in what "fresh" means.
  claim if result {
    every station in @stations { station.is_never_overbooked(loads, @now) }
  }

  loads.all(load => @takes(load.count_per_kg))
    and @stations.all(station => station.keeps_fresh(loads, @now))
}

// `finishes` is none if the line never gets to the end of it, as far as its capacity is known.
pub data ProjectedLoad { load: Load, finishes: Minute?, deadline: Minute }

pub fn ProjectedLoad.is_fresh(self) -> Bool { @finishes is some(finish) and finish <= @deadline }

// The station's queue, in order.
pub fn Station.project(self, loads: [Load], now: Minute) -> List<ProjectedLoad> {
  claim is_permutation(
    result.map(projected => projected.load),
    loads.filter(load => load.lot().is_for(@line)),
  )
  claim every projected in result { loads.has(projected.load) }

  in_order = @queue_of(loads)
  finishes = queue.finishes(in_order.map(load => @job_for(load, now)))
  List.filled_by(in_order.size, i => ProjectedLoad {
    load: in_order[i],
    finishes: @calendar.minute_when(finishes[i]),
    deadline: @deadline(in_order[i]),
  })
}
