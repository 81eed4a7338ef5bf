// Projects the plant's queues. Each load goes to the line that takes its size, and each line takes
// its loads in order of arrival.
import ./calendar { Calendar }
import ./line { CountPerKg, Line }
import ./plant_time { Minute }
import ./queue { Job }

pub type Kg = Int where 0 <= it <= 1_000_000

// One size of shrimp from one harvest.
pub data Load {
  harvest: Size,  // its position in the caller's list of harvests
  number: Size,   // its position in that harvest
  count_per_kg: CountPerKg,
  kg: Kg,  // what's still to be processed, at most
  iced: Minute,
  arrives: Minute,
} where kg > 0

// A line, with its capacity from this hour on.
pub data Station { name: Text, line: Line, calendar: Calendar }

// Its calendar has just the hours that the manager entered, from this one to the horizon.
spec fn Station.has_entered_hours(self, now: Int) -> Bool {
  @calendar.start == now.floor_div(60) * 60
    and @calendar.start + @calendar.hours.size * 60 == plant_time.horizon(now)
    and every i, kg in @calendar.hours { kg == @line.entered_for(now.floor_div(60) + i) }
}

fn Station.new(name: Str, line: Line, now: Minute) -> Station {
  claim result.name == name and identical(result.line, line) and result.has_entered_hours(now)

  first_hour = plant_time.hour_of(now)
  hours = List.filled_by(plant_time.planning_days * 24, i => line.capacity_in(first_hour + i))
  Station { name, line, calendar: Calendar(first_hour, hours) }
}

pub type Plant { pub readonly now: Minute, pub readonly stations: List<Station> }
  claim every station in @stations { station.has_entered_hours(@now) }

pub spec fn Plant.lines(self) -> [Line] { @stations.map(station => station.line) }

pub fn Plant.new(lines: [(Text, Line)], now: Minute) -> Plant {
  claim result.now == now and identical(result.lines(), lines.map(((_, line)) => line))

  Plant { now, stations: lines.map(((name, line)) => Station(name, line, now)) }
}

// The running total gives the line's own capacity for any stretch of time from now on.
pub proof fn calendar_is_the_lines(station: Station, now: Int, from: Int, to: Int) {
  require station.has_entered_hours(now) and now <= from <= to
  decreases to - from
  claim station.calendar.total_by(to) - station.calendar.total_by(from)
    == station.line.work_between(from, min(to, plant_time.horizon(now)))

  if from < to { calendar_is_the_lines(station, now, from, to - 1) }
}

pub fn Plant.takes(self, count: CountPerKg) -> Bool {
  @stations.any(station => station.line.takes(count))
}

// Of loads that arrive together, the one that's been on ice longest goes first.
pub fn Station.queue_of(self, loads: [Load]) -> List<Load> {
  var mine = loads.filter(load => @line.takes(load.count_per_kg))
  mine.sort_by(load => (load.arrives, load.iced))
  mine
}

pub fn Station.deadline(self, load: Load) -> Minute { load.iced + @line.max_ice_minutes }

// Capacity that's already gone by is of no use to a load that's still waiting.
pub fn Station.job_for(self, load: Load, now: Minute) -> Job {
  Job {
    ready: @calendar.work_by(max(load.arrives, now)),
    size: calendar.work_for(load.kg),
    due: @calendar.work_by(@deadline(load)),
  }
}

fn Station.jobs_for(self, loads: [Load], now: Minute) -> List<Job> {
  @queue_of(loads).map(load => @job_for(load, now))
}

// The kilograms for this line that can't be begun before `from`, and have to be done by `to`.
pub spec fn Station.kg_due(self, loads: [Load], now: Int, from: Int, to: Int) -> Int {
  loads.sum(load => if @is_due(load, now, from, to) { Int(load.kg) } else { 0 })
}

pub spec fn Station.is_due(self, load: Load, now: Int, from: Int, to: Int) -> Bool {
  @line.min_count <= load.count_per_kg <= @line.max_count
    and from <= max(load.arrives, now)
    and load.iced + @line.max_ice_minutes <= to
}

// In no stretch of time is the line promised more than its capacity.
pub spec fn Station.is_never_overbooked(self, loads: [Load], now: Int) -> Bool {
  every from: Int, to: Int {
    if from <= to {
      60 * @kg_due(loads, now, from, to) <= @calendar.total_by(to) - @calendar.total_by(from)
    }
  }
}

fn Station.keeps_fresh(self, loads: [Load], now: Minute) -> Bool {
  claim result == queue.is_in_time(@jobs_for(loads, now))
  claim if result { @is_never_overbooked(loads, now) }

  jobs = @jobs_for(loads, now)
  spec in_order = @queue_of(loads)
  prove every from: Int, to: Int {
    if from <= to and queue.is_in_time(jobs) {
      60 * @kg_due(loads, now, from, to) <= @calendar.total_by(to) - @calendar.total_by(from)
    }
  } by {
    if from <= to and queue.is_in_time(jobs) {
      due_loads_are_due_jobs(self, in_order, jobs, now, from, to)
    }
  }

  queue.all_in_time(jobs)
}

proof fn due_loads_are_due_jobs(
  station: Station,
  loads: [Load],
  jobs: [Job],
  now: Int,
  from: Int,
  to: Int,
) {
  require from <= to and jobs.size == loads.size and queue.is_in_time(jobs)
  require every i in 0..jobs.size {
    jobs[i].ready == station.calendar.total_by(max(loads[i].arrives, now))
      and jobs[i].size == 60 * loads[i].kg
      and jobs[i].due == station.calendar.total_by(loads[i].iced + station.line.max_ice_minutes)
  }

  claim 60 * station.kg_due(loads, now, from, to)
    <= station.calendar.total_by(to) - station.calendar.total_by(from)

  first = station.calendar.total_by(from)
  last = station.calendar.total_by(to)

  // A later minute never means less work, so a stretch of time is also a stretch of work.
  calendar.total_never_falls(station.calendar, from, to)
  queue.capacity_is_never_promised_twice(jobs, first, last)
}

// Whether every load is processed within its freshness limit.
pub fn Plant.keeps_fresh(self, loads: [Load]) -> Bool {
  claim result
    == (every load in loads {
      any station in @stations { station.line.takes(load.count_per_kg) }
    } and every station in @stations { queue.is_in_time(station.jobs_for(loads, @now)) })

  claim if result {
    every station in @stations { station.is_never_overbooked(loads, @now) }
  }

  loads.all(load => @takes(load.count_per_kg))
    and @stations.all(station => station.keeps_fresh(loads, @now))
}

// `finishes` is none if the line never gets to the end of it, as far as its capacity is known.
pub data Forecast { load: Load, finishes: Minute?, deadline: Minute }

pub fn Forecast.is_fresh(self) -> Bool { @finishes is some(finish) and finish <= @deadline }

// The station's queue, in order.
pub fn Station.forecast(self, loads: [Load], now: Minute) -> List<Forecast> {
  in_order = @queue_of(loads)
  finishes = queue.finishes(in_order.map(load => @job_for(load, now)))
  List.filled_by(in_order.size, i => Forecast {
    load: in_order[i],
    finishes: @calendar.minute_when(finishes[i]),
    deadline: @deadline(in_order[i]),
  })
}
